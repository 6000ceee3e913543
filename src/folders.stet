// The folders that templates are read from and written to.
import io
import ./template { Unusable }

const flat_extensions = ["fodt", "fods", "fodp", "fodg", "fott", "fots", "fotp", "fotg"]

// These can't be read. They're listed so that nobody takes them for converted.
const zipped_extensions = ["odt", "ods", "odp", "odg", "ott", "ots", "otp", "otg"]

fn is_template(name: Str) -> Bool {
  (_, some(ending)) = name.cut_last('.') else return false
  extension = ending.lower_ascii()
  flat_extensions.has(extension) or zipped_extensions.has(extension)
}

pub fn templates_in(folder: Path) -> List<io.WalkEntry> {
  io.walk(folder, _ => true).filter(entry => entry.stat.kind != :folder and is_template(entry.name))
}

pub fn read_template(entry: io.WalkEntry) -> List<u8> {
  io.read(entry.path) catch e { fail Unusable { reason: "{e.unquoted()}" } }
}
