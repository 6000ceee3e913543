// All the reading and writing of files.
import io
import ./charset { Charset }
import ./conversion { Conversion }
import ./policy { Policy }
import ./template { Unusable }

// Why the whole run can't go on.
pub data BadSetup { message: Text }

fn read_charset(lists: Path, font: Str) -> Charset {
  list = io.read_text("{lists}/{font}.txt")
  Charset.parse(list) catch e {
    fail BadSetup {
      message: "{font}.txt, line {e.line_number}: {e.word} isn't a code point or a range",
    }
  }
}

pub fn read_policy(file: Path, lists: Path) -> Policy {
  Policy.parse(io.read_text(file), font => read_charset(lists, font)) catch policy.BadLine(e) {
    fail BadSetup { message: "the policy, line {e.line_number}: {e.mistake.message}" }
  }
}

const flat_extensions = ["fodt", "fods", "fodp", "fodg", "fott", "fots", "fotp", "fotg"]

// These can't be read. They're listed so that nobody takes them for converted.
const zipped_extensions = ["odt", "ods", "odp", "odg", "ott", "ots", "otp", "otg"]

fn is_template(name: Str) -> Bool {
  (_, some(ending)) = name.cut_last('.') else return false
  extension = ending.lower_ascii()
  flat_extensions.has(extension) or zipped_extensions.has(extension)
}

pub fn templates_in(folder: Path) -> List<io.WalkEntry> {
  io.walk(folder, _ => true).filter(entry => entry.stat.kind != :folder and is_template(entry.name))
}

pub fn read_template(entry: io.WalkEntry) -> List<u8> {
  io.read(entry.path) catch e { fail Unusable { reason: "{e.unquoted()}" } }
}

// The folder has to start empty, or a file from an earlier run could pass for one that's blocked
// now.
pub fn prepare_output(out: Path, templates: Path) {
  if io.is_within(out, templates) {
    fail BadSetup { message: "--out can't be inside the templates' folder" }
  }

  io.make_folders(out)
  if not io.list_names(out).is_empty() {
    fail BadSetup { message: "--out has to be a new or empty folder" }
  }
}

pub fn save(out: Path, name: Str, conversion: Conversion) {
  claim before io.save_new(_, contents, _) { contents == conversion.contents }

  if name.cut_last('/') is (folder, some(_)) {
    io.make_folders(out.inside(folder) else panic("the name came from a listing"))
  }

  io.save_new(out.inside(name) else panic("the name came from a listing"), conversion.contents)
}
