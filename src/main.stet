// refont: finds the fonts that flat OpenDocument templates really use, and replaces licensed ones.
import cli
import io
import printf
import system
import ./folders
import ./template { Template }

// Finds and replaces the licensed fonts in a folder of flat OpenDocument templates.
type Command =
  | fonts(templates: cli.File)  // list the fonts that each template's text uses

Command is cli.Cli

const all_done: u8 = 0
const some_remain: u8 = 1
const stopped: u8 = 2

// Names come from other people's files, so they mustn't be able to control the terminal.
fn print_line(line: Str) { Console.print(printf.replace_control_chars(line)) }

fn list_fonts(templates: Path) -> u8 {
  var exit_code = all_done
  for entry in folders.templates_in(templates) {
    fonts = Template.parse(folders.read_template(entry)).fonts_in_use() catch e {
      print_line("{entry.name}: failed: {e.reason}")
      exit_code = some_remain
      continue
    }

    print_line("{entry.name}: {if fonts.is_empty() { "no fonts" } else { fonts.join(", ") }}")
  }

  exit_code
}

fn run(command: Command) -> u8 {
  match command {
    :fonts(templates) => list_fonts(templates.path())
  }
}

fn main() -> u8 {
  command = cli.read<Command>("refont") catch e { return cli.report(e) }
  run(command) catch e {
    io.report(stopped, "refont: {system.unquoted_line("{e.unquoted()}")}")
  }
}
