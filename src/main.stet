// refont: finds the fonts that flat OpenDocument templates really use, and replaces licensed ones.
import cli
import io
import printf
import system
import ./conversion
import ./folders
import ./ranking { Ranking }
import ./template { Template }

// No file is ever changed or removed: the only ways to write are to make a folder or a new file.
claim never uses files except [
  io.walk,
  io.list_names,
  io.is_within,
  io.read,
  io.read_text,
  io.make_folders,
  io.save_new,
]

claim never uses io.save_new except [folders.save]

// Finds and replaces the licensed fonts in a folder of flat OpenDocument templates.
type Command =
  | fonts(templates: cli.File)                    // list the fonts that each template's text uses
  | check(templates: cli.File, Inputs)            // say what convert would do, and write nothing
  | convert(templates: cli.File, Inputs, Output)  // write each template that can be converted

data Inputs {
  policy: cli.File,      // the licensed fonts, and the replacements proposed for each
  characters: cli.File,  // has FONT.txt, a list of supported characters, for each replacement
}

data Output {
  out: cli.File,  // a new or empty folder for the converted templates
}

Command is cli.Cli

Inputs is cli.Cli {
  policy as "--policy FILE", characters as "--characters FOLDER"
}

Output is cli.Cli { out as "--out FOLDER" }

const all_done: u8 = 0
const some_remain: u8 = 1
const stopped: u8 = 2

// Names come from other people's files, so they mustn't be able to control the terminal.
fn print_line(line: Str) { Console.print(printf.replace_control_chars(line)) }

fn list_fonts(templates: Path) -> u8 {
  var exit_code = all_done
  for entry in folders.templates_in(templates) {
    fonts = Template.parse(folders.read_template(entry)).fonts_in_use() catch e {
      print_line("{entry.name}: failed: {e.reason}")
      exit_code = some_remain
      continue
    }

    print_line("{entry.name}: {if fonts.is_empty() { "no fonts" } else { fonts.join(", ") }}")
  }

  exit_code
}

fn describe(converted: conversion.Conversion) -> Text {
  var line = converted.overrides.with_noun("local override")
  if not converted.fallbacks.is_empty() {
    line += "; falls back on {converted.fallbacks.join(", ")}"
  }

  if not converted.no_longer_embedded.is_empty() {
    line += "; no longer embeds {converted.no_longer_embedded.join(", ")}"
  }

  line
}

// Converts every template, and saves the results if there's a folder for them.
fn migrate(templates: Path, inputs: Inputs, out: Path?) -> u8 {
  claim if out is none {
    folders.prepare_output never called and folders.save never called
  }

  // The ranking is of just the templates that were blocked, each with its own blockers.
  claim before Ranking.lines(ranked) {
    ranked.templates
      == conversion.convert.calls.filter_map(
        call => if call.result is some(outcome) and outcome.verdict is :blocked(blockers) {
          some(blockers)
        } else {
          none
        }
      )
  }

  // What's saved under a template's name is the conversion of that template.
  claim before folders.save(_, name, ready) {
    last folders.read_template(entry) returned source
      and entry.name == name
      and last conversion.convert(source, _) returned outcome
      and outcome.verdict == :ready(ready)
  }

  policy = folders.read_policy(inputs.policy.path(), inputs.characters.path())
  entries = folders.templates_in(templates)
  if out is some(folder) { folders.prepare_output(folder, templates) }

  var standings = Ranking.new(), converted = 0, unchanged = 0, blocked = 0, failed = 0
  var on_text = Set<Text>()
  for entry in entries {
    outcome = conversion.convert(folders.read_template(entry), policy) catch e {
      print_line("{entry.name}: failed: {e.reason}")
      failed += 1
      continue
    }

    on_text.extend(outcome.old_fonts)
    match outcome.verdict {
      :ready(ready) => {
        if out is some(folder) { folders.save(folder, entry.name, ready) }
        if ready.has_changed {
          print_line("{entry.name}: converted with {describe(ready)}")
          converted += 1
        } else {
          print_line("{entry.name}: unchanged")
          unchanged += 1
        }
      }
      :blocked(blockers) => {
        print_line("{entry.name}: blocked by {ranking.describe(blockers)}")
        standings.add_template(blockers)
        blocked += 1
      }
    }
  }

  print_line("")
  print_line("{converted} converted, {unchanged} unchanged, {blocked} blocked, {failed} failed")
  for line in standings.lines() { print_line(line) }
  for rule in policy.rules_for_none_of(on_text) {
    io.print_error("refont: policy line {rule.line_number}: no template has text in {rule.font}")
  }

  if blocked == 0 and failed == 0 { all_done } else { some_remain }
}

fn run(command: Command) -> u8 {
  match command {
    :fonts(templates) => list_fonts(templates.path())
    :check(templates, inputs) => migrate(templates.path(), inputs, none)
    :convert(templates, inputs, output) => migrate(templates.path(), inputs, output.out.path())
  }
}

fn main() -> u8 {
  command = cli.read<Command>("refont") catch e { return cli.report(e) }
  run(command) catch e {
    message: Text = match e {
      io.Error(error) => "{error.unquoted()}"
      folders.BadSetup(setup) => setup.message
    }

    io.report(stopped, "refont: {system.unquoted_line(message)}")
  }
}
