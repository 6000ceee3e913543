// These tests run the real main, and the real Python, on a simulated disk.
import server/scenarios { CommandResult, run_command, write_file }
import ./samples { Sample, face, in_font, paragraph, style }

// A template whose one paragraph is in the given font. It also declares Frutiger, and doesn't use
// it.
fn letter(font: Str, text: Str) -> Text {
  Sample {
    faces: face("Frutiger", "Frutiger"),
    styles: style("paragraph", "Body", in_font(font))
      + style("paragraph", "Old", in_font("Frutiger")),
    body: paragraph("Body", text) + paragraph("Old", ""),
  }.xml()
}

fn with_tool(scene: fn()) {
  scenarios.run(main, autostart: false, files: [("in/notes.txt", "")], scene)
}

test "fonts lists what's used, and goes on past a file that it can't read" with scenarios {
  with_tool(() => {
    write_file("in/a.fodt", letter("Arial", "Moin"))
    write_file("in/b.ott", "PK")
    write_file("in/c.fodt", "<html/>")
    write_file("in/d.fodt", "<")
    write_file("in/forms/e.FODT", letter("Arial", ""))
    stdout = """
      a.fodt: Arial
      b.ott: failed: it's zipped, so save it as flat XML first
      c.fodt: failed: it isn't a flat OpenDocument file
      d.fodt: failed: bad XML: unclosed token: line 1, column 0
      forms/e.FODT: no fonts

      """
    expect run_command("fonts in") == CommandResult { exit_code: 1, stdout }
  })
}

test "a missing folder stops the run" with scenarios {
  with_tool(() => {
    expect run_command("fonts gone")
      == CommandResult { exit_code: 2, stderr: "refont: gone: no such file or folder\n" }
  })
}
