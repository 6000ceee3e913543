// These tests run the real main, and the real Python, on a simulated disk.
import server/scenarios { CommandResult, read_file, run_command, start_command, write_file }
import ./forms { form }
import ./samples { Sample, content_control, embedded_face, face, in_font, paragraph, span, style }

// A template whose one paragraph is in the given font. It also declares Frutiger, and doesn't use
// it.
fn letter(font: Str, text: Str) -> Text {
  Sample {
    faces: face("Frutiger", "Frutiger"),
    styles: style("paragraph", "Body", in_font(font))
      + style("paragraph", "Old", in_font("Frutiger")),
    body: paragraph("Body", text) + paragraph("Old", ""),
  }.xml()
}

const inputs = "in --policy policy.txt --characters lists"

fn with_tool(scene: fn()) {
  scenarios.run(main, autostart: false, files: [("in/notes.txt", "")], () => {
    write_file("policy.txt", samples.policy_text)
    for font in ["Latin", "Greek", "Signs", "Wide", "Han", "Turkish", "Boxes", "Pictos"] {
      write_file("lists/{font}.txt", samples.characters_of(font))
    }

    scene()
  })
}

test "fonts lists what's used, and goes on past a file that it can't read" with scenarios {
  with_tool(() => {
    write_file("in/a.fodt", letter("Arial", "Moin"))
    write_file("in/b.ott", "PK")
    write_file("in/c.fodt", "<html/>")
    write_file("in/d.fodt", "<")
    write_file("in/forms/e.FODT", letter("Arial", ""))
    stdout = """
      a.fodt: Arial
      b.ott: failed: it's zipped, so save it as flat XML first
      c.fodt: failed: it isn't a flat OpenDocument file
      d.fodt: failed: bad XML: unclosed token: line 1, column 0
      forms/e.FODT: no fonts

      """
    expect run_command("fonts in") == CommandResult { exit_code: 1, stdout }
  })
}

// A slide whose table has a design of two styles, and a table in its cell.
fn nested_tables() -> Sample {
  parts = "<table:body table:style-name='A'/><table:first-row table:style-name='B'/>"
  design = "<table:table-template table:name='D'>{parts}</table:table-template>"
  outer_cell = "<table:table-cell>{samples.one_row(samples.cell("a"))}</table:table-cell>"
  Sample {
    kind: "presentation",
    styles: style("table-cell", "A") + style("table-cell", "B") + design,
    body: samples.one_row(outer_cell, "table:template-name='D'"),
  }
}

test "a template that fails is given its reason, and an unused style is never one" with scenarios {
  circle = style("paragraph", "X", in_font("Frutiger"), parent: "X")
  with_tool(() => {
    write_file("in/a.fodt", form(paragraph("X", "a"), circle).xml())
    write_file("in/b.fodt", form(paragraph("X", "a"), style("paragraph", "X").repeat(2)).xml())
    write_file("in/c.fodp", nested_tables().xml())
    write_file("in/d.fodt", "<!DOCTYPE a>" + letter("Arial", "a"))
    write_file("in/e.fodt", letter("Arial", "<text:tab/>"))
    write_file("in/sub/f.fodt", form(paragraph("", "a"), circle).xml())
    stdout = """
      a.fodt: failed: the style X inherits from itself
      b.fodt: failed: the style X is defined twice
      c.fodp: failed: a slide's table is inside a cell that can have several styles
      d.fodt: failed: bad XML: OpenDocument files have no DOCTYPE
      e.fodt: no fonts
      sub/f.fodt: Arial

      """
    expect run_command("fonts in") == CommandResult { exit_code: 1, stdout }
  })
}

test "a missing folder stops the run" with scenarios {
  with_tool(() => {
    expect run_command("fonts gone")
      == CommandResult { exit_code: 2, stderr: "refont: gone: no such file or folder\n" }
  })
}

test "convert writes what's ready and ranks what blocks the rest, and check only reports"
    with scenarios {
  with_tool(() => {
    write_file("in/a.fodt", letter("Arial", "5 Ω"))
    write_file("in/b.fodt", letter("Frutiger", "Moin"))
    write_file("in/c.fodt", letter("frutiger", "Moin"))
    free = letter("Carlito", "Moin").replace("Frutiger", "Caladea")
    write_file("in/d.fodt", free)
    write_file("in/e.fodt", "<html/>")
    write_file("in/forms/tax/f.fodt", letter("Arial", "Grüße"))
    stdout = """
      a.fodt: blocked by Arial (U+03A9)
      b.fodt: blocked by Frutiger
      c.fodt: blocked by Frutiger
      d.fodt: unchanged
      e.fodt: failed: it isn't a flat OpenDocument file
      forms/tax/f.fodt: converted with 0 local overrides

      1 converted, 1 unchanged, 3 blocked, 1 failed
      Font      Blocks  Alone  Missing characters
      Frutiger       2      2
      Arial          1      1  U+03A9

      """
    stderr = """
      refont: policy line 2: no template has text in Times
      refont: policy line 3: no template has text in SimSun

      """
    expect run_command("check {inputs}") == CommandResult { exit_code: 1, stdout, stderr }
    expect run_command("convert {inputs} --out new")
      == CommandResult { exit_code: 1, stdout, stderr }
    expect run_command("fonts new")
      == CommandResult { stdout: "d.fodt: Carlito\nforms/tax/f.fodt: Latin\n" }
    expect read_file("new/d.fodt") == free
    expect read_file("in/forms/tax/f.fodt") == letter("Arial", "Grüße")
  })
}

test "the output can't go among the originals, or among older files" with scenarios {
  with_tool(() => {
    write_file("in/a.fodt", letter("Arial", "Moin"))
    for out in ["in", "in/new", "./in/."] {
      expect run_command("convert {inputs} --out {out}") == CommandResult {
        exit_code: 2,
        stderr: "refont: --out can't be inside the templates' folder\n",
      }
    }

    expect run_command("convert {inputs} --out new").exit_code == 0
    expect run_command("convert {inputs} --out new")
      == CommandResult { exit_code: 2, stderr: "refont: --out has to be a new or empty folder\n" }
  })
}

test "of two runs into one folder, only one succeeds" with scenarios {
  with_tool(() => {
    write_file("in/a.fodt", letter("Arial", "Moin"))
    first = start_command("convert {inputs} --out new")
    second = start_command("convert {inputs} --out new")
    codes = (first.wait_for_exit(1m), second.wait_for_exit(1m))
    expect codes == (0, 2) or codes == (2, 0)
    expect run_command("fonts new").stdout == "a.fodt: Latin\n"
  })
}

test "a mistake in the policy or in a list stops the run" with scenarios {
  (file, text, message) = each(
    ("policy.txt", "Arial =\nArial =", "the policy, line 2: this font already has a line"),
    ("policy.txt", "Arial = Other", "lists/Other.txt: no such file or folder"),
    ("policy.txt", "Arial = Latin | Other", "lists/Other.txt: no such file or folder"),
    (
      "policy.txt",
      "Times = Latin\nArial = | Signs",
      "the policy, line 2: a bar needs proposals before it and fallbacks after it",
    ),
    ("lists/Han.txt", "20 zz", "Han.txt, line 1: zz isn't a code point or a range"),
    ("lists/Latin.txt", "20-7e\nff-a0", "Latin.txt, line 2: ff-a0 isn't a code point or a range"),
  )
  with_tool(() => {
    write_file(file, text)
    expect run_command("check {inputs}")
      == CommandResult { exit_code: 2, stderr: "refont: {message}\n" }
  })
}

test "a failure to write stops the run, and leaves only whole files" with scenarios {
  with_tool(() => {
    for name in ["a", "b", "c"] { write_file("in/{name}.fodt", letter("Arial", "Moin")) }
    expect run_command("convert {inputs} --out whole").exit_code == 0
    whole = read_file("whole/a.fodt") else panic("it was just converted")

    // There's room for one file and a half.
    scenarios.main_host().edit_disk(disk => { disk.free_bytes = whole.size * 3 / 2 })
    result = run_command("convert {inputs} --out new")
    expect result.exit_code == 2 and result.stdout == "a.fodt: converted with 0 local overrides\n"
    expect not result.stderr.contains("policy line")  // The other templates weren't read.
    expect read_file("new/a.fodt") == whole
    expect read_file("new/b.fodt") is none and read_file("new/c.fodt") is none
    expect read_file("in/b.fodt") == letter("Arial", "Moin")
  })
}

test "a policy line whose font is on no text gets a warning" with scenarios {
  name = each("Airal", "\"Arial\"", "Arial, Times")
  with_tool(() => {
    write_file("policy.txt", "# licensed fonts\n{name} = Latin\n")
    write_file("in/a.fodt", letter("Arial", "Antrag"))
    expect run_command("check {inputs}") == CommandResult {
      stdout: "a.fodt: unchanged\n\n0 converted, 1 unchanged, 0 blocked, 0 failed\n",
      stderr: "refont: policy line 2: no template has text in {name}\n",
    }
  })
}

test "a font that's only declared, or in an unused style, gets a warning" with scenarios {
  with_tool(() => {
    write_file("policy.txt", "ARIAL = Latin\nFrutiger =\n")
    write_file("in/a.fodt", letter("Arial", "Antrag"))
    expect run_command("convert {inputs} --out new") == CommandResult {
      stdout: "a.fodt: converted with 0 local overrides\n\n1 converted, 0 unchanged, 0 blocked, 0 failed\n",
      stderr: "refont: policy line 2: no template has text in Frutiger\n",
    }
  })
}

table Font | title: Str | in_policy: Str {
  arial    | "Arial"    | "ARIAL"
  times    | "Times"    | "times"
  frutiger | "Frutiger" | "Frutiger"
  slip     | "Carlito"  | "Calrito"
}

// What becomes of a template if its font is licensed. It's a second font that blocks one.
type Fate = converted | blocked(second: Font) | failed | only_declared

fn Fate.template(self, font: Font) -> Text {
  styles = style("paragraph", "A", in_font(font.title))
  body = paragraph("A", "Moin")
  match self {
    :converted => Sample { styles, body }.xml()
    :only_declared => Sample { faces: face(font.title, font.title) }.xml()
    :failed => Sample {
      styles: styles + style("paragraph", "B", parent: "B"),
      body: body + paragraph("B", "Moin"),
    }.xml()
    :blocked(second) => Sample {
      styles: styles + style("paragraph", "B", in_font(second.title)),
      body: body + paragraph("B", "ж"),
    }.xml()
  }
}

// A line that's none is a comment.
test "just the lines whose fonts are on no text get warnings, and they change nothing else" (
  lines: [Font?; 4],
  templates: [(Font, Fate)?; 3],
) with scenarios {
  var on_text = Set<Text>()
  for (font, fate) in templates.filter_map(each => each) {
    if fate is :converted | :blocked(_) { _ = on_text.add(font.title.lower_ascii()) }
    if fate is :blocked(second) { _ = on_text.add(second.title.lower_ascii()) }
  }

  // `matching` leaves out the lines for fonts that no template has, even as a declaration.
  var policy = "", matching = "", stderr = "", of_declared = ""
  for at, line in lines {
    if line is some(font) and not lines[..at].has(font) {
      policy += "{font.in_policy} = Latin\n"
      warning = "refont: policy line {at + 1}: no template has text in {font.in_policy}\n"
      if on_text.has(font.in_policy.lower_ascii()) {
        matching += "{font.in_policy} = Latin"
      } else {
        stderr += warning
        if font != :slip and templates.has((font, :only_declared)) {
          matching += "{font.in_policy} = Latin"
          of_declared += warning
        }
      }
    } else {
      policy += "# Arial = Latin\n"
    }

    matching += "\n"
  }

  with_tool(() => {
    for at, template in templates {
      if template is some((font, fate)) { write_file("in/{at}.fodt", fate.template(font)) }
    }

    write_file("policy.txt", policy)
    warned = run_command("convert {inputs} --out warned")
    expect warned.stderr == stderr
    expect run_command("check {inputs}") == warned

    write_file("policy.txt", matching)
    expect run_command("convert {inputs} --out quiet")
      == CommandResult { ..warned, stderr: of_declared }
    for at in 0..templates.size {
      expect read_file("quiet/{at}.fodt") == read_file("warned/{at}.fodt")
    }
  })
}

table extension_of(kind: Str) -> Str {
  "spreadsheet"  => "fods"
  "presentation" => "fodp"
  else           => "fodt"
}

// Converts the samples as a.fodt, b.fodt and so on. Returns the result, which `check` has to share,
// and the fonts of what was written.
fn migrated(policy: Str, templates: [Sample]) -> (CommandResult, Text) {
  write_file("policy.txt", policy)
  for at, sample in templates {
    write_file("in/{"abcdefgh"[at..at + 1]}.{extension_of(sample.kind)}", sample.xml())
  }

  result = run_command("convert {inputs} --out new")
  expect run_command("check {inputs}") == result
  (result, run_command("fonts new").stdout)
}

fn line(content: Str) -> Sample {
  form(paragraph("", content), style("text", "K", "fo:font-weight='bold'"))
}

fn in_times(content: Str, properties: Str = "") -> Sample {
  Sample {
    styles: samples.default_style("paragraph", in_font("Times"))
      + style("paragraph", "U", properties),
    body: paragraph("U", content),
  }
}

test "the report names the fallbacks that a template's pieces got" with scenarios {
  contents: List<Text> = [
    "☐ Ja ☐ Nein",
    "☐ ☐ ☐ Monat",
    "☎ ☎ Zentrale",
    "Frau Ayşe Şahin, ☎ 0431",
    "Ja" + content_control("☐", samples.check_box),
    "Ay<text:bookmark text:name='m'/>şe",
    "Jose\u{301}",
    "Antrag",
  ]
  stdout = """
    a.fodt: converted with 2 local overrides; falls back on Boxes
    b.fodt: converted with 1 local override; falls back on Boxes
    c.fodt: converted with 2 local overrides; falls back on Pictos
    d.fodt: converted with 2 local overrides; falls back on Pictos, Turkish
    e.fodt: converted with 1 local override; falls back on Pictos
    f.fodt: converted with 1 local override; falls back on Turkish
    g.fodt: converted with 1 local override; falls back on Turkish
    h.fodt: converted with 0 local overrides

    8 converted, 0 unchanged, 0 blocked, 0 failed

    """
  fonts = """
    a.fodt: Boxes, Latin
    b.fodt: Boxes, Latin
    c.fodt: Latin, Pictos
    d.fodt: Latin, Pictos, Turkish
    e.fodt: Latin, Pictos
    f.fodt: Turkish
    g.fodt: Turkish
    h.fodt: Latin

    """
  with_tool(() => {
    expect migrated(samples.fallback_policy, contents.map(line))
      == (CommandResult { stdout }, fonts)
  })
}

test "a fallback that a style gives is named too" with scenarios {
  box = span("K", "☐")
  level = samples.bullet_level(1, "➔", samples.text_properties(in_font("Arial")))
  templates = [
    line("{box} Ja {box} Nein"),
    line("{box} Ich stimme {span("K", "nicht")} zu"),
    form(
      paragraph("", "Antrag") + paragraph("B", "☐").repeat(2),
      style("paragraph", "B", "fo:font-size='14pt'"),
    ),
    form(
      samples.list_of(paragraph("", "Anlage"), "text:style-name='L'"),
      samples.list_style("L", level),
    ),
  ]
  stdout = """
    a.fodt: converted with 0 local overrides; falls back on Boxes
    b.fodt: converted with 1 local override; falls back on Boxes
    c.fodt: converted with 2 local overrides; falls back on Boxes
    d.fodt: converted with 0 local overrides; falls back on Pictos

    4 converted, 0 unchanged, 0 blocked, 0 failed

    """
  with_tool(() => {
    expect migrated("Arial = Latin | Boxes, Pictos", templates).0 == CommandResult { stdout }
  })
}

test "a font may be one line's proposal and another's fallback" with scenarios {
  templates = [
    line("☐ Ayşe ☐ Anna"),
    in_times("Familie Croÿ", "fo:text-transform='uppercase'"),
    in_times("Familie Croÿ"),
  ]
  stdout = """
    a.fodt: converted with 2 local overrides; falls back on Boxes
    b.fodt: converted with 1 local override; falls back on Turkish
    c.fodt: converted with 0 local overrides

    3 converted, 0 unchanged, 0 blocked, 0 failed

    """
  with_tool(() => {
    expect migrated("Arial = Latin, Turkish | Boxes\nTimes = Latin | Turkish", templates)
      == (
        CommandResult { stdout },
        "a.fodt: Boxes, Turkish\nb.fodt: Latin, Turkish\nc.fodt: Latin\n",
      )
  })
}

test "a piece that no fallback can serve blocks its template" with scenarios {
  sign = form(paragraph("", span("W", "ü") + " erledigt"), style("text", "W", in_font("Wingdings")))
  templates = [
    line("☎ ☐ Ja"),
    line("Ja" + content_control("☐", samples.check_box)),
    line(content_control(samples.list_item("Ayşe") + "Name", "loext:dropdown='true'")),
    Sample { ..sign, faces: samples.symbol_face("Wingdings") },
    in_times("☐ Ja"),
  ]
  policy = "Arial = Latin | Boxes, Turkish\nWingdings = Latin | Turkish\nTimes = Latin, Boxes"
  stdout = """
    a.fodt: blocked by Arial (U+260E)
    b.fodt: blocked by Arial (U+2612)
    c.fodt: blocked by Arial (U+015F)
    d.fodt: blocked by Wingdings (U+00FC)
    e.fodt: blocked by Times (U+2610)

    0 converted, 0 unchanged, 5 blocked, 0 failed
    Font       Blocks  Alone  Missing characters
    Arial           3      3  U+015F U+260E U+2612
    Times           1      1  U+2610
    Wingdings       1      1  U+00FC

    """
  with_tool(() => {
    expect migrated(policy, templates) == (CommandResult { exit_code: 1, stdout }, "")
  })
}

// A paragraph in one font, which ends with a span in another.
fn in_two_fonts(font: Str, text: Str, other: Str) -> Sample {
  Sample {
    styles: samples.default_style("paragraph", in_font(font)) + style("text", "K", in_font(other)),
    body: paragraph("", text + span("K", "b")),
  }
}

test "a template that two fonts block counts for both, and for neither alone" with scenarios {
  templates = [
    in_two_fonts("Arial", "ż", "Frutiger"),
    in_two_fonts("Arial", "ł", "Frutiger"),
    in_two_fonts("Frutiger", "a", "Univers"),
    in_two_fonts("Arial", "a", "Univers"),
  ]
  stdout = """
    a.fodt: blocked by Arial (U+017C), Frutiger
    b.fodt: blocked by Arial (U+0142), Frutiger
    c.fodt: blocked by Frutiger, Univers
    d.fodt: blocked by Univers

    0 converted, 0 unchanged, 4 blocked, 0 failed
    Font      Blocks  Alone  Missing characters
    Frutiger       3      0
    Univers        2      1
    Arial          2      0  U+0142 U+017C

    """
  with_tool(() => {
    expect migrated("Arial = Latin\nFrutiger =\nUnivers =", templates)
      == (CommandResult { exit_code: 1, stdout }, "")
  })
}

test "Asian text gets its own proposal, and a slide's text falls back" with scenarios {
  frame = "<draw:frame><draw:text-box>{paragraph("", "☐ erledigt")}</draw:text-box></draw:frame>"
  slide = Sample {
    kind: "presentation",
    styles: samples.default_style("graphic", in_font("Arial")),
    body: "<draw:page>{frame}</draw:page>",
  }

  stdout = """
    a.fodt: converted with 0 local overrides
    b.fodp: converted with 1 local override; falls back on Boxes

    2 converted, 0 unchanged, 0 blocked, 0 failed

    """
  with_tool(() => {
    expect migrated("Arial = Latin, Turkish | Boxes\nSimSun = Han", [line("Antrag 中文"), slide])
      == (CommandResult { stdout }, "a.fodt: Han, Latin\nb.fodp: Boxes, Latin\n")
  })
}

test "a sheet falls back in plain text, and is blocked by formatted text" with scenarios {
  contents: List<Text> = ["☐ Ja ☐ Nein", span("K", "☐ Ja")]
  sheets = contents.map(content => {
    cell =
      "<table:table-cell office:value-type='string'><text:p>{content}</text:p></table:table-cell>"
    Sample {
      kind: "spreadsheet",
      styles: samples.default_style("table-cell", in_font("Arial"))
        + style("text", "K", "fo:font-weight='bold'"),
      body: "<table:table><table:table-column/><table:table-row>{cell}</table:table-row></table:table>",
    }
  })

  stdout = """
    a.fods: converted with 2 local overrides; falls back on Boxes
    b.fods: blocked by Arial (U+2610)

    1 converted, 0 unchanged, 1 blocked, 0 failed
    Font   Blocks  Alone  Missing characters
    Arial       1      1  U+2610

    """
  with_tool(() => {
    expect migrated("Arial = Latin | Boxes", sheets).0 == CommandResult { exit_code: 1, stdout }
  })
}

const clearing_policy = "Arial = Latin | Boxes\nFrutiger ="
const frutiger_warning = "refont: policy line 2: no template has text in Frutiger\n"

// A template with these declarations, whose default font is the one that's named.
fn declaring(faces: Str, font: Str, content: Str = "Antrag") -> Sample {
  Sample {
    faces,
    styles: samples.default_style("paragraph", in_font(font)),
    body: paragraph("", content),
  }
}

// The report on what was written, under another policy.
fn checked_again(policy: Str) -> Text {
  write_file("later.txt", policy)
  result = run_command("check new --policy later.txt --characters lists")
  expect result.exit_code == 0
  result.stdout
}

test "a template that only declares a licensed font is converted, once" with scenarios {
  free = face("Free", "Free")
  templates = [
    declaring(face("Arial", "Arial") + face("Frutiger", "Frutiger"), "Arial"),
    declaring(free + face("Frutiger", "Frutiger"), "Free"),
    declaring(free + face("Other", "Other"), "Free"),
    declaring(free + face("F1", "ARIAL"), "Free"),
  ]
  stdout = """
    a.fodt: converted with 0 local overrides
    b.fodt: converted with 0 local overrides
    c.fodt: unchanged
    d.fodt: converted with 0 local overrides

    3 converted, 1 unchanged, 0 blocked, 0 failed

    """
  again = """
    a.fodt: unchanged
    b.fodt: unchanged
    c.fodt: unchanged
    d.fodt: unchanged

    0 converted, 4 unchanged, 0 blocked, 0 failed

    """
  with_tool(() => {
    expect migrated(clearing_policy, templates).0
      == CommandResult { stdout, stderr: frutiger_warning }
    expect checked_again(clearing_policy) == again
  })
}

test "the report names the fonts whose data went, and a free font keeps its data" with scenarios {
  arial = embedded_face("Arial", "Arial")
  frutiger = embedded_face("Frutiger", "Frutiger")
  link =
    "<svg:font-face-uri xmlns:xlink='http://www.w3.org/1999/xlink' xlink:href='fonts/arial.ttf'/>"
  linked = face("Arial", "Arial")
    .replace("/>", "><svg:font-face-src>{link}</svg:font-face-src></style:font-face>")
  templates = [
    declaring(frutiger + arial + embedded_face("Arial1", "ARIAL"), "Arial", "☐ Ja"),
    declaring(linked, "Arial"),
    declaring(embedded_face("Free", "Free") + frutiger, "Free"),
    declaring(arial, "Arial", "☎ 0431"),
    declaring(
      face("Free", "Free"),
      "Free",
      "Anlage" + samples.embedded(declaring(arial, "Arial", "Tabelle")),
    ),
  ]
  stdout = """
    a.fodt: converted with 1 local override; falls back on Boxes; no longer embeds Arial, Frutiger
    b.fodt: converted with 0 local overrides
    c.fodt: converted with 0 local overrides; no longer embeds Frutiger
    d.fodt: blocked by Arial (U+260E)
    e.fodt: converted with 0 local overrides; no longer embeds Arial

    4 converted, 0 unchanged, 1 blocked, 0 failed
    Font   Blocks  Alone  Missing characters
    Arial       1      1  U+260E

    """
  again = """
    a.fodt: unchanged
    b.fodt: unchanged
    c.fodt: converted with 0 local overrides; no longer embeds Free
    e.fodt: converted with 0 local overrides

    2 converted, 2 unchanged, 0 blocked, 0 failed

    """
  with_tool(() => {
    expect migrated(clearing_policy, templates).0
      == CommandResult { exit_code: 1, stdout, stderr: frutiger_warning }
    expect checked_again("Arial = Latin\nFrutiger =\nFree = Latin") == again
  })
}

test "no leftover name is there for a later proposal to replace" with scenarios {
  titles = [in_font("Frutiger"), "fo:font-family='Frutiger'"].map(
    naming => style("paragraph", "Titel", "{naming} fo:font-size='16pt'")
  )
  var templates: List<Sample> = [
    declaring(face("Arial", "Arial") + face("Frutiger", "Frutiger"), "Arial"),
    declaring(face("Free", "Free"), "Free"),
    declaring(face("Free", "Free") + face("Frutiger", "Frutiger"), "Free"),
  ]
  templates[0].styles += titles[0]
  templates[1].styles += titles[1]
  templates[2].styles =
    samples.default_style("paragraph", in_font("Free") + "style:font-name-complex='Frutiger'")
  stdout = """
    a.fodt: converted with 0 local overrides
    b.fodt: converted with 0 local overrides
    c.fodt: converted with 0 local overrides

    3 converted, 0 unchanged, 0 blocked, 0 failed

    """
  again = """
    a.fodt: unchanged
    b.fodt: unchanged
    c.fodt: unchanged

    0 converted, 3 unchanged, 0 blocked, 0 failed

    """
  with_tool(() => {
    expect migrated(clearing_policy, templates).0
      == CommandResult { stdout, stderr: frutiger_warning }
    expect checked_again("Arial = Latin\nFrutiger = Latin") == again
  })
}
