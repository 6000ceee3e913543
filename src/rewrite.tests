import ./samples { Sample, face, in_font, paragraph, parse_policy, span, style }
import ./search
import ./template { Template }

fn rewritten(source: Str) -> Text {
  parsed = Template.parse(source)
  rules = parse_policy()
  fonts = search.choose_fonts(parsed.runs, rules)
  apply(parsed.tree, parsed.runs, rules, fonts).serialize().utf8_lossy()
}

fn in_arial(body: Str) -> Sample {
  Sample { styles: style("paragraph", "P", in_font("Arial")), body }
}

test "a style gets its new font by both names, and keeps its size" {
  properties =
    in_font("Arial") + "fo:font-family='Arial' style:font-charset='x-symbol' fo:font-size='9pt'"
  xml = rewritten(
    Sample { styles: style("paragraph", "P", properties), body: paragraph("P", "a") }.xml()
  )
  expect xml.contains(
    `<style:text-properties style:font-name="Latin" fo:font-family="'Latin'" fo:font-size="9pt" />`
  )
  expect xml.contains(`<style:font-face style:name="Latin" svg:font-family="'Latin'" />`)
}

test "a declaration is reused only if it stands for the new font" {
  sample = in_arial(paragraph("P", "a"))
  expect rewritten(Sample { ..sample, faces: face("F1", "Latin") }.xml())
    .contains(`style:font-name="F1"`)
  expect rewritten(Sample { ..sample, faces: face("Latin", "Other") }.xml())
    .contains(`style:font-name="Latin2"`)
}

test "plain text isn't given the declaration of a bold face" {
  faces = "<style:font-face style:name='F1' svg:font-family='Latin' style:font-adornments='Bold'/>"
  expect rewritten(Sample { ..in_arial(paragraph("P", "a")), faces }.xml())
    .contains(`style:font-name="Latin"`)
}

// What a declaration can say besides its font, all of which changes how its text is drawn.
table Extra | attribute: Str                  | others: Str | inside: Str {
  bold      | "style:font-adornments='Bold'"  | ""          | ""
  weight    | "svg:font-weight='700'"         | ""          | ""
  slant     | "svg:font-style='italic'"       | ""          | ""
  capitals  | "svg:font-variant='small-caps'" | ""          | ""
  narrow    | "svg:font-stretch='condensed'"  | ""          | ""
  size      | "svg:font-size='8pt'"           | ""          | ""
  symbols   | "style:font-charset='x-symbol'" | ""          | ""
  subset    | "svg:unicode-range='U+30-39'"   | ""          | ""
  stand_in  | ""                              | ", Arial"   | ""
  second    | ""                              | ";Arial"    | ""
  embedded  | ""                              | ""          | "<svg:font-face-src/>"
}

test "a new font brings nothing along from the template's declarations" (
  declared: List<(Bool, Extra?)>,
) {
  var faces = "", plain = Set<Text>()
  for at, (is_greek, extra) in declared {
    family = (if is_greek { "Greek" } else { "Latin" }) + (extra?.others else "")
    attributes = "style:name='F{at}' svg:font-family='{family}' style:font-pitch='variable'"
    faces += "<style:font-face {attributes} {extra?.attribute else ""}>"
      + "{extra?.inside else ""}</style:font-face>"
    if extra is none { _ = plain.add("F{at}") }
  }

  // The style takes one font, and a span takes the other.
  xml = rewritten(Sample { ..in_arial(paragraph("P", "abc") + paragraph("P", "Ω")), faces }.xml())
  expect Template.parse(xml).fonts_in_use() == ["Greek", "Latin"]
  for at in 0..declared.size {
    expect plain.has("F{at}") or not xml.contains("style:font-name=\"F{at}\"")
  }
}

test "each stretch gets one span, and spans share a style whose name was free" {
  body =
    paragraph("P", "abc").repeat(3) + paragraph("P", "α<text:tab/>β" + span("Refont", "x") + "γ")
  xml = rewritten(Sample { ..in_arial(body), automatic: style("text", "Refont") }.xml())
  added = `<text:span text:style-name="Refont2">`
  expect xml.contains(
    "{added}α<text:tab />β</text:span><text:span text:style-name=\"Refont\">x</text:span>{added}γ</text:span>"
  )
  expect xml.count(`style:font-name="Greek"`) == 1
}

test "an unused style gets its first proposal, or loses its font if there is none" {
  xml = rewritten(
    Sample {
      styles: style("text", "A", in_font("Times")) + style("text", "B", in_font("Frutiger")),
    }.xml()
  )
  expect xml.contains(`style:font-name="Latin"`)
    and not xml.contains("Times")
    and not xml.contains("Frutiger")
}

test "a leftover name goes with its family and its mark, and the other scripts keep theirs" {
  script = each(Script.all)
  other = each(Script.all.filter(each => each != script))
  naming = each(
    "{script.name_attribute}='F1'",
    "{script.family_attribute}='frutiger, serif'",
    "{script.name_attribute}='F1' {script.family_attribute}='Arial'",
    "{script.name_attribute}='Frutiger' {script.encoding_attribute}='x-symbol'",
  )
  kept = "{other.name_attribute}=\"Carlito\" fo:font-size=\"9pt\""
  leftover = style("paragraph", "P", "{naming} {kept}")
  faces = face("F1", "Frutiger")
  xml = rewritten(
    each(
      Sample { faces, styles: leftover },
      Sample { faces, automatic: leftover, body: paragraph("P", "") },
      Sample { body: samples.embedded(Sample { faces, styles: leftover }) },
    ).xml()
  )
  expect xml.contains("<style:text-properties {kept} />")
}

test "missing sections and namespaces are added" {
  source = in_arial(paragraph("P", "abc") + paragraph("P", "Ω"))
    .xml()
    .replace("<office:font-face-decls></office:font-face-decls>", "")
    .replace("<office:automatic-styles></office:automatic-styles>", "")
    .replace("svg-compatible", "something-else")
  after = Template.parse(rewritten(source))
  names = after.tree.children(after.tree.root()).map(child => after.tree.name(child))
  expect names.filter(name => not name.is_empty()) == sections
  expect after.fonts_in_use() == ["Greek", "Latin"]
}

test "an embedded object gets its own declarations and span styles" {
  body = paragraph("P", "abc") + paragraph("P", "Ω")
  xml = rewritten(in_arial(samples.embedded(in_arial(body)) + body).xml())
  expect Template.parse(xml).runs.map(run => run.format.font else "")
    == ["Latin", "Greek", "Latin", "Greek"]
  expect xml.count(`<style:font-face style:name="Greek"`) == 2
}
