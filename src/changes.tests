import ./declarations
import ./samples { Sample, face, in_font, paragraph, span, style }

const spaced = "a<text:tab/>b<text:s text:c='3'/>c<text:line-break/>d"
const date = "<text:date text:fixed='true'>1.1.</text:date>"
const picture = "<draw:frame svg:width='2cm'><draw:image><office:binary-data>QUJD</office:binary-data></draw:image></draw:frame>"

fn free_face() -> Text { samples.embedded_face("Free", "Free") }

fn original() -> Sample {
  Sample {
    faces: " {face("Arial", "Arial")}\n{free_face()}\t",
    styles: style(
      "paragraph",
      "P",
      in_font("Arial") + "fo:color='#000000'",
      inside: "<style:paragraph-properties fo:margin='1cm'/>",
    )
      + style("paragraph", "Q", parent: "P")
      + style("text", "Bold", "fo:font-weight='bold'"),
    body: "<!-- note -->" + paragraph("P", spaced + span("Bold", date) + picture),
  }
}

// Has one of each change that a conversion may make.
fn converted() -> Sample {
  var sample = original()
  sample.faces = sample.faces.replace(face("Arial", "Arial"), "") + face("Latin", "Latin")
  sample.styles = sample.styles
    .replace(in_font("Arial"), in_font("Latin"))
    .replace(
      style("paragraph", "Q", parent: "P"),
      style("paragraph", "Q", in_font("Wide"), parent: "P"),
    )
  sample.automatic = style("text", "New", in_font("Greek"))
  sample.body = sample.body.replace(spaced, span("New", spaced))
  sample
}

fn is_accepted(before: Str, after: Str) -> Bool {
  tree = Tree.parse(before)
  differ_only_in_fonts(
    tree,
    Tree.parse(after),
    declarations.licensed_in(tree, samples.parse_policy()),
  )
}

test "licensed declarations go, and fonts, declarations and spans may be added, in new sections too" {
  expect is_accepted(original().xml(), converted().xml())
  expect is_accepted(converted().xml(), converted().xml())

  // A new section comes with no white space of its own.
  end = "</office:automatic-styles>"
  expect is_accepted(
    original().xml().replace("<office:automatic-styles>{end}\n", ""),
    converted().xml().replace("{end}\n", end),
  )
}

test "any other change is noticed" {
  (from, to) = each(
    ("<text:tab/>", ""),
    ("a<text:tab/>b", "ab<text:tab/>"),
    ("<text:line-break/>", "<text:tab/>"),
    ("<text:line-break/>", "<text:line-break/><text:line-break/>"),
    ("text:c='3'", "text:c='2'"),
    ("text:c='3'", ""),
    ("<text:tab/>", "<text:tab text:tab-ref='1'/>"),
    ("<text:tab/>", "<text:tab style:font-name='Latin'/>"),
    ("<text:tab/>", span("Bold", "<text:tab/>")),
    ("text:fixed='true'", "text:fixed='false'"),
    ("QUJD", "QUJE"),
    ("'2cm'", "'3cm'"),
    ("'1cm'", "'0cm'"),
    ("#000000", "#ffffff"),
    ("<!-- note -->", "<!-- other -->"),
    ("</office:document>", "</office:document><!-- more -->"),
    ("</office:text>", "<text:p/></office:text>"),
    ("style:parent-style-name='P'", ""),
    ("xmlns:chart=", "xmlns:other="),
    (free_face(), ""),
    (free_face(), face("Free", "Free")),
    (free_face(), samples.embedded_face("Free", "Latin")),
    (free_face(), face("Arial", "Arial") + free_face()),
    ("AAEAAAAK", "AAEA"),
    (" \n{free_face()}", " {free_face()}"),
    (face("Latin", "Latin"), face("Arial", "Latin")),
    ("style:name='Latin'", "style:name='Latin' style:font-charset='x-symbol'"),
    (in_font("Wide"), in_font("Wide") + "fo:font-size='9pt'"),
    (in_font("Greek"), in_font("Greek") + "fo:font-size='9pt'"),
    ("style:name='New'", "style:name='New' style:parent-style-name='Bold'"),
    ("text:style-name='New'", "text:style-name='New' text:class-names='Bold'"),
    ("'New'", "'Bold'"),
  )
  after = converted().xml()
  expect after.contains(from)
  expect not is_accepted(original().xml(), after.replace(from, to))
}

test "a span's style has to be in the span's own document" {
  inner = Sample { body: paragraph("P", "a") }
  with_span = Sample { body: paragraph("P", span("New", "a")) }
  automatic = style("text", "New", in_font("Greek"))
  before = Sample { body: samples.embedded(inner) }.xml()
  expect is_accepted(
    before,
    Sample { body: samples.embedded(Sample { ..with_span, automatic }) }.xml(),
  )
  expect not is_accepted(before, Sample { automatic, body: samples.embedded(with_span) }.xml())
}

fn accepts_cut(before: Str, after: Str) -> Bool {
  content = after.replace("[", "<text:span text:style-name='New'>").replace("]", "</text:span>")
  automatic = style("text", "New", in_font("Signs"))
  is_accepted(
    Sample { body: paragraph("P", before) }.xml(),
    Sample { automatic, body: paragraph("P", content) }.xml(),
  )
}

test "new spans may cut a text, but not lose, add or move even a space" {
  before = "☐ Ja  ☐<text:tab/>b"
  for after in ["[☐] Ja  [☐]<text:tab/>b", "[☐][ Ja ] [☐<text:tab/>]b"] {
    expect accepts_cut(before, after)
  }

  wrong = each(
    "[☐]Ja  [☐]<text:tab/>b",
    "[☐] Ja [☐]<text:tab/>b",
    "[☐ ] Ja  [☐]<text:tab/>b",
    "[☐]  Ja [☐]<text:tab/>b",
    "[☐] Ja  [☐] <text:tab/>b",
    "[☐] Ja  <text:tab/>[☐]b",
    "[☐] Ja <text:s/>[☐]<text:tab/>b",
    "[☐] Ja  [☐]<text:tab/>",
    "[☐] Ja  [☐]<text:tab/>[b] ",
    "[[☐] Ja  ]☐<text:tab/>b",
  )
  expect not accepts_cut(before, wrong)
}
