import ./conversion
import ./forms { form, spans_in }
import ./samples {
  Sample, bullet_level, content_control, in_font, list_item, list_of, list_style, paragraph, span,
  style, text_properties,
}
import ./styles
import ./tree { Id, Tree }

// Heir inherits from K. So do the automatic styles T1 and T2, but not T3 or T4.
fn with_styles(body: Str, more: Str = "") -> Sample {
  shared = style("text", "K")
    + style("text", "Heir", parent: "K")
    + style("text", "Named", in_font("Arial"), parent: "K")
    + style("paragraph", "B")
    + style("paragraph", "Free", in_font("Carlito"))
  automatic = style("text", "T1", parent: "K")
    + style("text", "T2", parent: "K")
    + style("text", "T3")
    + style("text", "T4")
    + style("paragraph", "P1", in_font("Arial"))
  Sample { ..form(body, shared + more), automatic }
}

fn fallbacks_below(tree: Tree, id: Id) -> List<Text> {
  if tree.attribute(id, "style:font-name") is some(font)
      and font is "Boxes" | "Pictos" | "Turkish" {
    return [font]
  }

  tree.children(id).flat_map(child => fallbacks_below(tree, child))
}

// The styles that name a fallback afterward, where Refont is a new span's, and the overrides.
fn given(body: Str, more: Str = "") -> Text {
  :ready(ready) = conversion.convert(
    with_styles(body, more).xml(),
    samples.parse_policy(samples.fallback_policy),
  ).verdict else return "blocked"
  tree = Tree.parse(ready.contents)
  var found = ""
  for section in ["office:styles", "office:automatic-styles"] {
    for id in styles.section(tree, tree.root(), section) {
      name = tree.attribute(id, "style:name") else "default"
      for font in fallbacks_below(tree, id) { found += "{name}={font} " }
    }
  }

  "{found}{ready.overrides}"
}

fn given_for(content: Str) -> Text { given(paragraph("", content)) }

test "a character style takes the fallback that all of its text is due" {
  expect given_for(span("K", "☐") + " Ja " + span("K", "☐ ☐<text:tab/>☐")) == "K=Boxes 0"
  expect given_for(span("K", content_control(list_item("Ayşe") + "Name"))) == "K=Turkish 0"
}

test "it doesn't if any other text would get its font from there" {
  other = each(
    paragraph("", span("K", "nicht")),
    paragraph("", "a" + span("K", " ")),
    paragraph("", span("Heir", "a")),
    paragraph("", span("K", span("T3", "a"))),
    paragraph("Free", span("K", "☐")),
  )
  expect given(paragraph("", span("K", "☐")) + other) == "Refont=Boxes 1"
  expect given_for(span("K", "☐☎")) == "Refont=Pictos Refont2=Boxes 2"
}

test "text that has its font from a nearer style doesn't count" {
  expect given_for(span("K", "☐") + span("Named", "a")) == "K=Boxes 0"
  expect given_for(span("K", "☐") + span("Heir", "☎")) == "K=Boxes Heir=Pictos 0"
  expect given_for(span("K", "☐") + span("T1", "☐") + span("T2", "☎")) == "K=Boxes T2=Pictos 1"
}

test "an automatic style takes one only if no shared style can, and counts once" {
  expect given_for(span("T1", "☐") + span("T3", span("K", "☐"))) == "K=Boxes 0"
  expect given_for(span("T3", "☐").repeat(3)) == "T3=Boxes 1"
  expect given_for(span("K", "a") + span("T3", span("T4", "☐") + span("T1", "☐"))) == "T3=Boxes 1"
}

test "no paragraph style or default takes one" {
  name = each("", "B", "P1")
  expect given(paragraph(name, "☐").repeat(2)) == "Refont=Boxes 2"
  expect given(paragraph(name, content_control(list_item("☐")))) == "blocked"
}

test "a bullet takes its fallback on its level, and leaves its character style alone" {
  properties = text_properties(each("", in_font("Arial")))
  level = bullet_level(1, "➔", properties, style_name: each("None", "K", "Named"))
  list = list_of(paragraph("", "Anlage"), "text:style-name='L'")
  expect given(list, list_style("L", level)) == "L=Pictos 0"
}

test "a sheet's plain text is cut, and its other text is one piece" {
  (attributes, content, expected) = each(
    ("", "☐ Ja ☐ Nein", "[Boxes:☐] Ja [Boxes:☐] Nein"),
    ("", span("K", "☐ ") + "Ja", "☐ Ja"),
    ("", span("K", "☐ Ja"), "blocked by Arial (U+2610)"),
    ("table:formula='of:=A1'", "☐", "blocked by Arial (U+2610)"),
  )
  cell = "<table:table-cell table:style-name='C' {attributes}><text:p>{content}</text:p></table:table-cell>"
  table = "<table:table><table:table-row>{cell}</table:table-row></table:table>"
  sheet = Sample { ..with_styles(table, style("table-cell", "C")), kind: "spreadsheet" }
  expect spans_in(sheet) == expected
}
