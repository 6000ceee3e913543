import ./samples { Sample, default_style, in_font, paragraph, parse_policy, span, style }
import ./search
import ./template { Template }

// The font that each of these styles names or inherits after the conversion, leaving out defaults.
fn fonts_after(
  sample: Sample,
  family: Str,
  names: Str,
  policy: Str = samples.policy_text,
) -> List<Text> {
  ready = samples.converted(sample.xml(), policy)
  tree = Template.parse(ready.contents).tree
  after = Styles.of(tree, tree.root())
  names.words()
    .map(name => after.resolve(tree, after.chain(tree, family, name), :western).font else "none")
}

fn in_arial(styles: Str, body: Str) -> Sample {
  Sample { styles: default_style("paragraph", in_font("Arial")) + styles, body }
}

// D inherits from C, which inherits from B. E names a font of its own.
fn heirs(family: Str) -> Text {
  style(family, "B")
    + style(family, "C", parent: "B")
    + style(family, "D", parent: "C")
    + style(family, "E", in_font("Carlito"), parent: "B")
}

test "an unused style doesn't follow its parent into a symbol font" {
  (family, box) = each(("paragraph", paragraph("B", "☐")), ("text", paragraph("", span("B", "☐"))))
  sample = in_arial(heirs(family), paragraph("", "abc") + box + paragraph("C", ""))
  expect fonts_after(sample, family, "B C D E") == ["Signs", "Latin", "Latin", "Carlito"]
}

test "an unused style goes on inheriting where that gives it the first proposal" {
  sample = in_arial(heirs("paragraph"), paragraph("B", "abc"))
  expect fonts_after(sample, "paragraph", "B C D") == ["none", "none", "none"]
}

test "only the topmost unused style is edited" {
  sample = in_arial(heirs("paragraph"), paragraph("", "abc") + paragraph("B", "☐"))
  parsed = Template.parse(sample.xml())
  planned = search.choose_fonts(parsed.runs, parse_policy())
  before = Styles.of(parsed.tree, parsed.tree.root())
  used = plan.used_slots(parsed.runs)
  added = fonts_for_styles(parsed.tree, before, used, parse_policy(), planned)
  expect added.keys().map(slot => parsed.tree.attribute(slot.style, "style:name") else "") == ["C"]
}

test "an unused style doesn't follow the default into a symbol font" {
  cell = "<table:table-cell><text:p>☐</text:p></table:table-cell>"
  (kind, family, body) = each(
    ("text", "paragraph", "<text:p>☐</text:p>"),
    (
      "spreadsheet",
      "table-cell",
      "<table:table><table:table-row>{cell}</table:table-row></table:table>",
    ),
    ("drawing", "graphic", "<draw:rect><text:p>☐</text:p></draw:rect>"),
  )
  sample = Sample { kind, styles: default_style(family, in_font("Arial")) + heirs(family), body }
  expect fonts_after(sample, family, "B D E") == ["Latin", "Latin", "Carlito"]
}

test "an unused style that wasn't in a licensed font keeps its font" {
  styles = default_style("paragraph", in_font("Carlito"))
    + default_style("graphic", in_font("Arial"))
    + heirs("paragraph")
  body = "<draw:rect>{paragraph("", "abc")}{paragraph("B", "☐")}</draw:rect>"
  expect fonts_after(Sample { styles, body }, "paragraph", "B C") == ["Signs", "Carlito"]
}

test "a broken style that no text uses doesn't fail the template" {
  broken = style("paragraph", "X", parent: "X") + style("paragraph", "Y").repeat(2)
  sample = in_arial(heirs("paragraph") + broken, paragraph("", "☐"))
  expect fonts_after(sample, "paragraph", "B") == ["Latin"]
}

const with_fallback = "Arial = Latin, Greek | Signs"

test "an unused style doesn't follow its parent into a fallback" {
  sample = in_arial(heirs("text"), paragraph("", span("B", "☐")))
  expect fonts_after(sample, "text", "B C D E", with_fallback)
    == ["Signs", "Latin", "Latin", "Carlito"]
}

test "a style that loses a leftover name inherits its font, and so do its heirs" {
  styles = style("paragraph", "B", in_font(each("Carlito", "Times")))
    + style("paragraph", "C", in_font("Frutiger"), parent: "B")
    + style("paragraph", "D", parent: "C")
    + style("paragraph", "E", in_font("Frutiger"))
  sample = in_arial(styles, paragraph("B", "aβ"))
  expect fonts_after(sample, "paragraph", "B C D E") is [parent, first, second, "none"]
    and parent is "Carlito" | "Wide"
    and first == parent
    and second == parent
}
