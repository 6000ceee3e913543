import ./samples { Sample, in_font, paragraph, parse_policy, span, style }
import ./template { Template }

// Body is in the given font. Quote and Note inherit from it, and Free's font isn't licensed.
fn template_of(font: Str, body: Str) -> Template {
  styles = style("paragraph", "Body", in_font(font))
    + style("paragraph", "Quote", parent: "Body")
    + style("paragraph", "Note", parent: "Quote")
    + style("paragraph", "Title", in_font("Times"))
    + style("paragraph", "Free", in_font("Carlito"))
    + style("text", "Stress")
    + samples.list_style("L", samples.bullet_level(1, "•"))
  automatic = style("paragraph", "P1", parent: "Body") + style("text", "T1")
  Template.parse(Sample { styles, automatic, body }.xml())
}

// The styles' new fonts, and then a word for each span that's still needed. A list's level has no
// name.
fn chosen(body: Str, font: Str = "Arial") -> Text {
  parsed = template_of(font, body)
  rules = parse_policy()
  fonts = choose_fonts(parsed.runs, rules)
  edits =
    fonts.map((slot, name) => "{parsed.tree.attribute(slot.style, "style:name") else ""}={name}")
  spans = parsed.runs.count(run => plan.fate_of(run, rules, fonts) is :gets_span(_))
  edits.sorted().join(" ") + " span".repeat(spans)
}

test "the first proposal is used where it fits" {
  expect chosen(paragraph("Body", "a") + paragraph("Quote", "b")) == "Body=Latin"
  expect chosen(paragraph("Body", "a") + paragraph("Quote", "Ω"), "Times")
    == "Body=Latin Quote=Wide"
}

test "a later proposal is better than an override" {
  expect chosen(paragraph("Body", "a") + paragraph("Body", "Ω"), "Times") == "Body=Wide"
}

test "a shared style in between takes the font that its text needs" {
  expect chosen(paragraph("Body", "a" + span("Stress", "Ω"))) == "Body=Latin Stress=Greek"
  expect chosen(paragraph("Body", "Ω") + paragraph("Quote", "a").repeat(2))
    == "Body=Greek Quote=Latin"
}

test "a style with no text of its own leaves a symbol font to its heir" {
  expect chosen(paragraph("Body", "a") + paragraph("Note", "☐")) == "Body=Latin Note=Signs"
  expect chosen(paragraph("Note", "☐")) == "Body=Latin Note=Signs"
  expect chosen(paragraph("P1", "☐")) == "Body=Signs"  // Local formatting doesn't count as an heir.
}

test "a bullet takes its own font, and doesn't move the paragraph's style to it" {
  item = samples.list_of(paragraph("Quote", "abc"), "text:style-name='L'")
  expect chosen(paragraph("Body", "abc") + item) == "=Signs Body=Latin"
}

test "a style that's also on text in another font is left alone" {
  body = paragraph("Body", "a" + span("Stress", "Ω")) + paragraph("Free", span("Stress", "Ω"))
  expect chosen(body) == "Body=Latin span"
}

test "the style follows most of the text, and the rest gets spans" {
  expect chosen(paragraph("Body", "a") + paragraph("Body", "Ω").repeat(3)) == "Body=Greek span"
  expect chosen(paragraph("Body", "Antrag") + paragraph("Body", "☐").repeat(2))
    == "Body=Latin span span"
}

test "a style isn't given its check boxes' font because its sentences have local formatting" {
  expect chosen(paragraph("P1", "Antrag") + paragraph("Body", "☐").repeat(3))
    == "Body=Latin span span span"
}

test "one font in an automatic style can stand in for several spans" {
  expect chosen(paragraph("Body", "abc") + paragraph("P1", "Ω" + span("None", "Ω")))
    == "Body=Latin P1=Greek"
}

table ParagraphStyle | text: Str {
  body               | "Body"
  quote              | "Quote"
  note               | "Note"
  title              | "Title"
  free               | "Free"
  local              | "P1"
}

table TextStyle | text: Str {
  plain         | "None"
  stress        | "Stress"
  local         | "T1"
}

table Words | text: Str {
  latin     | "abc"
  greek     | "αβ"
  sign      | "☐"
}

test "no safe edit of a shared style would spare an override" (
  pieces: List<(ParagraphStyle, TextStyle, Words)>,
) {
  body = pieces.map(((outer, inner, words)) => paragraph(outer.text, span(inner.text, words.text)))
  found = template_of("Arial", body.join("")).runs
  rules = parse_policy()
  layers = Set.of(found.flat_map(run => copy run.format.layers))
  shared_slots = layers
    .filter(layer => not layer.is_automatic)
    .map(layer => Slot { style: layer.style, script: :western })
  var fonts = choose_fonts(found, rules)
  fonts.retain((slot, _) => shared_slots.has(slot))

  for slot in shared_slots {
    var marked = copy fonts
    marked[slot] = "reached"
    reached = found.filter(run => plan.slots_of(run).first_where(each => marked.has(each)) == slot)
    for font in ["Latin", "Greek", "Signs", "Wide"] {
      marked[slot] = font
      is_safe = reached.all(run => plan.fate_of(run, rules, marked) is :inherits(_))
      expect not is_safe or reached.all(run => plan.fate_of(run, rules, fonts) is :inherits(_))
    }
  }
}

test "bullets cost the text beside them no override" (pieces: List<(ParagraphStyle, Bool)>) {
  body = pieces.map(((outer, is_listed)) => {
    // Only Arial has a proposal with the bullet.
    text = paragraph(outer.text, "abc")
    if is_listed and outer != :free and outer != :title {
      samples.list_of(text, "text:style-name='L'")
    } else {
      text
    }
  })

  found = template_of("Arial", body.join("")).runs
  rules = parse_policy()
  fonts = choose_fonts(found, rules)
  expect plan.blockers(found, rules, fonts).is_empty()
  expect plan.count_overrides(found, rules, fonts) == 0
}

// Box inherits from Default, which is in Arial. The automatic styles ce1 and ce2 lie on those two.
fn sheet_of(cells: Str) -> Template {
  styles = style("table-cell", "Default", in_font("Arial"))
    + style("table-cell", "Box", parent: "Default")
    + style("text", "Stress")
  automatic = style("table-cell", "ce1", parent: "Default")
    + style("table-cell", "ce2", parent: "Box")
    + style("text", "T1")
  body = "<table:table><table:table-row>{cells}</table:table-row></table:table>"
  Template.parse(Sample { kind: "spreadsheet", styles, automatic, body }.xml())
}

fn cell(style_name: Str, content: Str, is_computed: Bool = true) -> Text {
  formula = if is_computed { "table:formula='of:=A1'" } else { "" }
  "<table:table-cell table:style-name='{style_name}' {formula}><text:p>{content}</text:p></table:table-cell>"
}

fn is_blocked(parsed: Template) -> Bool {
  rules = parse_policy()
  not plan.blockers(parsed.runs, rules, choose_fonts(parsed.runs, rules)).is_empty()
}

test "a sheet isn't blocked where it takes two edits at once to serve its cells" {
  cells = cell("Default", "1") + cell("ce1", "☐") + cell("ce1", span("T1", "abc"))
  expect not is_blocked(sheet_of(cells))
}

// The positions of a style and its ancestors among the drawn ones.
table CellStyle | text: Str | chain: List<Size> {
  default       | "Default" | []
  box           | "Box"     | [0]
  local         | "ce1"     | [1]
  local_box     | "ce2"     | [2, 0]
}

// The text is written to suit some choice of fonts, which the search isn't told.
test "a sheet isn't blocked if any choice of its styles' fonts serves it" (
  base: Words,
  in_cells: [Words?; 3],
  in_spans: [Words?; 2],
  computed: List<(CellStyle, TextStyle)>,
  typed: List<(CellStyle, Words)>,
) {
  var cells = ""
  for (outer, inner) in computed {
    own = if inner == :plain { none } else { in_spans[Int(inner) - 1] }
    words = own else outer.chain.filter_map(at => in_cells[at]).first() else base
    cells += cell(outer.text, span(inner.text, words.text))
  }

  for (outer, words) in typed { cells += cell(outer.text, words.text, is_computed: false) }
  expect not is_blocked(sheet_of(cells))
}

// The default style is in Arial, as in most real templates, and the others inherit from it.
fn form_of(body: Str) -> Template {
  styles = samples.default_style("paragraph", in_font("Arial"))
    + style("paragraph", "Body")
    + style("paragraph", "Quote", parent: "Body")
    + style("paragraph", "Note", parent: "Quote")
    + style("paragraph", "Title")
    + style("text", "Stress")
  automatic = style("paragraph", "P1", parent: "Body") + style("paragraph", "P2", parent: "Quote")
  Template.parse(Sample { styles, automatic, body }.xml())
}

fn overrides_in(parsed: Template) -> Int {
  rules = parse_policy()
  plan.count_overrides(parsed.runs, rules, choose_fonts(parsed.runs, rules))
}

test "check boxes in a style of their own don't cost the body's text any overrides" {
  names = paragraph("Body", "Name").repeat(3)
  expect overrides_in(form_of(names + paragraph("Quote", "☐").repeat(20))) == 0
  expect overrides_in(form_of(names + paragraph("P1", "☐").repeat(20))) == 1
}

// The positions of a style and its ancestors among the drawn ones.
table FormStyle | text: Str | chain: List<Size> {
  body          | "Body"    | [0]
  quote         | "Quote"   | [1, 0]
  note          | "Note"    | [2, 1, 0]
  title         | "Title"   | [3]
  local         | "P1"      | [0]
  local_quote   | "P2"      | [1, 0]
}

type Repeats = Int where 1 <= it <= 4

test "there's no override if any choice of the shared styles' fonts serves the text" (
  base: Words,
  in_styles: [Words?; 4],
  in_stress: Words?,
  pieces: List<(FormStyle, Bool, Repeats)>,
) {
  var body = ""
  for (outer, is_stressed, repeats) in pieces {
    own = if is_stressed { in_stress } else { none }
    words = own else outer.chain.filter_map(at => in_styles[at]).first() else base
    content = span(if is_stressed { "Stress" } else { "None" }, words.text)
    body += paragraph(outer.text, content).repeat(repeats)
  }

  expect overrides_in(form_of(body)) == 0
}

test "text that has an automatic style to itself costs at most one override" (
  in_styles: [Words; 4],
  in_local: [Words; 2],
  pieces: List<(FormStyle, Repeats)>,
) {
  var body = "", local = Set<FormStyle>()
  for (outer, repeats) in pieces {
    is_local = outer is :local | :local_quote
    if is_local { _ = local.add(outer) }
    words = if is_local { in_local[outer.chain[0]] } else { in_styles[outer.chain[0]] }
    body += paragraph(outer.text, words.text).repeat(repeats)
  }

  // A style isn't moved away from most of its characters, so those are in the shared styles.
  most = body.size + 1
  body += paragraph("Body", in_styles[0].text.repeat(most))
    + paragraph("Quote", in_styles[1].text.repeat(most))
  expect overrides_in(form_of(body)) <= local.size
}
