import ./samples { Sample, in_font, paragraph, parse_policy, style }
import ./template { Template }

// The fate of a text whose style named `font`, and now names Latin.
fn fate(font: Str, text: Str, takes_span: Bool = true) -> Fate {
  sample = Sample { styles: style("paragraph", "P", in_font(font)), body: paragraph("P", text) }
  var run = copy Template.parse(sample.xml()).runs[0]
  if not takes_span { run.stretch = none }
  var fonts = StyleFonts()
  fonts[Slot { style: run.format.layers[0].style, script: :western }] = "Latin"
  fate_of(run, parse_policy(), fonts)
}

test "a run takes its style's new font if that has its characters, and otherwise gets a span" {
  expect fate("Arial", "Moin") == :inherits("Latin")
  expect fate("Arial", "Ω") == :gets_span("Greek")
  expect fate("Carlito", "Ω") == :not_licensed
}

test "a run is blocked if no proposal fits, or if it can't have the span that it needs" {
  expect fate("arial", "5 Ω") == :blocked(Blocker { font: "Arial", missing: ['Ω'] })
  expect fate("Frutiger", "a") == :blocked(Blocker { font: "Frutiger", missing: [] })
  expect fate("Arial", "Ω", takes_span: false) == :blocked(Blocker { font: "Arial", missing: [] })
}

fn piece_fate(text: Str, is_cut_out: Bool = true, takes_span: Bool = true) -> Fate {
  sample = Sample { styles: style("paragraph", "P", in_font("Arial")), body: paragraph("P", text) }
  var run = copy Template.parse(sample.xml()).runs[0]
  run.is_cut_out = is_cut_out
  if not takes_span { run.stretch = none }
  fate_of(run, parse_policy("Arial = Latin, Greek | Signs, Marks, Wide"), StyleFonts())
}

fn lacking(text: Str) -> Fate {
  :blocked(Blocker { font: "Arial", missing: text.char_list() })
}

test "only a piece that no proposal fits gets a fallback, the first that fits it" {
  expect piece_fate("☐") == :gets_span("Signs")
  expect piece_fate("☐☒") == :gets_span("Marks")
  expect piece_fate("Ω") == :gets_span("Greek")
  expect piece_fate("5Ω") == :gets_span("Wide")
  expect piece_fate("5 Ω", is_cut_out: false) == lacking("Ω")
}

test "a piece that nothing fits lacks what the closest font does, the earlier on a tie" {
  expect piece_fate("☐☒☎", takes_span: each(true, false)) == lacking("☎")
  expect piece_fate("a☐") == lacking("☐")
  expect piece_fate("•☒") == lacking("☒")
}

test "a piece that can't get its fallback lacks what the closest proposal does" {
  expect piece_fate("aαβ", is_cut_out: false, takes_span: false) == lacking("a")
}
