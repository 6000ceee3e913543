import ./samples { Sample, in_font, paragraph, parse_policy, style }
import ./template { Template }

// The fate of a text whose style named `font`, and now names Latin.
fn fate(font: Str, text: Str, takes_span: Bool = true) -> Fate {
  sample = Sample { styles: style("paragraph", "P", in_font(font)), body: paragraph("P", text) }
  var run = copy Template.parse(sample.xml()).runs[0]
  if not takes_span { run.stretch = none }
  var fonts = StyleFonts()
  fonts[Slot { style: run.format.layers[0].style, script: :western }] = "Latin"
  fate_of(run, parse_policy(), fonts)
}

test "a run takes its style's new font if that has its characters, and otherwise gets a span" {
  expect fate("Arial", "Moin") == :inherits("Latin")
  expect fate("Arial", "Ω") == :gets_span("Greek")
  expect fate("Carlito", "Ω") == :not_licensed
}

test "a run is blocked if no proposal fits, or if it can't have the span that it needs" {
  expect fate("arial", "5 Ω") == :blocked(Blocker { font: "Arial", missing: ['Ω'] })
  expect fate("Frutiger", "a") == :blocked(Blocker { font: "Frutiger", missing: [] })
  expect fate("Arial", "Ω", takes_span: false) == :blocked(Blocker { font: "Arial", missing: [] })
}
