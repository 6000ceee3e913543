import ./samples { Sample, face, in_font, style }

// The format of the paragraph style that's named A.
fn format_of(sample: Sample, script: Script = :western) -> Format {
  tree = Tree.parse(sample.xml())
  styles = Styles.of(tree, tree.root())
  styles.resolve(tree, styles.chain(tree, "paragraph", "A"), script)
}

test first_family {
  "Arial"                     => "Arial"
  " 'Times New Roman', serif" => "Times New Roman"
  "\"Odd, Name\""             => "Odd, Name"
  "Arial , sans-serif"        => "Arial"
  "'Arial;Helvetica'"         => "Arial"
}

test "each script's font comes from the nearest style that names one" {
  sample = Sample {
    faces: face("Arial1", "'Arial'"),
    styles: style("paragraph", "A", "fo:font-size='120%'", parent: "B")
      + style("paragraph", "B", in_font("Arial1") + "fo:font-family='Other'", parent: "C")
      + style(
        "paragraph",
        "C",
        in_font("Times") + "style:font-family-asian='SimSun' fo:font-size='9pt'",
      ),
  }

  expect format_of(sample).font == "Arial" and format_of(sample).layers.size == 2
  expect format_of(sample, :asian).font == "SimSun"
  expect format_of(sample, :complex).font is none
  expect format_of(sample).look == "fo:font-size=120%;fo:font-size=9pt;"
}

test "an automatic style may share its name with its parent, or with another family's style" {
  format = format_of(Sample {
    styles: style("text", "A", in_font("Times")) + style("paragraph", "A", in_font("Arial")),
    automatic: style("paragraph", "A", parent: "A"),
  })

  expect format.font == "Arial" and format.layers.map(layer => layer.is_automatic) == [true, false]
}

test "a missing style does nothing" {
  expect format_of(Sample {}).font is none
  expect format_of(Sample { styles: style("paragraph", "A", parent: "Gone") }).font is none
}

test "a style with no single meaning is refused" {
  circle = style("paragraph", "A", parent: "B") + style("paragraph", "B", parent: "A")
  expect format_of(Sample { styles: circle }) fails BadStyle.inherits_from_itself("A")
  expect format_of(Sample {
    styles: style("paragraph", "A").repeat(2),
  }) fails BadStyle.defined_twice("A")
}
