// A style can reach text that doesn't name it.
import ./samples {
  Sample, cell, default_style, in_font, list_of, list_style, one_row, paragraph, parse_policy,
  style,
}

// How the style X reaches its text.
type Way =
  | condition
  | leader
  | shape_class
  | grid_column
  | number_marker
  | frame_around_table
  | cell_around_table
  | data_table
  | series_name

fn in_frame(content: Str, attributes: Str) -> Text {
  paragraph("", "<draw:frame {attributes}><draw:text-box>{content}</draw:text-box></draw:frame>")
}

fn in_cell(content: Str, attributes: Str) -> Text {
  one_row("<table:table-cell {attributes}>{content}</table:table-cell>")
}

fn conditional_format(range: Str, condition: Str) -> Text {
  tag = "calcext:conditional-format"
  "<{tag}s><{tag} calcext:target-range-address=\"{range}\">{condition}</{tag}></{tag}s>"
}

fn in_chart(parts: Str, text: Str, font: Str, properties: Str = "") -> Sample {
  inside = "<style:chart-properties {properties}/>"
  chart = Sample {
    kind: "chart",
    automatic: style("chart", "X", font, inside: inside),
    body: "<chart:chart>{parts}{one_row(cell(text))}</chart:chart>",
  }

  Sample { body: paragraph("", samples.embedded(chart)) }
}

// `font` is X's text properties.
fn Way.sample(self, text: Str, font: Str) -> Sample {
  match self {
    :condition => {
      format = conditional_format("T.A1:T.A1", "<calcext:condition calcext:apply-style-name='X'/>")
      row = "<table:table-row>{cell(text)}</table:table-row>"
      Sample {
        kind: "spreadsheet",
        styles: style("table-cell", "X", font),
        body: "<table:table table:name='T'>{row}{format}</table:table>",
      }
    }
    :leader => {
      stop = "<style:tab-stop style:leader-text='{text}' style:leader-text-style='X'/>"
      inside = "<style:paragraph-properties><style:tab-stops>{stop}</style:tab-stops></style:paragraph-properties>"
      Sample {
        styles: style("text", "X", font) + style("paragraph", "P", inside: inside),
        body: paragraph("P", "<text:tab/>"),
      }
    }
    :shape_class => Sample {
      kind: "drawing",
      styles: style("graphic", "X", font),
      body: "<draw:rect draw:class-names='X'>{paragraph("", text)}</draw:rect>",
    }
    :grid_column => {
      column = "<form:column form:label='{text}' form:text-style-name='X'/>"
      Sample {
        automatic: style("paragraph", "X", font),
        body: "<office:forms><form:grid form:id='c'>{column}</form:grid></office:forms>"
          + paragraph("", "<draw:control draw:control='c'/>"),
      }
    }
    :number_marker => Sample {
      styles: style("text", "X", font)
        + list_style("L", "<text:list-level-style-number style:num-suffix='{text}'/>"),
      body: list_of("<text:p loext:marker-style-name='X'/>", "text:style-name='L'"),
    }
    :frame_around_table => Sample {
      styles: style("graphic", "X", font),
      body: in_frame(one_row(cell(text)), "draw:style-name='X'"),
    }
    :cell_around_table => Sample {
      styles: style("table-cell", "X", font),
      body: in_cell(one_row(cell(text)), "table:style-name='X'"),
    }
    :data_table => in_chart("<chart:data-table chart:style-name='X'/>", text, font)
    :series_name =>
      in_chart("<chart:series chart:style-name='X'/>", text, font, "chart:data-label-series='true'")
  }
}

// Any other text is in Carlito.
fn Way.in_carlito(self, text: Str, font: Str) -> Sample {
  var sample = @sample(text, in_font(font))
  sample.styles += default_style("paragraph", in_font("Carlito"))
  sample
}

test "a style that shows a name blocks in Frutiger, and gets the proposal that has it for Arial" {
  way = each(Way.all)
  policy = parse_policy(samples.wider_policy)
  expect way.in_carlito("Ayşe", "Frutiger").fonts_by(policy) == "blocked by Frutiger"
  expect way.in_carlito("Ayşe", "Arial").fonts_by(policy).trim_prefix("Carlito, ") == "Noto"
}
