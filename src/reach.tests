// A style can reach text that doesn't name it.
import ./conversion
import ./grids { Corner, Grid, Spelling }
import ./samples {
  Sample, cell, default_style, in_font, list_of, list_style, one_row, paragraph, parse_policy,
  style,
}
import ./template { Template }
import ./tree { Tree }

// How the style X reaches its text.
type Way =
  | condition
  | leader
  | shape_class
  | grid_column
  | number_marker
  | frame_around_table
  | cell_around_table
  | data_table
  | series_name
  | date_condition
  | condition_by_display_name
  | class_over_own_style
  | slide_class
  | frame_class
  | grid_column_choice
  | heading_marker
  | bullet_marker
  | drawn_frame_around_table
  | sheet_cell_around_table
  | extended_data_table
  | point_label

fn in_frame(content: Str, attributes: Str) -> Text {
  paragraph("", "<draw:frame {attributes}><draw:text-box>{content}</draw:text-box></draw:frame>")
}

fn in_cell(content: Str, attributes: Str) -> Text {
  one_row("<table:table-cell {attributes}>{content}</table:table-cell>")
}

fn conditional_format(range: Str, condition: Str) -> Text {
  tag = "calcext:conditional-format"
  "<{tag}s><{tag} calcext:target-range-address=\"{range}\">{condition}</{tag}></{tag}s>"
}

fn in_condition(condition: Str, text: Str, font: Str) -> Sample {
  format = conditional_format("T.A1:T.A1", "<calcext:{condition}/>")
  row = "<table:table-row>{cell(text)}</table:table-row>"
  Sample {
    kind: "spreadsheet",
    styles: style("table-cell", "X", font)
      .replace("style:name=", "style:display-name='Shown X' style:name="),
    body: "<table:table table:name='T'>{row}{format}</table:table>",
  }
}

fn in_grid(attributes: Str, content: Str, font: Str) -> Sample {
  column = "<form:column form:text-style-name='X' {attributes}>{content}</form:column>"
  Sample {
    automatic: style("paragraph", "X", font),
    body: "<office:forms><form:grid form:id='c'>{column}</form:grid></office:forms>"
      + paragraph("", "<draw:control draw:control='c'/>"),
  }
}

fn in_chart(parts: Str, text: Str, font: Str, properties: Str = "") -> Sample {
  inside = "<style:chart-properties {properties}/>"
  chart = Sample {
    kind: "chart",
    automatic: style("chart", "X", font, inside: inside),
    body: "<chart:chart>{parts}{one_row(cell(text))}</chart:chart>",
  }

  Sample { body: paragraph("", samples.embedded(chart)) }
}

// `font` is X's text properties.
fn Way.sample(self, text: Str, font: Str) -> Sample {
  match self {
    :condition => in_condition("condition calcext:apply-style-name='X'", text, font)
    :date_condition => in_condition("date-is calcext:style='X'", text, font)
    :condition_by_display_name =>
      in_condition("condition calcext:apply-style-name='Shown X'", text, font)
    :leader => {
      stop = "<style:tab-stop style:leader-text='{text}' style:leader-text-style='X'/>"
      inside = "<style:paragraph-properties><style:tab-stops>{stop}</style:tab-stops></style:paragraph-properties>"
      Sample {
        styles: style("text", "X", font) + style("paragraph", "P", inside: inside),
        body: paragraph("P", "<text:tab/>"),
      }
    }
    :shape_class => Sample {
      kind: "drawing",
      styles: style("graphic", "X", font),
      body: "<draw:rect draw:class-names='X'>{paragraph("", text)}</draw:rect>",
    }
    :class_over_own_style => Sample {
      kind: "drawing",
      styles: style("graphic", "X", font) + style("graphic", "Own", in_font("Carlito")),
      body: "<draw:rect draw:style-name='Own' draw:class-names='None X'>{paragraph("", text)}</draw:rect>",
    }
    :slide_class => Sample {
      kind: "presentation",
      styles: style("presentation", "X", font),
      body: "<draw:rect presentation:class-names='X'>{list_of(paragraph("", text))}</draw:rect>",
    }
    :frame_class => Sample {
      styles: style("graphic", "X", font),
      body: in_frame(paragraph("", text), "draw:class-names='X'"),
    }
    :grid_column => in_grid("form:label='{text}'", "", font)
    :grid_column_choice =>
      in_grid("", "<form:listbox><form:option form:label='{text}'/></form:listbox>", font)
    :heading_marker => Sample {
      styles: style("text", "X", font)
        + "<text:outline-style><text:outline-level-style style:num-suffix='{text}'/></text:outline-style>",
      body: "<text:h loext:marker-style-name='X'/>",
    }
    :bullet_marker => Sample {
      styles: style("text", "X", font) + list_style("L", samples.bullet_level(1, text)),
      body: list_of("<text:p loext:marker-style-name='X'/>", "text:style-name='L'"),
    }
    :drawn_frame_around_table => Sample {
      automatic: style("graphic", "X", font),
      body: in_frame(one_row(cell(text)), "draw:style-name='X'"),
    }
    :sheet_cell_around_table => Sample {
      ..Way.cell_around_table.sample(text, font),
      kind: "spreadsheet",
    }
    :extended_data_table => in_chart(
      "<chart:plot-area><loext:data-table chart:style-name='X'/></chart:plot-area>",
      text,
      font,
    )
    :point_label => {
      point = "<chart:data-point><chart:data-label chart:style-name='X'/></chart:data-point>"
      in_chart("<chart:series>{point}</chart:series>", text, font, "chart:data-label-series='true'")
    }
    :number_marker => Sample {
      styles: style("text", "X", font)
        + list_style("L", "<text:list-level-style-number style:num-suffix='{text}'/>"),
      body: list_of("<text:p loext:marker-style-name='X'/>", "text:style-name='L'"),
    }
    :frame_around_table => Sample {
      styles: style("graphic", "X", font),
      body: in_frame(one_row(cell(text)), "draw:style-name='X'"),
    }
    :cell_around_table => Sample {
      styles: style("table-cell", "X", font),
      body: in_cell(one_row(cell(text)), "table:style-name='X'"),
    }
    :data_table => in_chart("<chart:data-table chart:style-name='X'/>", text, font)
    :series_name =>
      in_chart("<chart:series chart:style-name='X'/>", text, font, "chart:data-label-series='true'")
  }
}

// Any other text is in Carlito.
fn Way.in_carlito(self, text: Str, font: Str) -> Sample {
  var sample = @sample(text, in_font(font))
  sample.styles += default_style("paragraph", in_font("Carlito"))
  sample
}

test "a style that shows a name blocks in Frutiger, and gets the proposal that has it for Arial" {
  way = each(Way.all)
  policy = parse_policy(samples.wider_policy)
  expect way.in_carlito("Ayşe", "Frutiger").fonts_by(policy) == "blocked by Frutiger"
  expect way.in_carlito("Ayşe", "Arial").fonts_by(policy).trim_prefix("Carlito, ") == "Noto"
}

// The fonts that these styles name afterward. It's read from the XML, since asking for the runs
// would overlook whatever the conversion did.
fn named_after(sample: Sample, prefix: Str) -> List<Text> {
  :ready(ready) = conversion.convert(sample.xml(), parse_policy(samples.wider_policy)).verdict
    else return ["blocked"]
  tree = Tree.parse(ready.contents)
  tree.ids()
    .filter(id => tree.attribute(id, "style:name")?.starts_with(prefix) == true)
    .filter_map(id => tree.child(id, "style:text-properties"))
    .map(properties => tree.attribute(properties, "style:font-name") else "none")
}

test "however a style reaches its text, it gets the first proposal that has it, or blocks" {
  (font, text, wanted) = each(
    ("Arial", "a", "Lib"),
    ("Arial", "→", "Noto"),
    ("Arial", "ж", "blocked"),
    ("Frutiger", "a", "blocked"),
  )
  expect named_after(each(Way.all).in_carlito(text, font), "X") == [wanted]
}

test "text suits every frame and cell around it, and not the cells beside them" (
  is_styled: List<Bool>,
  is_in_frame: Bool,
) {
  var body = paragraph("", "ş"), styles = style("table-cell", "Beside", in_font("Arial"))
  for level, has_font in is_styled.first_items(8) {
    styles += style("table-cell", "X{level}", if has_font { in_font("Arial") } else { "" })
    around = "<table:table-cell table:style-name='X{level}'>{body}</table:table-cell>"
    body = one_row(around + cell("a", "table:style-name='Beside'"))
  }

  if is_in_frame {
    styles += style("graphic", "X", in_font("Arial"))
    body = in_frame(body, "draw:style-name='X'")
  }

  sample = Sample { styles, body }
  count = is_styled.first_items(8).count(each => each) + Int(is_in_frame)
  expect named_after(sample, "X") == List<Text>.filled(count, "Noto")
  expect named_after(sample, "Beside") == ["Lib"]
}

test "a conditional format's style needn't suit the cell beside its range" {
  var sample = Way.condition.in_carlito("Ali", "Arial")
  sample.body = sample.body.replace(cell("Ali"), cell("Ali") + cell("Ayşe"))
  expect sample.fonts_by(parse_policy(samples.wider_policy)) == "Carlito, Lib"
}

test "a conditional format reaches just the cells in its ranges" (
  grid: Grid,
  ranges: [(Corner, Corner); 2],
  spelling: Spelling,
) {
  addresses = ranges.map(((from, to)) => spelling.range(from, to)).join(" ")
  format = conditional_format(addresses, "<calcext:condition calcext:apply-style-name='X'/>")
  sample = Sample {
    kind: "spreadsheet",
    styles: style("table-cell", "X", in_font("If")),
    body: grid.xml(spelling.sheet, format) + grid.xml("Other"),
  }

  found = Template.parse(sample.xml()).runs.filter(run => run.format.font == "If")
  wanted = ranges.flat_map(((from, to)) => grid.letters_between(from, to))
  expect found.flat_map(run => copy run.text) == Set.of(wanted).keys().sorted()
}

test "a class that says nothing about text isn't given a font that its frames would then have" {
  styles = default_style("paragraph", in_font("Arial")) + style("graphic", "G")
  shape = "<draw:rect draw:class-names='G'>{paragraph("", "☐")}</draw:rect>"
  body = paragraph("", "abc{shape}") + in_frame(paragraph("", "abc"), "draw:style-name='G'")
  expect Sample { styles, body }.fonts_by(parse_policy()) == "Latin, Signs"
}

test "a leader's style is on no text in a paragraph that has no tab" {
  source = Way.leader.in_carlito("→", "Frutiger").xml().replace("<text:tab/>", "a")
  expect Template.parse(source).fonts_in_use() == ["Carlito"]
}

test "a leader whose style names no font has its tab's, even in a new span" {
  var sample = Way.leader.sample("☐", "fo:color='#808080'")
  sample.styles += default_style("paragraph", in_font("Arial"))
  sample.body += paragraph("", samples.span("X", "→"))
  policy = each("Arial = Lib | Sym, Noto", "Arial = Lib, Sym, Noto")
  ready = samples.converted(sample.xml(), policy)
  expect Template.parse(ready.contents).runs.map(run => run.format.font) == ["Sym", none, "Noto"]
}
