import ./samples {
  Sample, bullet_level, cell, content_control, default_style, in_font, list_item, list_of,
  list_style, one_row, paragraph, span, style, text_properties,
}

// Each run of a document, as FONT:text.
fn runs_in(sample: Sample, division: Division = :whole) -> List<Text> {
  tree = Tree.parse(sample.xml())
  find(tree, tree.root(), division)
    .map(run => "{run.format.font else "none"}:{run.text.map(char => "{char}").join("")}")
}

// A document in which the styles P, Q, S and T each name a font that's called the same.
fn with_body(body: Str) -> Sample {
  styles = default_style("paragraph", in_font("Default") + "style:font-name-asian='Asian'")
    + ["P", "Q"].map(name => style("paragraph", name, in_font(name))).join("")
    + ["S", "T"].map(name => style("text", name, in_font(name))).join("")
    + style("text", "Bold", "fo:font-weight='bold'")
  Sample { styles, body }
}

fn runs_of(content: Str) -> List<Text> { runs_in(with_body(paragraph("P", content))) }

test "character styles override the paragraph's, which overrides the default" {
  expect runs_in(with_body("<text:h>a</text:h>")) == ["Default:a"]
  expect runs_of("a" + span("S", "b" + span("T", "c") + span("Bold", "d")) + span("Bold", "e"))
    == ["P:a", "S:b", "T:c", "S:d", "P:e"]
  expect runs_of("<text:span text:class-names='S T'>a</text:span>") == ["T:a"]
}

test "a style with no text of its own has no run" {
  expect runs_of("<text:tab/><text:line-break/><text:bookmark/>").is_empty()
  expect runs_of("\n   " + span("S", "a ") + "\n") == ["S:a "]
}

test "spaces that show are text" {
  expect runs_of(span("S", "a") + " \n " + span("S", "b")) == ["S:a", "P: ", "S:b"]
  expect runs_of("<text:s/>") == ["P: "]
}

test "a run goes on through fields, tabs and bookmarks" {
  expect runs_of("a<text:tab/><text:date>b</text:date><!-- x --><text:bookmark/>c") == ["P:abc"]
  expect runs_of("<text:drop-down><text:label text:value='x'/>y</text:drop-down>") == ["P:xy"]
  expect runs_of("<text:conditional-text text:string-value-if-false='x'>y</text:conditional-text>")
    == ["P:xy"]
  expect runs_of("<text:script>code</text:script><text:toc-mark text:string-value='x'/>").is_empty()
}

test "each script has its own font, and a space follows the character before it" {
  expect runs_of("a中 b文" + span("S", " c")) == ["P:ab", "Asian:中 文", "Asian: ", "S:c"]
}

test "read by pieces, each has its own runs, with the choices of the control that it's in" {
  object = samples.embedded(with_body(paragraph("Q", "e!")))
  content = "\n ab  中 ☐" + content_control(list_item("x") + span("S", "c d")) + object
  expect runs_in(with_body(paragraph("P", content)), :pieces)
    == ["P:ab", "P: ", "Asian:中", "Asian: ", "Asian:☐", "S:cx", "S: x", "S:dx", "Q:e", "Q:!"]
}

test "text that can be shown in two styles has a run for each" {
  expect runs_of("<text:a text:style-name='S' text:visited-style-name='T'>a</text:a>")
    == ["S:a", "T:a"]
  expect runs_in(with_body("<text:p text:style-name='P' text:cond-style-name='Q'>a</text:p>"))
    == ["P:a", "Q:a"]
}

test "headers are read, and metadata isn't" {
  comment = "<office:annotation><creator>Ann</creator><text:p>b</text:p></office:annotation>"
  master =
    "<style:master-page><style:header>{paragraph("Q", "top")}</style:header></style:master-page>"
  expect runs_in(Sample { ..with_body(paragraph("P", "a{comment}c")), master })
    == ["Q:top", "P:a", "Default:b", "P:c"]
}

fn runs_with(more_styles: Str, body: Str) -> List<Text> {
  var sample = with_body(body)
  sample.styles += more_styles
  runs_in(sample)
}

test "a bullet is in its level's font, or else its paragraph's, and unused levels have no runs" {
  levels = bullet_level(1, "•", text_properties(in_font("Symbol")))
    + bullet_level(2, "-")
    + bullet_level(3, "*", "<style:list-level-properties style:font-name='Old'/>")
  styles = list_style("L", levels)
    + "<style:style style:family='paragraph' style:name='Listed' style:list-style-name='L'/>"
  item = paragraph("P", "a")
  named = "text:style-name='L'"
  expect runs_with(styles, list_of(item + item, named)) == ["Symbol:•", "P:a", "P:a"]
  expect runs_with(styles, list_of(list_of(item), named)) == ["P:-", "P:a"]
  expect runs_with(styles, list_of(list_of(list_of(list_of(item))), named)) == ["Old:*", "P:a"]
  expect runs_with(styles, list_of(paragraph("Listed", ""))) == ["Symbol:•"]
}

test "a heading's number needs the digits of each level that it shows" {
  outline = """
    <text:outline-style>
      <text:outline-level-style text:level='1' style:num-format='I'/>
      <text:outline-level-style text:level='2' style:num-format='1' style:num-prefix='§'
        text:display-levels='2' text:style-name='S'/>
      <text:outline-level-style text:level='3' style:num-format=''/>
    </text:outline-style>
    """
  expect runs_with(outline, "<text:h text:outline-level='2'/>") == ["S:§IVXLCDM.0123456789"]
  expect runs_with(outline, "<text:h text:outline-level='3'/><text:h text:is-list-header='true'/>")
    .is_empty()
}

test "a note's mark has two styles, and its body doesn't inherit from the text" {
  settings = """
    <text:notes-configuration text:note-class='footnote' style:num-suffix=')'
      text:citation-body-style-name='Bold' text:citation-style-name='T'/>
    """
  note = "<text:note><text:note-citation>1</text:note-citation><text:note-body><text:p>b</text:p></text:note-body></text:note>"
  expect runs_with(settings, paragraph("P", span("S", note))) == ["S:1", "T:1)", "Default:b"]
}

test "drop caps, tab leaders and line numbers are text" {
  inside = """
    <style:paragraph-properties>
      <style:tab-stops><style:tab-stop style:leader-text='·'/></style:tab-stops>
      <style:drop-cap style:lines='3' style:style-name='S'/>
    </style:paragraph-properties>
    """
  expect runs_with(style("paragraph", "R", inside: inside), paragraph("R", "ab<text:tab/>"))
    == ["S:a", "Default:ab·"]

  numbering = "<text:linenumbering-configuration text:style-name='T' style:num-format='i'"
  expect runs_with("{numbering}/>", "") == ["T:ivxlcdm"]
  expect runs_with("{numbering} text:number-lines='false'/>", "").is_empty()
}

test "a drawing's text takes its graphic style, and a text frame's doesn't" {
  var sample = with_body("")
  sample.styles += default_style("graphic", in_font("Drawn")) + style("graphic", "Frame")
  sample.automatic = style("graphic", "fr1", parent: "Frame") + style("graphic", "gr1")
  for (attributes, font) in [
    ("'fr1'", "Default"),
    ("'gr1'", "Drawn"),
    ("'gr1' draw:text-style-name='Q'", "Q"),
  ] {
    text_box = "<draw:text-box><text:p>a</text:p></draw:text-box>"
    sample.body = paragraph(
      "P",
      "<draw:frame draw:style-name={attributes}>{text_box}<svg:title>x</svg:title></draw:frame>",
    )
    expect runs_in(sample) == ["{font}:a"]
  }
}

test "a form control's labels are in its shape's font" {
  options = "<form:option form:label='Ja' form:value='1'/><form:option form:label='Nein'/>"
  forms = "<office:forms><form:listbox xml:id='c'>{options}</form:listbox></office:forms>"
  shape = "<draw:control draw:control='c' draw:text-style-name='Q'/>"
  expect runs_with("", forms + paragraph("P", shape)) == ["Q:JaNein"]
}

fn sheet(body: Str) -> Sample {
  styles = ["Default", "Column", "Row", "Cell"]
      .map(name => style("table-cell", name, in_font(name)))
      .join("")
    + style("table-cell", "If", parent: "Cell", inside: "<style:map style:apply-style-name='Row'/>")
  Sample { kind: "spreadsheet", styles, body }
}

test "a sheet's cell takes its own style, its row's, its column's or the default" {
  body = """
    <table:table>
      <table:table-column table:number-columns-repeated='3'/>
      <table:table-columns><table:table-column table:default-cell-style-name='Column'/></table:table-columns>
      <table:table-row>
        {cell("a", "table:number-columns-repeated='2'")} {cell("b")} {cell("c")} <table:table-cell office:value='7'/>
      </table:table-row>
      <table:table-row table:default-cell-style-name='Row'>{cell("d")}{cell("e", "table:style-name='If'")}</table:table-row>
    </table:table>
    """
  expect runs_in(sheet(body))
    == ["Default:a", "Default:b", "Column:c", "Default:7", "Row:d", "Cell:e", "Row:e"]
}

test "in a sheet, only plain typed text can get a span" {
  cells = cell("a" + span("S", "b"))
    + cell("1", "office:value-type='float'")
    + cell("c", "table:formula='of:=A1'")
  tree = Tree.parse(sheet(one_row(cells)).xml())
  expect find(tree, tree.root()).map(run => run.stretch is not none) == [true, false, false, false]
}

test "a cell's font in a text document may or may not apply" {
  expect runs_with(
    style("table-cell", "C", in_font("Cell")),
    one_row(cell("a", "table:style-name='C'")),
  ) == ["Default:a", "Cell:a"]
}

test "a slide's text takes the style of its outline level, or its table's design" {
  styles = style("presentation", "M-outline1", in_font("One"))
    + style("presentation", "M-outline2", in_font("Two"), parent: "M-outline1")
    + style("table-cell", "Blue", in_font("Blue"))
    + "<table:table-template table:name='D'><table:body table:style-name='Blue'/></table:table-template>"
  outline = list_of("<text:p>a</text:p>" + list_of("<text:p>b</text:p>"))
  body = """
    <draw:page>
      <draw:frame presentation:style-name='M-outline1'><draw:text-box>{outline}</draw:text-box></draw:frame>
      <draw:frame>{one_row(cell("c"), "table:template-name='D'")}</draw:frame>
    </draw:page>
    """
  expect runs_in(Sample { kind: "presentation", styles, body }) == ["One:a", "Two:b", "Blue:c"]
}

test "an embedded chart's titles and labels are text, in its own styles" {
  labeled = "<style:chart-properties chart:data-label-number='value'/>"
  automatic = style("chart", "P", in_font("Title"))
    + style("chart", "Series", in_font("Series"))
    + style("chart", "Quiet", in_font("Unused"))
    + style("chart", "Point", inside: labeled)
  body = """
    <chart:chart>
      <chart:title chart:style-name='P'><text:p>a</text:p></chart:title>
      <chart:series chart:style-name='Quiet'/>
      <chart:series chart:style-name='Series'><chart:data-point chart:style-name='Point'/></chart:series>
      {one_row(cell("März"))}
    </chart:chart>
    """
  expect runs_of(samples.embedded(Sample { kind: "chart", automatic, body }))
    == ["Title:a", "Series:0123456789.,-März"]
}

// What each run shows besides its saved characters. The styles Up, Small, Title, Low and Plain set
// the case, in both families.
fn recased_in(body: Str, more_styles: Str = "") -> List<Text> {
  var sample = with_body(body)
  sample.styles += more_styles
  for (name, properties) in [
    ("Up", "fo:text-transform='uppercase'"),
    ("Small", "fo:font-variant='small-caps'"),
    ("Title", "fo:text-transform='capitalize'"),
    ("Low", "fo:text-transform='lowercase'"),
    ("Plain", "fo:text-transform='none' fo:font-variant='normal'"),
    ("Turkish", "fo:language='tr'"),
  ] {
    sample.styles += style("paragraph", name, properties) + style("text", name, properties)
  }

  tree = Tree.parse(sample.xml())
  find(tree, tree.root()).map(run => {
    Set.of(run.recased).filter(char => not run.text.has(char)).map(char => "{char}").join("")
  })
}

test "the nearest style that sets the case decides which letters are shown" {
  content = "a" + span("Bold", "b") + span("Plain", "c") + span("Turkish", "i")
  expect recased_in(paragraph(each("Up", "Small"), content)) == ["A", "B", "", "Iİ"]
  expect recased_in(paragraph("Up", span("Low", "aB"))) == ["b"]
}

test "capital initials are needed wherever a word may start" {
  expect recased_in(paragraph("Title", "ab cd<text:tab/>ef-gh中ij")) == ["ACEGI", ""]
}

test "a link needs the capitals of both its styles" {
  link = "<text:a text:style-name='Bold' text:visited-style-name='Up'>a</text:a>"
  expect recased_in(paragraph("P", link)) == ["A", "A"]
}

test "a list's number is shown in its paragraph's case" {
  level = "<text:list-level-style-number text:level='1' style:num-format='i'/>"
  list = list_of(paragraph(each("Up", "Title"), ""), "text:style-name='L'")
  expect recased_in(list, list_style("L", level)) == ["IVXLCDM"]
}

test "a drop cap's case may come from its own style or from its paragraph" {
  (own, parent) = each(("Up", "P"), ("S", "Up"))
  inside = samples.drop_cap(own)
  expect recased_in(paragraph("R", "a"), style("paragraph", "R", parent: parent, inside: inside))
    == ["A", "A"]
}

test "a drop cap is the paragraph's own first letter, whatever is anchored before it" {
  inside = samples.drop_cap("S")
  anchored = each(
    "<draw:frame><draw:image><office:binary-data>QUJD</office:binary-data></draw:image></draw:frame>",
    "<office:annotation><creator>Ann</creator><text:p/></office:annotation>",
  )
  expect runs_with(style("paragraph", "R", inside: inside), paragraph("R", "{anchored}Şu"))
    == ["S:Ş", "Default:Şu"]
}

table CellStyle | text: Str {
  column        | "Column"
  row           | "Row"
  cell          | "Cell"
}

type Copies = Int where 1 <= it <= 3
data Repeated { style: CellStyle?, copies: Copies }

fn style_attribute(attribute: Str, named: CellStyle?) -> Text {
  if named is some(known) { "{attribute}='{known.text}'" } else { "" }
}

test "repeated cells and columns show what their copies would if they were written out" (
  columns: List<Repeated>,
  cells: List<Repeated>,
  row_style: CellStyle?,
) {
  kind = each("spreadsheet", "text", "presentation")
  default = "table:default-cell-style-name"
  shown = [true, false].map(is_short => {
    var content = "", row = ""
    for column in columns {
      (count, times) = if is_short { (Int(column.copies), 1) } else { (1, Int(column.copies)) }
      attributes =
        "table:number-columns-repeated='{count}' {style_attribute(default, column.style)}"
      content += "<table:table-column {attributes}/>".repeat(times)
    }

    for at, one in cells {
      (count, times) = if is_short { (Int(one.copies), 1) } else { (1, Int(one.copies)) }
      own = style_attribute("table:style-name", one.style)
      row += cell("{at}", "table:number-columns-repeated='{count}' {own}").repeat(times)
    }

    content += "<table:table-row {style_attribute(default, row_style)}>{row}</table:table-row>"
    Set.of(runs_in(Sample { ..sheet("<table:table>{content}</table:table>"), kind }))
  })

  expect shown[0] == shown[1]
}

test "a slide's footer shows the text that's declared for it" {
  frame = "<draw:frame draw:text-style-name='P'><draw:text-box><text:p><presentation:footer/></text:p></draw:text-box></draw:frame>"
  body = """
    <presentation:header-decl presentation:name='h'>Kiel</presentation:header-decl>
    <presentation:footer-decl presentation:name='f'>Ayşe</presentation:footer-decl>
    <draw:page presentation:use-footer-name='f'/>
    """
  master = "<style:master-page>{frame}</style:master-page>"
  expect runs_in(Sample { ..with_body(body), kind: "presentation", master }) == ["P:Ayşe"]
}

test "a list with no style takes its bullets from its shape's style" {
  bullets = list_style("L", bullet_level(1, "•", text_properties(in_font("Symbol"))))
  inside = "<style:graphic-properties>{bullets}</style:graphic-properties>"
  body = "<draw:rect draw:style-name='G'>{list_of("<text:p>a</text:p>")}</draw:rect>"
  styles = style("graphic", "G", in_font("Drawn"), inside: inside)
  expect runs_in(Sample { kind: "drawing", styles, body }) == ["Symbol:•", "Drawn:a"]
}

test "a drop-down that came from Word shows its entries" {
  params = samples.field_param("Dropdown_ListEntry", "Ayşe")
    + samples.field_param("Dropdown_Selected", "0")
  expect runs_of("a" + samples.field("fieldmark", params)) == ["P:aAyşe"]
}

test "a control's choices go with each text in it, or else with the style around it" {
  items = list_item("x") + list_item("", value: "y")
  expect runs_of("a" + content_control(items + "b" + span("S", "c")) + "d")
    == ["P:a", "P:bxy", "S:cxy", "P:d"]
  expect runs_of(content_control(items + span("S", "c"))) == ["S:cxy"]
  expect runs_of(span("T", content_control(items + span("S", "")))) == ["T:xy"]
  expect runs_of(content_control(items + span("S", content_control(list_item("z") + "c"))))
    == ["S:cxyz"]
  expect runs_of(content_control(list_item(" "))) == ["P: "]
}

test "a run goes on through a control that holds just plain text" {
  expect runs_of("a" + content_control("☐", "loext:checked-state='☒'") + "b") == ["P:a☒☐b"]
}

test "each choice has its own scripts, and changes no other text's" {
  items = list_item("中") + list_item("☒") + list_item("文")
  expect runs_of(content_control(items + "☐") + "☐") == ["P:☐☒", "Asian:中文", "P:☐"]
}

// README.md lists this among the limits.
test "the choices of a field or a list box are read end to end" {
  labels = "<text:label text:value='中'/><text:label text:value='☒'/>"
  expect runs_of("<text:drop-down>{labels}☐</text:drop-down>") == ["Asian:中☒☐"]

  options = "<form:option form:label='中'/><form:option form:label='☒'/>"
  forms = "<office:forms><form:listbox xml:id='c'>{options}</form:listbox></office:forms>"
  expect runs_with("", forms + "<draw:control draw:control='c'/>") == ["Asian:中☒"]
}

test "a drop cap needs the start of each choice that can be in it" {
  inside = samples.drop_cap("S", "style:length='2'")
  control = content_control(list_item("xyz") + "c")
  dropped = ["", "a", "ab"].map(before => {
    runs_with(style("paragraph", "R", inside: inside), paragraph("R", before + control))
      .filter(run => run.starts_with("S:"))
      .join(" ")
  })

  expect dropped == ["S:c S:xy", "S:ac S:ax", "S:ab"]
}

test "what's anchored in a control isn't the control's text" {
  comment = "<office:annotation><text:p>b</text:p></office:annotation>"
  expect runs_of(content_control(list_item("x") + comment)) == ["Default:b", "P:x"]
}

test "a long list of choices doesn't lengthen every run in its control" {
  expect runs_of(content_control(list_item("xy").repeat(100) + span("S", "a").repeat(2)))
    == ["S:axy", "S:axy"]
}

test "a page number, a date or a time shows digits even if none are saved" {
  expect runs_of("<text:{each("page-number", "page-count", "date", "time")}/>") == ["P:0123456789"]
  expect runs_of("<text:page-number style:num-format='i'/>") == ["P:ivxlcdm"]
  expect runs_in(sheet(one_row("<table:table-cell office:date-value='2027-01-07'/>")))
    == ["Default:2027-01-07"]
}

// The design D has two parts, whose styles are A and B.
fn with_design(kind: Str, body: Str) -> Sample {
  parts = "<table:body table:style-name='A'/><table:first-row table:style-name='B'/>"
  styles = ["A", "B"].map(name => style("table-cell", name, in_font(name))).join("")
    + "<table:table-template table:name='D'>{parts}</table:table-template>"
  Sample { kind, styles, body }
}

// A template may be refused, but one letter can't cost more than a few runs.
fn is_cheap_to_read(sample: Sample) -> Bool {
  (runs_in(sample) catch NestedTable(_) { return true }).size <= 8
}

test "tables with a design don't multiply the work when they're nested" {
  var body = "<text:p>a</text:p>"
  for _ in 0..8 {
    body = one_row("<table:table-cell>{body}</table:table-cell>", "table:template-name='D'")
  }

  expect runs_in(with_design("presentation", body)) fails NestedTable { .. }
  expect runs_in(with_design("text", body)) == ["none:a"]
}

type Wrapper = designed_table | repeated_cell | styled_cell | frame | shape | list | link | note

fn Wrapper.around(self, inner: Str) -> Text {
  match self {
    :designed_table =>
      one_row("<table:table-cell>{inner}</table:table-cell>", "table:template-name='D'")
    :repeated_cell => {
      columns =
        ["A", "B"].map(name => "<table:table-column table:default-cell-style-name='{name}'/>")
      repeated = "<table:table-cell table:number-columns-repeated='2'>{inner}</table:table-cell>"
      "<table:table>{columns.join("")}<table:table-row>{repeated}</table:table-row></table:table>"
    }
    :styled_cell => one_row("<table:table-cell table:style-name='A'>{inner}</table:table-cell>")
    :frame => "<draw:frame><draw:text-box>{inner}</draw:text-box></draw:frame>"
    :shape => "<draw:rect>{inner}</draw:rect>"
    :list => list_of(inner)
    :link => "<text:p><text:a text:visited-style-name='A'>{inner}</text:a></text:p>"
    :note => "<text:p><text:note><text:note-body>{inner}</text:note-body></text:note></text:p>"
  }
}

test "no nesting of containers multiplies the work" (pattern: [Wrapper; 3]) {
  var body = "<text:p>a</text:p>"
  for level in 0..12 { body = pattern[level % 3].around(body) }
  expect is_cheap_to_read(with_design(each("text", "spreadsheet", "presentation"), body))
}

test "a list's format needs the digits of the levels that it names, beside the older form" {
  levels = """
    <text:list-level-style-number text:level='1' style:num-format='i'/>
    <text:list-level-style-number text:level='2' style:num-format='I' style:num-suffix='.'
      loext:num-list-format='#'/>
    """
  labels = ["%2%.", "%1%–%2%", "%2%1%1% %"].map(format => {
    list = list_of(list_of("<text:p/>"), "text:style-name='L'")
    runs_with(list_style("L", levels.replace("#", format)), list)[1..].join("")
  })

  expect labels == ["", "Default:ivxlcdm–IVXLCDM", "Default:IVXLCDM1ivxlcdm %"]
}

test "a note may run over a page in any of its paragraphs" {
  tag = "text:footnote-continuation-notice-forward"
  settings = "<text:notes-configuration text:note-class='footnote'><{tag}>→</{tag}></text:notes-configuration>"
  body = "<text:note-body>{paragraph("P", "a")}{list_of(paragraph("Q", "b"))}</text:note-body>"
  expect runs_with(settings, "<text:p><text:note>{body}</text:note>c</text:p>")
    == ["P:→", "P:a", "Q:→", "Q:b", "Default:c"]
  expect runs_with(
    settings,
    "<text:p><text:note text:note-class='endnote'>{body}</text:note></text:p>",
  ) == ["P:a", "Q:b"]
}

test "one sheet's name doesn't decide the script of another's" {
  master =
    "<style:master-page><text:p><text:sheet-name>?</text:sheet-name></text:p></style:master-page>"
  body = one_row("", "table:name='中'") + one_row("", "table:name='→'")
  expect runs_in(Sample { ..with_body(body), kind: "spreadsheet", master })
    == ["Asian:中", "Default:→?"]
}
