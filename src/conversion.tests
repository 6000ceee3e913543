import ./etree { ElementTree }
import ./forms
import ./samples { Sample, default_style, face, in_font, paragraph, parse_policy, span, style }

test "a template with nothing to replace keeps its bytes, whatever free fonts it declares" {
  source = Sample {
    faces: face("Arial", "Carlito") + samples.embedded_face("Unused", "Unused"),
    styles: default_style("paragraph", in_font("Caladea")) + style("text", "S", in_font("Carlito")),
    body: paragraph("P", span("S", "a")) + paragraph("P", ""),
  }.xml()

  expect convert(source, parse_policy()).verdict
    == :ready(Conversion { contents: source.bytes, has_changed: false, overrides: 0 })
}

test "a leftover name is enough to convert a template, and taking it out isn't an override" {
  source = Sample {
    styles: default_style("paragraph", in_font("Frutiger"))
      + style("text", "S", in_font("Carlito")),
    automatic: style("paragraph", "P", in_font("Frutiger")),
    body: paragraph("P", span("S", "a")) + paragraph("P", ""),
  }.xml()

  expect convert(source, parse_policy()).verdict is :ready(conversion)
    and conversion.has_changed
    and conversion.overrides == 0
    and not conversion.contents.contains("Frutiger")
}

fn two_lines(first: Str, text: Str = "ab", size: Str = "9pt", second: Str = "Carlito") -> Text {
  Sample {
    styles: style("paragraph", "P", in_font(first) + "fo:font-size='{size}'")
      + style("paragraph", "Q", in_font(second)),
    body: paragraph("P", text) + paragraph("Q", "c"),
  }.xml()
}

test "a new file that breaks a rule is refused" {
  ElementTree.serialize.answer_next(two_lines("Latin").into_bytes())
  expect convert(two_lines("Arial"), parse_policy()).verdict is :ready(_)

  wrong = each(
    two_lines("Arial"),
    two_lines("Greek"),
    two_lines("Wide"),
    two_lines("Latin", text: "ba"),
    two_lines("Latin", text: ""),
    two_lines("Latin", text: "a<text:tab/>b"),
    two_lines("Latin", text: "ab<text:line-break/>"),
    two_lines("Latin", size: "8pt"),
    two_lines("Latin", size: "9pt' fo:font-style='italic"),
    two_lines("Latin", second: "Latin"),
  )
  ElementTree.serialize.answer_next(wrong.into_bytes())
  expect convert(two_lines("Arial"), parse_policy()) fails Unusable { .. }
}

test "a new file that declares a licensed font, or has lost another font, is refused" {
  arial = samples.embedded_face("Arial", "Arial")
  free = samples.embedded_face("Free", "Free")
  source = Sample { faces: arial + free }.xml()
  ElementTree.serialize.answer_next(Sample { faces: free }.xml().into_bytes())
  expect convert(source, parse_policy()).verdict is :ready(_)

  wrong = each(
    arial + free,
    face("Arial", "Arial") + free,
    free + face("New", "Times"),
    "",
    face("Free", "Free"),
  )
  ElementTree.serialize.answer_next(Sample { faces: wrong }.xml().into_bytes())
  expect convert(source, parse_policy()) fails Unusable { .. }
}

fn with_cuts(content: Str, fallback: Str = "Turkish") -> List<u8> {
  spanned = content.replace("[", "<text:span text:style-name='New'>").replace("]", "</text:span>")
  sample = Sample {
    ..forms.form(paragraph("", spanned)),
    automatic: style("text", "New", in_font(fallback)),
  }

  sample.xml().replace("Arial", "Latin").into_bytes()
}

test "a new file with a wrong cut is refused" {
  source = forms.form(paragraph("", "Ayşe, Jose\u{301}")).xml()
  ElementTree.serialize.answer_next(with_cuts("[Ayşe], [Jose\u{301}]"))
  expect convert(source, parse_policy(samples.fallback_policy)).verdict is :ready(_)

  ElementTree.serialize.answer_next(
    each(
      with_cuts("Ay[ş]e, [Jose\u{301}]"),
      with_cuts("[Ayşe], Jose[\u{301}]"),
      with_cuts("Ayşe, [Jose\u{301}]"),
      with_cuts("[Ayşe],[Jose\u{301}]"),
      with_cuts("[Ayşe], [ Jose\u{301}]"),
      with_cuts("[Ayşe], [Jose\u{301}]", "Boxes"),
      with_cuts("[Ayşe], [Jose\u{301}]", "Full"),
    )
  )
  expect convert(source, parse_policy(samples.fallback_policy)) fails Unusable { .. }
}

test "new spans and fonts in automatic styles both count as overrides" {
  source = Sample {
    styles: default_style("paragraph", in_font("Arial")),
    automatic: style("paragraph", "P1") + style("paragraph", "P2", in_font("Times")),
    body: paragraph("", "abc").repeat(4)
      + paragraph("", "☐")
      + paragraph("P1", "Ω").repeat(2)
      + paragraph("P2", "a"),
  }.xml()

  expect convert(source, parse_policy()).verdict is :ready(conversion) and conversion.overrides == 2
}

// What each font's proposals can show, written out by hand from the sample policy.
table Font | title: Str {
  arial    | "Arial"
  times    | "Times"
  frutiger | "Frutiger"
  carlito  | "Carlito"
}

table Words | text: Str {
  latin     | "abc"
  greek     | "αβ"
  mixed     | "aβ"
  sign      | "☐"
}

table acceptable(font: Font, words: Words) -> List<Text> {
  :carlito | _                => ["Carlito"]
  :arial   | :latin           => ["Latin"]
  :arial   | :greek           => ["Greek"]
  :arial   | :sign            => ["Signs"]
  :times   | :latin           => ["Latin", "Wide"]
  :times   | :greek or :mixed => ["Wide"]
  _        | _                => []
}

// Each family has a common style, its child, and an automatic style below that.
type Level = Int where 0 <= it <= 2
data Piece { outer: Level, inner: Level?, words: Words }

fn style_at(family: Str, level: Int, font: Font?) -> Text {
  properties = if font is some(named) { in_font(named.title) } else { "" }
  style(family, "S{level}", properties + "fo:font-size='11{level}%'", parent: "S{level - 1}")
}

test "a template is converted just when every run has a font to go to" (
  base: Font,
  outer: [Font?; 3],
  inner: [Font?; 3],
  pieces: List<Piece>,
) {
  levels = [0, 1, 2].map(
    level => style_at("paragraph", level, outer[level]) + style_at("text", level, inner[level])
  )
  var body = "", wanted = List<List<Text>>(), blocking = List<Text>()
  for piece in pieces {
    var font = base, content: Text = piece.words.text
    for named in outer[..piece.outer + 1] { font = named else font }
    if piece.inner is some(level) {
      for named in inner[..level + 1] { font = named else font }
      content = span("S{level}", content)
    }

    body += paragraph("S{piece.outer}", content)
    wanted.push(acceptable(font, piece.words))
    if acceptable(font, piece.words).is_empty() { blocking.push(font.title) }
  }

  styles = default_style("paragraph", in_font(base.title)) + levels[0] + levels[1]
  match convert(Sample { styles, automatic: levels[2], body }.xml(), parse_policy()).verdict {
    :blocked(blockers) => {
      expect not blocking.is_empty() and blockers.map(blocker => blocker.font) == blocking
    }
    :ready(conversion) => {
      after = Template.parse(conversion.contents).runs
      expect blocking.is_empty() and after.size == pieces.size
      for at, run in after {
        expect run.text == pieces[at].words.text.char_list()
        expect run.format.font is some(font) and wanted[at].has(font)
      }
    }
  }
}

fn in_capitals(font: Str, text: Str, property: Str = "fo:text-transform='uppercase'") -> Text {
  Sample {
    styles: style("paragraph", "P", in_font(font) + property),
    body: paragraph("P", text),
  }.xml()
}

test "a font that lacks a capital isn't given to text that's shown in capitals" {
  source = in_capitals(
    "Arial",
    "Ayşe",
    each("fo:text-transform='uppercase'", "fo:font-variant='small-caps'"),
  )
  expect convert(source, parse_policy("Arial = Small")).verdict
    == :blocked([Blocker { font: "Arial", missing: ['Ş'] }])
  expect convert(source, parse_policy("Arial = Small, Turkish")).verdict is :ready(conversion)
    and Template.parse(conversion.contents).fonts_in_use() == ["Turkish"]
}

test "a capital that's never shown isn't needed" {
  source = in_capitals("Arial", "Ayşe", each("", "fo:text-transform='capitalize'"))
  expect convert(source, parse_policy("Arial = Small")).verdict is :ready(_)
}

test "a new file whose font lacks a capital that it shows is refused" {
  ElementTree.serialize.answer_next(in_capitals("Small", "Ayşe").into_bytes())
  expect convert(
    in_capitals("Arial", "Ayşe"),
    parse_policy("Arial = Small, Turkish"),
  ) fails Unusable { .. }
}

test "a cell style that says nothing about text isn't given a font in a text document" {
  cells = ["Sized", "Base"].map(
    name => "<table:table-cell table:style-name='{name}'><text:p>a</text:p></table:table-cell>"
  )
  source = Sample {
    styles: default_style("paragraph", in_font("Arial")) + style("table-cell", "Base"),
    automatic: style("table-cell", "Sized", "fo:font-size='9pt'", parent: "Base"),
    body: paragraph("", "αβ").repeat(4)
      + "<table:table><table:table-row>{cells.join("")}</table:table-row></table:table>",
  }.xml()

  expect convert(source, parse_policy()).verdict is :ready(_)
}

test "a cell that's repeated into a column with another style has that style's font too" {
  columns = ["A", "B"].map(name => "<table:table-column table:default-cell-style-name='{name}'/>")
  cell = "<table:table-cell table:number-columns-repeated='2'><text:p>Ω</text:p></table:table-cell>"
  second = each("Frutiger", "Times")
  source = Sample {
    kind: "spreadsheet",
    styles: style("table-cell", "A", in_font("Carlito"))
      + style("table-cell", "B", in_font(second)),
    body: "<table:table>{columns.join("")}<table:table-row>{cell}</table:table-row></table:table>",
  }.xml()

  match convert(source, parse_policy()).verdict {
    :blocked(blockers) => expect blockers == [Blocker { font: "Frutiger", missing: [] }]
    :ready(conversion) => {
      expect Template.parse(conversion.contents).fonts_in_use() == ["Carlito", "Wide"]
    }
  }
}

// Where a template can keep text that it shows, other than as a paragraph's own characters.
type Place =
  | slide_header
  | slide_footer
  | slide_date
  | drop_down
  | word_drop_down
  | control_choice
  | control_choice_value
  | checked_state
  | unchecked_state
  | conditional_text
  | hidden_text
  | control_label
  | cell_value
  | bullet
  | shape_bullet
  | number_suffix
  | number_format
  | standard_number_format
  | sheet_name_in_footer
  | sheet_name_in_cell
  | user_field
  | user_field_input
  | notice_forward
  | notice_backward
  | page_number
  | page_count
  | date
  | time
  | slide_current_date
  | number_cell
  | date_cell
  | time_cell
  | boolean_cell
  | user_number

// The office program makes the text of these itself, in digits or Latin letters.
fn Place.is_computed(self) -> Bool { Int(self) >= Int(Place.page_number) }

fn on_slide(field: Str, declaration: Str) -> Sample {
  shape = "<draw:rect>{paragraph("", "<presentation:{field}/>")}</draw:rect>"
  Sample {
    kind: "presentation",
    master: "<style:master-page>{shape}</style:master-page>",
    body: "<presentation:{field}-decl>{declaration}</presentation:{field}-decl><draw:page/>",
  }
}

fn in_line(content: Str) -> Sample { Sample { body: paragraph("", content) } }

fn in_cell(attribute: Str, value: Str) -> Sample {
  cell = "<table:table-cell office:{attribute}='{value}'/>"
  Sample {
    kind: "spreadsheet",
    body: "<table:table><table:table-row>{cell}</table:table-row></table:table>",
  }
}

fn numbered(attribute: Str) -> Sample {
  Sample {
    automatic: samples.list_style("L", "<text:list-level-style-number {attribute}/>"),
    body: samples.list_of("<text:p/>", "text:style-name='L'"),
  }
}

fn in_user_field(field: Str, value: Str) -> Sample {
  Sample {
    body: "<text:user-field-decls><text:user-field-decl text:name='N' {value}/></text:user-field-decls>"
      + paragraph("", "<text:user-field-{field} text:name='N'/>"),
  }
}

fn in_notice(direction: Str, text: Str) -> Sample {
  tag = "text:note-continuation-notice-{direction}"
  Sample {
    styles: "<text:notes-configuration text:note-class='footnote'><{tag}>{text}</{tag}></text:notes-configuration>",
    body: paragraph("", "<text:note><text:note-body><text:p/></text:note-body></text:note>"),
  }
}

// A template with no other text.
fn Place.showing(self, text: Str) -> Sample {
  bullets = samples.list_style("L", samples.bullet_level(1, text))
  listed = samples.list_of("<text:p/>", "text:style-name='L'")
  match self {
    :slide_header => on_slide("header", text)
    :slide_footer => on_slide("footer", text)
    :slide_date => on_slide("date-time", text)
    :drop_down => in_line("<text:drop-down><text:label text:value='{text}'/></text:drop-down>")
    :word_drop_down =>
      in_line(samples.field("fieldmark", samples.field_param("Dropdown_ListEntry", text)))
    :control_choice => in_line(samples.content_control(samples.list_item(text, value: "ж")))
    :control_choice_value => in_line(samples.content_control(samples.list_item("", value: text)))
    :checked_state => in_line(samples.content_control("", "loext:checked-state='{text}'"))
    :unchecked_state => in_line(samples.content_control("", "loext:unchecked-state='{text}'"))
    :conditional_text => in_line("<text:conditional-text text:string-value-if-true='{text}'/>")
    :hidden_text => in_line("<text:hidden-text text:string-value='{text}'/>")
    :control_label => Sample {
      body: "<office:forms><form:button xml:id='c' form:label='{text}'/></office:forms>"
        + paragraph("", "<draw:control draw:control='c'/>"),
    }
    :cell_value => in_cell("string-value", text)
    :bullet => Sample { automatic: bullets, body: listed }
    :shape_bullet => Sample {
      kind: "drawing",
      automatic: style(
        "graphic",
        "G",
        inside: "<style:graphic-properties>{bullets}</style:graphic-properties>",
      ),
      body: "<draw:rect draw:style-name='G'>{samples.list_of("<text:p/>")}</draw:rect>",
    }
    :number_suffix => numbered("style:num-suffix='{text}'")
    :number_format => numbered("loext:num-list-format='%1%{text}'")
    :standard_number_format => numbered("style:num-list-format='{text}%1%'")
    :sheet_name_in_footer => Sample {
      kind: "spreadsheet",
      master: "<style:master-page><style:footer><text:p><text:sheet-name/></text:p></style:footer></style:master-page>",
      body: "<table:table/><table:table table:name='{text}'/>",
    }
    :sheet_name_in_cell => Sample {
      kind: "spreadsheet",
      body: "<table:table table:name='ж'/>"
        + samples.one_row(samples.cell("<text:sheet-name/>"), "table:name='{text}'"),
    }
    :user_field => in_user_field("get", "office:string-value='{text}'")
    :user_field_input => in_user_field("input", "office:string-value='{text}'")
    :notice_forward => in_notice("forward", text)
    :notice_backward => in_notice("backward", text)
    :page_number => in_line("<text:page-number/>")
    :page_count => in_line("<text:page-count/>")
    :date => in_line("<text:date/>")
    :time => in_line("<text:time/>")
    :slide_current_date => on_slide("date-time", "")
    :number_cell => in_cell("value", "7")
    :date_cell => in_cell("date-value", "2027-01-07")
    :time_cell => in_cell("time-value", "PT9H")
    :boolean_cell => in_cell("boolean-value", "true")
    :user_number => in_user_field("get", "office:value='7'")
  }
}

test "wherever text is kept, it gets a font that has it, or it blocks the template" {
  place = each(Place.all)
  font = each(Font.all)
  words = if place.is_computed() { Words.latin } else { each(Words.all) }
  var sample = place.showing(words.text)
  sample.styles += default_style("paragraph", in_font(font.title))

  wanted = acceptable(font, words)
  match convert(sample.xml(), parse_policy()).verdict {
    :blocked(blockers) => expect wanted.is_empty() and blockers[0].font == font.title
    :ready(conversion) => {
      expect Template.parse(conversion.contents).fonts_in_use() is [found] and wanted.has(found)
    }
  }
}

test "wherever a sign is kept, it blocks the template" {
  place = each(Place.all)
  var sample = place.showing("ü")
  sample.faces = samples.symbol_face("Times")
  sample.styles += default_style("paragraph", in_font("Times"))
  expect convert(sample.xml(), parse_policy()).verdict is :blocked([blocker])
    and blocker.font == "Times"
    and (place.is_computed() or blocker.missing == ['ü'])
}

test "a new file in which a sign has become a letter is refused" {
  marked = "style:font-charset='x-symbol'"
  before = Template.parse(in_capitals("Arial", "ü", marked))
  after = Template.parse(in_capitals("Latin", "ü", each("", marked)))
  expect compare(before, after, parse_policy()) fails Unusable { .. }
}

test "a cell's help message doesn't block its sheet" {
  help = "<table:help-message><text:p>≤ 5</text:p></table:help-message>"
  source = Sample {
    kind: "spreadsheet",
    styles: style("table-cell", "Default", in_font("Arial")),
    body: "<table:content-validations><table:content-validation>{help}</table:content-validation></table:content-validations>",
  }.xml()

  expect convert(source, parse_policy()).verdict is :ready(_)
}

test "the indentation of a ruby isn't text in its paragraph's font" {
  ruby = "<text:ruby>\n<text:ruby-base>{span("S", "b")}</text:ruby-base>\n</text:ruby>"
  source = Sample {
    styles: style("paragraph", "P", in_font("Frutiger")) + style("text", "S", in_font("Arial")),
    body: paragraph("P", span("S", "a") + ruby),
  }.xml()

  expect convert(source, parse_policy()).verdict is :ready(_)
}

// What a template holds, and doesn't draw in any of its fonts.
type Unshown =
  | help_message
  | error_message
  | reason_for_change
  | picture_title
  | macro_source
  | index_mark
  | control_value(Control)
  | indentation(Holder)

// Controls that show a label or no text, and never their value.
table Control | tag: Str {
  checkbox    | "form:checkbox"
  radio       | "form:radio"
  button      | "form:button"
  image       | "form:image"
  scroll_bar  | "form:value-range"
}

// Elements within a paragraph that hold only other elements.
type Holder = ruby | link_events | word_field | word_field_start

fn Holder.indented(self) -> Text {
  param = samples.field_param("Name", "x")
  match self {
    :ruby => "<text:ruby>\n <text:ruby-base/>\n <text:ruby-text/>\n</text:ruby>"
    :link_events =>
      "<text:a><office:event-listeners>\n <listener/>\n</office:event-listeners></text:a>"
    :word_field => samples.field("fieldmark", "\n {param}\n")
    :word_field_start => samples.field("fieldmark-start", "\n {param}\n")
  }
}

// It follows some text, where a space would show.
fn Unshown.holding(self, text: Str) -> Text {
  start = span("Free", "a")
  match self {
    :help_message | :error_message => {
      tag = if self is :help_message { "table:help-message" } else { "table:error-message" }
      rule =
        "<table:content-validation><{tag}>{paragraph("", text)}</{tag}></table:content-validation>"
      "<table:content-validations>{rule}</table:content-validations>"
    }
    :reason_for_change => {
      info = "<office:change-info>{paragraph("", text)}</office:change-info>"
      "<text:tracked-changes><text:insertion>{info}</text:insertion></text:tracked-changes>"
    }
    :picture_title => paragraph("", "{start}<draw:frame><svg:title>{text}</svg:title></draw:frame>")
    :macro_source => paragraph("", "{start}<text:script>{text}</text:script>")
    :index_mark => paragraph("", "{start}<text:toc-mark text:string-value='{text}'/>")
    :control_value(control) =>
      "<office:forms><{control.tag} xml:id='c' form:value='{text}'/></office:forms>"
        + paragraph("", "{start}<draw:control draw:control='c'/>")
    :indentation(holder) => paragraph("", start + holder.indented())
  }
}

test "what's never drawn in a font doesn't use it, block by it or get an override" (
  font: Font,
  parts: List<(Unshown, Words)>,
) {
  source = Sample {
    kind: each("text", "spreadsheet"),
    styles: default_style("paragraph", in_font(font.title))
      + style("text", "Free", in_font("Carlito")),
    body: parts.map(((part, words)) => part.holding(words.text)).join(""),
  }.xml()

  expect Template.parse(source).fonts_in_use().all(used => used == "Carlito")
  expect convert(source, parse_policy()).verdict is :ready(conversion) and conversion.overrides == 0
}

test "a template is converted though it names a missing style that a new span would get" {
  source = Sample {
    styles: style("paragraph", "P", in_font("Arial")),
    body: paragraph("P", "abc" + span("Refont", "def")) + paragraph("P", "Ω"),
  }.xml()

  expect convert(source, parse_policy()).verdict is :ready(_)
}

// How a template can name a style or a declaration that it doesn't have.
type Mention = span_style | class | visited_style | declaration

// The names that a conversion would like for what it adds, where Latin stands for another font.
table Missing | text: Str {
  span        | "Refont"
  second_span | "Refont2"
  latin       | "Latin2"
  greek       | "Greek"
  signs       | "Signs"
}

test "a name that stands for nothing still does after the conversion" (
  mentions: List<(Mention, Missing)>,
) {
  var styles = style("paragraph", "P", in_font("Arial"))
  var content = "abc", wanted: List<Text> = ["Latin"]
  for at, (mention, name) in mentions {
    styles += style("text", "S{at}", in_font(name.text))
    content += match mention {
      :span_style => span(name.text, "abc")
      :class => "<text:span text:class-names='Other {name.text}'>abc</text:span>"
      :visited_style => "<text:a text:visited-style-name='{name.text}'>abc</text:a>"
      :declaration => span("S{at}", "abc")
    }

    wanted.push(if mention == :declaration { name.text } else { "Latin" })
  }

  body = paragraph("P", content) + paragraph("P", "Ω") + paragraph("P", "☐")
  source = Sample { faces: face("Latin", "Other"), styles, body }.xml()
  wanted.append(["Greek", "Signs"])
  expect convert(source, parse_policy()).verdict is :ready(conversion)
    and Template.parse(conversion.contents).runs.filter_map(run => copy run.format.font) == wanted
}
