// Finds all the text that a document shows, and the styles that decide its fonts.
part charts
part containers
part drop_downs
part form_controls
part glyphs
part labels
part other_texts
part shapes
part sheets
part tables

import unicode
import ./addresses { Area, Interval }
import ./casing { Casing }
import ./conditional_formats { ConditionalFormats }
import ./pieces
import ./policy { Needs }
import ./script { Script }
import ./sheet_lists { Cells, SheetLists, Source }
import ./styles { Chain, Format, Styles }
import ./tree { Id, Point, Stretch, Tree }

// The characters of one script, in a stretch of text whose styles don't change. Text that can be
// shown in several ways, as a link is before and after a visit, has a run for each.
pub type Run {
  pub readonly text: List<Char>,
  pub readonly recased: List<Char>,  // What its styles show in place of those, such as capitals.
  pub readonly format: Frozen<Format>,
  pub stretch: Stretch?,         // This is none if the text can't be given a span.
  pub is_cut_out: Bool = false,  // It was cut out of a longer run, since no proposal fits it.
}
  claim if @format.casing.has_capitals {
    every char in @text { @recased.has(unicode.upper_char(char)) }
  }

  claim if @format.casing.has_lowercase {
    every char in @text { @recased.has(unicode.lower_char(char)) }
  }

// The characters that its font has to have.
pub fn Run.needs(self) -> Needs {
  Needs { chars: @text + @recased, is_in_symbol_font: @format.is_symbol_font }
}

// Only a piece may get a fallback. Neighbors that were cut out together count as one.
pub fn Run.is_piece(self) -> Bool { @is_cut_out or @stretch is none }

// The chains that text in some place may be shown with. Usually there's just one.
type Alternatives = List<Chain>

fn stacked(upper: [Chain], lower: [Chain]) -> Alternatives {
  var chains = Alternatives()
  for top in upper {
    for bottom in lower { chains.push_unique(top + bottom) }
  }

  chains
}

// Where a new span would survive. LibreOffice Calc drops the text of one that's nested.
type SpanSupport = anywhere | only_in_paragraph | nowhere

// What surrounds a paragraph, or the text in one.
data Context {
  chains: Alternatives,
  list: ListPlace = ListPlace {},
  shape: Id? = none,
  spans: SpanSupport = :anywhere,
  choices: Glyphs = Map(),   // Those of the content controls that the text is in.
  notices: List<Text> = [],  // What's shown where the note that the text is in runs over a page.
}

// The character styles around a place in a paragraph, before and after its link is visited.
data Spans { unvisited: Chain = [], visited: Chain = [] }

fn Spans.over(self, context: Context) -> Alternatives {
  stacked([@unvisited, @visited], context.chains)
}

// A presentation counts as a drawing.
pub type Kind = text | spreadsheet | drawing

pub fn kind_of(tree: Tree, document: Id) -> Kind {
  contents = styles.section(tree, document, "office:body").map(id => tree.name(id))
  if contents.has("office:text") { return :text }
  if contents.has("office:spreadsheet") { :spreadsheet } else { :drawing }
}

// Where runs end, besides at a change of style: nowhere, after every piece, or after each of the
// parts that are listed for their stretch.
pub type Division = whole | pieces | parts(Map<Stretch, List<Stretch>>)

// The elements that others refer to by an id or a name.
data Targets { controls: Map<Text, Id> = Map(), user_variables: Map<Text, Id> = Map() }

fn Targets.add_below(edit self, tree: Tree, parent: Id) {
  for child in tree.children(parent) {
    name = tree.name(child)
    if name.starts_with("form:") {
      if (tree.attribute(child, "xml:id") else tree.attribute(child, "form:id")) is some(id) {
        @controls[id] = child
      }
    } else if name == "text:user-field-decl" and tree.attribute(child, "text:name") is some(field) {
      @user_variables[field] = child
    }

    if name != "office:document" { @add_below(tree, child) }
  }
}

type Reader {
  tree: read Tree,
  division: read Division,
  kind: Kind,
  targets: Targets = Targets {},
  workbook: Workbook,
  styles: Styles,
  formats: Map<(Chain, Script), Frozen<Format>> = Map(),
  runs: List<Run> = [],
}

pub fn find(tree: Tree, document: Id, division: Division = :whole) -> List<Run> {
  var reader = Reader {
    tree,
    division,
    kind: kind_of(tree, document),
    workbook: Workbook {
      lists: SheetLists.of(tree, styles.section(tree, document, "office:body")),
    },
    styles: Styles.of(tree, document),
  }

  reader.targets.add_below(tree, document)
  for part in tree.children(document) {
    // Headers and footers are among the master styles.
    if tree.name(part) is "office:master-styles" | "office:body" {
      reader.read_block(part, reader.page())
    }
  }

  reader.add_line_numbers()
  reader.add_drop_downs()
  take reader.runs
}

// The chain of the style that one of an element's attributes names.
fn Reader.named(self, id: Id, attribute: Str, family: Str) -> Chain {
  @styles.chain(@tree, family, @tree.attribute(id, attribute))
}

// The chain of an element's classes, in which a later class overrides an earlier one.
fn Reader.classes(self, id: Id, family: Str, attribute: Str = "text:class-names") -> Chain {
  names = (@tree.attribute(id, attribute) else return []).words().list()
  names.reversed().flat_map(name => {
    chain = @styles.chain(@tree, family, name)
    if @kind == :text and family == "graphic" { @passed_on(chain) } else { chain }
  })
}

fn Reader.add_runs(edit self, glyphs: Glyphs, chains: [Chain], stretch: Stretch?) {
  for script, characters in glyphs {
    formats = chains.map(chain => @format_of(chain, script))

    // The alternatives may share a span, so each needs the characters that any of them shows.
    casing = Casing.any_of(formats.map(format => format.casing))
    recased = casing.recase(characters.text, characters.initials)

    // A span's font would hold in every alternative, so it can't be used where their fonts differ.
    is_one_font = formats.all(format => format.font == formats[0].font)
    for format in formats {
      @runs.push(Run {
        text: characters.text,
        recased,
        format,
        stretch: if is_one_font { stretch } else { none },
      })
    }
  }
}

fn Reader.format_of(edit self, chain: Chain, script: Script) -> Frozen<Format> {
  key = (copy chain, script)
  if not @formats.has(key) {
    @formats[key] = Frozen.of(@styles.resolve(@tree, chain, script))
  }

  @formats[key]
}

fn Reader.read_block(edit self, id: Id, context: Context) {
  match @tree.name(id) {
    "text:p" | "text:h" => @read_paragraph(id, context)
    "text:list" | "text:numbered-paragraph" => @read_list(id, context)
    "text:list-item" => @read_item(id, context)
    "table:table" => @read_table(id, context)
    "chart:chart" => @read_chart(id)
    // An embedded object has its own styles.
    "office:document" => @runs.append(find(@tree, id, @division))
    "office:forms" => {}  // A control's text is read where its shape is.
    // Their paragraphs appear in dialogs and tips.
    "table:content-validations" | "office:change-info" => {}
    "draw:control" => @read_control(id)
    // These have their frame's styles.
    "draw:text-box" | "draw:image" => @read_blocks_in(id, context)
    name if name.starts_with("draw:") or name == "office:annotation" =>
      @read_blocks_in(id, @shape_context(id))
    else => @read_blocks_in(id, context)
  }
}

fn Reader.read_blocks_in(edit self, parent: Id, context: Context) {
  for child in copy @tree.children(parent) { @read_block(child, context) }
}

// A paragraph's own style is taken to override its classes.
fn Reader.paragraph_chains(self, id: Id, around: Context) -> Alternatives {
  var own: Alternatives = [@named(id, "text:style-name", "paragraph")]
  conditional = @named(id, "text:cond-style-name", "paragraph")
  if not conditional.is_empty() { own.push(conditional) }
  stacked(stacked(own, [@classes(id, "paragraph")]), around.chains)
}

fn Reader.read_paragraph(edit self, id: Id, around: Context) {
  chains = @paragraph_chains(id, around)
  if @tree.name(id) == "text:h" and around.list.level == 0 { @add_heading_number(id, chains) }
  for notice in around.notices { @add_label(notice, chains) }
  first_run = @runs.size
  drop_cap = @add_drop_cap(id, chains[0])

  var flow = Flow { tab_stops: @tab_stops(chains) }
  @read_inline(id, Spans {}, Context { ..around, chains }, edit flow)
  if drop_cap is some(letters) { recase_drop_cap(letters, edit @runs[first_run..]) }
}

fn may_hold_spans(name: Str) -> Bool {
  name is "text:p" | "text:h" | "text:span" | "text:a" | "text:meta" | "text:meta-field"
    | "text:ruby-base"
}

// Whether a node is text or something that goes along with it, such as a field, a tab or a
// bookmark.
fn Reader.continues_stretch(self, id: Id) -> Bool {
  name = @tree.name(id)
  if may_hold_spans(name)
      or name is "text:ruby" | "text:ruby-text" | "text:note"
      or name.starts_with("draw:") {
    return false
  }

  name.starts_with("text:")
    or name == "field:fieldmark"
    or not @tree.children(id).any(child => @tree.is_element(child))
}

// Leaves out the indentation in an element that holds no text. None of those may hold a span, so a
// stretch's positions aren't affected.
fn Reader.inline_children(self, parent: Id) -> List<Id> {
  name = @tree.name(parent)
  holds_text = name is not "text:ruby" | "office:event-listeners" and not name.starts_with("field:")
  @tree.children(parent).filter(child => holds_text or @tree.text(child)?.is_blank() != true)
}

fn Reader.read_inline(edit self, parent: Id, spans: Spans, context: Context, edit flow: Flow) {
  children = @inline_children(parent)
  chains = spans.over(context)
  takes_span = match context.spans {
    :anywhere => may_hold_spans(@tree.name(parent))
    :only_in_paragraph => @tree.name(parent) == "text:p"
    :nowhere => false
  }

  var start: Size = 0
  while start < children.size {
    var end = start
    while end < children.size and @continues_stretch(children[end]) { end += 1 }

    whole = Stretch { parent, start: Point { child: start }, end: Point { child: end } }
    for stretch in @divide(children, whole) {
      var glyphs = @show_stretch(children, stretch, edit flow)
      if not glyphs.is_empty() { add_glyphs(context.choices, edit glyphs) }
      @add_runs(glyphs, chains, if takes_span { stretch } else { none })
      @add_styled_leaders(chains, edit flow)
    }

    if children.get(end) is some(next) { @read_nested(next, spans, context, edit flow) }
    start = end + 1
  }
}

fn Reader.divide(self, children: [Id], stretch: Stretch) -> List<Stretch> {
  match @division {
    :whole => [stretch]
    :pieces => pieces.of(@tree, children, stretch).map(piece => piece.stretch)
    :parts(listed) => listed.get(stretch) else [stretch]
  }
}

fn Reader.read_nested(edit self, id: Id, spans: Spans, context: Context, edit flow: Flow) {
  name = @tree.name(id)
  if name is "text:span" | "text:a" | "text:ruby-text" {
    own = @named(id, "text:style-name", "text") + @classes(id, "text")
    visited = @named(id, "text:visited-style-name", "text")
    inner = Spans {
      unvisited: own + spans.unvisited,
      visited: if visited.is_empty() { own + spans.visited } else { visited + spans.visited },
    }

    @read_inline(id, inner, context, edit flow)
  } else if name == "loext:content-control" {
    @read_content_control(id, spans, context, edit flow)
  } else if name == "text:note" {
    @read_note(id, spans.over(context))
    flow.skips_space = false
  } else if name is "text:p" | "text:h" | "office:annotation" or name.starts_with("draw:") {
    // What's anchored in a paragraph doesn't inherit its styles.
    @read_block(id, @page())
    if @tree.attribute(id, "text:anchor-type") == "as-char" { flow.skips_space = false }
  } else {
    @read_inline(id, spans, context, edit flow)
  }
}

// All the text in a content control has to suit each of its choices. If it shows none, they're text
// in the style around it.
fn Reader.read_content_control(edit self, id: Id, spans: Spans, around: Context, edit flow: Flow) {
  var context = copy around
  flow.show_others(@other_texts(id), edit context.choices)
  keep_alphabet(edit context.choices)

  shown_before = flow.shown_count
  @read_inline(id, spans, context, edit flow)
  if flow.shown_count == shown_before { @add_runs(context.choices, spans.over(context), none) }
}

fn Reader.show_stretch(self, children: [Id], stretch: Stretch, edit flow: Flow) -> Glyphs {
  var glyphs = Glyphs()
  for at in stretch.start.child..stretch.end.next_child() {
    if @tree.text(children[at]) is some(text) {
      flow.show_text(stretch.part_of(at, text), edit glyphs)
    } else {
      @show(children[at], edit flow, edit glyphs)
    }
  }

  glyphs
}

fn Reader.show(self, id: Id, edit flow: Flow, edit glyphs: Glyphs) {
  if @tree.text(id) is some(text) { return flow.show_text(text, edit glyphs) }
  match @tree.name(id) {
    "text:s" => flow.show(' ', edit glyphs)
    "text:tab" => {
      _ = flow.tabs.add(flow.script)
      flow.show_text(flow.tab_stops.map(stop => @leader_of(stop)).join(""), edit glyphs)
      flow.skips_space = false
    }
    "text:line-break" => flow.skips_space = false
    "text:script" | "text:number" | "office:event-listeners" => {}
    else => {
      flow.show_others(@other_texts(id), edit glyphs)
      for child in @inline_children(id) { @show(child, edit flow, edit glyphs) }
    }
  }
}
