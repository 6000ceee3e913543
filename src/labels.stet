// Text that the office program generates: bullets, numbers, note marks, drop caps and tab leaders.
// It isn't in a paragraph's content, so only a style can change its font.
part of runs

// Where a paragraph is in a list. Outside of one, the level is 0.
data ListPlace { style_name: Text? = none, level: Int = 0 }

fn Reader.add_label(edit self, text: Str, chains: [Chain]) {
  var flow = Flow {}, glyphs = Glyphs()
  flow.show_text(text, edit glyphs)
  @add_label_runs(glyphs, chains)
}

fn Reader.add_label_runs(edit self, take glyphs: Glyphs, chains: [Chain]) {
  // A label may stand for many, as the alphabet does for a list's numbers.
  for _, edit characters in glyphs { characters.initials = characters.text }
  @add_runs(glyphs, chains, none)
}

const decimal_digits = "0123456789"

// A number changes as the template is filled in, so its font needs all of its format's digits.
fn Reader.digits_of(self, id: Id) -> Text {
  format = @tree.attribute(id, "style:num-format") else return ""
  match format {
    "1" => decimal_digits
    "a" => "abcdefghijklmnopqrstuvwxyz"
    "A" => "ABCDEFGHIJKLMNOPQRSTUVWXYZ"
    "i" => "ivxlcdm"
    "I" => "IVXLCDM"
    else => format.replace("...", "").replace(", ", "")  // Any other is named by its first digits.
  }
}

fn Reader.with_affixes(self, id: Id, number: Str) -> Text {
  prefix = @tree.attribute(id, "style:num-prefix") else ""
  suffix = @tree.attribute(id, "style:num-suffix") else ""
  "{prefix}{number}{suffix}"
}

// An attribute that counts something. Office programs read it in 32 bits, and take a missing or
// invalid one as 1.
fn Reader.count_in(self, id: Id, attribute: Str) -> Int {
  if @tree.attribute(id, attribute)?.to_int() is some(count) and 1 <= count <= i32.max_value() {
    count
  } else {
    1
  }
}

// A level that a list style leaves out is like the nearest one before it.
fn Reader.level_style(self, list_style: Id, level: Int) -> Id? {
  @tree.children(list_style)
    .filter(child => @tree.is_element(child) and @count_in(child, "text:level") <= level)
    .max_by(child => @count_in(child, "text:level"))
}

// A paragraph can have a character style for its number or bullet, which not all programs apply.
fn Reader.with_marker(self, paragraph: Id, chains: [Chain]) -> Alternatives {
  stacked([Chain(), @named(paragraph, "loext:marker-style-name", "text")], chains)
}

fn Reader.add_list_label(edit self, list_style: Id, level: Int, paragraph: [Chain]) {
  style = @level_style(list_style, level) else return
  character = @named(style, "text:style-name", "text")
  with_level: Chain = [style].list() + character
  if @tree.attribute(style, "text:bullet-char") is some(bullet) {
    if bullet.is_empty() { return }

    // A bullet has just one font, whatever its script.
    var glyphs = Glyphs()
    glyphs[:western] = Characters { text: bullet.char_list(), initials: bullet.char_list() }
    return @add_runs(glyphs, stacked([with_level], paragraph), none)
  }

  first_shown = level - @count_in(style, "text:display-levels") + 1
  outer = @tree.children(list_style).filter(
    child => @tree.is_element(child) and first_shown <= @count_in(child, "text:level") < level
  )
  digits = (outer + [style]).map(each => @digits_of(each)).filter(each => not each.is_empty())

  // LibreOffice ignores a numbered level's own text properties, and other programs don't.
  var upper: Alternatives = [character]
  if @tree.child(style, "style:text-properties") is not none { upper.push(with_level) }
  chains = stacked(upper, paragraph)
  plain = @with_affixes(style, digits.join("."))
  @add_label(plain, chains)

  // A newer program shows this instead.
  for attribute in ["loext:num-list-format", "style:num-list-format"] {
    formatted = @fill_in(@tree.attribute(style, attribute) else continue, list_style)
    if formatted != plain { @add_label(formatted, chains) }
  }
}

// In a format such as "%1%–%2%", each number stands for that level's digits.
fn Reader.fill_in(self, format: Str, list_style: Id) -> Text {
  var filled = "", rest = format
  while rest.cut('%') is (before, some(tail)) {
    filled.add(before)
    if tail.cut('%') is (number, some(after)) and number.to_int() is some(level) {
      if @level_style(list_style, level) is some(style) { filled.add(@digits_of(style)) }
      rest = after
    } else {
      filled.add("%")
      rest = tail
    }
  }

  filled + rest
}

fn Reader.read_list(edit self, id: Id, around: Context) {
  var context = copy around
  if @tree.attribute(id, "text:style-name") is some(name) { context.list.style_name = name }
  if @tree.name(id) == "text:numbered-paragraph" {
    context.list.level = @count_in(id, "text:level")
    @read_item(id, context)
  } else {
    context.list.level += 1
    if context.shape is some(shape) { context.chains = @shape_chains(shape, context.list.level) }
    @read_blocks_in(id, context)
  }
}

// The paragraph that a list item or a note starts with, whose styles its label takes.
fn Reader.first_paragraph(self, parent: Id) -> Id? {
  first = try @tree.children(parent)
    .first_where(child => @tree.name(child) is "text:p" | "text:h" | "text:list")
  if @tree.name(first) == "text:list" { none } else { first }
}

// The list style of the nearest style that has one. An empty name turns lists off.
fn Reader.list_style_in(self, chain: Chain, otherwise: Id? = none) -> Id? {
  for style in chain {
    if @tree.attribute(style, "style:list-style-name") is some(name) {
      return @styles.lists.get(name)
    }

    // A shape's style can hold a list style of its own.
    properties = @tree.child(style, "style:graphic-properties") else continue
    if @tree.child(properties, "text:list-style") is some(own) { return own }
  }

  otherwise
}

fn Reader.read_item(edit self, id: Id, around: Context) {
  var context = copy around
  if @tree.attribute(id, "text:style-override") is some(name) { context.list.style_name = name }
  if @first_paragraph(id) is some(paragraph) {
    chains = @paragraph_chains(paragraph, context)
    list_style: Id? = if context.list.style_name is some(name) {
      @styles.lists.get(name)
    } else {
      @list_style_in(chains[0])
    }

    if list_style is some(found) {
      @add_list_label(found, context.list.level, @with_marker(paragraph, chains))
    }
  }

  @read_blocks_in(id, context)
}

fn Reader.add_heading_number(edit self, heading: Id, chains: [Chain]) {
  if @tree.attribute(heading, "text:is-list-header") == "true" { return }
  if @list_style_in(chains[0], otherwise: @styles.outline) is some(found) {
    @add_list_label(found, @count_in(heading, "text:outline-level"), @with_marker(heading, chains))
  }
}

// A note's mark is shown twice: in the text, and before the note.
fn Reader.read_note(edit self, id: Id, in_text: [Chain]) {
  mark = @tree.children_named(id, "text:note-citation").map(each => @tree.all_text(each)).join("")
  var text_style = Chain(), note_style = Chain(), note_mark = copy mark
  var context = @page()
  if @styles.notes.get(@tree.attribute(id, "text:note-class") else "footnote") is some(settings) {
    text_style = @named(settings, "text:citation-body-style-name", "text")
    note_style = @named(settings, "text:citation-style-name", "text")
    note_mark = @with_affixes(settings, mark)
    context.notices = @tree.children(settings)
      .filter(child => @tree.name(child).contains("-continuation-notice-"))
      .map(notice => @tree.all_text(notice))
  }

  @add_label(mark, stacked([text_style], in_text))
  body = @tree.child(id, "text:note-body") else return
  if @first_paragraph(body) is some(paragraph) {
    @add_label(note_mark, stacked([note_style], @paragraph_chains(paragraph, @page())))
  }

  @read_blocks_in(body, context)
}

fn Reader.add_line_numbers(edit self) {
  settings = @styles.line_numbering else return
  if @tree.attribute(settings, "text:number-lines") == "false" { return }
  @add_label(
    @digits_of(settings),
    stacked([@named(settings, "text:style-name", "text")], @page().chains),
  )
}

// The nearest setting of a paragraph property that's an element, such as style:tab-stops.
fn Reader.paragraph_property(self, chain: Chain, name: Str) -> Id? {
  styles.nearest(@tree, chain, "style:paragraph-properties", each => @tree.child(each, name))
}

fn Reader.tab_stops(self, paragraph: [Chain]) -> List<Id> {
  Set.of(paragraph.filter_map(chain => @paragraph_property(chain, "style:tab-stops")))
    .keys()
    .flat_map(stops => @tree.children_named(stops, "style:tab-stop"))
}

fn Reader.leader_of(self, stop: Id) -> Text {
  @tree.attribute(stop, "style:leader-text")?.trim() else ""
}

// A leader is part of the run that its tab is in, and may be shown in a style of its own too.
fn Reader.add_styled_leaders(edit self, around: [Chain], edit flow: Flow) {
  for before in flow.tabs {
    for stop in flow.tab_stops {
      own: Alternatives = [@named(stop, "style:leader-text-style", "text")]
      if own[0].is_empty() { continue }
      var leader = Flow { script: before }, glyphs = Glyphs()
      leader.show_text(@leader_of(stop), edit glyphs)
      for script, characters in take glyphs {
        // If the style names no font, that run stands for the leader, and the style gets none.
        has_font = @format_of(own[0], script).font is not none
        chains = stacked(own, if has_font { around } else { [Chain()] })
        @add_runs(Map.of_pairs([(script, characters)]), chains, none)
      }
    }
  }

  flow.tabs.clear()
}

// A paragraph's text, without the frames, comments and notes that are anchored in it, and the place
// in that text where each of an element's other texts, such as a choice, would start.
data Line { text: Text = "", choices: List<(Size, Text)> = [] }

fn Reader.read_line(self, id: Id, edit line: Line) {
  name = @tree.name(id)
  if name is "office:annotation" | "text:note" or name.starts_with("draw:") { return }
  if @tree.text(id) is some(text) { line.text.add(text) }
  for choice in @other_texts(id).each_from_start { line.choices.push((line.text.size, choice)) }
  for child in @tree.children(id) { @read_line(child, edit line) }
}

fn Reader.dropped_letters(self, drop_cap: Id, text: Str) -> Text {
  if @tree.attribute(drop_cap, "style:length") == "word" { return text.words().first() else "" }
  text.trim()
    .char_list()
    .first_items(@count_in(drop_cap, "style:length"))
    .map(char => "{char}")
    .join("")
}

// Returns the letters that the drop cap may have. If its style names no font, the paragraph's own
// runs already stand for them.
fn Reader.add_drop_cap(edit self, paragraph: Id, chain: Chain) -> List<Char>? {
  drop_cap = try @paragraph_property(chain, "style:drop-cap")
  if @count_in(drop_cap, "style:lines") == 1 { return none }

  var line = Line {}
  @read_line(paragraph, edit line)
  saved = @dropped_letters(drop_cap, line.text)
  var starts = Set.of([saved])
  for (at, choice) in line.choices {
    before = line.text[..at]
    if before.trim().size > saved.size { break }
    _ = starts.add(@dropped_letters(drop_cap, before + choice))
  }

  for letters in starts {
    @add_label(letters, [@named(drop_cap, "style:style-name", "text")])
  }

  Set.of(starts.keys().join("").char_list()).keys()
}

// A drop cap can take its font from its own style and its case from the paragraph's runs, or the
// other way around.
fn recase_drop_cap(letters: [Char], edit paragraph: [Run]) {
  casing = Casing.any_of(paragraph.map(run => run.format.casing))
  for edit run in paragraph {
    dropped = letters.filter(letter => run.text.has(letter))
    run.recased.append(casing.recase(dropped, dropped))
  }
}
