// The texts that an element can show besides its own content, such as a drop-down's choices.
part of runs

// There are two ways to read them. It matters for a space or a symbol at a text's start, which
// takes the script of the character before it.
data OtherTexts {
  // Each is read as if it stood where the element starts. So none decides the script of any other
  // text, and each may start a drop cap.
  each_from_start: List<Text> = [],
  // These are read one after another, as part of the line. So each passes its last script on to
  // what follows, and none counts for a drop cap. README.md lists both among the limits.
  end_to_end: List<Text> = [],
}

fn Flow.show_others(edit self, others: OtherTexts, edit glyphs: Glyphs) {
  for text in others.each_from_start { show_from_start(text, @script, edit glyphs) }
  for text in others.end_to_end { @show_text(text, edit glyphs) }
}

// The other texts of an element in a paragraph. Most have none.
fn Reader.other_texts(self, id: Id) -> OtherTexts {
  match @tree.name(id) {
    "loext:content-control" => OtherTexts { each_from_start: @content_control_choices(id) }
    "text:sheet-name" => OtherTexts { each_from_start: @sheet_names() }
    "text:user-field-get" | "text:user-field-input" => @user_field_texts(id)
    else => OtherTexts { end_to_end: @field_values(id) }
  }
}

// The same for a form control, which is kept apart from the shape that shows it.
fn Reader.form_control_texts(self, control: Id) -> OtherTexts {
  OtherTexts { end_to_end: @labels_and_values(control) }
}

// LibreOffice's drop-downs and check boxes are content controls.
fn Reader.content_control_choices(self, control: Id) -> List<Text> {
  var choices = List<Text>()
  for item in @tree.children_named(control, "loext:list-item") {
    shown = @tree.attribute(item, "loext:display-text") else ""
    choices.push(
      if shown.is_empty() { @tree.attribute(item, "loext:value") else "" } else { shown }
    )
  }

  for state in ["loext:checked-state", "loext:unchecked-state"] {
    if @tree.attribute(control, state) is some(sign) { choices.push(sign) }
  }

  choices
}

// A header or a footer may be printed with any sheet.
fn Reader.sheet_names(self) -> List<Text> {
  all = @workbook.lists.sheets[..]
  sheets = if @workbook.current_sheet is some(at) { all[at..at + 1] } else { all }
  sheets.filter_map(sheet => @tree.attribute(sheet, "table:name"))
}

// A user field shows its variable's text once it's brought up to date. An empty one shows any
// value.
fn Reader.user_field_texts(self, field: Id) -> OtherTexts {
  var others = OtherTexts {}
  name = @tree.attribute(field, "text:name") else return others
  variable = @targets.user_variables.get(name) else return others
  saved = @tree.all_text(field)
  if @tree.attribute(variable, "office:string-value") is some(text) and text != saved {
    others.each_from_start.push(text)
  }

  if saved.is_blank() { others.end_to_end.push(@value_of(variable) else "") }
  others
}

// The attributes in which a field keeps the other texts that it can show.
table value_attributes_of(field: Str) -> List<Text> {
  "text:conditional-text" => ["text:string-value-if-true", "text:string-value-if-false"]
  "text:hidden-text"      => ["text:string-value"]
  "text:label"            => ["text:value"]  // This is one choice in a drop-down field.
  else                    => []
}

fn Reader.field_values(self, id: Id) -> List<Text> {
  name = @tree.name(id)
  match name {
    "presentation:header" | "presentation:footer" => @texts_for_slides(name)
    "presentation:date-time" =>
      @texts_for_slides(name).map(date => if date.is_blank() { decimal_digits } else { date })
    "text:page-number" | "text:page-count" | "text:date" | "text:time"
        if @tree.all_text(id).is_blank() => {
      has_format = @tree.attribute(id, "style:num-format") is not none
      [if has_format { @digits_of(id) } else { decimal_digits }]
    }
    // This is one choice in a drop-down field that came from Word.
    "field:param" if @tree.attribute(id, "field:name") == "Dropdown_ListEntry" => [
      @tree.attribute(id, "field:value") else "",
    ]
    else => value_attributes_of(name).filter_map(attribute => @tree.attribute(id, attribute))
  }
}

// A master slide has the field for a header, a footer or a date, and each slide picks its text.
fn Reader.texts_for_slides(self, field: Str) -> List<Text> {
  styles.section(@tree, @styles.document, "office:body")
    .flat_map(contents => @tree.children_named(contents, "{field}-decl"))
    .map(entry => @tree.all_text(entry))
}

// What a form control shows, with all that's in it, such as a list box's options.
fn Reader.labels_and_values(self, id: Id) -> List<Text> {
  label = @tree.text(id) else @tree.attribute(id, "form:label")
  var texts: List<Text> = if label is some(text) { [text] } else { @shown_values(id) }
  for child in @tree.children(id) { texts.append(@labels_and_values(child)) }
  texts
}

fn Reader.shown_values(self, control: Id) -> List<Text> {
  if @tree.name(control) is "form:checkbox" | "form:radio" | "form:button" | "form:image"
      | "form:value-range" {
    return []
  }

  ["form:value", "form:current-value"].filter_map(name => @tree.attribute(control, name))
}
