// Fields, which can show text that isn't saved in them.
part of runs

// The attributes in which a field keeps the other texts that it can show.
table other_values(field: Str) -> List<Text> {
  "text:conditional-text" => ["text:string-value-if-true", "text:string-value-if-false"]
  "text:hidden-text"      => ["text:string-value"]
  "text:label"            => ["text:value"]  // This is one choice in a drop-down field.
  else                    => []
}

// What an element can show besides its own content. Most have nothing.
fn Reader.texts_of_field(self, id: Id) -> List<Text> {
  name = @tree.name(id)
  match name {
    "presentation:header" | "presentation:footer" => @declared_for_slides(name)
    "presentation:date-time" =>
      @declared_for_slides(name).map(date => if date.is_blank() { decimal_digits } else { date })
    "text:page-number" | "text:page-count" | "text:date" | "text:time"
        if @tree.all_text(id).is_blank() => {
      has_format = @tree.attribute(id, "style:num-format") is not none
      [if has_format { @digits_of(id) } else { decimal_digits }]
    }
    "text:user-field-get" | "text:user-field-input" if @tree.all_text(id).is_blank() => [
      @value_of(@declaration_of(id) else return []) else "",
    ]
    // This is one choice in a drop-down field that came from Word.
    "field:param" if @tree.attribute(id, "field:name") == "Dropdown_ListEntry" => [
      @tree.attribute(id, "field:value") else "",
    ]
    else => other_values(name).filter_map(attribute => @tree.attribute(id, attribute))
  }
}

// What a field may show once it's brought up to date.
fn Reader.updates_of(self, id: Id) -> List<Text> {
  match @tree.name(id) {
    "text:sheet-name" => {
      // A header or a footer may be printed with any sheet.
      all = @workbook.lists.sheets[..]
      sheets = if @workbook.current_sheet is some(at) { all[at..at + 1] } else { all }
      sheets.filter_map(sheet => @tree.attribute(sheet, "table:name"))
    }
    "text:user-field-get" | "text:user-field-input" => {
      value = @tree.attribute(@declaration_of(id) else return [], "office:string-value")
      if value is some(text) and text != @tree.all_text(id) { [text] } else { [] }
    }
    else => []
  }
}

fn Reader.declaration_of(self, user_field: Id) -> Id? {
  @targets.user_fields.get(try @tree.attribute(user_field, "text:name"))
}

// A master slide has the field for a header, a footer or a date, and each slide picks its text.
fn Reader.declared_for_slides(self, field: Str) -> List<Text> {
  styles.section(@tree, @styles.document, "office:body")
    .flat_map(contents => @tree.children_named(contents, "{field}-decl"))
    .map(declaration => @tree.all_text(declaration))
}
