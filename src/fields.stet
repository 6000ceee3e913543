// Fields, which can show text that isn't saved in them.
part of runs

// The attributes in which a field keeps the other texts that it can show.
table other_values(field: Str) -> List<Text> {
  "text:conditional-text" => ["text:string-value-if-true", "text:string-value-if-false"]
  "text:hidden-text"      => ["text:string-value"]
  "text:label"            => ["text:value"]  // This is one choice in a drop-down field.
  else                    => []
}

// What an element can show besides its own content. Most have nothing.
fn Reader.texts_of_field(self, id: Id) -> List<Text> {
  name = @tree.name(id)
  match name {
    "presentation:header" | "presentation:footer" => @declared_for_slides(name)
    "presentation:date-time" =>
      @declared_for_slides(name).map(date => if date.is_blank() { decimal_digits } else { date })
    "text:page-number" | "text:page-count" | "text:date" | "text:time"
        if @tree.all_text(id).is_blank() => {
      has_format = @tree.attribute(id, "style:num-format") is not none
      [if has_format { @digits_of(id) } else { decimal_digits }]
    }
    // This is one choice in a drop-down field that came from Word.
    "field:param" if @tree.attribute(id, "field:name") == "Dropdown_ListEntry" => [
      @tree.attribute(id, "field:value") else "",
    ]
    else => other_values(name).filter_map(attribute => @tree.attribute(id, attribute))
  }
}

// A master slide has the field for a header, a footer or a date, and each slide picks its text.
fn Reader.declared_for_slides(self, field: Str) -> List<Text> {
  styles.section(@tree, @styles.document, "office:body")
    .flat_map(contents => @tree.children_named(contents, "{field}-decl"))
    .map(declaration => @tree.all_text(declaration))
}
