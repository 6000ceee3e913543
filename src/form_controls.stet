// Form controls, such as buttons and list boxes, whose text is in the styles of their shapes.
part of runs

fn Reader.shown_value(self, control: Id) -> Text {
  if @tree.name(control) is "form:checkbox" | "form:radio" | "form:button" | "form:image"
      | "form:value-range" {
    return ""
  }

  ["form:value", "form:current-value"].filter_map(name => @tree.attribute(control, name)).join("")
}

fn Reader.control_text(self, id: Id) -> Text {
  own = @tree.text(id) else @tree.attribute(id, "form:label") else @shown_value(id)
  own + @tree.children(id).map(child => @control_text(child)).join("")
}

fn Reader.add_control_text(edit self, control: Id, chains: [Chain]) {
  @add_label(@control_text(control), chains)
  @record_list_boxes(control, chains)
}

fn Reader.read_control(edit self, shape: Id) {
  control = @targets.controls.get(@tree.attribute(shape, "draw:control") else return) else return
  chains = @shape_chains(shape, 1)
  @add_control_text(control, chains)

  // A grid's column may be shown in the grid's font, or in its own.
  for column in @tree.children_named(control, "form:column") {
    own = @named(column, "form:text-style-name", "paragraph")
    if not own.is_empty() { @add_control_text(column, stacked([own], chains)) }
  }
}
