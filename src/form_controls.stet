// Form controls, such as buttons and list boxes, whose text is in the styles of their shapes.
part of runs

fn Reader.add_control_text(edit self, control: Id, chains: [Chain]) {
  var flow = Flow {}, glyphs = Glyphs()
  flow.show_others(@form_control_texts(control), edit glyphs)
  @add_label_runs(glyphs, chains)
  @record_list_boxes(control, chains)
}

fn Reader.read_control(edit self, shape: Id) {
  control = @targets.controls.get(@tree.attribute(shape, "draw:control") else return) else return
  chains = @shape_chains(shape, 1)
  @add_control_text(control, chains)

  // A grid's column may be shown in the grid's font, or in its own.
  for column in @tree.children_named(control, "form:column") {
    own = @named(column, "form:text-style-name", "paragraph")
    if not own.is_empty() { @add_control_text(column, stacked([own], chains)) }
  }
}
