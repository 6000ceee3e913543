// LibreOffice's content controls, such as drop-downs and check boxes, in which a choice takes the
// place of the text that's shown.
part of runs

const control_tag = "loext:content-control"

// The texts that an element may show in place of its own. Most have none.
fn Reader.choices_of(self, id: Id) -> List<Text> {
  if @tree.name(id) != control_tag { return @updates_of(id) }
  var choices = List<Text>()
  for item in @tree.children_named(id, "loext:list-item") {
    shown = @tree.attribute(item, "loext:display-text") else ""
    choices.push(
      if shown.is_empty() { @tree.attribute(item, "loext:value") else "" } else { shown }
    )
  }

  for state in ["loext:checked-state", "loext:unchecked-state"] {
    if @tree.attribute(id, state) is some(sign) { choices.push(sign) }
  }

  choices
}

// Each choice starts where the control does, so none decides the script of another, or of the text
// that's shown.
fn Reader.show_choices(self, id: Id, before: Flow, edit glyphs: Glyphs) {
  for choice in @choices_of(id) { show_from_start(choice, before.script, edit glyphs) }
}

fn Reader.read_content_control(edit self, id: Id, spans: Spans, around: Context, edit flow: Flow) {
  var context = copy around
  @show_choices(id, flow, edit context.choices)
  keep_alphabet(edit context.choices)

  shown_before = flow.shown_count
  @read_inline(id, spans, context, edit flow)
  if flow.shown_count == shown_before { @add_runs(context.choices, spans.over(context), none) }
}
