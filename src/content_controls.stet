// LibreOffice's content controls, such as drop-downs and check boxes, in which a choice takes the
// place of the text that's shown.
part of runs

const control_tag = "loext:content-control"

// The texts that an element may show in place of its own. Most have none.
fn Reader.choices_of(self, id: Id) -> List<Text> {
  if @tree.name(id) != control_tag { return @updates_of(id) }
  var choices = List<Text>()
  for item in @tree.children_named(id, "loext:list-item") {
    shown = @tree.attribute(item, "loext:display-text") else ""
    choices.push(
      if shown.is_empty() { @tree.attribute(item, "loext:value") else "" } else { shown }
    )
  }

  for state in ["loext:checked-state", "loext:unchecked-state"] {
    if @tree.attribute(id, state) is some(sign) { choices.push(sign) }
  }

  choices
}

// Each choice starts where the control does, so none decides the script of another, or of the text
// that's shown.
fn Reader.show_choices(self, id: Id, before: Flow, edit glyphs: Glyphs) {
  for choice in @choices_of(id) {
    var flow = Flow { script: before.script, skips_space: false }
    flow.show_text(choice, edit glyphs)
  }
}

fn Reader.read_content_control(edit self, id: Id, spans: Spans, around: Context, edit flow: Flow) {
  var context = copy around
  @show_choices(id, flow, edit context.choices)

  // Every run in the control gets these, so a long list is cut down to its alphabet.
  for _, edit characters in context.choices {
    characters.text = Set.of(characters.text).keys()
    characters.initials = Set.of(characters.initials).keys()
  }

  shown_before = flow.shown_count
  @read_inline(id, spans, context, edit flow)
  if flow.shown_count == shown_before { @add_runs(context.choices, spans.over(context), none) }
}

fn add_choices(choices: Glyphs, edit glyphs: Glyphs) {
  for script, more in choices {
    edit characters = glyphs.get_or_insert(script, Characters {})
    characters.text.extend(more.text)
    characters.initials.extend(more.initials)
  }
}
