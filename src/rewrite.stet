// Edits a document so that each run gets the font that was planned for it, and no licensed font is
// declared.
import ./declarations
import ./plan { Slot, StyleFonts }
import ./policy { Policy }
import ./runs { Run }
import ./script { Script }
import ./styles { Format, Styles }
import ./tree { Id, Stretch, Tree }
import ./unused

// The sections that OpenDocument wants in this order.
const sections = [
  "office:font-face-decls", "office:styles", "office:automatic-styles", "office:master-styles",
  "office:body",
]

// The fonts that one new span sets.
type Override = List<(Script, Text)>

type Editor {
  tree: Tree,
  document: Id,
  faces: Map<Text, Text>,  // The declarations that text may be given, and their fonts.
  taken_names: Set<Text>,
  span_styles: Map<Override, Text> = Map(),
}

pub fn apply(take tree: Tree, runs: [Run], policy: Policy, fonts: StyleFonts) -> Tree {
  for document in documents_in(tree, tree.root()) {
    own_runs = runs.filter(run => run.format.document == document)
    tree = apply_to_document(tree, document, own_runs, policy, fonts)
  }

  // This comes last, since the declarations say which fonts the styles named.
  tree.remove(declarations.licensed_in(tree, policy))
  tree
}

// The file's own document, and the objects that are embedded in it.
fn documents_in(tree: Tree, id: Id) -> List<Id> {
  var found = tree.children(id).flat_map(child => documents_in(tree, child))
  if tree.name(id) == "office:document" { found.push(id) }
  found
}

fn apply_to_document(
  take tree: Tree,
  document: Id,
  runs: [Run],
  policy: Policy,
  fonts: StyleFonts,
) -> Tree {
  before = Styles.of(tree, document)
  definitions = styles.section(tree, document, "office:styles")
    + styles.section(tree, document, "office:automatic-styles")
  bullets = definitions.flat_map(style => unused.bullets_in(tree, before, style))
  for_unused = unused.changes_in(tree, before, bullets, runs, policy, fonts)
  faces = plain_faces(tree, before)
  var taken_names = Set<Text>()
  find_names(tree, document, edit taken_names)
  var editor = Editor { tree, document, faces, taken_names }

  for style in definitions {
    editor.replace_named(style, before, policy, fonts, for_unused)
  }

  for slot in Set.of(runs.flat_map(plan.slots_of)) {
    font = fonts.get(slot) else continue
    editor.set_font(editor.properties_of(slot.style), slot.script, font)
  }

  for slot, font in for_unused.fonts {
    editor.set_font(editor.properties_of(slot.style), slot.script, font)
  }

  for slot, format in for_unused.kept { editor.keep_inherited(slot, format) }
  editor.add_spans(runs, policy, fonts)
  take editor.tree
}

// Replaces the licensed fonts that a style or its list levels name. One that's on no text or bullet
// gets its first proposal, for the text that's typed later. With none, the name is taken out.
fn Editor.replace_named(
  edit self,
  style: Id,
  before: Styles,
  policy: Policy,
  planned: StyleFonts,
  for_unused: unused.Changes,
) {
  for child in copy @tree.children(style) {
    @replace_named(child, before, policy, planned, for_unused)
    for script in Script.all {
      font = before.font_in(@tree, child, script) else continue
      rule = policy.rule_for(font) else continue
      slot = Slot { style, script }
      chosen = planned.get(slot) else for_unused.fonts.get(slot)
      if for_unused.kept.has(slot) {
        @keep_without_declaration(style, child, script, before)
      } else if (chosen else rule.proposals.first()?.font) is some(replacement) {
        @set_font(child, script, replacement)
      } else {
        @take_out_font(child, script)
      }
    }
  }
}

// A bullet that keeps its licensed font can't go on relying on that font's declaration.
fn Editor.keep_without_declaration(
  edit self,
  level: Id,
  naming: Id,
  script: Script,
  before: Styles,
) {
  name = @tree.attribute(naming, script.name_attribute) else return
  font = before.faces.get(name) else return
  is_symbol_font = before.names_symbol_font(@tree, level, naming, script)
  @tree.remove_attribute(naming, script.name_attribute)
  @tree.remove_attribute(naming, script.family_attribute)

  // Only text properties can hold a family, and a font that they name already comes first.
  properties = @properties_of(level)
  if before.font_in(@tree, properties, script) is none {
    @name_family(properties, script, font, is_symbol_font)
  }
}

// A bullet may have had the font that it keeps from a character style, which now has another, or
// none. The level then names that font itself.
fn Editor.keep_inherited(edit self, level: Slot, format: Format) {
  if format.layers.size == 1 { return }
  font = format.font else panic("a font that's kept has a name")
  @name_family(@properties_of(level.style), level.script, font, format.is_symbol_font)
}

// Names a font without a declaration.
fn Editor.name_family(edit self, properties: Id, script: Script, font: Str, is_symbol_font: Bool) {
  @tree.set_attribute(properties, script.family_attribute, quoted(font))
  if is_symbol_font {
    @tree.set_attribute(properties, script.encoding_attribute, styles.symbol_encoding)
  }
}

fn Editor.properties_of(edit self, style: Id) -> Id {
  @tree.child(style, "style:text-properties") else {
    // The schema puts a style's conditions after its properties.
    children = @tree.children(style)
    at = children.find_where(child => @tree.name(child) == "style:map") else children.size
    return @tree.insert(style, at, "style:text-properties")
  }
}

fn Editor.set_font(edit self, properties: Id, script: Script, font: Str) {
  face = @face_for(font)
  @tree.set_attribute(properties, script.name_attribute, face)
  if @tree.attribute(properties, script.family_attribute) is not none {
    @tree.set_attribute(properties, script.family_attribute, quoted(font))
  }

  // A symbol font's encoding would make the new font show other characters.
  @tree.remove_attribute(properties, script.encoding_attribute)
}

fn Editor.take_out_font(edit self, properties: Id, script: Script) {
  for attribute in [script.name_attribute, script.family_attribute, script.encoding_attribute] {
    @tree.remove_attribute(properties, attribute)
  }
}

fn quoted(font: Str) -> Text {
  if font.has('\'') { "\"{font}\"" } else { "'{font}'" }
}

// Every name that a document defines or refers to. One that it never defines has to stay that way.
fn find_names(tree: Tree, parent: Id, edit names: Set<Text>) {
  for child in tree.children(parent) {
    if not tree.is_element(child) or tree.name(child) == "office:document" { continue }
    for attribute, value in tree.attributes(child) {
      if attribute.ends_with("-names") {
        for name in value.words() { _ = names.add(name) }
      } else if attribute.contains("name") {
        _ = names.add(value)
      }
    }

    find_names(tree, child, edit names)
  }
}

fn Editor.new_name(edit self, wanted: Str) -> Text {
  var name: Text = wanted, number = 1
  while not @taken_names.add(name) {
    number += 1
    name = "{wanted}{number}"
  }

  name
}

// The last two only help to find a stand-in for a font that isn't installed.
const plain_face_attributes: List<Text> = [
  "style:name", "svg:font-family", "style:font-family-generic", "style:font-pitch",
]

// Any other declaration could bring a weight, an encoding or a licensed fallback with it.
fn plain_faces(tree: Tree, before: Styles) -> Map<Text, Text> {
  var faces = before.faces
  for face in styles.section(tree, before.document, "office:font-face-decls") {
    name = tree.attribute(face, "style:name") else continue
    family = tree.attribute(face, "svg:font-family") else name
    is_plain = tree.children(face).is_empty()
      and tree.attributes(face).all((attribute, _) => plain_face_attributes.has(attribute))
      and not (family.has(',') or family.has(';'))
    if not is_plain { _ = faces.swap_remove(name) }
  }

  faces
}

// The name of a font's declaration, which is added if there's no plain one.
fn Editor.face_for(edit self, font: Str) -> Text {
  for name, family in @faces {
    if family == font { return name }
  }

  name = @new_name(font)
  declarations = @section("office:font-face-decls")
  face = @tree.append(declarations, "style:font-face")
  @tree.set_attribute(face, "style:name", name)
  @tree.set_attribute(face, "svg:font-family", quoted(font))
  @faces[name] = font
  name
}

// One of the document's sections, which is added if it's missing.
fn Editor.section(edit self, name: Str) -> Id {
  if @tree.child(@document, name) is some(found) { return found }
  position = sections.find(name) else panic("only the listed sections are asked for")
  children = @tree.children(@document)
  at = children.find_where(child => sections[position..].has(@tree.name(child))) else children.size
  @tree.insert(@document, at, name)
}

fn Editor.add_spans(edit self, runs: [Run], policy: Policy, fonts: StyleFonts) {
  var overrides = Map<Stretch, Override>()
  for run in runs {
    :gets_span(font) = plan.fate_of(run, policy, fonts) else continue
    stretch = run.stretch else panic("only a run with a stretch gets a span")
    overrides.get_or_insert(stretch, []).push_unique((run.format.script, font))
  }

  // The spans' styles are numbered from the end of the document.
  stretches = overrides.keys()
  names = Map.of(stretches.reversed(), stretch => (stretch, @span_style_for(overrides[stretch])))
  for parent, siblings in stretches.group_by(stretch => stretch.parent) {
    spans = @tree.wrap(parent, siblings, "text:span")
    for at, span in spans {
      @tree.set_attribute(span, "text:style-name", names[siblings[at]])
    }
  }
}

fn Editor.span_style_for(edit self, override: Override) -> Text {
  if @span_styles.get(override) is some(known) { return known }
  name = @new_name("Refont")
  automatic = @section("office:automatic-styles")
  style = @tree.append(automatic, "style:style")
  @tree.set_attribute(style, "style:name", name)
  @tree.set_attribute(style, "style:family", "text")
  for (script, font) in override { @set_font(@properties_of(style), script, font) }
  @span_styles[override] = name
  name
}
