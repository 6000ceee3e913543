// Edits a document so that each run gets the font that was planned for it, and no licensed font is
// declared.
import ./assignments { Assignments }
import ./bullets { KeptFont }
import ./declarations
import ./plan { Slot, StyleFonts }
import ./policy { Policy }
import ./runs { Run }
import ./script { Script }
import ./styles { Styles }
import ./tree { Id, Stretch, Tree }

// The sections that OpenDocument wants in this order.
const sections = [
  "office:font-face-decls", "office:styles", "office:automatic-styles", "office:master-styles",
  "office:body",
]

// The fonts that one new span sets.
type Override = List<(Script, Text)>

type Editor {
  tree: Tree,
  document: Id,
  before: read Styles,
  policy: read Policy,
  assigned: read Assignments,
  faces: Map<Text, Text>,  // The declarations that text may be given, and their fonts.
  taken_names: Set<Text>,
  span_styles: Map<Override, Text> = Map(),
  written: Set<Slot> = Set(),  // The slots whose text properties have their assigned font by now.
}

pub fn apply(take tree: Tree, runs: [Run], policy: Policy, fonts: StyleFonts) -> Tree {
  for document in documents_in(tree, tree.root()) {
    own_runs = runs.filter(run => run.format.document == document)
    tree = apply_to_document(tree, document, own_runs, policy, fonts)
  }

  // This comes last, since the declarations say which fonts the styles named.
  tree.remove(declarations.licensed_in(tree, policy))
  tree
}

// The file's own document, and the objects that are embedded in it.
fn documents_in(tree: Tree, id: Id) -> List<Id> {
  var found = tree.children(id).flat_map(child => documents_in(tree, child))
  if tree.name(id) == "office:document" { found.push(id) }
  found
}

fn apply_to_document(
  take tree: Tree,
  document: Id,
  runs: [Run],
  policy: Policy,
  fonts: StyleFonts,
) -> Tree {
  before = Styles.of(tree, document)
  definitions = styles.section(tree, document, "office:styles")
    + styles.section(tree, document, "office:automatic-styles")
  assigned = assignments.of(tree, before, definitions, runs, policy, fonts)
  faces = plain_faces(tree, before)
  var taken_names = Set<Text>()
  find_names(tree, document, edit taken_names)
  var editor = Editor { tree, document, before, policy, assigned, faces, taken_names }

  for style in definitions { editor.replace_names(style) }
  editor.add_names()
  editor.add_spans(runs, fonts)
  take editor.tree
}

// Deals with each licensed font that a style or its list levels name, as its slot's assignment
// says.
fn Editor.replace_names(edit self, style: Id) {
  for child in copy @tree.children(style) {
    @replace_names(child)
    for script in Script.all {
      old_font = @before.font_in(@tree, child, script) else continue
      rule = @policy.rule_for(old_font) else continue
      slot = Slot { style, script }
      match @assigned.get(slot) else :usual {
        :usual => if rule.first_proposal() is some(font) {
          @set_font(child, script, font)
        } else {
          @take_out_font(child, script)
        }
        :font(font) => {
          @set_font(child, script, font)
          if child == @tree.child(style, "style:text-properties") { _ = @written.add(slot) }
        }
        :kept(kept) => if child == kept.named_in { @keep_font(slot, kept) }
      }
    }
  }
}

// Writes the assignments that are left, whose text properties had no licensed name to replace. The
// order decides that of the attributes and the new declarations in the file.
fn Editor.add_names(edit self) {
  for slot, assignment in @assigned {
    if assignment is :font(font) and not @written.has(slot) {
      @set_font(@properties_of(slot.style), slot.script, font)
    }
  }

  for slot, assignment in @assigned {
    if assignment is :kept(kept) and kept.named_in is none { @keep_font(slot, kept) }
  }
}

// Has a level name the font as a family of its own. It can rely neither on the declaration, which
// goes, nor on its character style, which gets another font or none.
fn Editor.keep_font(edit self, level: Slot, kept: KeptFont) {
  script = level.script
  by_declaration = @tree.children(level.style).filter(properties => {
    @tree.attribute(properties, script.name_attribute) is some(name)
      and @before.faces.get(name) is some(font)
      and @policy.rule_for(font) is not none
  })

  for properties in by_declaration {
    @tree.remove_attribute(properties, script.name_attribute)
    @tree.remove_attribute(properties, script.family_attribute)
  }

  // A name that needed no declaration stays as it is.
  if kept.named_in is some(own) and not by_declaration.has(own) { return }

  properties = @properties_of(level.style)
  @tree.set_attribute(properties, script.family_attribute, quoted(kept.font))
  if kept.is_symbol_font {
    @tree.set_attribute(properties, script.encoding_attribute, styles.symbol_encoding)
  }
}

fn Editor.properties_of(edit self, style: Id) -> Id {
  @tree.child(style, "style:text-properties") else {
    // The schema puts a style's conditions after its properties.
    children = @tree.children(style)
    at = children.find_where(child => @tree.name(child) == "style:map") else children.size
    return @tree.insert(style, at, "style:text-properties")
  }
}

fn Editor.set_font(edit self, properties: Id, script: Script, font: Str) {
  face = @face_for(font)
  @tree.set_attribute(properties, script.name_attribute, face)
  if @tree.attribute(properties, script.family_attribute) is not none {
    @tree.set_attribute(properties, script.family_attribute, quoted(font))
  }

  // A symbol font's encoding would make the new font show other characters.
  @tree.remove_attribute(properties, script.encoding_attribute)
}

fn Editor.take_out_font(edit self, properties: Id, script: Script) {
  for attribute in [script.name_attribute, script.family_attribute, script.encoding_attribute] {
    @tree.remove_attribute(properties, attribute)
  }
}

fn quoted(font: Str) -> Text {
  if font.has('\'') { "\"{font}\"" } else { "'{font}'" }
}

// Every name that a document defines or refers to. One that it never defines has to stay that way.
fn find_names(tree: Tree, parent: Id, edit names: Set<Text>) {
  for child in tree.children(parent) {
    if not tree.is_element(child) or tree.name(child) == "office:document" { continue }
    for attribute, value in tree.attributes(child) {
      if attribute.ends_with("-names") {
        for name in value.words() { _ = names.add(name) }
      } else if attribute.contains("name") {
        _ = names.add(value)
      }
    }

    find_names(tree, child, edit names)
  }
}

fn Editor.new_name(edit self, wanted: Str) -> Text {
  var name: Text = wanted, number = 1
  while not @taken_names.add(name) {
    number += 1
    name = "{wanted}{number}"
  }

  name
}

// The last two only help to find a stand-in for a font that isn't installed.
const plain_face_attributes: List<Text> = [
  "style:name", "svg:font-family", "style:font-family-generic", "style:font-pitch",
]

// Any other declaration could bring along a weight, an encoding or a licensed font later in its
// list.
fn plain_faces(tree: Tree, before: Styles) -> Map<Text, Text> {
  var faces = before.faces
  for face in styles.section(tree, before.document, "office:font-face-decls") {
    name = tree.attribute(face, "style:name") else continue
    family = tree.attribute(face, "svg:font-family") else name
    is_plain = tree.children(face).is_empty()
      and tree.attributes(face).all((attribute, _) => plain_face_attributes.has(attribute))
      and not (family.has(',') or family.has(';'))
    if not is_plain { _ = faces.swap_remove(name) }
  }

  faces
}

// The name of a font's declaration, which is added if there's no plain one.
fn Editor.face_for(edit self, font: Str) -> Text {
  for name, family in @faces {
    if family == font { return name }
  }

  name = @new_name(font)
  declarations = @section("office:font-face-decls")
  face = @tree.append(declarations, "style:font-face")
  @tree.set_attribute(face, "style:name", name)
  @tree.set_attribute(face, "svg:font-family", quoted(font))
  @faces[name] = font
  name
}

// One of the document's sections, which is added if it's missing.
fn Editor.section(edit self, name: Str) -> Id {
  if @tree.child(@document, name) is some(found) { return found }
  position = sections.find(name) else panic("only the listed sections are asked for")
  children = @tree.children(@document)
  at = children.find_where(child => sections[position..].has(@tree.name(child))) else children.size
  @tree.insert(@document, at, name)
}

fn Editor.add_spans(edit self, runs: [Run], fonts: StyleFonts) {
  var overrides = Map<Stretch, Override>()
  for run in runs {
    :gets_span(font) = plan.fate_of(run, @policy, fonts) else continue
    stretch = run.stretch else panic("only a run with a stretch gets a span")
    overrides.get_or_insert(stretch, []).push_unique((run.format.script, font))
  }

  // The spans' styles are numbered from the end of the document.
  stretches = overrides.keys()
  names = Map.of(stretches.reversed(), stretch => (stretch, @span_style_for(overrides[stretch])))
  for parent, siblings in stretches.group_by(stretch => stretch.parent) {
    spans = @tree.wrap(parent, siblings, "text:span")
    for at, span in spans {
      @tree.set_attribute(span, "text:style-name", names[siblings[at]])
    }
  }
}

fn Editor.span_style_for(edit self, override: Override) -> Text {
  if @span_styles.get(override) is some(known) { return known }
  name = @new_name("Refont")
  automatic = @section("office:automatic-styles")
  style = @tree.append(automatic, "style:style")
  @tree.set_attribute(style, "style:name", name)
  @tree.set_attribute(style, "style:family", "text")
  for (script, font) in override { @set_font(@properties_of(style), script, font) }
  @span_styles[override] = name
  name
}
