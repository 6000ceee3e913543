// Compares a new file's XML with its original's, node by node. This knows nothing about runs, so it
// also covers tabs, fields, pictures and any text that the conversion overlooks.
import ./styles
import ./tree { Id, Tree }

// What a conversion may add to a document, or to an object that's embedded in it.
data Additions { nodes: Set<Id> = Set(), span_styles: Set<Text> = Set() }

type Versions { before: read Tree, after: read Tree, removed: read Set<Id> }

// Whether the two are the same, apart from the fonts that styles name, new font declarations, new
// spans whose styles do nothing but name fonts, and the `removed` declarations.
pub fn differ_only_in_fonts(before: Tree, after: Tree, removed: Set<Id>) -> Bool {
  Versions { before, after, removed }.all_match(
    before.top,
    after.top,
    Additions {},
    in_styles: false,
  )
}

fn Versions.all_match(self, was: [Id], now: [Id], added: Additions, in_styles: Bool) -> Bool {
  var at = 0
  var text = ""  // The texts on both sides of a removed declaration have become one.
  for index, id in was {
    if @before.text(id) is some(own) {
      text.add(own)
      if was.get(index + 1) is some(next) and @before.text(next) is not none { continue }

      // New spans may have cut it into several, which have to add up to it.
      var rest = text[..]
      while not rest.is_empty() {
        part = @after.text(now.get(at) else return false) else return false
        rest = rest.strip_prefix(part) else return false
        at += 1
      }

      text.clear()
    } else {
      if not @matches(id, now.get(at) else return false, added, in_styles) { return false }
      at += 1
    }
  }

  at == now.size
}

fn Versions.matches(self, was: Id, now: Id, added: Additions, in_styles: Bool) -> Bool {
  if not @before.is_element(was) { return @after.content(now) == @before.content(was) }
  name = @before.name(was)
  if @after.name(now) != name or not @keeps_attributes(was, now, in_styles) { return false }
  if name == "office:document" {
    return @children_match(was, now, @additions(was, now), false)
  }

  @children_match(was, now, added, in_styles or name is "office:styles" | "office:automatic-styles")
}

fn Versions.keeps_attributes(self, was: Id, now: Id, in_styles: Bool) -> Bool {
  old_ones = @before.attributes(was)
  new_ones = @after.attributes(now)
  old_ones.all(
    (name, value) => new_ones.get(name) == value or (in_styles and styles.names_font(name))
  ) and new_ones.all((name, _) => old_ones.has(name) or (in_styles and is_for_font(name)))
}

fn Versions.children_match(self, was: Id, now: Id, added: Additions, in_styles: Bool) -> Bool {
  may_gain_properties = in_styles and @before.child(was, "style:text-properties") is none
  var kept = List<Id>()
  for child in @after.children(now) {
    if is_new_span(@after, child, added) {
      kept.extend(@after.children(child))
    } else if not (added.nodes.has(child)
        or (may_gain_properties and sets_only_fonts(@after, child))) {
      kept.push(child)
    }
  }

  @all_match(@before.children(was).filter(child => not @removed.has(child)), kept, added, in_styles)
}

fn Versions.additions(self, was: Id, now: Id) -> Additions {
  var added = Additions {}
  old_faces = names_in(@before, was, ["office:font-face-decls"])
  for face in styles.section(@after, now, "office:font-face-decls") {
    name = @after.attribute(face, "style:name") else continue
    if not old_faces.has(name) and is_plain_face(@after, face) { _ = added.nodes.add(face) }
  }

  old_styles = names_in(@before, was, ["office:styles", "office:automatic-styles"])
  for style in styles.section(@after, now, "office:automatic-styles") {
    name = @after.attribute(style, "style:name") else continue
    if not old_styles.has(name) and is_span_style(@after, style) {
      _ = added.nodes.add(style)
      _ = added.span_styles.add(name)
    }
  }

  for name in ["office:font-face-decls", "office:automatic-styles"] {
    section = @after.child(now, name) else continue
    if @before.child(was, name) is none
        and @after.children(section).all(child => added.nodes.has(child)) {
      _ = added.nodes.add(section)
    }
  }

  added
}

fn names_in(tree: Tree, document: Id, sections: [Text]) -> Set<Text> {
  entries = sections.flat_map(section => styles.section(tree, document, section))
  Set.of(entries.filter_map(id => tree.attribute(id, "style:name").map(name => "{name}")))
}

// Python binds a prefix to a namespace where a new name needs one.
fn binds_namespace(attribute: Str) -> Bool { attribute.starts_with("xmlns:") }

fn is_for_font(attribute: Str) -> Bool {
  styles.names_font(attribute) or binds_namespace(attribute)
}

fn has_only(tree: Tree, id: Id, attributes: [Text]) -> Bool {
  tree.attributes(id).all((name, _) => attributes.has(name) or binds_namespace(name))
}

fn sets_only_fonts(tree: Tree, id: Id) -> Bool {
  tree.name(id) == "style:text-properties"
    and tree.children(id).is_empty()
    and tree.attributes(id).all((name, _) => is_for_font(name))
}

fn is_plain_face(tree: Tree, id: Id) -> Bool {
  tree.name(id) == "style:font-face"
    and tree.children(id).is_empty()
    and has_only(tree, id, ["style:name", "svg:font-family"])
}

fn is_span_style(tree: Tree, id: Id) -> Bool {
  tree.name(id) == "style:style"
    and tree.attribute(id, "style:family") == "text"
    and has_only(tree, id, ["style:name", "style:family"])
    and tree.children(id).all(child => sets_only_fonts(tree, child))
}

fn is_new_span(tree: Tree, id: Id, added: Additions) -> Bool {
  tree.name(id) == "text:span"
    and tree.attribute(id, "text:style-name") is some(name)
    and added.span_styles.has(name)
    and has_only(tree, id, ["text:style-name"])
}
