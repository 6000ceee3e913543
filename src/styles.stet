// A document's styles, and what a stack of them makes of a piece of text.
import ./casing { Casing }
import ./script { Script }
import ./tree { Id, Tree }

// The styles that apply to some text. An earlier one overrides a later one.
pub type Chain = List<Id>

// An automatic style is how OpenDocument stores local formatting. The others are shared.
pub data Layer {
  style: Id,
  is_automatic: Bool,
  // The text isn't in this style itself, but in a shared one that inherits from it.
  is_ancestor: Bool,
  takes_fallback: Bool,
}

pub data Format {
  document: Id,  // The file's root, or an object that's embedded in it.
  script: Script,
  font: Text?,           // This is none if no style names one.
  is_symbol_font: Bool,  // The style that names the font, or its declaration, marks it as one.
  layers: List<Layer>,   // The chain, as far as the style that names the font.
  look: Text,            // All the chain's other text properties, such as size and emphasis.
  casing: Casing,
}

pub type BadStyle = inherits_from_itself(Text) | defined_twice(Text)

pub const symbol_encoding = "x-symbol"

data StyleName { family: Text, name: Text }

pub type Styles {
  pub readonly document: Id,
  pub readonly faces: Map<Text, Text> = Map(),  // The font that each declaration stands for.
  symbol_faces: Set<Text> = Set(),
  common: Map<StyleName, List<Id>> = Map(),
  automatic: Map<StyleName, List<Id>> = Map(),
  automatic_ids: Set<Id> = Set(),
  defaults: Map<Text, Id> = Map(),
  pub readonly cell_styles_shown_as: Map<Text, Text> = Map(),  // Their names, by display name.
  pub readonly lists: Map<Text, Id> = Map(),
  pub readonly outline: Id? = none,           // This is the list style that numbers the headings.
  pub readonly notes: Map<Text, Id> = Map(),  // The settings for footnotes and for endnotes.
  pub readonly line_numbering: Id? = none,
  pub readonly table_designs: Map<Text, Id> = Map(),
}

// The entries in one section of a document, such as office:styles.
pub fn section(tree: Tree, document: Id, name: Str) -> List<Id> {
  tree.children_named(document, name).flat_map(id => copy tree.children(id))
}

fn name_of(tree: Tree, style: Id) -> StyleName? {
  if tree.name(style) != "style:style" { return none }
  family = try tree.attribute(style, "style:family")
  StyleName { family, name: try tree.attribute(style, "style:name") }
}

pub fn Styles.of(tree: Tree, document: Id) -> Styles {
  var styles = Styles { document }
  for face in section(tree, document, "office:font-face-decls") {
    name = tree.attribute(face, "style:name") else continue
    styles.faces[name] = declared_font(tree, face) else panic("it has a name at least")
    if tree.attribute(face, "style:font-charset") == symbol_encoding {
      _ = styles.symbol_faces.add(name)
    }
  }

  for style in section(tree, document, "office:styles") {
    if name_of(tree, style) is some(name) { styles.common.get_or_insert(name, []).push(style) }
    styles.add_special(tree, style)
  }

  for style in section(tree, document, "office:automatic-styles") {
    if name_of(tree, style) is some(name) { styles.automatic.get_or_insert(name, []).push(style) }
    styles.add_special(tree, style)
    _ = styles.automatic_ids.add(style)
  }

  styles
}

fn Styles.add_special(edit self, tree: Tree, id: Id) {
  match tree.name(id) {
    "style:default-style" => if tree.attribute(id, "style:family") is some(family) {
      @defaults[family] = id
    }
    "style:style" => if tree.attribute(id, "style:display-name") is some(shown)
        and name_of(tree, id) is some(style)
        and style.family == "table-cell" {
      @cell_styles_shown_as[shown] = style.name
    }
    "text:list-style" | "text:outline-style" => {
      if tree.attribute(id, "style:name") is some(name) { @lists[name] = id }
      if tree.name(id) == "text:outline-style" { @outline = id }
    }
    "text:notes-configuration" => if tree.attribute(id, "text:note-class") is some(class) {
      @notes[class] = id
    }
    "table:table-template" => if tree.attribute(id, "table:name") is some(name) {
      @table_designs[name] = id
    }
    "text:linenumbering-configuration" => @line_numbering = id
    else => {}
  }
}

// The font that a list such as `'Times New Roman', serif` asks for. The rest only stand in for
// it where it isn't installed.
fn first_family(list: Str) -> Text {
  trimmed = list.trim()
  name = if trimmed.strip_prefix("'") is some(rest) {
    rest.cut('\'').0
  } else if trimmed.strip_prefix("\"") is some(rest) {
    rest.cut('"').0
  } else {
    trimmed.cut(',').0
  }

  name.cut(';').0.trim()
}

// The font that a declaration stands for.
pub fn declared_font(tree: Tree, face: Id) -> Text? {
  first_family(
    try (tree.attribute(face, "svg:font-family") else tree.attribute(face, "style:name"))
  )
}

// The named style and its ancestors. As in office programs, one that isn't defined does nothing.
pub fn Styles.chain(self, tree: Tree, family: Str, name: Str?) -> Chain {
  @chain_from(tree, StyleName { family, name: name else return [] }, may_be_automatic: true)
}

// The chain of each shared style. One that has no single meaning is left out.
pub fn Styles.shared_chains(self, tree: Tree) -> List<Chain> {
  var chains = List<Chain>()
  for name, _ in @common {
    chains.push(@chain_from(tree, name, may_be_automatic: false) catch _ { continue })
  }

  chains
}

fn Styles.chain_from(self, tree: Tree, first: StyleName, may_be_automatic: Bool) -> Chain {
  var chain = Chain(), key = copy first
  loop {
    // Only a common style can be a parent.
    defined = if may_be_automatic and chain.is_empty() and @automatic.has(key) {
      @automatic.get(key)
    } else {
      @common.get(key)
    }

    [style] = (defined else return chain) else fail BadStyle.defined_twice(key.name)
    if chain.has(style) { fail BadStyle.inherits_from_itself(key.name) }
    chain.push(style)
    key.name = tree.attribute(style, "style:parent-style-name") else return chain
  }
}

pub fn Styles.is_automatic(self, style: Id) -> Bool { @automatic_ids.has(style) }

fn Styles.default_for(self, family: Str) -> Chain {
  if @defaults.get(family) is some(style) { [style] } else { [] }
}

// The defaults that lie under text in a style of this family. Cells and shapes hold paragraphs.
pub fn Styles.defaults_under(self, family: Str) -> Chain {
  match family {
    "table-cell" => @default_for("table-cell") + @default_for("paragraph")
    "graphic" | "presentation" => @default_for("graphic") + @default_for("paragraph")
    else => @default_for(family)
  }
}

// The font that an element such as style:text-properties names.
pub fn Styles.font_in(self, tree: Tree, properties: Id, script: Script) -> Text? {
  if tree.attribute(properties, script.name_attribute) is some(name) and not name.is_empty() {
    return @faces.get(name) else first_family(name)
  }

  font = first_family(try tree.attribute(properties, script.family_attribute))
  if font.is_empty() { none } else { font }
}

// Whether the font that a style names in these properties is marked as a symbol font.
pub fn Styles.names_symbol_font(
  self,
  tree: Tree,
  style: Id,
  properties: Id,
  script: Script,
) -> Bool {
  (tree.attribute(properties, script.name_attribute) is some(name) and @symbol_faces.has(name))
    or tree.children(style)
      .any(child => tree.attribute(child, script.encoding_attribute) == symbol_encoding)
}

// The properties in which a style names its font, if it does. Older files have a bullet's font in
// the second kind.
pub fn Styles.font_properties(self, tree: Tree, style: Id, script: Script) -> Id? {
  for name in ["style:text-properties", "style:list-level-properties"] {
    properties = tree.child(style, name) else continue
    if @font_in(tree, properties, script) is not none { return properties }
  }

  none
}

pub fn names_font(attribute: Str) -> Bool {
  Script.all.any(
    script => [script.name_attribute, script.family_attribute, script.encoding_attribute].has(
      attribute
    )
  )
}

// Overridden values are listed too, since a size such as 120% depends on them.
fn look_of(tree: Tree, chain: [Id]) -> Text {
  var look = ""
  for style in chain {
    properties = tree.child(style, "style:text-properties") else continue
    for name, value in tree.attributes(properties) {
      if not names_font(name) and not name.starts_with("xmlns") { look.add("{name}={value};") }
    }
  }

  look
}

// The nearest setting that `find` finds in a chain's properties of one kind, such as
// style:paragraph-properties.
pub fn nearest<T>(tree: Tree, chain: [Id], kind: Str, find: fn(Id) -> T?) -> T? {
  for style in chain {
    found = find(tree.child(style, kind) else continue)
    if found is not none { return found }
  }

  none
}

pub fn nearest_attribute(tree: Tree, chain: [Id], kind: Str, name: Str) -> Text? {
  nearest<Text>(tree, chain, kind, properties => tree.attribute(properties, name))
}

fn casing_of(tree: Tree, chain: [Id]) -> Casing {
  kind = "style:text-properties"
  transform = nearest_attribute(tree, chain, kind, "fo:text-transform")
  Casing {
    has_capitals: transform == "uppercase"
      or nearest_attribute(tree, chain, kind, "fo:font-variant") == "small-caps",
    has_capital_initials: transform == "capitalize",
    has_lowercase: transform == "lowercase",
    is_turkic: nearest_attribute(tree, chain, kind, "fo:language") is some("tr" | "az"),
  }
}

fn Styles.is_shared_child(self, tree: Tree, child: Id, parent: Id) -> Bool {
  name = name_of(tree, parent) else return false
  not @is_automatic(child)
    and tree.attribute(child, "style:family") == name.family
    and tree.attribute(child, "style:parent-style-name") == name.name
}

// Only a character style or a list's level does, since people type in the others.
fn takes_fallback(tree: Tree, style: Id) -> Bool {
  name = tree.name(style)
  name.starts_with("text:list-level-style-")
    or name == "text:outline-level-style"
    or name_of(tree, style)?.family == "text"
}

pub fn Styles.resolve(self, tree: Tree, chain: [Id], script: Script) -> Format {
  var format = Format {
    document: @document,
    script,
    font: none,
    is_symbol_font: false,
    layers: [],
    look: look_of(tree, chain),
    casing: casing_of(tree, chain),
  }

  for at, style in chain {
    if format.layers.any(layer => layer.style == style) { continue }
    is_ancestor = at > 0 and @is_shared_child(tree, chain[at - 1], style)
    format.layers.push(Layer {
      style,
      is_automatic: @is_automatic(style),
      is_ancestor,
      takes_fallback: takes_fallback(tree, style),
    })

    properties = @font_properties(tree, style, script) else continue
    format.font = @font_in(tree, properties, script)
    format.is_symbol_font = @names_symbol_font(tree, style, properties, script)
    break
  }

  format
}
