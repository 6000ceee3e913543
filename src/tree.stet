// An XML document that can be edited. A node keeps its Id through every edit.
import ./etree { Content, ElementTree, Item }

pub type Id = index of Tree.nodes
pub data Node { content: Content, children: List<Id> = [] }

// `top` has the root element, and any comments around it.
pub type Tree { nodes: List<Node>, pub readonly top: List<Id> }

pub fn Tree.parse(source: [u8]) -> Tree {
  var tree = Tree { nodes: [], top: [] }, path = List<Id>()
  items = ElementTree.parse(source)
  for item in take items {
    path.truncate(item.depth)
    id = tree.add(Node { content: take item.content })
    if path.last() is some(parent) {
      tree.nodes[parent].children.push(id)
    } else {
      tree.top.push(id)
    }

    path.push(id)
  }

  tree
}

pub fn Tree.serialize(self) -> List<u8> {
  var items = List<Item>()
  for id in @top { @flatten(id, 0, edit items) }
  ElementTree.serialize(items)
}

fn Tree.flatten(self, id: Id, depth: Size, edit items: List<Item>) {
  items.push(Item { depth, content: @nodes[id].content })
  for child in @children(id) { @flatten(child, depth + 1, edit items) }
}

pub fn Tree.root(self) -> Id {
  @top.first_where(id => @is_element(id)) else panic("well-formed XML has a root")
}

pub fn Tree.content(self, id: Id) -> read Content { @nodes[id].content }

pub fn Tree.is_element(self, id: Id) -> Bool { @nodes[id].content is :element(_, _) }

// An element's name. Any other node's is empty.
pub fn Tree.name(self, id: Id) -> Str {
  if @nodes[id].content is :element(name, _) { name } else { "" }
}

// What a text node says.
pub fn Tree.text(self, id: Id) -> Str? {
  :text(text) = @nodes[id].content else return none
  text
}

// All the text in and below a node, in order.
pub fn Tree.all_text(self, id: Id) -> Text {
  @text(id) else @children(id).map(child => @all_text(child)).join("")
}

pub fn Tree.attribute(self, id: Id, name: Str) -> Str? {
  from self

  :element(_, attributes) = @nodes[id].content else return none
  try attributes.get(name)
}

pub fn Tree.attributes(self, element: Id) -> read Map<Text, Text> {
  :element(_, attributes) = @nodes[element].content else panic("only an element has attributes")
  attributes
}

pub fn Tree.children(self, id: Id) -> [Id] { @nodes[id].children }

pub fn Tree.child(self, id: Id, name: Str) -> Id? {
  @children(id).first_where(child => @name(child) == name)
}

pub fn Tree.children_named(self, id: Id, name: Str) -> List<Id> {
  @children(id).filter(child => @name(child) == name)
}

fn Tree.add(edit self, take node: Node) -> Id {
  @nodes.push(node)
  Id.at(@nodes, @nodes.size - 1)
}

// Inserts an element with no attributes among a parent's children.
pub fn Tree.insert(edit self, parent: Id, at: Size, name: Str) -> Id {
  id = @add(Node { content: :element(name, Map()) })
  @nodes[parent].children.insert(at, id)
  id
}

pub fn Tree.append(edit self, parent: Id, name: Str) -> Id {
  @insert(parent, @children(parent).size, name)
}

// Moves the children from `start` up to `end` into a new element, which takes their place.
pub fn Tree.wrap(edit self, parent: Id, start: Size, end: Size, name: Str) -> Id {
  wrapped = copy @children(parent)[start..end]
  @nodes[parent].children.remove_range(start, end)
  id = @insert(parent, start, name)
  @nodes[id].children = wrapped
  id
}

pub fn Tree.set_attribute(edit self, element: Id, name: Str, value: Str) {
  :element(_, attributes) =
    edit @nodes[element].content else panic("only an element has attributes")
  attributes[name] = value
}

pub fn Tree.remove_attribute(edit self, element: Id, name: Str) {
  :element(_, attributes) =
    edit @nodes[element].content else panic("only an element has attributes")
  attributes.retain((key, _) => key != name)
}
