// An XML document that can be edited. An element keeps its Id through every edit.
import ./etree { Content, ElementTree, Item }

pub type Id = index of Tree.nodes
pub data Node { content: Content, children: List<Id> = [] }

// A place among an element's children: before one, or `offset` bytes into its text.
pub data Point { child: Size, offset: Size = 0 }

Point is Ordered

// The first child that's wholly after it.
pub fn Point.next_child(self) -> Int {
  if @offset == 0 { @child } else { @child + 1 }
}

// A part of one element's content, which a new span could go around.
pub data Stretch { parent: Id, start: Point, end: Point }

// What it has of the text of the child at this position.
pub fn Stretch.part_of(self, child: Size, text: Str) -> Str {
  from text

  start = if child == @start.child { @start.offset } else { 0 }
  end = if child == @end.child { @end.offset } else { text.size }
  text[start..end]
}

// `top` has the root element, and any comments around it.
pub type Tree { nodes: List<Node>, pub readonly top: List<Id> }

pub fn Tree.parse(source: [u8]) -> Tree {
  var tree = Tree { nodes: [], top: [] }, path = List<Id>()
  items = ElementTree.parse(source)
  for item in take items {
    path.truncate(item.depth)
    id = tree.add(Node { content: take item.content })
    if path.last() is some(parent) {
      tree.nodes[parent].children.push(id)
    } else {
      tree.top.push(id)
    }

    path.push(id)
  }

  tree
}

pub fn Tree.serialize(self) -> List<u8> {
  var items = List<Item>()
  for id in @top { @flatten(id, 0, edit items) }
  ElementTree.serialize(items)
}

fn Tree.flatten(self, id: Id, depth: Size, edit items: List<Item>) {
  items.push(Item { depth, content: @nodes[id].content })
  for child in @children(id) { @flatten(child, depth + 1, edit items) }
}

pub fn Tree.root(self) -> Id {
  @top.first_where(id => @is_element(id)) else panic("well-formed XML has a root")
}

// Every node that was read or added, even if it has since been removed.
pub fn Tree.ids(self) -> List<Id> {
  claim result.size == @nodes.size and every at, id in result { id == Id.at(@nodes, at) }

  List.filled_by(@nodes.size, at => Id.at(@nodes, at))
}

pub fn Tree.content(self, id: Id) -> read Content { @nodes[id].content }

pub fn Tree.is_element(self, id: Id) -> Bool { @nodes[id].content is :element(_, _) }

// An element's name. Any other node's is empty.
pub fn Tree.name(self, id: Id) -> Str {
  if @nodes[id].content is :element(name, _) { name } else { "" }
}

// What a text node says.
pub fn Tree.text(self, id: Id) -> Str? {
  :text(text) = @nodes[id].content else return none
  text
}

// All the text in and below a node, in order.
pub fn Tree.all_text(self, id: Id) -> Text {
  @text(id) else @children(id).map(child => @all_text(child)).join("")
}

pub fn Tree.attribute(self, id: Id, name: Str) -> Str? {
  from self

  :element(_, attributes) = @nodes[id].content else return none
  try attributes.get(name)
}

pub fn Tree.attributes(self, element: Id) -> read Map<Text, Text> {
  :element(_, attributes) = @nodes[element].content else panic("only an element has attributes")
  attributes
}

pub fn Tree.children(self, id: Id) -> [Id] { @nodes[id].children }

pub fn Tree.child(self, id: Id, name: Str) -> Id? {
  @children(id).first_where(child => @name(child) == name)
}

pub fn Tree.children_named(self, id: Id, name: Str) -> List<Id> {
  @children(id).filter(child => @name(child) == name)
}

fn Tree.add(edit self, take node: Node) -> Id {
  @nodes.push(node)
  Id.at(@nodes, @nodes.size - 1)
}

// Inserts an element with no attributes among a parent's children.
pub fn Tree.insert(edit self, parent: Id, at: Size, name: Str) -> Id {
  id = @add(Node { content: :element(name, Map()) })
  @nodes[parent].children.insert(at, id)
  id
}

pub fn Tree.append(edit self, parent: Id, name: Str) -> Id {
  @insert(parent, @children(parent).size, name)
}

// Takes these nodes from their parents, with all that's in them.
pub fn Tree.remove(edit self, ids: Set<Id>) {
  for edit node in @nodes { node.children.retain(child => not ids.has(child)) }
}

// The nodes in a stretch. Where it has only part of a text, that part gets a new node.
fn Tree.nodes_in(edit self, stretch: Stretch) -> List<Id> {
  var found = List<Id>()
  for at in stretch.start.child..stretch.end.next_child() {
    id = @children(stretch.parent)[at]
    if @text(id) is some(text) and stretch.part_of(at, text).size < text.size {
      node = Node { content: :text(stretch.part_of(at, text)) }
      found.push(@add(node))
    } else {
      found.push(id)
    }
  }

  found
}

// Moves each of a parent's stretches into a new element, which takes its place. They're done in one
// pass, since a paragraph may have thousands.
pub fn Tree.wrap(edit self, parent: Id, stretches: [Stretch], name: Str) -> List<Id> {
  var children = List<Id>(), wrappers = List<Id>(), done = Point { child: 0 }
  for stretch in stretches {
    if stretch.parent != parent or stretch.start < done {
      panic("the stretches are this parent's, in order and apart")
    }

    if done != stretch.start {
      children.append(@nodes_in(Stretch { parent, start: done, end: stretch.start }))
    }

    wrapped = @nodes_in(stretch)
    wrapper = @add(Node { content: :element(name, Map()), children: wrapped })
    children.push(wrapper)
    wrappers.push(wrapper)
    done = stretch.end
  }

  end = Point { child: @children(parent).size }
  children.append(@nodes_in(Stretch { parent, start: done, end }))
  @nodes[parent].children = children
  wrappers
}

pub fn Tree.set_attribute(edit self, element: Id, name: Str, value: Str) {
  :element(_, attributes) =
    edit @nodes[element].content else panic("only an element has attributes")
  attributes[name] = value
}

pub fn Tree.remove_attribute(edit self, element: Id, name: Str) {
  :element(_, attributes) =
    edit @nodes[element].content else panic("only an element has attributes")
  attributes.retain((key, _) => key != name)
}
