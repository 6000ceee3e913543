// Finds the declarations of licensed fonts, wherever they are in a file.
import ./policy { Policy, Rule }
import ./styles
import ./tree { Id, Tree }

// What counts is the font that it stands for, and not its own name.
pub spec fn is_licensed(tree: Tree, id: Id, policy: Policy) -> Bool {
  tree.name(id) == "style:font-face"
    and styles.declared_font(tree, id) is some(font)
    and policy.rule_for(font) is not none
}

// Returns none unless the node declares a licensed font.
fn rule_of(tree: Tree, id: Id, policy: Policy) -> read Rule? {
  from policy

  if tree.name(id) != "style:font-face" { return none }
  policy.rule_for(try styles.declared_font(tree, id))
}

pub fn licensed_in(tree: Tree, policy: Policy) -> Set<Id> {
  claim every id in tree.ids() { result.has(id) == is_licensed(tree, id, policy) }

  Set.of(tree.ids().filter(id => rule_of(tree, id, policy) is not none))
}

const link = "\{http://www.w3.org/1999/xlink}href"

// Whether a font is in or below this node, and not just a link to one.
fn has_data(tree: Tree, id: Id) -> Bool {
  (tree.name(id) == "office:binary-data" and not tree.all_text(id).is_blank())
    or (tree.attribute(id, link) is some(url) and url.first_bytes(5).equals_no_case_ascii("data:"))
    or tree.children(id).any(child => has_data(tree, child))
}

// The licensed fonts whose data is in the file, as the policy spells them.
pub fn embedded_fonts(tree: Tree, policy: Policy) -> List<Text> {
  with_data = licensed_in(tree, policy).filter(id => has_data(tree, id))
  Set.of(with_data.filter_map(id => rule_of(tree, id, policy)?.font)).keys().sorted()
}
