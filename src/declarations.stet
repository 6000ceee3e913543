// Finds the declarations of licensed fonts, wherever they are in a file.
import ./policy { Policy, Rule }
import ./styles
import ./tree { Id, Tree }

// Returns none unless the node declares a licensed font.
pub fn rule_of(tree: Tree, id: Id, policy: Policy) -> read Rule? {
  from policy

  if tree.name(id) != "style:font-face" { return none }
  policy.rule_for(try styles.declared_font(tree, id))
}

pub fn licensed_in(tree: Tree, policy: Policy) -> Set<Id> {
  Set.of(tree.ids().filter(id => rule_of(tree, id, policy) is not none))
}
