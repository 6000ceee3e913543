// Keeps the styles that no text uses fit for typing in. The search picks a style's font for the
// text that's in it, so it may pick a symbol font, which the style's unused heirs mustn't follow.
import ./plan { Slot, StyleFonts, UsedSlots }
import ./policy { Policy }
import ./runs
import ./script { Script }
import ./styles { Chain, Styles }
import ./tree { Id, Tree }

// The fonts that unused styles have to name from now on. No run has any of these slots, so no text
// changes.
pub fn fonts_for_styles(
  tree: Tree,
  styles: Styles,
  used: UsedSlots,
  policy: Policy,
  planned: StyleFonts,
) -> StyleFonts {
  kind = runs.kind_of(tree, styles.document)
  var added = StyleFonts()
  for chain in styles.shared_chains(tree).map(own => with_defaults(tree, styles, kind, own)) {
    for script in Script.all {
      slot = Slot { style: chain[0], script }
      if used.has(slot) { continue }
      format = styles.resolve(tree, chain, script)
      above = format.layers[1..].map(layer => Slot { style: layer.style, script })

      // Below another unused style, this one follows what that is given.
      if not used.has(above.first() else continue) { continue }
      source = above.first_where(each => planned.has(each)) else continue

      // A character style may have had no font but that of the text around it.
      old_font = format.font else used[source] else continue
      wanted = font_for_typing(old_font, policy) else continue
      if planned[source] != wanted { added[slot] = wanted }
    }
  }

  added
}

fn font_for_typing(old_font: Str, policy: Policy) -> Text? {
  rule = policy.rule_for(old_font) else return old_font
  rule.first_proposal()
}

// The families of style that people type in, in each kind of document.
table is_typed_in(kind: runs.Kind, family: Str) -> Bool {
  :text        | "paragraph"                 => true
  :spreadsheet | "table-cell"                => true
  :drawing     | "graphic" or "presentation" => true
  _            | _                           => false
}

// The chain that text would have if it were typed in a shared style.
fn with_defaults(tree: Tree, styles: Styles, kind: runs.Kind, own: Chain) -> Chain {
  family = tree.attribute(own[0], "style:family") else panic("a shared style has a family")
  if is_typed_in(kind, family) { own + styles.defaults_under(family) } else { own }
}
