// Keeps the styles that no text uses fit for typing in. The search picks a style's font for the
// text that's in it, so it may pick a symbol font, which the style's unused heirs mustn't follow.
import ./plan { Slot, StyleFonts, UsedSlots }
import ./policy { Policy }
import ./runs
import ./script { Script }
import ./styles { Chain, Format, Styles }
import ./tree { Id, Tree }

// The fonts that unused styles have to name from now on. No run has any of these slots, so no text
// changes.
pub fn fonts_for_styles(
  tree: Tree,
  styles: Styles,
  used: UsedSlots,
  policy: Policy,
  planned: StyleFonts,
) -> StyleFonts {
  var added = StyleFonts()
  for chain in styles.shared_chains(tree).map(own => own + defaults_under(tree, styles, own[0])) {
    for script in Script.all {
      slot = Slot { style: chain[0], script }
      if used.has(slot) { continue }
      format = styles.resolve(tree, chain, script)
      above = format.layers[1..].map(layer => Slot { style: layer.style, script })

      // Below another unused style, this one follows what that is given.
      if not used.has(above.first() else continue) { continue }
      source = above.first_where(each => planned.has(each)) else continue

      // A character style may have had no font but that of the text around it.
      old_font = format.font else used[source] else continue
      wanted = font_for_typing(old_font, policy) else continue
      if planned[source] != wanted { added[slot] = wanted }
    }
  }

  added
}

fn font_for_typing(old_font: Str, policy: Policy) -> Text? {
  rule = policy.rule_for(old_font) else return old_font
  rule.first_proposal()
}

// The defaults that would lie under text in a style, if it's of the kind that's typed in.
fn defaults_under(tree: Tree, styles: Styles, style: Id) -> Chain {
  family = tree.attribute(style, "style:family") else panic("a shared style has a family")
  match (runs.kind_of(tree, styles.document), family) {
    (:text, "paragraph") => styles.default_for("paragraph")
    (:spreadsheet, "table-cell") =>
      styles.default_for("table-cell") + styles.default_for("paragraph")
    (:drawing, "graphic" | "presentation") =>
      styles.default_for("graphic") + styles.default_for("paragraph")
    else => []
  }
}
