// Keeps the styles that no text uses fit for typing in. The search picks a style's font for the
// text that's in it, so it may pick a symbol font, which the style's unused heirs mustn't follow.
import ./plan { Slot, StyleFonts }
import ./policy { Needs, Policy }
import ./runs { Run }
import ./script { Script }
import ./styles { Chain, Format, Styles }
import ./tree { Id, Tree }

// The fonts that one document's unused styles have to name from now on. No run has any of these
// slots, so no text changes.
pub fn fonts_to_add(
  tree: Tree,
  styles: Styles,
  bullets: [Bullet],
  runs: [Run],
  policy: Policy,
  planned: StyleFonts,
) -> StyleFonts {
  // Each slot that's in use, and the font that its text was in.
  var used = Map<Slot, Text?>()
  for run in runs {
    for slot in plan.slots_of(run) { _ = used.get_or_insert(slot, run.format.font) }
  }

  var added = StyleFonts()
  for chain in styles.shared_chains(tree).map(own => own + defaults_under(tree, styles, own[0])) {
    for script in Script.all {
      slot = Slot { style: chain[0], script }
      if used.has(slot) { continue }
      format = styles.resolve(tree, chain, script)
      above = format.layers[1..].map(layer => Slot { style: layer.style, script })

      // Below another unused style, this one follows what that is given.
      if not used.has(above.first() else continue) { continue }
      source = above.first_where(each => planned.has(each)) else continue

      // A character style may have had no font but that of the text around it.
      old_font = format.font else used[source] else continue
      wanted = font_for_typing(old_font, policy) else continue
      if planned[source] != wanted { added[slot] = wanted }
    }
  }

  for bullet in bullets {
    if bullet.font_instead_of_fallback(used, policy, planned) is some(font) {
      added[Slot { style: bullet.level, script: :western }] = font
    }
  }

  added
}

// The first proposal that has an unused bullet, if it would follow its character style into a
// fallback.
fn Bullet.font_instead_of_fallback(
  self,
  used: Map<Slot, Text?>,
  policy: Policy,
  planned: StyleFonts,
) -> Text? {
  slots = @format.layers.map(layer => Slot { style: layer.style, script: :western })
  if used.has(slots[0]) or not used.has(try slots.get(1)) { return none }
  source = try slots.first_where(slot => planned.has(slot))
  rule = try policy.rule_for(try (@format.font else used[source]))
  if not rule.fallbacks.any(fallback => fallback.font == planned[source]) { return none }
  rule.fonts_for(@needs).first()
}

fn font_for_typing(old_font: Str, policy: Policy) -> Text? {
  rule = policy.rule_for(old_font) else return old_font
  rule.proposals.first()?.font
}

// The defaults that would lie under text in a style, if it's of the kind that's typed in.
fn defaults_under(tree: Tree, styles: Styles, style: Id) -> Chain {
  family = tree.attribute(style, "style:family") else panic("a shared style has a family")
  match (runs.kind_of(tree, styles.document), family) {
    (:text, "paragraph") => styles.default_for("paragraph")
    (:spreadsheet, "table-cell") =>
      styles.default_for("table-cell") + styles.default_for("paragraph")
    (:drawing, "graphic" | "presentation") =>
      styles.default_for("graphic") + styles.default_for("paragraph")
    else => []
  }
}

// A list's level that has a bullet, with the styles that may give it a font.
pub data Bullet { level: Id, chain: Chain, format: Format, needs: Needs }

// Those in and below an element.
pub fn bullets_in(tree: Tree, styles: Styles, id: Id) -> List<Bullet> {
  bullet = tree.attribute(id, "text:bullet-char")
    else return tree.children(id).flat_map(child => bullets_in(tree, styles, child))

  // A broken style gives no font.
  character = styles.chain(tree, "text", tree.attribute(id, "text:style-name")) catch _ {
    return []
  }

  chain: Chain = [id].list() + character
  format = styles.resolve(tree, chain, :western)
  needs = Needs { chars: bullet.char_list(), is_in_symbol_font: format.is_symbol_font }
  [Bullet { level: id, chain, format, needs }]
}
