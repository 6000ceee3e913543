// Keeps the styles that no text uses fit for typing in. The search picks a style's font for the
// text that's in it, so it may pick a symbol font, which the style's unused heirs mustn't follow.
import ./plan { Slot, StyleFonts }
import ./policy { Needs, Policy, Rule }
import ./runs { Run }
import ./script { Script }
import ./styles { Chain, Format, Styles }
import ./tree { Id, Tree }

// The fonts that unused styles and levels have to name from now on, and the bullets that keep a
// licensed one. No run has any of these slots, so no text changes.
pub data Changes { fonts: StyleFonts, kept: Map<Slot, Format> = Map() }

pub fn changes_in(
  tree: Tree,
  styles: Styles,
  bullets: [Bullet],
  runs: [Run],
  policy: Policy,
  planned: StyleFonts,
) -> Changes {
  // Each slot that's in use, and the font that its text was in.
  var used = Map<Slot, Text?>()
  for run in runs {
    for slot in plan.slots_of(run) { _ = used.get_or_insert(slot, run.format.font) }
  }

  var added = StyleFonts()
  for chain in styles.shared_chains(tree).map(own => own + defaults_under(tree, styles, own[0])) {
    for script in Script.all {
      slot = Slot { style: chain[0], script }
      if used.has(slot) { continue }
      format = styles.resolve(tree, chain, script)
      above = format.layers[1..].map(layer => Slot { style: layer.style, script })

      // Below another unused style, this one follows what that is given.
      if not used.has(above.first() else continue) { continue }
      source = above.first_where(each => planned.has(each)) else continue

      // A character style may have had no font but that of the text around it.
      old_font = format.font else used[source] else continue
      wanted = font_for_typing(old_font, policy) else continue
      if planned[source] != wanted { added[slot] = wanted }
    }
  }

  var changes = Changes { fonts: added }
  for bullet in bullets {
    if not used.has(bullet.slot) { changes.add_bullet(bullet, used, policy, planned) }
  }

  changes
}

fn Changes.add_bullet(
  edit self,
  bullet: Bullet,
  used: Map<Slot, Text?>,
  policy: Policy,
  planned: StyleFonts,
) {
  source = bullet.character.first_where(slot => planned.has(slot) or @fonts.has(slot))
  given: Text? = if source is some(slot) { planned.get(slot) else @fonts[slot] } else { none }
  old_font = bullet.format.font else {
    // With no font of its own, it's only kept from following its character style into a fallback.
    around = used.get(source else return) else return
    rule = policy.rule_for(around else return) else return
    if not rule.fallbacks.any(fallback => fallback.font == given) { return }
    if rule.fonts_for(bullet.needs).first() is some(font) { @fonts[bullet.slot] = font }
    return
  }

  rule = policy.rule_for(old_font) else return
  if font_for_bullet(bullet.needs, rule, given) is some(font) {
    // Left alone, a level has its character style's font or, like any style, the first proposal.
    inherited = if bullet.format.layers.size > 1 { given } else { none }
    if font != (inherited else rule.proposals.first()?.font) { @fonts[bullet.slot] = font }
  } else if rule.proposals.is_empty() and not bullet.format.is_symbol_font {
    if bullet.proposal_for_next_font(policy) is some(font) { @fonts[bullet.slot] = font }
  } else if not used.has(Slot { ..bullet.slot, script: :western }) {
    @kept[bullet.slot] = bullet.format
  }
}

// Once a font with no proposal is taken out, the next one that its styles name is the bullet's.
fn Bullet.proposal_for_next_font(self, policy: Policy) -> Text? {
  for font in @named {
    rule = try policy.rule_for(font)
    if not rule.proposals.is_empty() { return font_for_bullet(@needs, rule, none) }
  }

  none
}

// What replaces an unused bullet's own font. `given` is the new font of its character style.
fn font_for_bullet(needs: Needs, rule: Rule, given: Text?) -> Text? {
  // Nobody who indents an item sees a box, or a letter in place of a sign.
  claim if result is some(font) {
    any listed in rule.proposals + rule.fallbacks {
      listed.font == font and every char in needs.chars {
        listed.charset.has(char) and not (needs.is_in_symbol_font and 0x21 <= Int(char) <= 0xff)
      }
    }
  }

  claim if result is none { not rule.has_proposal_for(needs) }

  if rule.fonts_for(needs).first() is some(font) { return font }
  if given is some(font) and rule.allows_fallback(font, needs) { font } else { none }
}

fn font_for_typing(old_font: Str, policy: Policy) -> Text? {
  rule = policy.rule_for(old_font) else return old_font
  rule.proposals.first()?.font
}

// The defaults that would lie under text in a style, if it's of the kind that's typed in.
fn defaults_under(tree: Tree, styles: Styles, style: Id) -> Chain {
  family = tree.attribute(style, "style:family") else panic("a shared style has a family")
  match (runs.kind_of(tree, styles.document), family) {
    (:text, "paragraph") => styles.default_for("paragraph")
    (:spreadsheet, "table-cell") =>
      styles.default_for("table-cell") + styles.default_for("paragraph")
    (:drawing, "graphic" | "presentation") =>
      styles.default_for("graphic") + styles.default_for("paragraph")
    else => []
  }
}

// Where a list's level can name its bullet's font.
pub data Bullet {
  slot: Slot,
  character: List<Slot>,  // Those of its character style, as far as the one that names a font.
  named: List<Text>,      // The fonts that the level and all its styles name, nearest first.
  format: Format,
  needs: Needs,
}

// Those in and below an element. A bullet is set in the western font, but a program that goes by
// its characters would take the font of their script.
pub fn bullets_in(tree: Tree, styles: Styles, id: Id) -> List<Bullet> {
  bullet = tree.attribute(id, "text:bullet-char")
    else return tree.children(id).flat_map(child => bullets_in(tree, styles, child))

  // A broken style gives no font.
  character = styles.chain(tree, "text", tree.attribute(id, "text:style-name")) catch _ { Chain() }
  chain: Chain = [id].list() + character
  chars = bullet.char_list()
  scripts =
    Script.all.filter(script => chars.any(char => script == :western or Script.of(char) == script))

  scripts.map(script => {
    format = styles.resolve(tree, chain, script)
    layers = styles.resolve(tree, character, script).layers
    Bullet {
      slot: Slot { style: id, script },
      character: layers.map(layer => Slot { style: layer.style, script }),
      named: chain.filter_map(style => styles.resolve(tree, [style], script).font),
      needs: Needs { chars, is_in_symbol_font: format.is_symbol_font },
      format,
    }
  })
}
