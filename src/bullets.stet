// Decides the font of each unused bullet, which shows as soon as someone indents a list's item. A
// bullet that's in use is a run like any other.
import ./assignments { Assignment }
import ./plan { Slot, StyleFonts, UsedSlots }
import ./policy { Needs, Policy, Rule }
import ./script { Script }
import ./styles { Chain, Styles }
import ./tree { Id, Tree }

// A level's bullet, in one of the scripts that it counts for.
pub type Bullet {
  pub readonly slot: Slot,
  character: List<Slot>,  // Those of its character style, as far as the one that names a font.
  named: List<Text>,      // The fonts that the level and all its styles name, nearest first.
  named_in: Id?,          // The level's properties that name its font, unless it inherits one.
  needs: Needs,
}

// A licensed font that stays on a bullet. `named_in` is none if its character style named it.
pub data KeptFont { font: Text, is_symbol_font: Bool, named_in: Id? }

// The bullets in and below an element. A bullet is set in the western font, but a program that goes
// by its characters would take the font of their script.
pub fn find(tree: Tree, styles: Styles, id: Id) -> List<Bullet> {
  bullet = tree.attribute(id, "text:bullet-char")
    else return tree.children(id).flat_map(child => find(tree, styles, child))

  // A broken style gives no font.
  character = styles.chain(tree, "text", tree.attribute(id, "text:style-name")) catch _ { Chain() }
  chain: Chain = [id].list() + character
  chars = bullet.char_list()
  scripts =
    Script.all.filter(script => chars.any(char => script == :western or Script.of(char) == script))

  scripts.map(script => {
    layers = styles.resolve(tree, character, script).layers
    Bullet {
      slot: Slot { style: id, script },
      character: layers.map(layer => Slot { style: layer.style, script }),
      named: chain.filter_map(style => styles.resolve(tree, [style], script).font),
      named_in: styles.font_properties(tree, id, script),
      needs: Needs { chars, is_in_symbol_font: styles.resolve(tree, chain, script).is_symbol_font },
    }
  })
}

// The whole rule for an unused bullet. `fonts` has the new fonts of the styles, used or not.
pub fn Bullet.assignment(self, used: UsedSlots, fonts: StyleFonts, policy: Policy) -> Assignment {
  source = @character.first_where(slot => fonts.has(slot))
  old_font = @named.first() else {
    slot = source else return :usual
    return @avoid_fallback(used.get(slot) else return :usual, fonts[slot], policy)
  }

  rule = policy.rule_for(old_font) else return :usual
  given: Text? = source.map(slot => copy fonts[slot])
  if font_for_bullet(@needs, rule, given) is some(font) {
    return if font == @usual_font(rule, given) { :usual } else { :font(font) }
  }

  if rule.proposals.is_empty() and not @needs.is_in_symbol_font { return @lose_font(policy) }

  // If the level is in use, this is just its name for another script, which is on no text.
  if used.has(Slot { ..@slot, script: :western }) { return :usual }
  :kept(KeptFont { font: old_font, is_symbol_font: @needs.is_in_symbol_font, named_in: @named_in })
}

// What replaces an unused bullet's own font. `given` is the new font of its character style.
fn font_for_bullet(needs: Needs, rule: Rule, given: Text?) -> Text? {
  // Nobody who indents an item sees a box, or a letter in place of a sign.
  claim if result is some(font) {
    any listed in rule.proposals + rule.fallbacks {
      listed.font == font and every char in needs.chars {
        listed.charset.has(char) and not (needs.is_in_symbol_font and 0x21 <= Int(char) <= 0xff)
      }
    }
  }

  claim if result is none { not rule.has_proposal_for(needs) }

  if rule.fonts_for(needs).first() is some(font) { return font }
  if given is some(font) and rule.allows_fallback(font, needs) { font } else { none }
}

// The font that the usual assignment would leave it in. If that's the right one, nothing has to be
// added to its level.
fn Bullet.usual_font(self, rule: Rule, given: Text?) -> Text? {
  if @named_in is none and given is not none { given } else { rule.first_proposal() }
}

// A bullet with no font of its own is only kept from following its character style into a fallback.
// That style's text was in `old_font`, and the style gets `given`.
fn Bullet.avoid_fallback(self, old_font: Text?, given: Str, policy: Policy) -> Assignment {
  rule = policy.rule_for(old_font else return :usual) else return :usual
  if not rule.fallbacks.any(fallback => fallback.font == given) { return :usual }
  @first_proposal_with_it(rule)
}

// Once a font with no proposal is taken out, the next one that its styles name is the bullet's.
fn Bullet.lose_font(self, policy: Policy) -> Assignment {
  for font in @named {
    rule = policy.rule_for(font) else break
    if not rule.proposals.is_empty() { return @first_proposal_with_it(rule) }
  }

  :usual
}

fn Bullet.first_proposal_with_it(self, rule: Rule) -> Assignment {
  if font_for_bullet(@needs, rule, none) is some(font) { :font(font) } else { :usual }
}
