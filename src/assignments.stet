// What each style and list level of a document names once it's converted.
import ./bullets { KeptFont }
import ./plan { Slot, StyleFonts }
import ./policy { Policy }
import ./runs { Run }
import ./styles { Styles }
import ./tree { Id, Tree }
import ./unused

pub type Assignment =
  // A licensed name gives way to its first proposal, or is taken out if there's none. A slot that
  // names no font goes on inheriting one.
  | usual
  // The slot names this font, even if it used to inherit one.
  | font(Text)
  // The slot is an unused bullet's, and names its licensed font without a declaration.
  | kept(KeptFont)

// A slot that isn't listed has the usual one.
pub type Assignments = Map<Slot, Assignment>

// `definitions` are the document's styles, and `planned` has the fonts that its text needs.
pub fn of(
  tree: Tree,
  styles: Styles,
  definitions: [Id],
  runs: [Run],
  policy: Policy,
  planned: StyleFonts,
) -> Assignments {
  used = plan.used_slots(runs)
  var fonts = StyleFonts()
  for slot, _ in used { fonts[slot] = planned.get(slot) else continue }
  for slot, font in unused.fonts_for_styles(tree, styles, used, policy, planned) {
    fonts[slot] = font
  }

  var assigned = Assignments()
  for slot, font in fonts { assigned[slot] = :font(font) }
  for bullet in definitions.flat_map(style => bullets.find(tree, styles, style)) {
    if not used.has(bullet.slot) {
      assigned[bullet.slot] = bullet.assignment(used, fonts, policy)
    }
  }

  assigned
}
