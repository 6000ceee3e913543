// Ranks the licensed fonts by how many templates they block.
import unicode
import ./plan { Blocker }

pub data Standing {
  font: Text,
  blocks: Int = 0,
  blocks_alone: Int = 0,  // These templates would be converted if just this font were dealt with.
  missing: Set<Char> = Set(),
}

spec fn is_blocked_by(template: [Blocker], font: Str) -> Bool {
  any blocker in template { blocker.font == font }
}

spec fn is_blocked_only_by(template: [Blocker], font: Str) -> Bool {
  is_blocked_by(template, font) and every blocker in template { blocker.font == font }
}

// Each template counts once, however many of its runs the font blocks.
spec fn counts_right(standing: Standing, templates: [List<Blocker>]) -> Bool {
  standing.blocks > 0
    and standing.blocks == templates.count(each => is_blocked_by(each, standing.font))
    and standing.blocks_alone == templates.count(each => is_blocked_only_by(each, standing.font))
}

pub type Ranking {
  standings: Map<Text, Standing> = Map(),
  pub readonly templates: ProofOnly<List<List<Blocker>>> = proof_only([]),  // Each one's blockers.
}
  claim every font, standing in @standings {
    standing.font == font and counts_right(standing, @templates)
  }

  claim every template in @templates {
    every blocker in template { @standings.has(blocker.font) }
  }

pub fn Ranking.new() -> Ranking {
  claim result.templates.is_empty()

  Ranking {}
}

// Joins the blockers of one template's runs, so that each font counts once.
fn missing_by_font(blockers: [Blocker]) -> Map<Text, Set<Char>> {
  claim every font: Text { result.has(font) == is_blocked_by(blockers, font) }

  var missing = Map<Text, Set<Char>>()
  for blocker in blockers {
    missing.get_or_insert(blocker.font, Set()).extend(blocker.missing)
  }

  missing
}

pub fn Ranking.add_template(edit self, blockers: [Blocker]) {
  claim @templates == old @templates + [blockers]

  spec with_this = @templates + [blockers]
  fonts = missing_by_font(blockers)
  for font, missing in fonts {
    invariant every each: Text {
      @standings.has(each)
        == ((old @standings).has(each) or (fonts.has(each) and not _rest.has(each)))
    }

    invariant every each, standing in @standings {
      standing.font == each
        and counts_right(standing, if _rest.has(each) { old @templates } else { with_this })
    }

    edit standing = @standings.get_or_insert(font, Standing { font })
    standing.blocks += 1
    if blockers.all(blocker => blocker.font == font) { standing.blocks_alone += 1 }
    standing.missing.add_all(missing)
  }

  @templates = proof_only(@templates + [blockers])
}

fn Ranking.worst_first(self) -> List<Standing> {
  claim result.size == @standings.size
  claim every standing in result { counts_right(standing, @templates) }

  // No font that blocks a template is left out.
  claim every template in @templates {
    every blocker in template {
      any standing in result { standing.font == blocker.font }
    }
  }

  claim every at in 1..result.size { result[at - 1].blocks >= result[at].blocks }
  claim every at in 1..result.size {
    result[at - 1].blocks > result[at].blocks
      or result[at - 1].blocks_alone >= result[at].blocks_alone
  }

  by_name = @standings.values().sorted_by(standing => standing.font[..])
  by_name.sorted_by(standing => (-standing.blocks, -standing.blocks_alone))
}

pub fn Ranking.lines(self) -> List<Text> {
  if @standings.is_empty() { return [] }
  var rows: List<List<Text>> = [["Font", "Blocks", "Alone", "Missing characters"]]
  for standing in @worst_first() {
    rows.push([
      standing.font,
      "{standing.blocks}",
      "{standing.blocks_alone}",
      code_points(standing.missing),
    ])
  }

  unicode.format_table(rows, [:left, :right, :right]).lines().map(line => "{line}")
}

fn code_points(chars: Set<Char>) -> Text {
  chars.map(char => Int(char)).sorted().map(code => "U+{code.hex(4).upper_ascii()}").join(" ")
}

// What blocks one template, as in `Arial (U+2610), Frutiger`.
pub fn describe(blockers: [Blocker]) -> Text {
  fonts = missing_by_font(blockers).map((font, missing) => {
    if missing.is_empty() { copy font } else { "{font} ({code_points(missing)})" }
  })

  fonts.sorted().join(", ")
}
