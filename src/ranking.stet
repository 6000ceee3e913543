// Ranks the licensed fonts by how many templates they block.
import unicode
import ./plan { Blocker }

pub data Standing {
  font: Text,
  blocks: Int = 0,
  blocks_alone: Int = 0,  // These templates would be converted if just this font were dealt with.
  missing: Set<Char> = Set(),
}

pub type Ranking { standings: Map<Text, Standing> }

pub fn Ranking.new() -> Ranking { Ranking { standings: Map() } }

// Joins the blockers of one template's runs, so that each font counts once.
fn missing_by_font(blockers: [Blocker]) -> Map<Text, Set<Char>> {
  var missing = Map<Text, Set<Char>>()
  for blocker in blockers {
    missing.get_or_insert(blocker.font, Set()).extend(blocker.missing)
  }

  missing
}

pub fn Ranking.add_template(edit self, blockers: [Blocker]) {
  fonts = missing_by_font(blockers)
  for font, missing in fonts {
    edit standing = @standings.get_or_insert(font, Standing { font })
    standing.blocks += 1
    if fonts.size == 1 { standing.blocks_alone += 1 }
    standing.missing.add_all(missing)
  }
}

fn Ranking.worst_first(self) -> List<Standing> {
  claim result.size == @standings.size
  claim every at in 1..result.size { result[at - 1].blocks >= result[at].blocks }

  by_name = @standings.values().sorted_by(standing => standing.font[..])
  by_name.sorted_by(standing => (-standing.blocks, -standing.blocks_alone))
}

pub fn Ranking.lines(self) -> List<Text> {
  if @standings.is_empty() { return [] }
  var rows: List<List<Text>> = [["Font", "Blocks", "Alone", "Missing characters"]]
  for standing in @worst_first() {
    rows.push([
      standing.font,
      "{standing.blocks}",
      "{standing.blocks_alone}",
      code_points(standing.missing),
    ])
  }

  unicode.format_table(rows, [:left, :right, :right]).lines().map(line => "{line}")
}

fn code_points(chars: Set<Char>) -> Text {
  chars.map(char => Int(char)).sorted().map(code => "U+{code.hex(4).upper_ascii()}").join(" ")
}

// What blocks one template, as in `Arial (U+2610), Frutiger`.
pub fn describe(blockers: [Blocker]) -> Text {
  fonts = missing_by_font(blockers).map((font, missing) => {
    if missing.is_empty() { copy font } else { "{font} ({code_points(missing)})" }
  })

  fonts.sorted().join(", ")
}
