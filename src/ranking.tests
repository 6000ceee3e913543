fn blocker(font: Str, missing: Str = "") -> Blocker {
  Blocker { font, missing: missing.char_list() }
}

test "fonts are ranked by templates and not by runs, then by those they block alone, then by name" {
  var ranking = Ranking.new()
  expect ranking.lines().is_empty()

  ranking.add_template([
    blocker("B", "😀"),
    blocker("B", "b"),
    blocker("B", "b"),
    blocker("A"),
    blocker("Y", "z"),
  ])
  ranking.add_template([blocker("Y", "a")])
  ranking.add_template([blocker("Z")])
  expect ranking.lines() == [
    "Font  Blocks  Alone  Missing characters",
    "Y          2      1  U+0061 U+007A",
    "Z          1      1",
    "A          1      0",
    "B          1      0  U+0062 U+1F600",
  ]
}

expect describe([blocker("B", "b"), blocker("A"), blocker("B", "a")]) == "A, B (U+0061 U+0062)"

type Font = a | b | c

test "the printed table counts the templates that each font blocks" (templates: List<List<Font>>) {
  var ranking = Ranking.new()
  for fonts in templates { ranking.add_template(fonts.map(font => blocker(font.name))) }

  rows = Font.all.map(font => {
    blocked = templates.filter(fonts => fonts.has(font))
    (blocked.size, blocked.count(fonts => Set.of(fonts).size == 1), font)
  })

  expected = rows
    .filter(row => row.0 > 0)
    .sorted_by(row => (-row.0, -row.1))
    .map(((blocks, alone, font)) => "{font.name} {blocks} {alone}")
  printed = ranking.lines().map(line => line.words().list().join(" "))
  expect printed.last_items(max(printed.size - 1, 0)) == expected
}
