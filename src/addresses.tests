fn bounds(text: Str) -> (Int, Int, Int, Int)? {
  area = try Range.parse(text)?.area()
  (area.columns.first, area.columns.last, area.rows.first, area.rows.last)
}

test "a range has the rows and columns between its corners" {
  expect bounds(each("T.B3", "$T.$B$3:.$B$3", ".b3", "B3", "'a.b:c'.B3")) == (1, 1, 2, 2)
  expect bounds("T.AMJ1048576:T.Z10") == (25, 1023, 9, 1_048_575)
  expect bounds("T.$B:.$C") == (1, 2, 0, Int.max_value())
  expect bounds("T.$2:.$3") == (0, Int.max_value(), 1, 2)
}

test "what isn't a range has no cells" {
  expect bounds(each("", "T.", "#REF!", "T.#REF!1", "T.A1:", "T.A1x", "T.A-1", "T.ä1")) is none
  expect bounds(each("T.A99999999999", "T.AAAAAAAAAAAAAAAAAAAAA1")) is none
}

test "no text breaks the reader" (text: Text) { _ = bounds(text) }

expect split(`a; "b;""c" ;'d;"';f(g;[h;i])`, ';') == ["a", `"b;""c"`, `'d;"'`, "f(g;[h;i])"]
