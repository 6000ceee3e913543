test "a list has code points and ranges, in any order" {
  charset = Charset.parse("\u{feff}# Latin\r\nU+20AC 41-5a  # capitals\n\nU+00E4-U+00E5 1f600")
  expect charset.covers("AZ€äå😀".char_list())
  expect not charset.has(each('@', '[', 'ã', 'æ', ' '))
  expect not charset.covers("ABc".char_list())
}

test "an empty list supports nothing" { expect not Charset.parse("").has('a') }

test "a mistake is reported with its line" {
  word = each("7e-20", "110000", "20-", "-20", "x", "20,21", "1-2-3", "fffffffffffffffffff")
  expect Charset.parse("20\n{word}") fails BadRange { line_number: 2, .. }
}

test "a font has just the characters that are listed" (listed: List<Char>, other: Char) {
  charset = Charset.parse(listed.map(char => Int(char).hex(1)).join(" "))
  expect charset.covers(listed)
  expect charset.has(other) == listed.has(other)
}
