fn recased(casing: Casing, text: Str) -> Text {
  chars = text.char_list()
  Set.of(casing.recase(chars, chars.first_items(1))).map(char => "{char}").join("")
}

test "a letter may be shown as several characters, or as one from another alphabet" {
  expect recased(Casing { has_capitals: true }, "şÿµﬁ") == "ŞŸΜFIﬁ"
  expect recased(Casing { has_capitals: true }, "ß") == "Sß"
  expect recased(Casing { has_lowercase: true }, "ŞΣİ") == "şσςi\u{307}"
  expect recased(Casing { has_capital_initials: true }, "ǆş") == "Ǆǅ"
}

test "i has another capital in Turkish" {
  expect recased(Casing { has_capitals: true }, "i") == "I"
  expect recased(Casing { has_capitals: true, is_turkic: true }, "i") == "Iİ"
  expect recased(Casing { has_lowercase: true, is_turkic: true }, "Iİ") == "iı"
  expect recased(Casing { is_turkic: true }, "iI") == ""
}

test "all of a text's capital and lowercase forms are listed" (text: Text) {
  chars = text.char_list()
  capitals = Casing { has_capitals: true }.recase(chars, [])
  lowercase = Casing { has_lowercase: true }.recase(chars, [])
  expect unicode.upper(text).chars.all(char => capitals.has(char))
  expect unicode.lower(text).chars.all(char => lowercase.has(char))
}
