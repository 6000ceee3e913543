// A style names up to three fonts, and each character's script decides which one it's set in.

pub table Script | name_attribute: Str       | family_attribute: Str       | encoding_attribute: Str {
  western        | "style:font-name"         | "fo:font-family"            | "style:font-charset"
  asian          | "style:font-name-asian"   | "style:font-family-asian"   | "style:font-charset-asian"
  complex        | "style:font-name-complex" | "style:font-family-complex" | "style:font-charset-complex"
}

// This follows OpenDocument's table for style:script-type, with the later blocks of the same
// scripts. Spaces and symbols have no script of their own.
table script_of_code(code: Int) -> Script? {
  0x21..=0x9f or 0xa1..=0x58f or 0x10a0..=0x10ff or 0x13a0..=0x16ff => :western
  0x1e00..=0x1fff or 0x2c60..=0x2ce3 or 0xa720..=0xa7ff => :western
  0x590..=0x109f or 0x1200..=0x139f or 0x1780..=0x18af => :complex
  0xfb1d..=0xfdff or 0xfe70..=0xfeff => :complex
  0x1100..=0x11ff or 0x2e80..=0x4dbf or 0x4e00..=0xa4cf or 0xac00..=0xd7af => :asian
  0xf900..=0xfaff or 0xfe30..=0xfe4f or 0xff00..=0xffef or 0x20000..=0x3ffff => :asian
  else                               => none
}

pub fn Script.of(char: Char) -> Script? { script_of_code(Int(char)) }

// A character with no script of its own takes that of the one before it.
pub fn Script.followed_by(self, char: Char) -> Script { Script.of(char) else self }

test "letters have a script, and spaces and symbols keep the one before" {
  before = each(Script.all)
  expect before.followed_by(each('a', 'ß', 'Ω', 'ж', '7')) == :western
  expect before.followed_by(each('中', '한', 'か')) == :asian
  expect before.followed_by(each('ع', 'א')) == :complex
  expect before.followed_by(each(' ', '€', '☐')) == before
}
