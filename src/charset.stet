// The characters that a font supports, as read from a supplied list.

data Range { first: Int, last: Int }
pub type Charset { ranges: List<Range> }
pub data BadRange { line_number: Int, word: Text }

const last_code_point = 0x10ffff

fn parse_code_point(word: Str) -> Int? {
  code = try word.trim_prefix("U+").parse_digits(16)
  if code > last_code_point { return none }
  Int(code)
}

fn parse_range(word: Str) -> Range? {
  (from, to) = word.cut('-')
  first = try parse_code_point(from)
  last = try parse_code_point(to else from)
  if first > last { return none }
  Range { first, last }
}

// Reads hexadecimal code points and ranges, such as `20-7e a0 U+20AC`, which is also what
// fontconfig prints for a font. A # starts a comment.
pub fn Charset.parse(list: Str) -> Charset {
  var ranges = List<Range>()
  for index, line in list.trim_prefix("\u{feff}").lines() {
    (content, _) = line.cut('#')
    for word in content.words() {
      ranges.push(parse_range(word) else fail BadRange { line_number: index + 1, word })
    }
  }

  Charset { ranges }
}

pub fn Charset.has(self, char: Char) -> Bool {
  claim result == any range in @ranges { range.first <= Int(char) <= range.last }

  @ranges.any(range => range.first <= Int(char) <= range.last)
}

pub fn Charset.covers(self, text: [Char]) -> Bool {
  claim result == every char in text { @has(char) }

  text.all(char => @has(char))
}
