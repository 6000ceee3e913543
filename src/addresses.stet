// Reads a spreadsheet's ranges of cells, such as `$'My sheet'.$A$1:.B3`.

// Rows or columns, counted from 0.
pub data Interval { first: Int, last: Int }

pub fn Interval.overlaps(self, other: Interval) -> Bool {
  @first <= other.last and other.first <= @last
}

pub data Area { rows: Interval, columns: Interval }

// Splits text at the separators that are outside any quotes or brackets.
pub fn split(text: Str, separator: u8) -> List<Str> {
  var parts = List<Str>(), start: Size = 0, depth = 0, quote: u8? = none
  for at, byte in text.bytes {
    if quote is not none {
      if byte == quote { quote = none }
    } else if byte is '\'' | '"' {
      quote = byte
    } else if byte is '(' | '[' | '{' {
      depth += 1
    } else if byte is ')' | ']' | '}' {
      depth -= 1
    } else if byte == separator and depth == 0 {
      parts.push(text[start..at].trim())
      start = at + 1
    }
  }

  parts.push(text[start..].trim())
  parts
}

// One that leaves out its row stands for a whole column, and the other way around.
data Address { column: i32?, row: i32? }

const letters = ascii_set_where(byte => byte is 'A'..='Z' | 'a'..='z')

fn column_number(name: Str) -> i32? {
  var number: i32 = 0
  for letter in name.bytes {
    number = try i32.of(Int(number) * 26 + Int(letter.lower_ascii()) - Int('a') + 1)
  }

  number - 1
}

fn Address.parse(text: Str) -> Address? {
  (before, after) = text.cut_last('.')
  cell = (after else before).trim_prefix("$")
  end = cell.skip(0, letters)
  digits = cell[end..].trim_prefix("$")
  if cell.is_empty() { return none }

  var address = Address { column: none, row: none }
  if end > 0 { address.column = try column_number(cell[..end]) }
  if not digits.is_empty() { address.row = (try i32.of(try digits.parse_digits(10))) - 1 }
  address
}

pub type Range { start: Address, end: Address }

// Returns none for anything else, such as the #REF! of cells that were deleted.
pub fn Range.parse(text: Str) -> Range? {
  corners = split(text, ':')
  Range { start: try Address.parse(corners[0]), end: try Address.parse(corners[corners.size - 1]) }
}

fn between(start: i32?, end: i32?) -> Interval {
  (some(one), some(other)) = (start, end) else return Interval { first: 0, last: Int.max_value() }
  Interval { first: min(one, other), last: max(one, other) }
}

pub fn Range.area(self) -> Area {
  Area { rows: between(@start.row, @end.row), columns: between(@start.column, @end.column) }
}
