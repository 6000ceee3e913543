// Reads a spreadsheet's ranges of cells, such as `$'My sheet'.$A$1:.B3`.

// Rows or columns, counted from 0.
pub data Interval { first: Int, last: Int }

pub fn Interval.overlaps(self, other: Interval) -> Bool {
  @first <= other.last and other.first <= @last
}

pub data Area { rows: Interval, columns: Interval }

pub fn Area.overlaps(self, other: Area) -> Bool {
  @columns.overlaps(other.columns) and @rows.overlaps(other.rows)
}

// Splits text at the separators that are outside any quotes or brackets.
pub fn split(text: Str, separator: u8) -> List<Str> {
  var parts = List<Str>(), start: Size = 0, depth = 0, quote: u8? = none
  for at, byte in text.bytes {
    if quote is not none {
      if byte == quote { quote = none }
    } else if byte is '\'' | '"' {
      quote = byte
    } else if byte is '(' | '[' | '{' {
      depth += 1
    } else if byte is ')' | ']' | '}' {
      depth -= 1
    } else if byte == separator and depth == 0 {
      parts.push(text[start..at].trim())
      start = at + 1
    }
  }

  parts.push(text[start..].trim())
  parts
}

// What stands between two of these quotes, where a doubled one stands for itself.
pub fn unquote(text: Str, quote: Str) -> Text? {
  inside = try text.strip_prefix(quote)?.strip_suffix(quote)
  doubled = quote.repeat(2)
  if inside.replace(doubled, "").contains(quote) { none } else { inside.replace(doubled, quote) }
}

// A sheet's name, as it's written before the dot.
pub fn sheet_name(written: Str) -> Text {
  name = written.trim_prefix("$")
  unquote(name, "'") else name
}

// Without a $, a row or a column moves along with the cell that refers to it.
pub data Coordinate { at: i32, is_fixed: Bool }

// One that leaves out its row stands for a whole column, and the other way around.
pub data Address {
  sheet: Text?,
  is_sheet_fixed: Bool,
  column: Coordinate? = none,
  row: Coordinate? = none,
}

const letters = ascii_set_where(byte => byte is 'A'..='Z' | 'a'..='z')

fn column_number(name: Str) -> i32? {
  var number: i32 = 0
  for letter in name.bytes {
    number = try i32.of(Int(number) * 26 + Int(letter.lower_ascii()) - Int('a') + 1)
  }

  number - 1
}

pub fn Address.parse(text: Str) -> Address? {
  (before, after) = text.cut_last('.')
  written = after else before
  cell = written.trim_prefix("$")
  end = cell.skip(0, letters)
  digits = cell[end..].trim_prefix("$")
  if cell.is_empty() { return none }

  sheet: Text? = if after is none or before.is_empty() { none } else { sheet_name(before) }
  var address = Address { sheet, is_sheet_fixed: before.starts_with("$") }
  if end > 0 {
    at = try column_number(cell[..end])
    address.column = Coordinate { at, is_fixed: written.starts_with("$") }
  }

  if not digits.is_empty() {
    number = try i32.of(try digits.parse_digits(10))
    address.row = Coordinate { at: number - 1, is_fixed: written.ends_with("${digits}") }
  }

  address
}

pub data Range { start: Address, end: Address }

// Returns none for anything else, such as the #REF! of cells that were deleted.
pub fn Range.parse(text: Str) -> Range? {
  corners = split(text, ':')
  Range { start: try Address.parse(corners[0]), end: try Address.parse(corners[corners.size - 1]) }
}

// Where it points from each of these rows or columns, if it was written for the one at `base`.
fn Coordinate.seen_from(self, cells: Interval, base: Coordinate?) -> Interval {
  if not @is_fixed and base is some(origin) {
    distance = Int(@at) - origin.at
    return Interval { first: cells.first + distance, last: cells.last + distance }
  }

  Interval { first: @at, last: @at }
}

fn between(start: Coordinate?, end: Coordinate?, cells: Interval, base: Coordinate?) -> Interval {
  (some(one), some(other)) = (start?.seen_from(cells, base), end?.seen_from(cells, base))
    else return Interval { first: 0, last: Int.max_value() }
  Interval { first: min(one.first, other.first), last: max(one.last, other.last) }
}

// All that it covers for any of these cells, if it was written for the one at `base`.
pub fn Range.seen_from(self, cells: Area, base: Address?) -> Area {
  Area {
    rows: between(@start.row, @end.row, cells.rows, base?.row),
    columns: between(@start.column, @end.column, cells.columns, base?.column),
  }
}

pub const first_cell = Area {
  rows: Interval { first: 0, last: 0 },
  columns: Interval { first: 0, last: 0 },
}

// Its cells as they're written.
pub fn Range.area(self) -> Area { @seen_from(first_cell, none) }

// The same cells, with the areas that touch each other down the same columns made one.
pub fn merged(areas: [Area]) -> List<Area> {
  var found = List<Area>()
  for area in areas.sorted_by(each => (each.columns.first, each.columns.last, each.rows.first)) {
    if edit found.last() is some(above)
        and above.columns == area.columns
        and area.rows.first - 1 <= above.rows.last {
      above.rows.last = max(above.rows.last, area.rows.last)
    } else {
      found.push(area)
    }
  }

  found
}
