// Small sheets for the tests of cell ranges, and what they hold once their repeats are written out.

pub type Copies = Int where 1 <= it <= 3
pub type Position = Int where 0 <= it <= 7
pub data Corner { column: Position, row: Position }

pub type Content = empty | covered | typed | value_only
pub data Row { copies: Copies, is_grouped: Bool, cells: [(Copies, Content); 3] }

// Each cell that has text has a Greek letter of its own.
pub data Grid { rows: [Row; 3] }

fn letter_at(row: Int, cell: Int) -> Char { "αβγδεζηθι".char_list()[row * 3 + cell] }

pub fn Grid.xml(self, name: Str, after_rows: Str = "") -> Text {
  var rows = ""
  for at, row in @rows {
    var cells = ""
    for index, (copies, content) in row.cells {
      start = "table:number-columns-repeated='{copies}'"
      letter = letter_at(at, index)
      cells += match content {
        :empty => "<table:table-cell {start}/>"
        :covered => "<table:covered-table-cell {start}/>"
        :typed => "\n<table:table-cell {start}><text:p>{letter}</text:p></table:table-cell>"
        :value_only => "<table:table-cell {start} office:string-value='{letter}'/>"
      }
    }

    xml = "<table:table-row table:number-rows-repeated='{row.copies}'>{cells}</table:table-row>"
    rows += if row.is_grouped {
      "<table:table-row-group>{xml}</table:table-row-group>"
    } else {
      xml
    }
  }

  "<table:table table:name=\"{name}\">{rows}{after_rows}</table:table>"
}

fn Grid.written_out(self) -> List<List<Char?>> {
  var lines = List<List<Char?>>()
  for at, row in @rows {
    var line = List<Char?>()
    for index, (copies, content) in row.cells {
      line.grow_by(
        copies,
        if content is :typed | :value_only { letter_at(at, index) } else { none },
      )
    }

    lines.grow_by(row.copies, line)
  }

  lines
}

pub fn Grid.letters_between(self, from: Corner, to: Corner) -> List<Char> {
  @letters_within((from.column, from.row), (to.column, to.row))
}

// Each corner is a column and a row.
pub fn Grid.letters_within(self, from: (Int, Int), to: (Int, Int)) -> List<Char> {
  var letters = List<Char>()
  for row, line in @written_out() {
    for column, letter in line {
      is_inside = min(from.1, to.1) <= row <= max(from.1, to.1)
        and min(from.0, to.0) <= column <= max(from.0, to.0)
      if is_inside and letter is some(found) { letters.push(found) }
    }
  }

  letters
}

// A sheet's name, and what a range writes before its two corners.
pub table Spelling | sheet: Str       | first: Str            | second: Str {
  plain            | "T"              | "T."                  | "T."
  fixed            | "T"              | "$T.$"                | ".$"
  other_case       | "Orte"           | "$ORTE."              | "."
  quoted           | "It's a.b: [c];" | "$'It''s a.b: [c];'." | "'It''s a.b: [c];'."
}

pub fn Corner.text(self) -> Text { "{"ABCDEFGH"[@column..@column + 1]}{@row + 1}" }

pub fn Spelling.range(self, from: Corner, to: Corner) -> Text {
  start = "{@first}{from.text()}"
  if from == to { start } else { "{start}:{@second}{to.text()}" }
}
