// A cell's validation list and a list box offer choices that the file may keep in other cells.
import ./grids { Copies, Corner, Grid, Spelling }
import ./samples { Sample, cell, in_font, one_row, parse_policy, style }
import ./template { Template }

// The validation v, for a list that's given as in a formula.
fn validation(list: Str, attributes: Str = "") -> Text {
  escaped = list.replace("&", "&amp;").replace("\"", "&quot;")
  condition = "table:condition=\"of:cell-content-is-in-list({escaped})\""
  rule = "<table:content-validation table:name='v' {condition} {attributes}/>"
  "<table:content-validations>{rule}</table:content-validations>"
}

const validated = "table:content-validation-name='v'"

fn list_box(source: Str, tag: Str = "form:listbox") -> Text {
  "<office:forms><{tag} form:id='c' form:source-cell-range=\"{source}\"/></office:forms>"
    + "<table:shapes><draw:control draw:control='c' draw:text-style-name='Box'/></table:shapes>"
}

// Cells and list boxes are in the given font, unless they have the style Free.
fn spreadsheet(body: Str, font: Str = "Arial") -> Sample {
  styles = style("table-cell", "Default", in_font(font))
    + style("paragraph", "Box", in_font(font))
    + style("table-cell", "Free", in_font("Carlito"))
  Sample { kind: "spreadsheet", styles, body }
}

fn fonts_for(body: Str, font: Str = "Arial") -> Text {
  spreadsheet(body, font).fonts_by(parse_policy(samples.wider_policy))
}

test "a cell gets a font that has every choice of its list" {
  (list, fonts) = each(
    (`"Cottbus";"Chóśebuz"`, "Carlito, Noto"),
    (`"Cottbus";"Guben"`, "Carlito, Lib"),
    ("[$T.$B$1:.$B$1]", "Carlito, Noto"),
  )
  cells = cell("Cottbus", validated) + cell("Chóśebuz", "table:style-name='Free'")
  expect fonts_for(validation(list) + one_row(cells, "table:name='T'")) == fonts
}

test "an empty cell's choices block a font that has no proposal" {
  body = validation(`"Cottbus";"Chóśebuz"`) + one_row("<table:table-cell {validated}/>")
  expect fonts_for(body, "Frutiger") == "blocked by Frutiger"
}

test "an empty cell's font has the cells of a named range, but not those of a computed list" {
  (list, fonts) = each(("Städte", "Carlito, Noto"), (`INDIRECT("U.A1")`, "Carlito, Lib"))
  sheets = one_row("<table:table-cell {validated}/>{cell("Cottbus")}", "table:name='T'")
    + one_row(cell("Chóśebuz", "table:style-name='Free'"), "table:name='U'")
  named = names("named-range table:cell-range-address='$U.$A$1'")
  expect fonts_for(validation(list) + sheets + named) == fonts
}

test "a list box gets a font that has the cells that feed it" {
  row = "<table:table-row>{cell("Chóśebuz", "table:style-name='Free'")}</table:table-row>"
  expect fonts_for("<table:table table:name='T'>{list_box("T.A1:T.A1")}{row}</table:table>")
    == "Carlito, Noto"
}

// The characters that are found in the font Picked, which only drop-downs have.
fn offered(body: Str) -> Set<Char> {
  found = Template.parse(spreadsheet(body, "Picked").xml()).runs
    .filter(run => run.format.font == "Picked")
  expect found.all(run => run.stretch is none)
  Set.of(found.flat_map(run => copy run.text))
}

fn Grid.in_free_style(self, name: Str, after_rows: Str = "") -> Text {
  @xml(name, after_rows)
    .replace("<table:table-row ", "<table:table-row table:default-cell-style-name='Free' ")
}

// How a drop-down refers to its cells.
type Reference =
  | direct
  | named_range
  | named_expression
  | name_in_own_sheet
  | name_in_other_sheet
  | database_range
  | list_box
  | combo_box
  | list_box_by_name

fn names(definition: Str) -> Text {
  "<table:named-expressions><table:{definition} table:name='Städte'/></table:named-expressions>"
}

test "a drop-down offers just the cells of its range, however it refers to them" (
  grid: Grid,
  from: Corner,
  to: Corner,
  spelling: Spelling,
  reference: Reference,
  is_form_first: Bool,
) {
  range = spelling.range(from, to)
  named = names("named-range table:cell-range-address=\"{range}\"")
  var before = validation("STÄDTE"), in_form = "", in_source = "", after = ""
  match reference {
    :direct => before = validation("[{range}]")
    :named_range => after = named
    :named_expression => after = names("named-expression table:expression=\"of:=[{range}]\"")
    :name_in_own_sheet => {
      in_form = named
      after = names("named-range table:cell-range-address='Other.A1'")
    }
    :name_in_other_sheet => {
      before = validation("{spelling.first.trim_suffix("$")}Städte")
      in_source = named
    }
    :database_range => {
      database =
        "<table:database-range table:name='Städte' table:target-range-address=\"{range}\"/>"
      after = "<table:database-ranges>{database}</table:database-ranges>"
    }
    :list_box | :combo_box | :list_box_by_name => {
      tag = if reference == :combo_box { "form:combobox" } else { "form:listbox" }
      before = ""
      in_form = list_box(if reference == :list_box_by_name { "Städte" } else { range }, tag)
      after = named
    }
  }

  row = "<table:table-row><table:table-cell {validated}/></table:table-row>"
  form = "<table:table table:name='Form'>{row}{in_form}</table:table>"
  source = grid.in_free_style(spelling.sheet, in_source)
  other = one_row(cell("ж", "table:style-name='Free'"), "table:name='Other'")
  sheets = if is_form_first { form + other + source } else { source + other + form }
  expect offered(before + sheets + after) == Set.of(grid.letters_between(from, to))
}

// Each corner's column and row may be fixed by a $. The validated cell is repeated from B2 on.
test "a range that isn't fixed moves along with each copy of the cell" (
  grid: Grid,
  corners: [(Corner, Bool, Bool); 2],
  across: Copies,
  down: Copies,
) {
  written = corners.map(((corner, is_column_fixed, is_row_fixed)) => {
    name = corner.text()
    "$".repeat(Int(is_column_fixed)) + name[..1] + "$".repeat(Int(is_row_fixed)) + name[1..]
  })

  var wanted = Set<Char>()
  for right in 1..=across {
    for lower in 1..=down {
      moved = corners.map(((corner, is_column_fixed, is_row_fixed)) => {
        column = corner.column + if is_column_fixed { 0 } else { right }
        (column, corner.row + if is_row_fixed { 0 } else { lower })
      })

      wanted.extend(grid.letters_within(moved[0], moved[1]))
    }
  }

  cells =
    "<table:table-cell/><table:table-cell {validated} table:number-columns-repeated='{across}'/>"
  rows = "<table:table-row/><table:table-row table:number-rows-repeated='{down}'>{cells}</table:table-row>"
  rule = validation("[$T.{written.join(":.")}]", "table:base-cell-address='Form.A1'")
  expect offered(
    "{rule}<table:table table:name='Form'>{rows}</table:table>{grid.in_free_style("T")}"
  ) == wanted
}

test "a list box reads a named range that isn't fixed as if it stood in A1" {
  cells = ["α", "β", "γ"].map(letter => cell(letter, "table:style-name='Free'")).join("")
  row = "<table:table-row>{cells}</table:table-row>"
  named = names("named-range table:cell-range-address='$T.C1' table:base-cell-address='T.B1'")
  expect offered("<table:table table:name='T'>{list_box("Städte")}{row}</table:table>{named}")
      .keys()
    == ['β']
}

table Choice | written: Str  | shown: Str {
  word       | `"ab"`        | "ab"
  empty      | `""`          | ""
  quote      | `"c""d"`      | `c"d`
  syntax     | `"e;[.A1])|"` | "e;[.A1])|"
  apostrophe | `"f'"`        | "f'"
  spaced     | `" g"`        | " g"
  number     | "-1.5"        | "-1.5"
}

test "a list that's written out offers just its choices" (choices: List<Choice>, is_array: Bool) {
  items = choices.map(choice => choice.written)
  list = if is_array { "\{{items.join(each(";", "|"))}}" } else { items.join(each(";", " ; ")) }
  expect offered(validation(list) + one_row("<table:table-cell {validated}/>"))
    == Set.of(choices.flat_map(choice => choice.shown.char_list()))
}

// The sheets T, U and V have α, β and γ in A1, and T has the drop-down in B1.
fn offered_in_three(list: Str, attributes: Str = "", definitions: Str = "") -> Text {
  sheets = [("T", "α"), ("U", "β"), ("V", "γ")].map(((name, letter)) => {
    more = if name == "T" { "<table:table-cell {validated}/>" } else { "" }
    one_row(cell(letter, "table:style-name='Free'") + more, "table:name='{name}'")
  })

  found = offered(validation(list, attributes) + sheets.join("") + definitions)
  found.keys().sorted().map(char => "{char}").join("")
}

test "a range is on its cell's own sheet, or on all the sheets that it names" {
  expect offered_in_three("[.$A$1]") == "α"
  expect offered_in_three("[$U.$A:.$A]") == "β"
  expect offered_in_three("[$V.$A$1:$T.$A$1]") == "αβγ"
  expect offered_in_three("[$V.$A$1]", "table:base-cell-address='U.A1'") == "γ"
  expect offered_in_three("[V.$A$1]", "table:base-cell-address='U.A1'") == "βγ"
}

test "a list that's computed, broken or in another file offers nothing" {
  list = each(
    `IF([.A1]="x";"y";"z")`,
    `INDIRECT("T.A1")`,
    `"x"&"y"`,
    "[.A1]&[.A1]",
    "['file:///other.ods'#$T.A1]",
    "[$Gone.A1]",
    "[#REF!]",
    "A",
    "Städte",
  )
  circular = names("named-expression table:expression='of:=Städte'")
  expect offered_in_three(list, definitions: circular) == ""
}

test "no list breaks the reader" (list: Text) {
  printable = list.char_list().filter(char => char is ' '..='~' and char != '<')
  _ = offered_in_three(printable.map(char => "{char}").join(""))
}

test "a choice can't be given a span, and suits each of its cell's styles" {
  box = validation(`"☐"`) + one_row(cell("☐", validated))
  expect fonts_for(box) == "blocked by Arial (U+2610)"

  condition = "<style:map style:apply-style-name='Up'/>"
  cells = "<table:table-cell table:style-name='If' {validated}/>"
  var sample = spreadsheet(validation(`"ÿ"`) + one_row(cells), "Carlito")
  sample.styles += style("table-cell", "If", inside: condition)
    + style("table-cell", "Up", in_font("Arial") + "fo:text-transform='uppercase'")
  expect sample.fonts_by(parse_policy(samples.wider_policy)) == "Noto"
}

test "no choice decides the script of another" {
  cells = cell("中", "table:style-name='Free'") + cell("→", "table:style-name='Free'")
  body =
    validation(each(`"中";"→"`, "[.B1:.C1]")) + one_row("<table:table-cell {validated}/>{cells}")
  expect fonts_for(body) == "Carlito, Noto"
}
