// A cell's validation list and a list box offer choices that the file may keep in other cells.
import ./samples { Sample, cell, in_font, one_row, parse_policy, style }

// The validation v, for a list that's given as in a formula.
fn validation(list: Str, attributes: Str = "") -> Text {
  escaped = list.replace("&", "&amp;").replace("\"", "&quot;")
  condition = "table:condition=\"of:cell-content-is-in-list({escaped})\""
  rule = "<table:content-validation table:name='v' {condition} {attributes}/>"
  "<table:content-validations>{rule}</table:content-validations>"
}

const validated = "table:content-validation-name='v'"

fn list_box(source: Str, tag: Str = "form:listbox") -> Text {
  "<office:forms><{tag} form:id='c' form:source-cell-range=\"{source}\"/></office:forms>"
    + "<table:shapes><draw:control draw:control='c' draw:text-style-name='Box'/></table:shapes>"
}

// Cells and list boxes are in the given font, unless they have the style Free.
fn spreadsheet(body: Str, font: Str = "Arial") -> Sample {
  styles = style("table-cell", "Default", in_font(font))
    + style("paragraph", "Box", in_font(font))
    + style("table-cell", "Free", in_font("Carlito"))
  Sample { kind: "spreadsheet", styles, body }
}

fn fonts_for(body: Str, font: Str = "Arial") -> Text {
  spreadsheet(body, font).fonts_by(parse_policy(samples.wider_policy))
}

test "a cell gets a font that has every choice of its list" {
  (list, fonts) = each(
    (`"Cottbus";"Chóśebuz"`, "Carlito, Noto"),
    (`"Cottbus";"Guben"`, "Carlito, Lib"),
    ("[$T.$B$1:.$B$1]", "Carlito, Noto"),
  )
  cells = cell("Cottbus", validated) + cell("Chóśebuz", "table:style-name='Free'")
  expect fonts_for(validation(list) + one_row(cells, "table:name='T'")) == fonts
}

test "an empty cell's choices block a font that has no proposal" {
  body = validation(`"Cottbus";"Chóśebuz"`) + one_row("<table:table-cell {validated}/>")
  expect fonts_for(body, "Frutiger") == "blocked by Frutiger"
}

test "a list box gets a font that has the cells that feed it" {
  row = "<table:table-row>{cell("Chóśebuz", "table:style-name='Free'")}</table:table-row>"
  expect fonts_for("<table:table table:name='T'>{list_box("T.A1:T.A1")}{row}</table:table>")
    == "Carlito, Noto"
}
