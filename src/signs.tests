// A symbol font keeps its signs on the codes of letters, as Wingdings has its check mark on ü.
import ./samples {
  Sample, bullet_level, default_style, in_font, list_of, list_style, paragraph, parse_policy, span,
  style, symbol_face, text_properties,
}

pub const policy_text = "Arial = Latin\nWingdings = Latin, Marks"
pub const marked_family = "fo:font-family='Wingdings' style:font-charset='x-symbol'"

// The fonts of a template in Arial, whose style W has these properties, and whose list L has a
// bullet in Wingdings.
fn fonts_for(properties: Str, body: Str) -> Text {
  Sample {
    faces: symbol_face("Wingdings") + symbol_face("Free Signs"),
    styles: default_style("paragraph", in_font("Arial"))
      + style("text", "W", properties)
      + list_style("L", bullet_level(1, "§", text_properties(in_font("Wingdings")))),
    body,
  }.fonts_by(parse_policy(policy_text))
}

test "a sign blocks its template, though a proposal has the letter that it's saved as" {
  expect fonts_for(in_font("Wingdings"), paragraph("", span("W", "ü") + " erledigt"))
    == "blocked by Wingdings (U+00FC)"
  expect fonts_for(marked_family, paragraph("", span("W", "o\u{f0fc}") + " Ja"))
    == "blocked by Wingdings (U+006F)"
  expect fonts_for("", list_of(paragraph("", "Anlage"), "text:style-name='L'"))
    == "blocked by Wingdings (U+00A7)"
}

test "spaces, higher characters, free symbol fonts and unused bullets block nothing" {
  expect fonts_for(in_font("Wingdings"), paragraph("", span("W", "\u{f0fc} ") + "geprüft"))
    == "Latin, Marks"
  expect fonts_for(in_font("Free Signs"), paragraph("", span("W", "ü") + " geprüft"))
    == "Free Signs, Latin"
  expect fonts_for(in_font("Wingdings"), paragraph("", "geprüft")) == "Latin"
}

// How a style can name a font, and mark it. Only the declaration Wingdings is marked.
pub table Naming | properties: Str                 | is_symbol: Bool? {
  nothing        | ""                              | none
  only_marked    | "style:font-charset='x-symbol'" | none
  by_declaration | "style:font-name='Wingdings'"   | true
  by_name        | "style:font-name='Plain' style:font-charset='x-symbol'" | true
  by_family      | "fo:font-family='Wingdings' style:font-charset='x-symbol'" | true
  plain_name     | "style:font-name='Plain'"       | false
  plain_family   | "fo:font-family='Wingdings'"    | false
  other_encoding | "style:font-name='Plain' style:font-charset='utf-8'" | false
  other_script   | "style:font-name='Plain' style:font-charset-asian='x-symbol'" | false
}

// The ends of the range of signs, and what lies beside them.
table Saved      | xml: Str    | code_point: Str? {
  space          | "<text:s/>" | none
  first          | "!"         | "U+0021"
  no_break_space | "&#xa0;"    | "U+00A0"
  last           | "ÿ"         | "U+00FF"
  above          | "Ā"         | none
  private_use    | "&#xf0fc;"  | none
}

pub fn with_wingdings(styles: Str, body: Str) -> Sample {
  Sample { faces: symbol_face("Wingdings") + samples.face("Plain", "Wingdings"), styles, body }
}

// Its one proposal has every character.
pub const generous_policy = "Wingdings = Full"

test "just the signs of a marked font are missing, through any layers of styles" (
  layers: [Naming; 3],
  text: [Saved; 2],
) {
  styles = style("text", "S", layers[0].properties)
    + style("paragraph", "P", layers[1].properties, parent: "Base")
    + style("paragraph", "Base", layers[2].properties)
    + default_style("paragraph", in_font("Plain"))
  body = paragraph("P", span("S", text[0].xml + text[1].xml))
  signs = Set.of(text.filter_map(saved => saved.code_point)).keys().sorted()
  is_symbol = layers.filter_map(naming => naming.is_symbol).first() else false
  expect with_wingdings(styles, body).fonts_by(parse_policy(generous_policy))
    == if is_symbol and not signs.is_empty() {
      "blocked by Wingdings ({signs.join(" ")})"
    } else {
      "Full"
    }
}

test "a font is marked for the script that it's named for" {
  (properties, is_symbol) = each(
    ("style:font-name-asian='Wingdings'", true),
    ("style:font-name-asian='Plain' style:font-charset-asian='x-symbol'", true),
    ("style:font-name-asian='Plain' style:font-charset='x-symbol'", false),
  )

  // Of the signs, only this one can be in another script than the western one.
  sample = with_wingdings(style("paragraph", "P", properties), paragraph("P", "中&#xa0;"))
  expect sample.fonts_by(parse_policy(generous_policy))
    == if is_symbol { "blocked by Wingdings (U+00A0)" } else { "Full" }
}
