// A symbol font keeps its signs on the codes of letters, as Wingdings has its check mark on ü.
import ./samples {
  Sample, bullet_level, default_style, in_font, list_of, list_style, paragraph, parse_policy, span,
  style, symbol_face, text_properties,
}

const policy_text = "Arial = Latin\nWingdings = Latin, Marks"
const marked_family = "fo:font-family='Wingdings' style:font-charset='x-symbol'"

// The fonts of a template in Arial, whose style W has these properties, and whose list L has a
// bullet in Wingdings.
fn fonts_for(properties: Str, body: Str) -> Text {
  Sample {
    faces: symbol_face("Wingdings") + symbol_face("Free Signs"),
    styles: default_style("paragraph", in_font("Arial"))
      + style("text", "W", properties)
      + list_style("L", bullet_level(1, "§", text_properties(in_font("Wingdings")))),
    body,
  }.fonts_by(parse_policy(policy_text))
}

test "a sign blocks its template, though a proposal has the letter that it's saved as" {
  expect fonts_for(in_font("Wingdings"), paragraph("", span("W", "ü") + " erledigt"))
    == "blocked by Wingdings (U+00FC)"
  expect fonts_for(marked_family, paragraph("", span("W", "o\u{f0fc}") + " Ja"))
    == "blocked by Wingdings (U+006F)"
  expect fonts_for("", list_of(paragraph("", "Anlage"), "text:style-name='L'"))
    == "blocked by Wingdings (U+00A7)"
}

test "spaces, higher characters, free symbol fonts and unused bullets block nothing" {
  expect fonts_for(in_font("Wingdings"), paragraph("", span("W", "\u{f0fc} ") + "geprüft"))
    == "Latin, Marks"
  expect fonts_for(in_font("Free Signs"), paragraph("", span("W", "ü") + " geprüft"))
    == "Free Signs, Latin"
  expect fonts_for(in_font("Wingdings"), paragraph("", "geprüft")) == "Latin"
}
