// A symbol font keeps its signs on the codes of letters, as Wingdings has its check mark on ü.
import ./samples {
  Sample, bullet_level, default_style, in_font, list_of, list_style, paragraph, parse_policy, span,
  style, symbol_face, text_properties,
}
import ./template { Template }

const policy_text = "Arial = Latin\nWingdings = Latin, Marks"
const marked_family = "fo:font-family='Wingdings' style:font-charset='x-symbol'"

// The fonts of a template in Arial, whose style W has these properties, and whose list L has a
// bullet in Wingdings.
fn fonts_for(properties: Str, body: Str) -> Text {
  Sample {
    faces: symbol_face("Wingdings") + symbol_face("Free Signs"),
    styles: default_style("paragraph", in_font("Arial"))
      + style("text", "W", properties)
      + list_style("L", bullet_level(1, "§", text_properties(in_font("Wingdings")))),
    body,
  }.fonts_by(parse_policy(policy_text))
}

test "a sign blocks its template, though a proposal has the letter that it's saved as" {
  expect fonts_for(in_font("Wingdings"), paragraph("", span("W", "ü") + " erledigt"))
    == "blocked by Wingdings (U+00FC)"
  expect fonts_for(marked_family, paragraph("", span("W", "o\u{f0fc}") + " Ja"))
    == "blocked by Wingdings (U+006F)"
  expect fonts_for("", list_of(paragraph("", "Anlage"), "text:style-name='L'"))
    == "blocked by Wingdings (U+00A7)"
}

test "spaces, higher characters, free symbol fonts and unused bullets block nothing" {
  expect fonts_for(in_font("Wingdings"), paragraph("", span("W", "\u{f0fc} ") + "geprüft"))
    == "Latin, Marks"
  expect fonts_for(in_font("Free Signs"), paragraph("", span("W", "ü") + " geprüft"))
    == "Free Signs, Latin"
  expect fonts_for(in_font("Wingdings"), paragraph("", "geprüft")) == "Latin"
}

// How a style can name a font, and mark it. Only the declaration Wingdings is marked.
table Naming     | properties: Str                 | is_symbol: Bool? {
  nothing        | ""                              | none
  only_marked    | "style:font-charset='x-symbol'" | none
  by_declaration | "style:font-name='Wingdings'"   | true
  by_name        | "style:font-name='Plain' style:font-charset='x-symbol'" | true
  by_family      | "fo:font-family='Wingdings' style:font-charset='x-symbol'" | true
  plain_name     | "style:font-name='Plain'"       | false
  plain_family   | "fo:font-family='Wingdings'"    | false
  other_encoding | "style:font-name='Plain' style:font-charset='utf-8'" | false
  other_script   | "style:font-name='Plain' style:font-charset-asian='x-symbol'" | false
}

// The ends of the range of signs, and what lies beside them.
table Saved      | xml: Str    | code_point: Str? {
  space          | "<text:s/>" | none
  first          | "!"         | "U+0021"
  no_break_space | "&#xa0;"    | "U+00A0"
  last           | "ÿ"         | "U+00FF"
  above          | "Ā"         | none
  private_use    | "&#xf0fc;"  | none
}

fn with_wingdings(styles: Str, body: Str) -> Sample {
  Sample { faces: symbol_face("Wingdings") + samples.face("Plain", "Wingdings"), styles, body }
}

// Its one proposal has every character.
const generous_policy = "Wingdings = Full"

test "just the signs of a marked font are missing, through any layers of styles" (
  layers: [Naming; 3],
  text: [Saved; 2],
) {
  styles = style("text", "S", layers[0].properties)
    + style("paragraph", "P", layers[1].properties, parent: "Base")
    + style("paragraph", "Base", layers[2].properties)
    + default_style("paragraph", in_font("Plain"))
  body = paragraph("P", span("S", text[0].xml + text[1].xml))
  signs = Set.of(text.filter_map(saved => saved.code_point)).keys().sorted()
  is_symbol = layers.filter_map(naming => naming.is_symbol).first() else false
  expect with_wingdings(styles, body).fonts_by(parse_policy(generous_policy))
    == if is_symbol and not signs.is_empty() {
      "blocked by Wingdings ({signs.join(" ")})"
    } else {
      "Full"
    }
}

test "a font is marked for the script that it's named for" {
  (properties, is_symbol) = each(
    ("style:font-name-asian='Wingdings'", true),
    ("style:font-name-asian='Plain' style:font-charset-asian='x-symbol'", true),
    ("style:font-name-asian='Plain' style:font-charset='x-symbol'", false),
  )

  // Of the signs, only this one can be in another script than the western one.
  sample = with_wingdings(style("paragraph", "P", properties), paragraph("P", "中&#xa0;"))
  expect sample.fonts_by(parse_policy(generous_policy))
    == if is_symbol { "blocked by Wingdings (U+00A0)" } else { "Full" }
}

// Where a list's level gets its font.
type Source = own_properties | level_properties | character_style | its_parent

// The list L, whose bullet is in Wingdings, and the character style W.
fn Source.styles(self, bullet: Str, properties: Str) -> Text {
  inside = match self {
    :own_properties => text_properties(properties)
    :level_properties => "<style:list-level-properties {properties}/>"
    else => text_properties(each("", "fo:font-size='9pt'"))
  }

  level = bullet_level(1, bullet, inside, style_name: "W")
  list_style("L", level)
    + style("text", "W", if self == :character_style { properties } else { "" }, parent: "Base")
    + style("text", "Base", if self == :its_parent { properties } else { "" })
}

test "an unused bullet that's a sign is still that sign when its list is first used" {
  naming = each(Naming.all.filter(each => each.is_symbol is not none))
  bullet = each("§", "\u{f0fc}")
  other_text = each("", paragraph("", span("W", "\u{f0fc}")))
  styles = default_style("paragraph", in_font("Plain"))
    + each(Source.all).styles(bullet, naming.properties)
  source = with_wingdings(styles, "<!--here-->{other_text}").xml()
  ready = samples.converted(source, generous_policy)

  used = ready.contents.replace("<!--here-->", list_of("<text:p/>", "text:style-name='L'"))
  format = Template.parse(used).runs[0].format
  is_sign = naming.is_symbol == true and bullet == "§"
  expect format.font == if is_sign { "Wingdings" } else { "Full" }
  expect format.is_symbol_font == is_sign
}

test "a template whose only licensed font is on an unused sign is copied as it is" {
  source = each(Source.own_properties, Source.level_properties)
  policy = each("Wingdings = Latin", "Wingdings =")
  sample = Sample { styles: source.styles("§", marked_family) }
  expect not samples.converted(sample.xml(), policy).has_changed
}

test "an unused bullet keeps a marked font that has no proposal, and loses any other" {
  naming = each(Naming.all.filter(each => each.is_symbol is not none))
  bullet = each("§", "\u{f0fc}")
  styles = default_style("paragraph", in_font("Carlito"))
    + each(Source.all).styles(bullet, naming.properties + " style:font-name-complex='Wingdings'")
  policy = "Wingdings ="
  ready = samples.converted(with_wingdings(styles, "<!--here-->").xml(), policy)

  used = ready.contents.replace("<!--here-->", list_of("<text:p/>", "text:style-name='L'"))
  format = Template.parse(used).runs[0].format
  expect format.font == if naming.is_symbol == true { "Wingdings" } else { "Carlito" }
  expect format.is_symbol_font == naming.is_symbol
  expect not ready.contents.contains("-complex")
  expect not samples.converted(ready.contents, policy).has_changed
}

test "an unused bullet that keeps its font doesn't need the font's declaration" {
  (bullet, is_marked) = each(("§", true), ("✓", true), ("✓", false))
  source = each(Source.own_properties, Source.level_properties)
  declaration = if is_marked {
    symbol_face("Wingdings")
  } else {
    samples.face("Wingdings", "Wingdings")
  }

  sample = Sample {
    faces: declaration.replace("name='Wingdings'", "name='F1'"),
    styles: source.styles(bullet, in_font("F1") + each("", "fo:font-family='Other'")),
  }

  ready = samples.converted(sample.xml(), policy_text)
  mark = if is_marked { ` style:font-charset="x-symbol"` } else { "" }
  expect ready.contents.contains("<style:text-properties fo:font-family=\"'Wingdings'\"{mark} />")
  expect not ready.contents.contains("style:font-name=") and not ready.contents.contains("Other")
}

test "a broken style on an unused bullet doesn't fail the template" {
  styles = Source.character_style.styles("§", in_font("Wingdings")) + style("text", "W")
  expect with_wingdings(styles, "").fonts_by(parse_policy(generous_policy)) == ""
}
