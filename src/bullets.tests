// A list's unused levels show their bullets as soon as someone indents an item.
import ./conversion { Conversion }
import ./samples {
  Sample, bullet_level, default_style, in_font, list_of, list_style, paragraph, parse_policy, span,
  style, text_properties,
}
import ./script { Script }
import ./signs { Naming, generous_policy, marked_family, with_wingdings }
import ./template { Template }

fn xml_after(sample: Sample, policy: Str = samples.wider_policy) -> Text {
  samples.converted(sample.xml(), policy).contents.utf8_lossy()
}

// A level whose character style is B.
fn level(number: Int, bullet: Str, inside: Str = "") -> Text {
  bullet_level(number, bullet, inside, style_name: "B")
}

// A document in Carlito, whose list has one item at the first level.
fn listing(levels: Str, character: Str = "") -> Sample {
  Sample {
    styles: default_style("paragraph", in_font("Carlito"))
      + style("text", "B", character)
      + list_style("L", levels),
    body: list_of("<text:p/><!--here-->", "text:style-name='L'"),
  }
}

// How the second level's bullet is set, once an item has been put there.
fn indented(xml: Str) -> Template {
  Template.parse(xml.replace("<!--here-->", list_of("<text:p/>")))
}

test "an unused bullet that has its font from a character style gets one that has it" {
  (bullet, font) = each(("▪", "Noto"), ("►", "Arial"))
  xml = xml_after(listing(level(1, "•") + level(2, bullet), in_font("Arial")))
  expect indented(xml).runs.map(run => run.format.font else "") == ["Lib", font]
}

test "any unused bullet keeps a marked symbol font that has no proposal" {
  (properties, font) = each(
    ("fo:font-family='Wingdings' style:font-charset='x-symbol'", "Wingdings"),
    ("fo:font-family='Frutiger'", "Carlito"),
  )
  xml = xml_after(listing(level(1, "•") + level(2, "\u{f0a7}", text_properties(properties))))
  expect indented(xml).runs[1].format.font == font
}

test "a template whose only licensed font is on such a bullet is copied as it is" {
  properties = text_properties("fo:font-family='Wingdings' style:font-charset='x-symbol'")
  sample = listing(level(1, "•") + level(2, "\u{f0a7}", properties))
  expect xml_after(sample) == sample.xml()
}

test "a bullet that loses its level's font doesn't fall into a proposal that lacks it" {
  (character, font) = each(("Arial", "Noto"), ("Caladea", "Caladea"), ("Frutiger", "Carlito"))
  levels = bullet_level(1, "•") + level(2, "▪", text_properties(in_font("Frutiger")))
  xml = xml_after(listing(levels, in_font(character)))
  expect indented(xml).runs[1].format.font == font and not xml.contains("Frutiger")
}

test "a list that's never used brings in a later proposal only for a bullet that needs it" {
  (levels, needs_noto) = each(
    (level(1, "•"), false),
    (level(1, "▪"), true),
    (level(1, "▪", text_properties(in_font("Frutiger"))), true),
  )
  xml = xml_after(Sample { ..listing(levels, in_font("Arial")), body: paragraph("", "a") })
  expect samples.converted(xml, "Noto =").has_changed == needs_noto
}

test "a level gets no text properties if its bullet has the right font without them" {
  older_form = "<style:list-level-properties {in_font("Arial")}/>"
  xml = xml_after(listing(level(2, "•", each("", older_form)), in_font("Arial")))
  expect indented(xml).fonts_in_use() == ["Lib"]
  expect xml.count("<style:text-properties") == 2  // They're the default's and B's.
}

test "a bullet's level keeps no licensed font for another script" {
  properties = in_font("OpenSymbol") + "style:font-name-complex='Arial'"
  xml = xml_after(listing(level(1, "◦", text_properties(properties))))
  expect xml.contains(`style:font-name-complex="Lib"`) and not xml.contains("Arial")
}

table Glyph | text: Str  | proposal: Str? | is_in_fallback: Bool {
  dot       | "•"        | "Lib"          | true
  section   | "§"        | "Lib"          | false
  square    | "▪"        | "Noto"         | false
  box       | "☐"        | none           | true
  private   | "\u{f0a7}" | none           | true
  arrow     | "►"        | none           | false
}

// Where a level gets its font. Base is the parent of its character style.
type Source = own_properties | level_properties | character_style | its_parent

// What the level itself holds, if the font is named there.
fn Source.in_level(self, naming: Str) -> Text? {
  match self {
    :own_properties => text_properties(naming)
    :level_properties => "<style:list-level-properties {naming}/>"
    :character_style | :its_parent => none
  }
}

fn Source.character_styles(self, naming: Str) -> Text {
  style("text", "B", if self == :character_style { naming } else { "" }, parent: "Base")
    + style("text", "Base", if self == :its_parent { naming } else { "" })
}

table OldFont | title: Str {
  arial       | "Arial"
  wingdings   | "Wingdings"
}

// The text that's in B, whose needs decide the font that B gets.
table Neighbor | text: Str {
  latin        | "a"
  turkish      | "ş"
  box          | "☐"
}

// A second level, whose bullet has a licensed font in every script.
data Case {
  glyph: Glyph,
  source: Source,
  font: OldFont,
  is_marked: Bool,
  is_declared: Bool,
  neighbor: Neighbor?,
}

// Text in B would block the template if B had any other licensed font than a plain Arial.
fn Case.neighbor_text(self) -> Str {
  may_have_text =
    @source is :own_properties | :level_properties or (@font == :arial and not @is_marked)
  if may_have_text { @neighbor?.text else "" } else { "" }
}

fn Case.sample(self) -> Sample {
  var naming = ""
  for script in Script.all {
    naming += if @is_declared {
      "{script.name_attribute}='F1' "
    } else {
      "{script.family_attribute}='{@font.title}' "
    }

    if @is_marked { naming += "{script.encoding_attribute}='x-symbol' " }
  }

  inside = @source.in_level(naming) else ""
  levels = level(1, "-", text_properties(in_font("Carlito"))) + level(2, @glyph.text, inside)
  Sample {
    faces: samples.face("F1", @font.title),
    styles: default_style("paragraph", in_font("Arial"))
      + @source.character_styles(naming)
      + list_style("L", levels),
    body: listing("").body + paragraph("", span("B", @neighbor_text())),
  }
}

// Returns none if the bullet is left with no font of its own.
fn Case.wanted(self) -> Text? {
  if @font == :wingdings {
    return if @is_marked { "Wingdings" } else { none }
  }

  if @is_marked and @glyph == :section { return "Arial" }
  if @glyph.proposal is some(font) { return font }
  if @glyph.is_in_fallback and @neighbor_text() == "☐" { "Sym" } else { "Arial" }
}

test "an unused bullet gets a font that has it or keeps its own, and no other name is left" (
  case: Case,
) {
  xml = xml_after(case.sample())
  format = indented(xml).runs[1].format
  if case.wanted() is some(font) { expect format.font == font }

  is_kept = case.wanted() == case.font.title
  expect xml.count("Arial") + xml.count("Wingdings") == Int(is_kept)
  expect format.is_symbol_font == (is_kept and case.is_marked)
  expect not samples.converted(xml, samples.wider_policy).has_changed
}

test "a bullet that's in use leaves no licensed name behind" (case: Case) {
  source = case.sample().xml().replace("<!--here-->", list_of("<text:p/>"))
  match conversion.convert(source, parse_policy(samples.wider_policy)).verdict {
    :ready(ready) =>
      expect not ready.contents.contains("Arial") and not ready.contents.contains("Wingdings")
    :blocked(_) => expect case.font == :wingdings
      or case.glyph == :arrow
      or (case.is_marked and case.glyph == :section)
  }
}

test "an unused Asian bullet keeps its Asian font too, and one that's in use doesn't" {
  naming =
    "fo:font-family='Arial' style:font-family-asian='Arial' style:font-family-complex='Arial'"
  xml = xml_after(listing(level(2, "中", text_properties(naming))))
  expect xml.count("Arial") == 2 and xml.contains(`style:font-name-complex="Lib"`)

  used = listing(level(1, "中", text_properties(naming + " style:font-name='Carlito'")))
  expect xml_after(used).contains(`style:font-name-asian="Lib"`)
  expect xml_after(used, "Arial = Lib, Han").contains(`style:font-name-asian="Han"`)
}

test "a level's own font suits its unused bullet even if its character style is broken" {
  var sample = listing(bullet_level(1, "•") + level(2, "▪", text_properties(in_font("Arial"))))
  sample.styles += style("text", "B")
  expect xml_after(sample).contains(`style:font-name="Noto"`)
}

test "a bullet gets a font that has it, even on a level that isn't used yet" {
  arial = text_properties(in_font("Arial"))
  automatic = list_style(
    "L",
    bullet_level(1, "•") + bullet_level(2, "Ω", arial) + bullet_level(3, "✓", arial),
  )
  styles = style("paragraph", "P", in_font("Arial"))
  body = list_of(paragraph("P", "a"), "text:style-name='L'")
  xml = xml_after(Sample { styles, automatic, body }, samples.policy_text)
  for (bullet, font) in [("•", "Signs"), ("Ω", "Greek"), ("✓", "Arial")] {
    expect xml.contains("\"{bullet}\"><style:text-properties style:font-name=\"{font}\"")
  }

  expect Template.parse(xml).fonts_in_use() == ["Latin", "Signs"] and not xml.contains("text:span")
}

// How the first level's bullet is set, once the unused list L has been started.
fn with_first_item(ready: Conversion) -> Template {
  Template.parse(ready.contents.replace("<!--here-->", list_of("<text:p/>", "text:style-name='L'")))
}

test "an unused bullet doesn't follow its character style into a fallback, if a proposal has it" {
  (bullet, expected) = each(("-", "Latin"), ("Ω", "Greek"), ("•", "Signs"))
  styles = default_style("paragraph", in_font("Arial"))
    + style("text", "B", each("", in_font("Arial")))
    + list_style("L", level(1, bullet))
  source = Sample { styles, body: "<!--here-->" + paragraph("", span("B", "☐")) }.xml()
  ready = samples.converted(source, "Arial = Latin, Greek | Signs")

  expect with_first_item(ready).runs.map(run => run.format.font else "") == [expected, "Signs"]
}

// The list L, which has just one level, and its character styles.
fn Source.styles(self, bullet: Str, naming: Str) -> Text {
  inside = @in_level(naming) else text_properties(each("", "fo:font-size='9pt'"))
  list_style("L", level(1, bullet, inside)) + @character_styles(naming)
}

test "an unused bullet that's a sign is still that sign when its list is first used" {
  naming = each(Naming.all.filter(each => each.is_symbol is not none))
  bullet = each("§", "\u{f0fc}")
  other_text = each("", paragraph("", span("B", "\u{f0fc}")))
  styles = default_style("paragraph", in_font("Plain"))
    + each(Source.all).styles(bullet, naming.properties)
  source = with_wingdings(styles, "<!--here-->{other_text}").xml()
  ready = samples.converted(source, generous_policy)

  format = with_first_item(ready).runs[0].format
  is_sign = naming.is_symbol == true and bullet == "§"
  expect format.font == if is_sign { "Wingdings" } else { "Full" }
  expect format.is_symbol_font == is_sign
}

test "a template whose only licensed font is on an unused sign is copied as it is" {
  source = each(Source.own_properties, Source.level_properties)
  policy = each("Wingdings = Latin", "Wingdings =")
  sample = Sample { styles: source.styles("§", marked_family) }
  expect not samples.converted(sample.xml(), policy).has_changed
}

test "an unused bullet keeps a marked font that has no proposal, and loses any other" {
  naming = each(Naming.all.filter(each => each.is_symbol is not none))
  bullet = each("§", "\u{f0fc}")
  styles = default_style("paragraph", in_font("Carlito"))
    + each(Source.all).styles(bullet, naming.properties + " style:font-name-complex='Wingdings'")
  policy = "Wingdings ="
  ready = samples.converted(with_wingdings(styles, "<!--here-->").xml(), policy)

  format = with_first_item(ready).runs[0].format
  expect format.font == if naming.is_symbol == true { "Wingdings" } else { "Carlito" }
  expect format.is_symbol_font == naming.is_symbol
  expect not ready.contents.contains("-complex")
  expect not samples.converted(ready.contents, policy).has_changed
}

test "an unused bullet that keeps its font doesn't need the font's declaration" {
  (bullet, is_marked) = each(("§", true), ("✓", true), ("✓", false))
  source = each(Source.own_properties, Source.level_properties)
  declaration = if is_marked {
    samples.symbol_face("Wingdings")
  } else {
    samples.face("Wingdings", "Wingdings")
  }

  sample = Sample {
    faces: declaration.replace("name='Wingdings'", "name='F1'"),
    styles: source.styles(bullet, in_font("F1") + each("", "fo:font-family='Other'")),
  }

  ready = samples.converted(sample.xml(), signs.policy_text)
  mark = if is_marked { ` style:font-charset="x-symbol"` } else { "" }
  expect ready.contents.contains("<style:text-properties fo:font-family=\"'Wingdings'\"{mark} />")
  expect not ready.contents.contains("style:font-name=") and not ready.contents.contains("Other")
}

test "a broken style on an unused bullet doesn't fail the template" {
  styles = Source.character_style.styles("§", in_font("Wingdings")) + style("text", "B")
  expect with_wingdings(styles, "").fonts_by(parse_policy(generous_policy)) == ""
}
