// A list's unused levels show their bullets as soon as someone indents an item.
import ./conversion
import ./samples {
  Sample, bullet_level, default_style, in_font, list_of, list_style, parse_policy, style,
  text_properties,
}
import ./template { Template }

fn converted(sample: Sample, policy: Str = samples.wider_policy) -> Text {
  :ready(ready) =
    conversion.convert(sample.xml(), parse_policy(policy)).verdict else panic("it's blocked")
  ready.contents.utf8_lossy()
}

// A level whose character style is B.
fn level(number: Int, bullet: Str, inside: Str = "") -> Text {
  bullet_level(number, bullet, inside).replace("text:level=", "text:style-name='B' text:level=")
}

// A document in Carlito, whose list has one item at the first level.
fn listing(levels: Str, character: Str = "") -> Sample {
  Sample {
    styles: default_style("paragraph", in_font("Carlito"))
      + style("text", "B", character)
      + list_style("L", levels),
    body: list_of("<text:p/><!--here-->", "text:style-name='L'"),
  }
}

// How the second level's bullet is set, once an item has been put there.
fn indented(xml: Str) -> Template {
  Template.parse(xml.replace("<!--here-->", list_of("<text:p/>")))
}

test "an unused bullet that has its font from a character style gets one that has it" {
  (bullet, font) = each(("▪", "Noto"), ("►", "Arial"))
  xml = converted(listing(level(1, "•") + level(2, bullet), in_font("Arial")))
  expect indented(xml).runs.map(run => run.format.font else "") == ["Lib", font]
}

test "any unused bullet keeps a marked symbol font that has no proposal" {
  (properties, font) = each(
    ("fo:font-family='Wingdings' style:font-charset='x-symbol'", "Wingdings"),
    ("fo:font-family='Frutiger'", "Carlito"),
  )
  xml = converted(listing(level(1, "•") + level(2, "\u{f0a7}", text_properties(properties))))
  expect indented(xml).runs[1].format.font == font
}

test "a bullet's level keeps no licensed font for another script" {
  properties = in_font("OpenSymbol") + "style:font-name-complex='Arial'"
  xml = converted(listing(level(1, "◦", text_properties(properties))))
  expect xml.contains(`style:font-name-complex="Lib"`) and not xml.contains("Arial")
}
