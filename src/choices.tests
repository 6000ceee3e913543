// A content control shows one of its choices, and its font has to have them all.
import ./charset { Charset }
import ./policy { Policy }
import ./samples {
  Sample, content_control, default_style, in_font, list_item, paragraph, span, style,
}

table characters_of(font: Str) -> Str {
  "Sans"  => "20-7e a0-ff"
  "Boxes" => "20 2610"
  "Wide"  => "20-7e a0-17f"
  "Marks" => "20 2610-2612"
  else    => ""
}

fn policy_of(text: Str) -> Policy {
  Policy.parse(text, font => Charset.parse(characters_of(font)))
}

const check_box = "loext:checkbox='true' loext:checked-state='☒' loext:unchecked-state='☐'"

test "a form gets a font that has its choices, or is blocked by them" {
  (content, with_two, with_four) = each(
    (
      content_control(list_item("Ayşe") + list_item("Anna") + "Name"),
      "blocked by Arial (U+015F)",
      "Wide",
    ),
    (
      "Antrag gestellt: " + content_control(span("B", "☐"), check_box),
      "blocked by Arial (U+2612)",
      "Marks, Sans",
    ),
    (
      content_control("<loext:list-item loext:value='Michał'/>"),
      "blocked by Arial (U+0142)",
      "Wide",
    ),
    (content_control(list_item("Anna", value: "Ayşe") + "Name"), "Sans", "Sans"),
  )
  sample = Sample {
    styles: default_style("paragraph", in_font("Arial")) + style("text", "B", in_font("Arial")),
    body: paragraph("", content),
  }

  expect sample.fonts_by(policy_of("Arial = Sans, Boxes")) == with_two
  expect sample.fonts_by(policy_of("Arial = Sans, Boxes, Wide, Marks")) == with_four
}
