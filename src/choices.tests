// A content control shows one of its choices, and its font has to have them all.
import ./charset { Charset }
import ./conversion
import ./policy { Policy }
import ./samples {
  Sample, content_control, default_style, in_font, list_item, paragraph, span, style,
}
import ./template { Template }

table characters_of(font: Str) -> Str {
  "Sans"  => "20-7e a0-ff"
  "Boxes" => "20 2610"
  "Wide"  => "20-7e a0-17f"
  "Marks" => "20 2610-2612"
  "Han"   => "20 4e00-9fff"
  "Full"  => "0-10ffff"
  else    => ""
}

fn policy_of(text: Str) -> Policy {
  Policy.parse(text, font => Charset.parse(characters_of(font)))
}

const check_box = "loext:checkbox='true' loext:checked-state='☒' loext:unchecked-state='☐'"

test "a form gets a font that has its choices, or is blocked by them" {
  (content, with_two, with_four) = each(
    (
      content_control(list_item("Ayşe") + list_item("Anna") + "Name"),
      "blocked by Arial (U+015F)",
      "Wide",
    ),
    (
      "Antrag gestellt: " + content_control(span("B", "☐"), check_box),
      "blocked by Arial (U+2612)",
      "Marks, Sans",
    ),
    (
      content_control("<loext:list-item loext:value='Michał'/>"),
      "blocked by Arial (U+0142)",
      "Wide",
    ),
    (content_control(list_item("Anna", value: "Ayşe") + "Name"), "Sans", "Sans"),
  )
  sample = Sample {
    styles: default_style("paragraph", in_font("Arial")) + style("text", "B", in_font("Arial")),
    body: paragraph("", content),
  }

  expect sample.fonts_by(policy_of("Arial = Sans, Boxes")) == with_two
  expect sample.fonts_by(policy_of("Arial = Sans, Boxes, Wide, Marks")) == with_four
}

table Words | text: Str {
  latin     | "abc"
  turkish   | "şu"
  box       | "☒"
  asian     | "中"
}

// What can be around some text, or around a control.
type Wrapper = nothing | plain_span | times_span | capitals | link | control

fn Wrapper.around(self, content: Str) -> Text {
  match self {
    :nothing => content
    :plain_span => span("Plain", content)
    :times_span => span("Times", content)
    :capitals => span("Up", content)
    :link => "<text:a text:visited-style-name='Times'>{content}</text:a>"
    :control => content_control(list_item("x") + content)
  }
}

// A paragraph with a drop-down or a check box, which shows #1, #2, both or nothing.
data Form {
  has_drop_cap: Bool,
  before: Words?,
  outside: Wrapper,
  is_check_box: Bool,
  shown: [Wrapper?; 2],
  choices: [Words; 2],
}

const drop_cap = """
  <style:paragraph-properties>
    <style:drop-cap style:lines='3' style:style-name='Initial'/>
  </style:paragraph-properties>
  """

fn Form.xml(self) -> Text {
  first = @choices[0].text
  second = @choices[1].text
  shown = [0, 1].filter_map(at => @shown[at]?.around("#{at + 1}")).join("")
  control = if @is_check_box {
    content_control(
      "{shown}<!--end-->",
      "loext:checked-state='{first}' loext:unchecked-state='{second}'",
    )
  } else {
    content_control("{list_item(first)}{list_item("", value: second)}{shown}<!--end-->")
  }

  Sample {
    styles: default_style("paragraph", in_font("Arial") + "style:font-name-asian='SimSun'")
      + style("paragraph", "P", inside: if @has_drop_cap { drop_cap } else { "" })
      + style("text", "Plain")
      + style("text", "Times", in_font("Times"))
      + style("text", "Initial", in_font("Times") + "style:font-name-asian='SimSun'")
      + style("text", "Up", "fo:text-transform='uppercase'"),
    body: paragraph("P", (@before?.text else "") + @outside.around(control)),
  }.xml()
}

// The choice is put in place of what was shown, as plain text, which needs no knowledge of controls
// to read.
test "whichever choice is picked in a converted form, its font has the characters" (form: Form) {
  policy = policy_of("Arial = Sans, Wide, Marks, Full\nTimes = Sans, Full\nSimSun = Han, Full")
  :ready(ready) = conversion.convert(form.xml(), policy).verdict else panic("Full fits all text")
  plain = ready.contents.replace("content-control", "no-control")
  places = ["#1", "#2"].filter(shown => plain.contains(shown))
  for place in if places.is_empty() { ["<!--end-->"].list() } else { places } {
    for choice in form.choices {
      picked = plain.replace(place, choice.text).replace("#1", "").replace("#2", "")
      for run in Template.parse(picked).runs {
        expect run.format.font is some(font)
          and Charset.parse(characters_of(font)).covers(run.needs().chars)
      }
    }
  }
}
