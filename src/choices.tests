// A content control shows one of its choices, and its font has to have them all.
import ./charset { Charset }
import ./samples {
  Sample, characters_of, check_box, content_control, default_style, in_font, list_item, paragraph,
  parse_policy, span, style,
}
import ./template { Template }

test "a form gets a font that has its choices, or is blocked by them" {
  (content, with_two, with_four) = each(
    (
      content_control(list_item("Ayşe") + list_item("Anna") + "Name"),
      "blocked by Arial (U+015F)",
      "Turkish",
    ),
    (
      "Antrag gestellt: " + content_control(span("B", "☐"), check_box),
      "blocked by Arial (U+2612)",
      "Latin, Marks",
    ),
    (
      content_control("<loext:list-item loext:value='Michał'/>"),
      "blocked by Arial (U+0142)",
      "Turkish",
    ),
    (content_control(list_item("Anna", value: "Ayşe") + "Name"), "Latin", "Latin"),
  )
  sample = Sample {
    styles: default_style("paragraph", in_font("Arial")) + style("text", "B", in_font("Arial")),
    body: paragraph("", content),
  }

  expect sample.fonts_by(parse_policy("Arial = Latin, Boxes")) == with_two
  expect sample.fonts_by(parse_policy("Arial = Latin, Boxes, Turkish, Marks")) == with_four
}

table Words | text: Str {
  latin     | "abc"
  turkish   | "şu"
  box       | "☒"
  asian     | "中"
}

// What can be around some text, or around a control.
type Wrapper = nothing | plain_span | times_span | capitals | link | control

fn Wrapper.around(self, content: Str) -> Text {
  match self {
    :nothing => content
    :plain_span => span("Plain", content)
    :times_span => span("Times", content)
    :capitals => span("Up", content)
    :link => "<text:a text:visited-style-name='Times'>{content}</text:a>"
    :control => content_control(list_item("x") + content)
  }
}

// A paragraph with a drop-down or a check box, which shows #1, #2, both or nothing.
data Form {
  has_drop_cap: Bool,
  before: Words?,
  outside: Wrapper,
  is_check_box: Bool,
  shown: [Wrapper?; 2],
  choices: [Words; 2],
}

fn Form.xml(self) -> Text {
  first = @choices[0].text
  second = @choices[1].text
  shown = [0, 1].filter_map(at => @shown[at]?.around("#{at + 1}")).join("")
  control = if @is_check_box {
    content_control(
      "{shown}<!--end-->",
      "loext:checked-state='{first}' loext:unchecked-state='{second}'",
    )
  } else {
    content_control("{list_item(first)}{list_item("", value: second)}{shown}<!--end-->")
  }

  drop_cap = if @has_drop_cap { samples.drop_cap("Initial") } else { "" }
  Sample {
    styles: default_style("paragraph", in_font("Arial") + "style:font-name-asian='SimSun'")
      + style("paragraph", "P", inside: drop_cap)
      + style("text", "Plain")
      + style("text", "Times", in_font("Times"))
      + style("text", "Initial", in_font("Times") + "style:font-name-asian='SimSun'")
      + style("text", "Up", "fo:text-transform='uppercase'"),
    body: paragraph("P", (@before?.text else "") + @outside.around(control)),
  }.xml()
}

// The choice is put in place of what was shown, as plain text, which needs no knowledge of controls
// to read.
test "whichever choice is picked in a converted form, its font has the characters" (form: Form) {
  policy = "Arial = Latin, Turkish, Marks, Full\nTimes = Latin, Full\nSimSun = Han, Full"
  ready = samples.converted(form.xml(), policy)
  plain = ready.contents.replace("content-control", "no-control")
  places = ["#1", "#2"].filter(shown => plain.contains(shown))
  for place in if places.is_empty() { ["<!--end-->"].list() } else { places } {
    for choice in form.choices {
      picked = plain.replace(place, choice.text).replace("#1", "").replace("#2", "")
      for run in Template.parse(picked).runs {
        expect run.format.font is some(font)
          and Charset.parse(characters_of(font)).covers(run.needs().chars)
      }
    }
  }
}
