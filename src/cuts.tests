import ./charset { Charset }
import ./forms { form, spans_in }
import ./samples { content_control, list_item, paragraph, span, style }

fn cut(content: Str, policy: Str = samples.fallback_policy) -> Text {
  spans_in(form(paragraph("", content)), policy)
}

test "each piece that no proposal fits gets the first fallback that does" {
  expect cut("☐ Ja ☐ Nein") == "[Boxes:☐] Ja [Boxes:☐] Nein"
  expect cut("Frau Ayşe Şahin, ☎ 0431") == "Frau [Turkish:Ayşe Şahin], [Pictos:☎] 0431"
  expect cut("Ay<text:bookmark/>şe und Jose\u{301}") == "[Turkish:Ayşe] und [Turkish:Jose\u{301}]"
  expect cut("Antrag") == "Antrag"
}

test "a name isn't cut at its soft hyphen, though it is at an ordinary one" {
  expect cut("Ayşe\u{ad}gül") == "[Turkish:Ayşe\u{ad}gül]"
  expect cut("Frau Şa\u{ad}hin\u{ad}taş und Herr Mül\u{ad}ler")
    == "Frau [Turkish:Şa\u{ad}hin\u{ad}taş] und Herr Mül\u{ad}ler"
  expect cut("Ayşe-gül") == "[Turkish:Ayşe]-gül"
}

test "neighbors share a span, and so do the spaces between them if the fallback has those" {
  expect cut(" ☐☐ \n ☐<text:s/><text:bookmark/> ☐ Monat") == " [Boxes:☐☐ \n ☐ ☐] Monat"
  expect cut("☎☎ ☎☐") == "[Pictos:☎☎] [Pictos:☎][Boxes:☐]"
  expect cut("☐\u{a0}☐") == "[Boxes:☐]\u{a0}[Boxes:☐]"
  expect cut("☐<text:{each("tab", "line-break", "text-input")}/>☐") == "[Boxes:☐][Boxes:☐]"
}

test "a space that no proposal has is cut out too, unless it's between two that share a span" {
  expect cut("☎ a b ☎", "Arial = Pictos | Boxes, Turkish") == "☎[Boxes: ][Turkish:a b][Boxes: ]☎"
}

test "a span goes around a field or a control, and has all that it can show" {
  expect cut("am <text:date>1. Şubat</text:date>.") == "am [Turkish:1. Şubat]."
  expect cut("Ja" + content_control("☐", samples.check_box)) == "Ja[Pictos:☐]"
  expect cut("an <text:drop-down><text:label text:value='ş'/>a</text:drop-down>")
    == "an [Turkish:a]"
}

test "a drop-down gets no span, but formatted text in it does" {
  expect cut(content_control(list_item("Ayşe") + "Name")) == "blocked by Arial (U+015F)"
  expect cut(content_control(list_item("Ayşe") + span("None", "Ihr Name"))) == "[Turkish:Ihr Name]"
}

test "each part that's left needs one proposal, and gets it as any run does" {
  policy = "Arial = Latin, Pictos | Turkish"
  expect cut("Antrag Ayşe☎☎", policy) == "Antrag [Turkish:Ayşe][Pictos:☎☎]"
  expect cut("Ayşe a☎", "Arial = Latin, Pictos | Full") == "blocked by Arial (U+260E)"
}

test "just the pieces that nothing fits have missing characters" {
  policy = "Arial = Latin | Boxes, Turkish"
  expect cut("☎ ☐ Ja", policy) == "blocked by Arial (U+260E)"
  expect cut("Ja" + content_control("☐", samples.check_box), policy) == "blocked by Arial (U+2612)"
  expect cut("☐\u{301} şж", policy) == "blocked by Arial (U+0301 U+0436)"
}

test "a piece needs its capitals, in a drop cap too" {
  (properties, inside, expected) = each(
    ("", "", "ÿa b aÿ"),
    ("fo:text-transform='uppercase'", "", "[Turkish:ÿa] b [Turkish:aÿ]"),
    ("fo:text-transform='capitalize'", "", "[Turkish:ÿa] b aÿ"),
    ("", samples.drop_cap("Up"), "[Turkish:ÿa] b [Turkish:aÿ]"),
  )
  styles = style("paragraph", "P", properties, inside: inside)
    + style("text", "Up", "fo:text-transform='uppercase'")
  expect spans_in(form(paragraph("P", "ÿa b aÿ"), styles)) == expected
}

test "the spans of two scripts never nest" {
  expect cut("a文b" + span("None", "☎").repeat(3), "Arial = Pictos, Latin\nSimSun = OneHan | Full")
    == "[Latin:a][Full:文][Latin:b]☎☎☎"

  policy = "Arial = Latin | Full\nSimSun = OneHan | Full"
  expect cut("中ş文 ş a", policy) == "中[Full+Full:ş文 ş] a"
  expect cut("<text:date>ş中</text:date>文", policy) == "[Full:ş中][Full:文]"
}

test "a script that can't get a span stays one piece while another is cut" {
  styles = style("text", "Seen", samples.in_font("Carlito"))
  link = "<text:a text:visited-style-name='Seen'>#</text:a>"
  policy = "Arial = Latin | Boxes\nSimSun = OneHan | Full"
  expect spans_in(form(paragraph("", link.replace("#", "a文b")), styles), policy) == "a[Full:文]b"
  expect spans_in(form(paragraph("", link.replace("#", "☐☎文ab")), styles), policy)
    == "blocked by Arial (U+260E U+2610)"
}

table Token  | xml: Str                      | is_lacking: Bool {
  letter     | "a"                           | false
  rare       | "ş"                           | true
  accent     | "&#x301;"                     | true
  comma      | ","                           | false
  box        | "☐"                           | true
  asian      | "中"                          | false
  rare_asian | "文"                          | true
  space      | " "                           | false
  spaces     | "<text:s text:c='2'/>"        | false
  tab        | "<text:tab/>"                 | false
  bookmark   | "<text:bookmark/>"            | false
  field      | "<text:date>a中 </text:date>" | false
  rare_field | "<text:date>ş中</text:date>"  | true
  unshown    | "<text:hidden-text text:string-value='文'/>" | true
}

// Each new file has also passed the check that it has the same pieces and the same XML.
test "text in any mix of scripts is converted, and no span holds only what the proposals have" (
  tokens: List<Token>,
  is_in_control: Bool,
) {
  content = tokens.map(token => token.xml).join("")
  control = content_control(list_item("a中") + span("None", content))
  sample = form(paragraph("", if is_in_control { control } else { content }))
  policy = "Arial = Latin | Boxes, Full\nSimSun = OneHan | Pictos, Full"
  ready = samples.converted(sample.xml(), policy)
  expect ready.overrides <= tokens.count(token => token.is_lacking)

  for run in Template.parse(ready.contents).runs {
    proposal = if run.format.script == :asian { "OneHan" } else { "Latin" }
    fits = Charset.parse(samples.characters_of(proposal)).covers(run.text)
    expect fits == (run.format.font == proposal)
  }
}

// A bookmark may stand before any of these.
table Sign    | text: Str  | is_solid: Bool | is_lacking: Bool {
  letter      | "a"        | true           | false
  digit       | "7"        | true           | false
  rare        | "ş"        | true           | true
  accented    | "e\u{301}" | true           | true
  soft_hyphen | "\u{ad}"   | false          | false
  non_joiner  | "\u{200c}" | false          | true
  joiner      | "\u{200d}" | false          | true
}

// What lies between a row's first and last letter or digit is one word to its reader.
test "a word gets a fallback as a whole, and nothing beside it goes along" (
  rows: [List<(Sign, Bool)>; 2],
) {
  var contents = List<Text>(), wanted = List<Text>()
  for row in rows {
    signs = row.map(((sign, _)) => sign)
    start = signs.find_where(sign => sign.is_solid) else 0
    end = signs.find_last_where(sign => sign.is_solid).map(last => last + 1) else 0
    var shown = ""
    for at, sign in signs {
      together = if start <= at < end { signs[start..end] } else { signs[at..at + 1] }
      shown += if together.any(each => each.is_lacking) { "[Full:{sign.text}]" } else { sign.text }
    }

    wanted.push(shown.replace("][Full:", ""))
    contents.push(
      row.map(((sign, is_marked)) => "<text:bookmark/>".repeat(Int(is_marked)) + sign.text).join("")
    )
  }

  expect cut(contents.join("-"), "Arial = Latin | Full") == wanted.join("-")
}
