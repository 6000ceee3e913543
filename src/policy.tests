import ./samples { parse_policy }

fn rule(font: Str) -> Rule {
  policy = parse_policy()
  policy.rule_for(font) else panic("the sample policy has this font")
}

fn letters(text: Str) -> Needs { Needs { chars: text.char_list(), is_in_symbol_font: false } }

test "only the proposals that have every character fit, in the policy's order" {
  expect rule("Times").fonts_for(letters("Grüße")) == ["Latin", "Wide"]
  expect rule("Times").fonts_for(letters("5 Ω")) == ["Wide"]
  expect rule("Arial").fonts_for(letters("5 Ω")).is_empty()
  expect rule("Frutiger").fonts_for(letters("a")).is_empty()
}

test "the missing characters are those of the closest proposal" {
  expect rule("Arial").missing_from(letters("αβγ xxxx")) == ['x']
  expect rule("Frutiger").missing_from(letters("a")).is_empty()
}

test "every proposal lacks a sign, and the closest one is found as usual" {
  needs = Needs { chars: "ü α".char_list(), is_in_symbol_font: true }
  expect rule("Times").fonts_for(needs).is_empty()
  expect rule("Times").missing_from(needs) == ['ü']
  expect rule("Frutiger").missing_from(needs).is_empty()
}

test "a font is known by its whole name, in any case" {
  policy = parse_policy("\u{feff}# Sans\r\n\n  Arial  =Latin\n")
  expect policy.rule_for("ARIAL")?.font == "Arial"
  expect policy.rule_for("Arial Black") is none
}

test "a mistake is reported with its line" {
  expect parse_policy("\nArial") fails BadLine { line_number: 2, mistake: :no_equals_sign }
  expect parse_policy(each("= Latin", "Arial = Latin,")) fails BadLine { mistake: :empty_name, .. }
  expect parse_policy("Arial =\narial = Latin") fails BadLine {
    line_number: 2,
    mistake: :listed_twice,
  }

  expect parse_policy("Arial = times\nTimes =") fails BadLine {
    line_number: 1,
    mistake: :proposes_licensed,
  }
}

test "fallbacks come after a bar, best first" {
  policy = parse_policy("# a | b | c\nArial = Latin, Greek|Signs , Marks\nTimes = Latin")
  expect policy.rule_for("Arial") is some(arial)
    and arial.proposals.map(each => each.font) == ["Latin", "Greek"]
    and arial.fallbacks.map(each => each.font) == ["Signs", "Marks"]
  expect policy.rule_for("Times") is some(times) and times.fallbacks.is_empty()
}

test "a mistake in the fallbacks is reported with its line" {
  (line, mistake) = each(
    ("Arial = | Signs", Mistake.misplaced_bar),
    ("Arial = Latin | ", Mistake.misplaced_bar),
    ("Arial = |", Mistake.misplaced_bar),
    ("Arial | Signs = Latin", Mistake.misplaced_bar),
    ("Arial = Latin | Signs | Marks", Mistake.second_bar),
    ("Arial = Latin || Signs", Mistake.second_bar),
    ("Arial = Latin, | Signs", Mistake.empty_name),
    ("Arial = Latin | Signs,", Mistake.empty_name),
    ("Arial = Latin | times", Mistake.proposes_licensed),
  )
  expect parse_policy("Times =\n{line}") fails BadLine { line_number: 2, mistake: found }
    and found == mistake
}
