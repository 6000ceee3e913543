import ./samples { parse_policy }

fn rule(font: Str) -> Rule {
  policy = parse_policy()
  policy.rule_for(font) else panic("the sample policy has this font")
}

test "only the proposals that have every character fit, in the policy's order" {
  expect rule("Times").fonts_for("Grüße".char_list()) == ["Latin", "Wide"]
  expect rule("Times").fonts_for("5 Ω".char_list()) == ["Wide"]
  expect rule("Arial").fonts_for("5 Ω".char_list()).is_empty()
  expect rule("Frutiger").fonts_for("a".char_list()).is_empty()
}

test "the missing characters are those of the closest proposal" {
  expect rule("Arial").missing_from("αβγ xxxx".char_list()) == ['x']
  expect rule("Frutiger").missing_from("a".char_list()).is_empty()
}

test "a font is known by its whole name, in any case" {
  policy = parse_policy("\u{feff}# Sans\r\n\n  Arial  =Latin\n")
  expect policy.rule_for("ARIAL")?.font == "Arial"
  expect policy.rule_for("Arial Black") is none
}

test "a mistake is reported with its line" {
  expect parse_policy("\nArial") fails BadLine { line_number: 2, mistake: :no_equals_sign }
  expect parse_policy(each("= Latin", "Arial = Latin,")) fails BadLine { mistake: :empty_name, .. }
  expect parse_policy("Arial =\narial = Latin") fails BadLine {
    line_number: 2,
    mistake: :listed_twice,
  }

  expect parse_policy("Arial = times\nTimes =") fails BadLine {
    line_number: 1,
    mistake: :proposes_licensed,
  }
}
