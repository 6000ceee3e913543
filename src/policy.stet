// Which fonts are licensed, and what may replace each of them.
import unicode
import ./charset { Charset }

pub data Replacement { font: Text, charset: Charset }

// A licensed font, and its replacements, best first. The fallbacks are only for the pieces of text
// that no proposal fits.
pub data Rule {
  line_number: Int,
  font: Text,
  proposals: List<Replacement>,
  fallbacks: List<Replacement>,
}

pub type Policy { rules: Map<Text, Rule> }

pub table Mistake   | message: Str {
  no_equals_sign    | "expected LICENSED FONT = REPLACEMENT, ..."
  empty_name        | "a font has no name"
  misplaced_bar     | "a bar needs proposals before it and fallbacks after it"
  second_bar        | "a line can have only one bar"
  listed_twice      | "this font already has a line"
  proposes_licensed | "a replacement is itself licensed"
}

pub data BadLine { line_number: Int, mistake: Mistake }

data Line { number: Int, font: Text, proposals: List<Text>, fallbacks: List<Text> }

fn parse_names(list: Str) -> List<Text> {
  var names = List<Text>()
  if not list.is_blank() {
    for name in list.split(',') { names.push_unique(unicode.trim(name)) }
  }

  names
}

fn parse_line(number: Int, text: Str) -> Line {
  (before, some(after)) = text.cut('=')
    else fail BadLine { line_number: number, mistake: :no_equals_sign }
  if text.count("|") > 1 { fail BadLine { line_number: number, mistake: :second_bar } }

  font = unicode.trim(before)
  (before_bar, after_bar) = after.cut('|')
  proposals = parse_names(before_bar)
  fallbacks = parse_names(after_bar else "")
  if text.has('|') and (proposals.is_empty() or fallbacks.is_empty()) {
    fail BadLine { line_number: number, mistake: :misplaced_bar }
  }

  if font.is_empty() or proposals.has("") or fallbacks.has("") {
    fail BadLine { line_number: number, mistake: :empty_name }
  }

  Line { number, font, proposals, fallbacks }
}

// Reads lines such as `Arial = Liberation Sans, Noto Sans | OpenSymbol`. A line that starts with #
// is a comment.
pub fn Policy.parse<E>(text: Str, charset_of: fn(Str) -> Charset fails E) -> Policy {
  var lines = Map<Text, Line>()
  for index, content in text.trim_prefix("\u{feff}").lines() {
    if content.is_blank() or content.trim().starts_with("#") { continue }
    line = parse_line(index + 1, content)
    key = unicode.name_key(line.font)
    if lines.has(key) {
      fail BadLine { line_number: line.number, mistake: :listed_twice }
    }

    lines[key] = line
  }

  var rules = Map<Text, Rule>()
  for key, line in lines {
    if (line.proposals + line.fallbacks).any(font => lines.has(unicode.name_key(font))) {
      fail BadLine { line_number: line.number, mistake: :proposes_licensed }
    }

    proposals = line.proposals.map(font => Replacement { font, charset: charset_of(font) })
    fallbacks = line.fallbacks.map(font => Replacement { font, charset: charset_of(font) })
    rules[key] = Rule { line_number: line.number, font: line.font, proposals, fallbacks }
  }

  Policy { rules }
}

// Returns none if the font isn't licensed. Office programs ignore the case of a font's name.
pub fn Policy.rule_for(self, font: Str) -> read Rule? { @rules.get(unicode.name_key(font)) }

// The rules that are for none of these fonts, in the policy's order.
pub fn Policy.rules_for_none_of(self, fonts: Set<Text>) -> List<Rule> {
  // A font that's on text doesn't hide another line's slip, and gets no warning for its own line.
  claim every _, rule in @rules {
    result.has(rule) or any font in fonts { @rule_for(font) == rule }
  }

  claim every rule in result {
    any key, listed in @rules {
      listed == rule and every font in fonts { unicode.name_key(font) != key }
    }
  }

  keys = Set.of(fonts.map(font => unicode.name_key(font)))
  @rules.filter_map((key, rule) => if keys.has(key) { none } else { some(copy rule) })
}

// The characters that some text shows, and so needs from a new font.
pub data Needs { chars: List<Char>, is_in_symbol_font: Bool }

// A symbol font keeps signs of its own on these codes, as Wingdings has a check mark on ü. Another
// font's list means the letters.
fn Needs.is_sign(self, char: Char) -> Bool { @is_in_symbol_font and 0x21 <= Int(char) <= 0xff }

pub fn Needs.has_sign(self) -> Bool { @chars.any(char => @is_sign(char)) }

pub fn Replacement.fits(self, needs: Needs) -> Bool {
  @charset.covers(needs.chars) and not needs.has_sign()
}

pub fn Rule.allows(self, font: Str, needs: Needs) -> Bool {
  claim result == any proposal in @proposals {
    proposal.font == font
      and every char in needs.chars { proposal.charset.has(char) and not needs.is_sign(char) }
  }

  @proposals.any(proposal => proposal.font == font and proposal.fits(needs))
}

// The proposed fonts that have every character of the text, best first.
pub fn Rule.fonts_for(self, needs: Needs) -> List<Text> {
  claim every font in result { @allows(font, needs) }
  claim result.is_empty() == not @proposals.any(proposal => proposal.fits(needs))

  @proposals.filter_map(proposal => if proposal.fits(needs) {
    some(copy proposal.font)
  } else {
    none
  })
}

// What replaces the font where it's on no text, for the text that's typed later.
pub fn Rule.first_proposal(self) -> Text? { @proposals.first()?.font }

pub fn Rule.has_proposal_for(self, needs: Needs) -> Bool {
  @proposals.any(proposal => proposal.fits(needs))
}

pub fn Rule.allows_fallback(self, font: Str, needs: Needs) -> Bool {
  claim result == any fallback in @fallbacks {
    fallback.font == font
      and every char in needs.chars { fallback.charset.has(char) and not needs.is_sign(char) }
  }

  @fallbacks.any(fallback => fallback.font == font and fallback.fits(needs))
}

// The first fallback that fits a piece, unless a proposal does.
pub fn Rule.fallback_for(self, needs: Needs) -> Text? {
  if @has_proposal_for(needs) { return none }
  @fallbacks.first_where(fallback => fallback.fits(needs))?.font
}

// What each of these fonts lacks.
fn gaps_in(fonts: [Replacement], needs: Needs) -> List<List<Char>> {
  distinct = Set.of(needs.chars).keys()
  fonts.map(font => distinct.filter(char => needs.is_sign(char) or not font.charset.has(char)))
}

// The characters that the closest proposal lacks. With no proposals, there are none to report.
pub fn Rule.missing_from(self, needs: Needs) -> List<Char> {
  gaps_in(@proposals, needs).min_by(gap => gap.size) else []
}

// The same for a piece, which a fallback may come closer to.
pub fn Rule.missing_from_piece(self, needs: Needs) -> List<Char> {
  (gaps_in(@proposals, needs) + gaps_in(@fallbacks, needs)).min_by(gap => gap.size) else []
}
