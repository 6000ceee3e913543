// A style can show letters in another case than they're saved in, and the font needs those too.
import unicode

pub data Casing {
  has_capitals: Bool = false,  // Small capitals count, since they're drawn as shrunken capitals.
  has_capital_initials: Bool = false,
  has_lowercase: Bool = false,
  is_turkic: Bool = false,  // In Turkish and Azeri, i pairs with İ, and ı with I.
}

// For text that can be shown in any of these ways.
pub fn Casing.any_of(ways: [Casing]) -> Casing {
  Casing {
    has_capitals: ways.any(way => way.has_capitals),
    has_capital_initials: ways.any(way => way.has_capital_initials),
    has_lowercase: ways.any(way => way.has_lowercase),
    is_turkic: ways.any(way => way.is_turkic),
  }
}

// Some letters have a capital of several characters, as ß has SS.
fn Casing.capitals_of(self, char: Char) -> List<Char> {
  var forms = unicode.upper("{char}").char_list()
  forms.push(unicode.upper_char(char))
  if @is_turkic and char == 'i' { forms.push('İ') }
  forms
}

fn Casing.lowercase_of(self, char: Char) -> List<Char> {
  if @is_turkic and char == 'İ' { return [unicode.lower_char(char)] }
  var forms = unicode.lower("{char}").char_list()
  forms.push(unicode.lower_char(char))
  if @is_turkic and char == 'I' { forms.push('ı') }
  if char == 'Σ' { forms.push('ς') }  // This is its form at the end of a word.
  forms
}

// The characters that may be shown in place of a text's own. `initials` are those that start a
// word.
pub fn Casing.recase(self, text: [Char], initials: [Char]) -> List<Char> {
  claim if @has_capitals {
    every char in text { result.has(unicode.upper_char(char)) }
  }

  claim if @has_lowercase {
    every char in text { result.has(unicode.lower_char(char)) }
  }

  claim if @has_capital_initials {
    every char in initials { result.has(unicode.title_char(char)) }
  }

  claim @has_capitals or @has_lowercase or @has_capital_initials or result.is_empty()

  var shown = List<Char>()
  if @has_capitals {
    for char in text { shown.append(@capitals_of(char)) }
  }

  if @has_lowercase {
    for char in text { shown.append(@lowercase_of(char)) }
  }

  if @has_capital_initials {
    for char in initials {
      shown.append(@capitals_of(char))
      shown.push(unicode.title_char(char))
    }
  }

  shown
}
