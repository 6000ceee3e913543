// Sorts the characters that a text shows by their scripts.
part of runs

// What carries over from one character of a paragraph to the next.
data Flow {
  script: Script = :western,
  skips_space: Bool = true,
  is_in_word: Bool = false,
  shown_count: Int = 0,
  tab_stops: List<Id> = [],
  tabs: Set<Script> = Set(),  // The script that each of the stretch's tabs follows.
}

// `initials` are the letters that may start a word.
data Characters { text: List<Char> = [], initials: List<Char> = [] }

// The characters that a stretch shows.
type Glyphs = Map<Script, Characters>

fn Flow.show(edit self, char: Char, edit glyphs: Glyphs) {
  script = @script.followed_by(char)
  is_letter = unicode.is_letter(char)
  edit characters = glyphs.get_or_insert(script, Characters {})
  characters.text.push(char)
  if is_letter and not (@is_in_word and script == @script) { characters.initials.push(char) }
  @script = script
  @skips_space = false
  @is_in_word = is_letter
  @shown_count += 1
}

// XML's white space shows as one space, or as nothing at the start of a paragraph.
fn Flow.show_text(edit self, text: Str, edit glyphs: Glyphs) {
  @is_in_word = false  // Programs differ on whether a word goes on past a span or a field.
  for char in text.chars {
    if char is not ' ' | '\t' | '\n' | '\r' {
      @show(char, edit glyphs)
    } else if not @skips_space {
      @show(' ', edit glyphs)
      @skips_space = true
    }
  }
}

// Shows a text as if it came right after a character of this script, and changes no other text's.
fn show_from_start(text: Str, before: Script, edit glyphs: Glyphs) {
  var flow = Flow { script: before, skips_space: false }
  flow.show_text(text, edit glyphs)
}

fn add_glyphs(others: Glyphs, edit glyphs: Glyphs) {
  for script, more in others {
    edit characters = glyphs.get_or_insert(script, Characters {})
    characters.text.extend(more.text)
    characters.initials.extend(more.initials)
  }
}

// Many runs may get the same choices, so a long list is cut down to its alphabet.
fn keep_alphabet(edit choices: Glyphs) {
  for _, edit characters in choices {
    characters.text = Set.of(characters.text).keys()
    characters.initials = Set.of(characters.initials).keys()
  }
}
