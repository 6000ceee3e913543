// Divides a stretch into its pieces, which are the least that a fallback can be given to.
import unicode
import ./script { Script }
import ./tree { Id, Point, Stretch, Tree }

// A separator is a tab or a line break. Fields and content controls are among the others.
pub type Kind = word | spaces | separator | other

pub data Piece { stretch: Stretch, kind: Kind }

// These show nothing, so they're no pieces and a word goes on through them.
const marks = [
  "text:bookmark", "text:reference-mark", "text:toc-mark", "text:alphabetical-index-mark",
  "text:user-index-mark", "text:change", "text:soft-page-break", "text:script",
]

fn is_mark(name: Str) -> Bool {
  name == "office:annotation-end" or marks.has(name.trim_suffix("-start").trim_suffix("-end"))
}

table kind_of_element(name: Str) -> Kind {
  "text:s"                        => :spaces
  "text:tab" or "text:line-break" => :separator
  else                            => :other
}

fn kind_of_char(char: Char) -> Kind {
  if char is ' ' | '\t' | '\n' | '\r' { return :spaces }
  if unicode.is_letter(char) or unicode.is_digit(char) { :word } else { :other }
}

fn is_accent(char: Char) -> Bool {
  unicode.category(char) is :nonspacing_mark | :spacing_mark | :enclosing_mark
}

// A soft hyphen, a zero-width non-joiner or a zero-width joiner.
fn is_joiner(char: Char) -> Bool { char is '\u{ad}' | '\u{200c}' | '\u{200d}' }

type Divider {
  pieces: List<Piece> = [],
  script: Script? = none,  // That of the word that's being read, if it has one.
  joiners: Size = 0,       // How many of the last pieces are joiners that follow this word.
}

// A joiner is a piece of its own, unless it turns out to stand inside a word.
fn Divider.add_joiner(edit self, stretch: Stretch) {
  if @joiners > 0 or @pieces.last()?.kind == :word { @joiners += 1 }
  @pieces.push(Piece { stretch, kind: :other })
}

// Drops those joiners' pieces, so that the word grows over them.
fn Divider.resume_word(edit self) {
  @pieces.truncate(@pieces.size - @joiners)
  @joiners = 0
}

fn Divider.add(edit self, stretch: Stretch, kind: Kind, script: Script? = none) {
  keeps_script = script is none or @script is none or script == @script
  if kind == :word and keeps_script { @resume_word() } else { @joiners = 0 }
  if kind is :word | :spaces and keeps_script and @pieces.last()?.kind == kind {
    @pieces[@pieces.size - 1].stretch.end = stretch.end
    @script = script else @script
  } else {
    @pieces.push(Piece { stretch, kind })
    @script = script
  }
}

// An accent stays with its character, even one of another script.
fn Divider.add_accent(edit self, stretch: Stretch) {
  @resume_word()
  edit last = @pieces.last() else return @add(stretch, :word)
  if last.kind == :separator { return @add(stretch, :word) }
  last.stretch.end = stretch.end
  if last.kind == :spaces { last.kind = :other }
}

// `children` are the nodes that the stretch's points count.
pub fn of(tree: Tree, children: [Id], stretch: Stretch) -> List<Piece> {
  require stretch.start.offset == 0 and stretch.end.offset == 0

  var divider = Divider {}
  for child in stretch.start.child..stretch.end.child {
    id = children[child]
    node = Stretch { ..stretch, start: Point { child }, end: Point { child: child + 1 } }
    if tree.text(id) is some(text) {
      for (offset, char) in unicode.char_indices(text) {
        after = offset + char.utf8_size()
        end = if after < text.size { Point { child, offset: after } } else { node.end }
        place = Stretch { ..stretch, start: Point { child, offset }, end }
        if is_accent(char) {
          divider.add_accent(place)
        } else if is_joiner(char) {
          divider.add_joiner(place)
        } else {
          divider.add(place, kind_of_char(char), Script.of(char))
        }
      }
    } else if tree.is_element(id) and not is_mark(tree.name(id)) {
      divider.add(node, kind_of_element(tree.name(id)))
    }
  }

  take divider.pieces
}
