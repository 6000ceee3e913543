"""Works out what a template shows, for archive.py. It follows NOTES.md, and shares no code with refont."""
import collections
import re
import unicodedata
import xml.etree.ElementTree as ET

from generator import NAMESPACES

OFFICE, STYLE, TEXT, TABLE, DRAW, FO, SVG, LOEXT = (
    "{" + NAMESPACES[prefix] + "}" for prefix in ["office", "style", "text", "table", "draw", "fo", "svg", "loext"]
)
FONT_ATTRIBUTES = {"western": [STYLE + "font-name", FO + "font-family"], "asian": [STYLE + "font-name-asian"]}
CHARSET_ATTRIBUTES = {"western": STYLE + "font-charset", "asian": STYLE + "font-charset-asian"}

# A stack is the styles that apply to some text, nearest first. `ways` has the font and the look
# that each of its possible stacks gives a character, and whether it's a sign there. cutter.py adds `dues`.
Glyph = collections.namedtuple("Glyph", "char needs ways run takes_span piece dues", defaults=[{}])
Piece = collections.namedtuple("Piece", "stretch number is_space")


def properties(style):
    found = style.find(STYLE + "text-properties")
    return {} if found is None else found.attrib


def nearest(stack, name):
    return next((properties(style)[name] for style in stack if name in properties(style)), None)


def shown_as(char, transform, variant, starts_word):
    is_capital = transform == "uppercase" or (transform == "capitalize" and starts_word) or variant == "small-caps"
    return char + (char.upper() if is_capital else "") + (char.lower() if transform == "lowercase" else "")


def choices_of(control):
    items = [item.get(LOEXT + "display-text") or item.get(LOEXT + "value") for item in control.findall(LOEXT + "list-item")]
    return [choice for choice in items + [control.get(LOEXT + "checked-state"), control.get(LOEXT + "unchecked-state")] if choice]


class Document:
    def __init__(self, path):
        self.root = ET.parse(path).getroot()
        self.faces = {face.get(STYLE + "name"): face.get(SVG + "font-family") for face in self.root.iter(STYLE + "font-face")}
        self.symbol_faces = {face.get(STYLE + "name") for face in self.root.iter(STYLE + "font-face") if face.get(STYLE + "font-charset") == "x-symbol"}
        self.styles = {(style.get(STYLE + "family"), style.get(STYLE + "name")): style for style in self.root.iter(STYLE + "style")}
        self.default = list(self.root.iter(STYLE + "default-style"))
        self.glyphs, self.used, self.stretch = [], set(), 0
        self.piece, self.word, self.is_in_field = None, None, False
        self.choices = []  # Those of the controls around the text, each with the script before its control.
        self.lists = {style.get(STYLE + "name"): style for style in self.root.iter(TEXT + "list-style")}
        self.is_sheet = self.root.find(f"{OFFICE}body/{OFFICE}spreadsheet") is not None
        self.read_block(self.root, [self.stack("table-cell", "Default" if self.is_sheet else None) + self.default])

    def stack(self, family, name):
        if name is None:
            return []
        style = self.styles[family, name]
        return [style] + self.stack(family, style.get(STYLE + "parent-style-name"))

    def font(self, stack, script):
        for style in stack:
            for attribute in FONT_ATTRIBUTES[script]:
                if value := properties(style).get(attribute):
                    return self.faces.get(value, value).split(",")[0].strip("'")

    def is_symbol_font(self, stack, script):
        naming = next((properties(style) for style in stack if self.font([style], script)), {})
        return naming.get(CHARSET_ATTRIBUTES[script]) == "x-symbol" or naming.get(FONT_ATTRIBUTES[script][0]) in self.symbol_faces

    def start_piece(self, is_space=False):
        self.piece, self.word = Piece(self.stretch, len(self.glyphs), is_space), None

    def find_piece(self, char, script):
        if self.is_in_field or unicodedata.combining(char):
            return
        word = (self.stretch, script) if char.isalnum() else None
        if word is None or word != self.word:
            self.start_piece(char == " ")
        self.word = word

    def add_choices(self, stacks, takes_span):
        before = self.script, self.skips_space
        for choice, self.script in self.choices:
            self.add(choice, stacks, takes_span, is_choice=True)
        self.script, self.skips_space = before

    def add(self, text, stacks, takes_span, is_choice=False):
        self.used.update(*stacks if text else [])
        looks = [
            [item for style in stack for item in properties(style).items() if item[0].startswith(FO) and item[0] != FO + "font-family"]
            for stack in stacks
        ]
        cases = [(nearest(stack, FO + "text-transform"), nearest(stack, FO + "font-variant")) for stack in stacks]
        fonts, in_word = {}, False
        for char in text:
            script = "asian" if char in "中文" else self.script if char in "☐•☎✓ " else "western"
            needs = {each for case in cases for each in shown_as(char, *case, not in_word or script != self.script)}
            if script not in fonts:
                fonts[script] = [(self.font(stack, script), self.is_symbol_font(stack, script)) for stack in stacks]
            ways = [(font, look, "!" <= char <= "ÿ" and is_symbol) for (font, is_symbol), look in zip(fonts[script], looks)]
            is_one_font = len({font for font, _, _ in ways}) == 1
            if not is_choice:
                self.find_piece(char, script)
            self.glyphs.append(Glyph(char, needs, ways, (self.stretch, script), takes_span and is_one_font, self.piece))
            self.script, self.skips_space, in_word = script, False, char.isalpha()
            if not is_choice:
                self.add_choices(stacks, takes_span)

    def add_control(self, char):
        self.start_piece()
        self.glyphs.append(Glyph(char, set(), [], None, False, self.piece))
        self.skips_space = False

    def add_xml_text(self, text, stacks, takes_span):
        text = re.sub(r"\s+", " ", text or "")
        if text := text.lstrip(" ") if self.skips_space else text:
            self.add(text, stacks, takes_span)
            self.skips_space = text.endswith(" ")

    def read_inline(self, element, unvisited, visited, paragraph, takes_span):
        stacks = [spans + stack for spans in [unvisited, visited] for stack in paragraph]
        self.add_xml_text(element.text, stacks, takes_span)
        for child in element:
            if child.tag in [TEXT + "span", TEXT + "a"]:
                own = self.stack("text", child.get(TEXT + "style-name"))
                own_visited = self.stack("text", child.get(TEXT + "visited-style-name")) or own
                self.stretch += 1
                self.read_inline(child, own + unvisited, own_visited + visited, paragraph, not self.is_sheet)
                self.stretch += 1
            elif child.tag == LOEXT + "content-control":
                is_own_run = len(child) > 0
                outer, start = self.choices, len(self.glyphs)
                self.choices = outer + [(choice, self.script) for choice in choices_of(child)]
                self.stretch += is_own_run
                self.start_piece()
                self.is_in_field = not is_own_run
                self.read_inline(child, unvisited, visited, paragraph, takes_span and not is_own_run)
                self.is_in_field = False
                if not any(glyph.ways for glyph in self.glyphs[start:]):
                    self.add_choices(stacks, takes_span and not is_own_run)
                self.stretch += is_own_run
                self.choices = outer
            elif child.tag == DRAW + "frame":
                self.stretch += 1
            elif child.tag == TEXT + "s":
                self.add(" " * int(child.get(TEXT + "c", 1)), stacks, takes_span)
            elif child.tag in [TEXT + "tab", TEXT + "line-break"]:
                self.add_control(child.tag)
            elif child.tag != TEXT + "bookmark":
                self.start_piece()
                self.is_in_field = True
                self.add_xml_text(child.text, stacks, takes_span)
                self.is_in_field = False
            self.add_xml_text(child.tail, stacks, takes_span)

    def start_line(self):
        self.add_control("\n")
        self.script, self.skips_space, self.stretch = "western", True, self.stretch + 1

    def add_label(self, text, stacks):
        self.start_line()
        self.add(text, stacks, takes_span=False)

    def paragraph_stacks(self, element, around):
        return [self.stack("paragraph", element.get(TEXT + "style-name")) + stack for stack in around]

    def read_list(self, element, around, levels):
        level, *deeper = levels
        for paragraph, *nested in element:
            own = [level] + self.stack("text", level.get(TEXT + "style-name"))
            label = level.get(TEXT + "bullet-char") or "0123456789" + level.get(STYLE + "num-suffix")
            self.add_label(label, [own + stack for stack in self.paragraph_stacks(paragraph, around)])
            self.read_block(paragraph, around)
            for inner in nested:
                self.read_list(inner, around, deeper)

    def read_table(self, table):
        default, repeated = TABLE + "default-cell-style-name", TABLE + "number-columns-repeated"
        columns = [each.get(default) for each in table.iter(TABLE + "table-column") for _ in range(int(each.get(repeated)))]
        for row in table.iter(TABLE + "table-row"):
            rest = columns
            for cell in row:
                copies = int(cell.get(repeated))
                under = (rest + [None] * copies)[:copies]
                self.read_cell(cell, [cell.get(TABLE + "style-name") or row.get(default) or name for name in under])
                rest = rest[copies:]

    def read_cell(self, cell, style_names):
        if self.is_sheet:
            stacks = [self.stack("table-cell", name or "Default") + self.default for name in style_names]
        else:
            stacks = [self.default] + [self.stack("table-cell", name) + self.default for name in style_names]
        if len(cell) == 0:
            self.add_label(cell.get(OFFICE + "value", ""), stacks)
        is_computed = TABLE + "formula" in cell.attrib or cell.get(OFFICE + "value-type") == "float"
        for child in cell:
            self.read_block(child, stacks, takes_span=not is_computed)

    def read_block(self, element, around, takes_span=True):
        if element.tag in [TEXT + "p", TEXT + "h"]:
            self.start_line()
            takes_span &= not self.is_sheet or element.tag == TEXT + "p"
            self.read_inline(element, [], [], self.paragraph_stacks(element, around), takes_span)
        elif element.tag == TEXT + "list":
            self.read_list(element, around, self.lists[element.get(TEXT + "style-name")])
        elif element.tag == TABLE + "table":
            self.read_table(element)
        else:
            for child in element:
                self.read_block(child, around)


def apart_from_fonts(document, original, without=()):
    """The XML as a list of tags and characters, without fonts, the styles and spans that are new, or the given elements."""
    font_attributes = sum(FONT_ATTRIBUTES.values(), [*CHARSET_ATTRIBUTES.values()])
    tokens = []

    def walk(element):
        attributes = {name: value for name, value in element.items() if name not in font_attributes}
        name = element.get(STYLE + "name")
        is_left_out = {
            STYLE + "font-face": name not in original.faces,
            STYLE + "style": (element.get(STYLE + "family"), name) not in original.styles,
            STYLE + "text-properties": not attributes,
            TEXT + "span": ("text", element.get(TEXT + "style-name")) not in original.styles,
        }.get(element.tag, False)
        tokens.extend([] if is_left_out else [(element.tag, attributes)])
        tokens.extend(element.text or "")
        for child in element:
            if child not in without:
                walk(child)
            tokens.extend(child.tail or "")
        tokens.extend([] if is_left_out else [None])

    walk(document.root)
    return tokens
