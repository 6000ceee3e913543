"""Makes random templates for archive.py."""

NAMESPACES = {
    prefix: f"urn:oasis:names:tc:opendocument:xmlns:{name}:1.0"
    for prefix, name in dict(
        office="office", style="style", text="text", table="table", draw="drawing", fo="xsl-fo-compatible", svg="svg-compatible"
    ).items()
} | {"loext": "urn:org:documentfoundation:names:experimental:office:xmlns:loext:1.0"}

LATIN = "abcäßş< ABCÄS0123456789.-"
SUPPORTED = {"Latin": LATIN, "Greek": "αβ ΑΒ", "Signs": "☐•", "Wide": LATIN + "ŞαβΑΒ", "Han": "中文☐☎✓ "}
SUPPORTED |= {"Ticks": "✓ ", "Marks": "☎✓", "Accents": SUPPORTED["Wide"] + "жЖ\u0301"}
POLICY = {"Arial": ["Latin", "Greek", "Signs"], "Times": ["Latin", "Wide", "Signs"], "SimSun": ["Han"], "Frutiger": []}
POLICY["Wingdings"] = ["Latin", "Wide", "Signs"]
FALLBACKS = {"Arial": ["Ticks", "Marks", "Wide", "Accents"], "Times": ["Marks", "Accents"], "Wingdings": ["Accents"]}

WORDS = ["abc", "abc", "ABC", "äß&lt;", "αβ", "☐", "a中文"]
LATIN_WORDS = WORDS[:4]
RISKY_WORDS = ["ж", "aş", "şa", "aβ", "☐ "]
FALLBACK_WORDS = ["✓", "✓", "☎", "aж", "ca\u0301"]
LOOKS = ["", "", 'fo:font-size="120%"', 'fo:font-size="9pt"', 'fo:font-weight="bold"', 'fo:font-style="italic"']
CASES = [f'fo:text-transform="{case}"' for case in ["uppercase", "lowercase", "capitalize", "none"]] + [
    f'fo:font-variant="{variant}"' for variant in ["small-caps", "normal"]
]
BREAKS = ["<text:tab/>", "<text:line-break/>", '<text:bookmark text:name="b"/>']
SPACES = [" ", " \n  ", "<text:s/>", '<text:s text:c="3"/>']
PICTURE = """<draw:frame svg:width="2cm"><draw:image><office:binary-data>QUJD
    REVG</office:binary-data></draw:image></draw:frame>"""
EMBEDDED = """
    <style:font-face style:name="{0}2" svg:font-family="{0}"><svg:font-face-src><svg:font-face-uri>
    <office:binary-data>AAEAAAAK</office:binary-data></svg:font-face-uri></svg:font-face-src></style:font-face>"""

# Each family's first styles are shared, and the rest are automatic. No text is in the very first two.
UNUSED, SHARED = 2, 6


class Generator:
    """`risk` is how often it makes a choice that may block the template."""

    def __init__(self, rng, style_count, risk, needs_fallbacks):
        self.rng, self.style_count, self.risk, self.needs_fallbacks = rng, style_count, risk, needs_fallbacks

    def sometimes(self, chance):
        return self.rng.random() < chance

    def font(self):
        if self.sometimes(self.risk * 2):
            marked = 'style:font-charset="x-symbol"'
            return self.rng.choice(['style:font-name="Marked"', f'style:font-name="Wingdings1" {marked}', 'fo:font-family="Wingdings"'])
        font = "Frutiger" if self.sometimes(self.risk) else self.rng.choice(["Arial", "Times", "Carlito"])
        return self.rng.choice([f'style:font-name="{font}1"', f"fo:font-family=\"'{font}', serif\""])

    def style(self, family, number):
        parents = range(UNUSED, min(number, SHARED)) if number >= UNUSED else [*range(number), *range(UNUSED, SHARED)]
        parent = f'style:parent-style-name="S{self.rng.choice(parents)}"' if parents else ""
        font = self.font() if self.sometimes(0.3) else ""
        case = self.rng.choice(CASES) if self.sometimes(0.2) else ""
        properties = f"{font} {case} {self.rng.choice(LOOKS)}".strip()
        inside = f'<style:paragraph-properties fo:margin="{number}mm"/>' if family == "paragraph" else ""
        inside += f"<style:text-properties {properties}/>" if properties else ""
        return f'<style:style style:family="{family}" style:name="S{number}" {parent}>{inside}</style:style>'

    def styles(self, numbers):
        return "".join(self.style(family, number) for family in ["paragraph", "text", "table-cell"] for number in numbers)

    def named(self, attribute):
        return f'{attribute}="S{self.rng.randrange(UNUSED, self.style_count)}"'

    def stretch(self, words):
        """Text in one style. It repeats one word, since a run that mixes alphabets usually blocks."""
        word = self.rng.choice(words)
        gaps = BREAKS if word == "☐" else BREAKS + SPACES
        if self.needs_fallbacks and self.sometimes(0.3 if words is WORDS else self.risk):
            return self.mixture(word, gaps)
        text = self.rng.choice(gaps) + word if self.sometimes(0.2) else word
        while self.sometimes(0.3):
            more = self.rng.choice(RISKY_WORDS) if self.sometimes(self.risk * 2) else word
            field = f'<text:user-field-get text:name="f">{more}</text:user-field-get>'
            text += self.rng.choice(gaps) + self.rng.choice([more, more, field, ""])
        return self.rng.choice(RISKY_WORDS) if self.sometimes(self.risk) else text

    def mixture(self, word, gaps):
        """A word among some that need fallbacks, with or without gaps."""
        rare = self.rng.sample(FALLBACK_WORDS, 2)
        field = f'<text:user-field-get text:name="f">{rare[0]}</text:user-field-get>'
        box = '<loext:content-control loext:checked-state="☎">✓</loext:content-control>'
        text = rare[0]
        while self.sometimes(0.7):
            text += self.rng.choice(["", "", *gaps]) + self.rng.choice([word, word, *rare, *rare, field, box, ""])
        return text

    def control(self, words, may_link):
        """A drop-down or a check box. Its own text can't get a span, and all of it has to suit the choices."""
        word = self.rng.choice(words if self.sometimes(self.risk * 20) else LATIN_WORDS)
        first, second = word, self.rng.choice(RISKY_WORDS + WORDS) if self.sometimes(self.risk * 10) else word
        shown = self.rng.choice(["", word, self.inline([word], may_link)])
        if self.sometimes(0.5):
            states = f'loext:checked-state="{first}" loext:unchecked-state="{second}"'
            # With no span around it, it would be in one run with the text beside it.
            return f"<text:span><loext:content-control {states}>{shown}</loext:content-control></text:span>"
        items = f'<loext:list-item loext:display-text="{first}" loext:value="ж"/><loext:list-item loext:value="{second}"/>'
        return f"<loext:content-control>{items}{shown}</loext:content-control>"

    def inline(self, words, may_link=True):
        text = self.stretch(words)
        if self.sometimes(0.4):
            text += f"<text:span {self.named('text:style-name')}>{self.inline(words, may_link)}</text:span>"
        elif may_link and self.sometimes(0.1):
            visited = self.named("text:visited-style-name") if self.sometimes(self.risk * 20) else ""
            text += f"<text:a {self.named('text:style-name')} {visited}>{self.inline(words, False)}</text:a>"
        elif self.sometimes(0.05):
            text += PICTURE
        elif self.sometimes(0.05):
            text += self.control(words, may_link)
        else:
            return text
        return text + self.rng.choice(["", self.stretch(words)])

    def paragraph(self, words=WORDS):
        tag = self.rng.choice(["text:p", "text:p", "text:h"])
        content = self.inline(words) if self.sometimes(0.95) else ""
        return f"<{tag} {self.named('text:style-name')}>{content}</{tag}>"

    def list_style(self, name):
        own = f"<style:text-properties {self.font()}/>" if self.sometimes(0.7) else ""
        bullet = self.rng.choice("•-") if self.risk else "-"
        character = self.named("text:style-name") if self.sometimes(0.3) else ""
        return f"""<text:list-style style:name="{name}">
            <text:list-level-style-bullet text:level="1" text:bullet-char="{bullet}">{own}</text:list-level-style-bullet>
            <text:list-level-style-number text:level="2" style:num-format="1" style:num-suffix="." {character}/>
            </text:list-style>"""

    def list(self, is_nested=False):
        inner = self.list(True) if not is_nested and self.sometimes(0.5) else ""
        name = "" if is_nested else f'text:style-name="L{self.rng.randrange(2)}"'
        return f"<text:list {name}><text:list-item>{self.paragraph()}{inner}</text:list-item></text:list>"

    def words_without_span(self):
        """Text that can't get a span may block unless the first proposal fits it."""
        return WORDS if self.sometimes(self.risk * 10) else LATIN_WORDS

    def table(self, row_count, make_cell):
        def maybe(attribute):
            return self.named(attribute) if self.sometimes(0.4) else ""

        def repeated():
            return f'table:number-columns-repeated="{self.rng.choice([1, 1, 2])}"'

        default = "table:default-cell-style-name"
        content = "".join(f"<table:table-column {maybe(default)} {repeated()}/>" for _ in range(2))
        for _ in range(row_count):
            cells = "".join(make_cell(f"{maybe('table:style-name')} {repeated()}") for _ in range(2))
            content += f"<table:table-row {maybe(default)}>{cells}</table:table-row>"
        return f"<table:table>{content}</table:table>"

    def text_cell(self, attributes):
        return f"<table:table-cell {attributes}>{self.paragraph(self.words_without_span())}</table:table-cell>"

    def sheet_cell(self, attributes):
        may_differ_by_column = 'repeated="2"' in attributes and "style-name" not in attributes
        typed = self.words_without_span() if may_differ_by_column else WORDS
        value, content = self.rng.choice([
            ('office:value-type="string"', f"<text:p>{self.stretch(typed)}</text:p>"),
            ("", f"<text:p>{self.inline(self.words_without_span())}</text:p>"),
            ('table:formula="of:=[.A1]"', f"<text:p>{self.stretch(self.words_without_span())}</text:p>"),
            ('office:value-type="float" office:value="1.5"', self.rng.choice(["", "<text:p>1.50</text:p>"])),
            ("", ""),
        ])
        return f"<table:table-cell {attributes} {value}>{content}</table:table-cell>"

    def block(self):
        if self.sometimes(0.1):
            return self.table(1, self.text_cell)
        return self.list() if self.sometimes(0.15) else self.paragraph()

    def document(self, kind, shared, body):
        declared = " ".join(f'xmlns:{prefix}="{uri}"' for prefix, uri in NAMESPACES.items())
        faces = "".join(f'<style:font-face style:name="{font}1" svg:font-family="{font}"/>' for font in [*POLICY, "Carlito"])
        faces += "".join(EMBEDDED.format(font) for font in ["Times", "Caladea", "Arial"] if self.sometimes(0.2))
        faces += '<style:font-face style:name="Marked" svg:font-family="Wingdings" style:font-charset="x-symbol"/>'
        return f"""<office:document {declared}><office:font-face-decls>{faces}</office:font-face-decls>
            <office:styles><style:default-style style:family="paragraph">
              <style:text-properties style:font-name="Arial1" style:font-name-asian="SimSun1"/>
            </style:default-style>{self.styles(range(SHARED))}{shared}</office:styles>
            <office:automatic-styles>{self.styles(range(SHARED, self.style_count))}</office:automatic-styles>
            <office:master-styles><style:master-page style:name="Page">
              <style:header>{self.paragraph(WORDS if kind == "text" else self.words_without_span())}</style:header>
            </style:master-page></office:master-styles>
            <office:body><office:{kind}>{body}</office:{kind}></office:body>
            </office:document>"""

    def text_document(self, block_count):
        lists = self.list_style("L0") + self.list_style("L1")
        return self.document("text", lists, "\n".join(self.block() for _ in range(block_count)))

    def spreadsheet(self, row_count):
        font = self.font() if self.sometimes(0.5) else ""
        default = f'<style:style style:family="table-cell" style:name="Default"><style:text-properties {font}/></style:style>'
        return self.document("spreadsheet", default, self.table(row_count, self.sheet_cell))
