#!/usr/bin/env python3
"""Converts a generated archive with the built program, and judges the files with a resolver of its own.

The archive has thousands of small templates, and one with 20,000 paragraphs and 2,000 styles.
"""
import collections
import os
import pathlib
import random
import subprocess
import xml.etree.ElementTree as ET

NAMESPACES = {
    prefix: f"urn:oasis:names:tc:opendocument:xmlns:{name}:1.0"
    for prefix, name in dict(office="office", style="style", text="text", fo="xsl-fo-compatible", svg="svg-compatible").items()
}
STYLE, TEXT, FO, SVG = ("{" + NAMESPACES[prefix] + "}" for prefix in ["style", "text", "fo", "svg"])

SUPPORTED = {"Latin": "abcäß<", "Greek": "αβ", "Signs": "☐", "Wide": "abcäß<αβ", "Han": "中文☐"}
POLICY = {"Arial": ["Latin", "Greek", "Signs"], "Times": ["Latin", "Wide", "Signs"], "SimSun": ["Han"], "Frutiger": []}
WORDS = ["abc", "abc", "abc", "äß&lt;", "αβ", "☐", "a中文"]
LOOKS = ["", "", 'fo:font-size="120%"', 'fo:font-size="9pt"', 'fo:font-weight="bold"', 'fo:font-style="italic"']


def make_template(rng, paragraph_count, style_count, fonts, words):
    def style(family, number):
        parent = f'style:parent-style-name="S{rng.randrange(min(number, 4))}"' if number else ""
        font = f'style:font-name="{rng.choice(fonts)}1"' if rng.random() < 0.3 else ""
        properties = f"<style:text-properties {font} {rng.choice(LOOKS)}/>"
        return f'<style:style style:family="{family}" style:name="S{number}" {parent}>{properties}</style:style>'

    def styles(numbers):
        return "".join(style(family, number) for family in ["paragraph", "text"] for number in numbers)

    def styled(tag):
        rest = styled("span") + rng.choice(["", *words]) if rng.random() < 0.4 else ""
        return f'<text:{tag} text:style-name="S{rng.randrange(style_count)}">{rng.choice(words)}{rest}</text:{tag}>'

    declared = " ".join(f'xmlns:{prefix}="{uri}"' for prefix, uri in NAMESPACES.items())
    faces = "".join(f'<style:font-face style:name="{font}1" svg:font-family="{font}"/>' for font in [*POLICY, "Carlito"])
    return f"""<office:document {declared}><office:font-face-decls>{faces}</office:font-face-decls>
        <office:styles><style:default-style style:family="paragraph">
          <style:text-properties style:font-name="Arial1" style:font-name-asian="SimSun1"/>
        </style:default-style>{styles(range(4))}</office:styles>
        <office:automatic-styles>{styles(range(4, style_count))}</office:automatic-styles>
        <office:body><office:text>{"".join(styled("p") for _ in range(paragraph_count))}</office:text></office:body>
        </office:document>"""


def characters(path):
    """Yields each character with its font, and with the sizes and emphasis that apply to it."""
    root = ET.parse(path).getroot()
    faces = {face.get(STYLE + "name"): face.get(SVG + "font-family").strip("'") for face in root.iter(STYLE + "font-face")}
    styles = {(style.get(STYLE + "family"), style.get(STYLE + "name")): style for style in root.iter(STYLE + "style")}

    def layers(family, name):
        if name is None:
            return []
        style = styles[family, name]
        return list(style) + layers(family, style.get(STYLE + "parent-style-name"))

    def resolve(text, stack):
        nonlocal is_asian
        look = [item for layer in stack for item in layer.items() if item[0].startswith(FO)]
        for char in text or "":
            is_asian = char in "中文" or (char == "☐" and is_asian)  # A symbol follows the script before it.
            key = STYLE + ("font-name-asian" if is_asian else "font-name")
            yield char, faces[next(layer.get(key) for layer in stack if key in layer.attrib)], look

    def walk(element, family, outer):
        stack = layers(family, element.get(TEXT + "style-name")) + outer
        yield from resolve(element.text, stack)
        for child in element:
            yield from walk(child, "text", stack)
            yield from resolve(child.tail, stack)

    default = list(next(root.iter(STYLE + "default-style")))
    for paragraph in root.iter(TEXT + "p"):
        is_asian = False
        yield from walk(paragraph, "paragraph", default)
        yield "\n", None, []


def write(name, text):
    path = pathlib.Path(name)
    path.parent.mkdir(parents=True, exist_ok=True)
    path.write_text(text, encoding="utf-8")


def main():
    write("policy.txt", "".join(f"{font} = {', '.join(proposals)}\n" for font, proposals in POLICY.items()))
    for font, supported in SUPPORTED.items():
        write(f"lists/{font}.txt", " ".join(f"{ord(char):x}" for char in supported))

    rng = random.Random(1)
    fonts = ["Arial", "Times", "Carlito"]
    sources = {f"{n % 10}/{n}.fodt": make_template(rng, 8, 6, fonts * 3 + ["Frutiger"], WORDS * 9 + ["ж"]) for n in range(2000)}
    sources["large.fodt"] = make_template(rng, 20_000, 1000, fonts, WORDS)
    for name, source in sources.items():
        write(f"in/{name}", source)

    arguments = "convert in --policy policy.txt --characters lists --out new".split()
    run = subprocess.run([os.environ["PROGRAM"], *arguments], capture_output=True, encoding="utf-8")
    assert (run.returncode, run.stderr) == (1, ""), run.stderr

    blocked = collections.Counter()
    for name, source in sources.items():
        assert pathlib.Path("in", name).read_text(encoding="utf-8") == source, name
        before = list(characters(f"in/{name}"))
        blockers = {font for char, font, _ in before if font == "Frutiger" or (font in POLICY and char == "ж")}
        blocked.update(blockers)
        assert os.path.exists(f"new/{name}") == (not blockers), name
        if blockers:
            continue
        for (char, font, look), (new_char, new_font, new_look) in zip(before, characters(f"new/{name}"), strict=True):
            assert (new_char, new_look) == (char, look), name
            if font in POLICY:
                assert new_font in POLICY[font] and char in SUPPORTED[new_font], name
            else:
                assert new_font == font, name

    rows = [line.split() for line in run.stdout.partition("Missing characters\n")[2].splitlines()]
    assert [(row[0], int(row[1])) for row in rows] == blocked.most_common(), rows


if __name__ == "__main__":
    main()
