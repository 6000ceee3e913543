#!/usr/bin/env python3
"""Converts a generated archive with the built program, and judges the files with a resolver of its own.

The archive has thousands of small templates, and a text document with over 20,000 paragraphs and
3,000 styles. Set SEED to try other ones.
"""
import collections
import os
import pathlib
import random
import re
import subprocess
import sys

sys.dont_write_bytecode = True
from cutter import NO_FONT, cut
from generator import POLICY, SUPPORTED, Generator
from resolver import FONT_ATTRIBUTES, OFFICE, STYLE, SVG, TEXT, Document, apart_from_fonts


def blockers_of(document):
    """Returns the fonts that have to block it, and those that may if the search finds no way out."""
    needs, runs, with_sign = collections.defaultdict(set), set(), set()
    for glyph in document.glyphs:
        needs[glyph.run] |= glyph.needs
        runs.update((glyph.run, font, glyph.takes_span, glyph.dues.get(font)) for font, _, _ in glyph.ways if font in POLICY)
        with_sign.update((glyph.run, font) for font, _, is_sign in glyph.ways if is_sign)

    certain, spanless, needs_search = set(), set(), False
    for run, font, takes_span, due in runs:
        fits = [needs[run] <= set(SUPPORTED[proposal]) for proposal in POLICY[font]]
        if (not any(fits) and due in [None, NO_FONT]) or (run, font) in with_sign:
            certain.add(font)
        elif not takes_span:
            spanless.add(font)
            needs_search |= not fits[0]
    return certain, certain | spanless if needs_search else certain


def judge_text(before, after):
    new_runs = {}
    for old, new in zip(before.glyphs, after.glyphs, strict=True):
        assert new.char == old.char
        assert new_runs.setdefault(old.run, new.run) == new.run, ("a needless cut", old, new)
        for (font, look, is_sign), (new_font, new_look, _) in zip(old.ways, new.ways, strict=True):
            assert new_look == look
            if font in POLICY:
                assert not is_sign, (old, new)
                allowed = [old.dues[font]] if old.dues.get(font) else POLICY[font]
                assert new_font in allowed and new.needs <= set(SUPPORTED[new_font]), (old, new)
            else:
                assert new_font == font, (old, new)


def judge_unused_styles(before, after):
    typed_in = "table-cell" if before.is_sheet else "paragraph"
    for style in set(before.root.find(OFFICE + "styles").iter(STYLE + "style")) - before.used:
        family, name = style.get(STYLE + "family"), style.get(STYLE + "name")
        old, new = (
            each.font(each.stack(family, name) + (each.default if family == typed_in else []), "western")
            for each in [before, after]
        )
        if POLICY.get(old) == []:
            # The name is taken out, so the style inherits whatever its parent has now.
            assert after.font([after.styles[family, name]], "western") is None, (family, name, old, new)
        else:
            wanted = [None, "Latin"] if old is None else POLICY.get(old, [old])[:1]
            assert new in wanted, (family, name, old, new)


def judge_typed_styles(after):
    for style in after.default + [style for (family, _), style in after.styles.items() if family != "text"]:
        assert after.font([style], "western") not in SUPPORTED.keys() - sum(POLICY.values(), []), style.attrib


def licensed_faces(document):
    return [face for face in document.root.iter(STYLE + "font-face") if face.get(SVG + "font-family").strip("'") in POLICY]


def judge_names(after):
    """Only an unused bullet may still name a licensed font, and every name of a declaration has one."""
    for parent in after.root.iter():
        if (properties := parent.find(STYLE + "text-properties")) is not None:
            for script, (name, *_) in FONT_ATTRIBUTES.items():
                assert properties.get(name) in [None, *after.faces], properties.attrib
                may_keep = parent.get(TEXT + "bullet-char") and parent not in after.used and script == "western"
                assert after.font([parent], script) not in POLICY or may_keep, properties.attrib


def count_overrides(before, after):
    spans = [len(list(each.root.iter(TEXT + "span"))) for each in [before, after]]
    automatic = set(before.root.find(OFFICE + "automatic-styles"))
    return spans[1] - spans[0] + sum(
        any(after.font([after.styles[key]], script) and not before.font([style], script) for script in FONT_ATTRIBUTES)
        for key, style in before.styles.items()
        if style in automatic
    )


def judge(name, source, verdict, fallbacks):
    """Returns the fonts that block the template."""
    assert pathlib.Path("in", name).read_text(encoding="utf-8") == source
    before = Document(f"in/{name}")
    if fallbacks:
        before.glyphs = cut(before.glyphs, fallbacks)
    blamed = set(re.findall("|".join([*POLICY, "Carlito"]), verdict)) if verdict.startswith("blocked by") else set()
    certain, possible = blockers_of(before)
    assert certain <= blamed <= possible, (certain, possible)
    assert os.path.exists(f"new/{name}") == (not blamed)
    if not blamed:
        after = Document(f"new/{name}")
        judge_text(before, after)
        assert apart_from_fonts(after, before) == apart_from_fonts(before, before, without=licensed_faces(before))
        assert not licensed_faces(after)
        judge_names(after)
        judge_unused_styles(before, after)
        judge_typed_styles(after)
        used = sorted({due for glyph in before.glyphs for due in glyph.dues.values() if due})
        ending = f"; falls back on {', '.join(used)}" if used else ""
        embedded = sorted({face.get(SVG + "font-family") for face in licensed_faces(before) if len(face)})
        ending += f"; no longer embeds {', '.join(embedded)}" if embedded else ""
        assert re.fullmatch(f"converted with {count_overrides(before, after):,} local overrides?{ending}", verdict)
    return blamed


def write(name, text):
    path = pathlib.Path(name)
    path.parent.mkdir(parents=True, exist_ok=True)
    path.write_text(text, encoding="utf-8")


def policy_line(font, fallbacks):
    after_bar = f" | {', '.join(fallbacks[font])}" if font in fallbacks else ""
    return f"{font} = {', '.join(POLICY[font])}{after_bar}\n"


def main(fallbacks, size):
    write("policy.txt", "".join(policy_line(font, fallbacks) for font in POLICY))
    for font, supported in SUPPORTED.items():
        write(f"lists/{font}.txt", " ".join(f"{ord(char):x}" for char in supported))

    rng = random.Random(int(os.environ.get("SEED", 1)))
    small = Generator(rng, style_count=8, risk=0.02, needs_fallbacks=bool(fallbacks))
    sources = {f"{n % 10}/{n}.fodt": small.text_document(1 + n % 10) for n in range(size)}
    sources |= {f"sheets/{n}.fods": small.spreadsheet(1 + n % 4) for n in range(size // 4)}
    large = Generator(rng, style_count=1000, risk=0, needs_fallbacks=bool(fallbacks))
    sources |= {"large.fodt": large.text_document(size * 10), "large.fods": large.spreadsheet(size)}
    for name, source in sources.items():
        write(f"in/{name}", source)

    arguments = "convert in --policy policy.txt --characters lists --out new".split()
    run = subprocess.run([os.environ["PROGRAM"], *arguments], capture_output=True, encoding="utf-8")
    assert (run.returncode, run.stderr) == (1, ""), run.stderr
    listing, summary = run.stdout.split("\n\n")
    verdicts = dict(line.split(": ", 1) for line in listing.splitlines())
    assert verdicts.keys() == sources.keys()

    blocked = {}
    for name, source in sources.items():
        try:
            if fonts := judge(name, source, verdicts[name], fallbacks):
                blocked[name] = fonts
        except Exception as error:
            raise AssertionError(f"{name}: {verdicts[name]}\n{source[:20_000]}") from error

    assert not blocked.keys() & {"large.fodt", "large.fods"}
    assert len(blocked) < len(sources) / 2, "too few were converted to judge"
    totals, _, *rows = summary.splitlines()
    assert totals == f"{len(sources) - len(blocked)} converted, 0 unchanged, {len(blocked)} blocked, 0 failed"
    blocks = collections.Counter(font for fonts in blocked.values() for font in fonts)
    ranking = [(font, count, list(blocked.values()).count({font})) for font, count in sorted(blocks.items())]
    ranking.sort(key=lambda row: (-row[1], -row[2]))
    assert [row.split()[:3] for row in rows] == [[str(cell) for cell in row] for row in ranking], rows
    print(summary)


if __name__ == "__main__":
    main(fallbacks={}, size=2000)
