"""Works out which text is due a fallback, for archive.py. It follows NOTES.md, and shares no code with refont."""
import collections
import itertools

from generator import POLICY, SUPPORTED

NO_FONT = "no font"


def due_to(glyphs, font, fallbacks):
    """Returns None if the glyphs, as one piece, are left to the font's proposals."""
    needs = set().union(*(glyph.needs for glyph in glyphs))
    if font not in fallbacks or any(needs <= set(SUPPORTED[proposal]) for proposal in POLICY[font]):
        return None
    return next((fallback for fallback in fallbacks[font] if needs <= set(SUPPORTED[fallback])), NO_FONT)


def can_be_cut(glyph):
    """No Asian font in the archive has fallbacks."""
    return glyph.takes_span and glyph.run[1] == "western"


def cut_stretch(glyphs, fallbacks):
    pieces = [list(piece) for _, piece in itertools.groupby(glyphs, lambda glyph: glyph.piece)]
    font = next((glyph.ways[0][0] for glyph in glyphs if can_be_cut(glyph)), None)
    dues = [due_to(filter(can_be_cut, piece), font, fallbacks) for piece in pieces]

    solid = [at for at, piece in enumerate(pieces) if not piece[0].piece.is_space]
    for left, right in itertools.pairwise(solid):
        if dues[left] == dues[right] and " " in SUPPORTED.get(dues[left], ""):
            dues[left:right] = [dues[left]] * (right - left)

    for part, (due, row) in enumerate(itertools.groupby(zip(dues, pieces), lambda pair: pair[0])):
        for _, piece in row:
            for glyph in piece:
                yield glyph._replace(
                    run=(*glyph.run, part) if glyph.takes_span else glyph.run, dues={font: due} if can_be_cut(glyph) else {}
                )


def cut(glyphs, fallbacks):
    """Returns the glyphs with their runs cut, and with what they're due in each of their fonts."""
    stretches = itertools.groupby(glyphs, lambda glyph: glyph.piece.stretch)
    glyphs = [glyph for _, stretch in stretches for glyph in cut_stretch(list(stretch), fallbacks)]

    spanless = collections.defaultdict(list)
    for glyph in glyphs:
        if not glyph.takes_span:
            spanless[glyph.run].append(glyph)
    for piece in spanless.values():
        dues = {font: due_to(piece, font, fallbacks) for font, _, _ in piece[0].ways}
        for glyph in piece:
            glyph.dues.update(dues)
    return glyphs
