# refont
Finds the fonts that flat OpenDocument templates (.fodt, .fods, .fodp, .fodg) really use, and replaces the licensed ones. It edits shared styles where that's safe, adds local overrides where it isn't, and ranks the fonts that block the remaining templates. Python's `xml.etree.ElementTree` reads and writes the XML, in a sandbox.

## Running it
Building needs Python 3.11 or later and a C compiler. Keep the folder refont.foreign beside the program.

    $ stet build -o tmp/refont
    $ tmp/refont convert demo/templates --policy demo/policy.txt --characters demo/characters --out tmp/converted
    antrag.fodt: converted with 1 local override
    bescheid.fodt: blocked by Arial (U+260E), Frutiger
    urkunde.fodt: blocked by Frutiger

    1 converted, 0 unchanged, 2 blocked, 0 failed
    Font      Blocks  Alone  Missing characters
    Frutiger       2      1
    Arial          1      0  U+260E
    $ tmp/refont fonts tmp/converted
    antrag.fodt: Liberation Sans, OpenSymbol

*Alone* counts the templates that no other font blocks. The missing characters are those that the closest proposal lacks.

`--out` has to be a new or empty folder. `check` is `convert` without `--out`: it prints the same report and writes nothing. The exit code is 1 if a template was blocked or couldn't be read, and 2 if the run couldn't start or couldn't write.

**The policy** has a line for each licensed font, with its proposed replacements, best first. Other fonts are left alone.

    Arial = Liberation Sans, OpenSymbol
    Frutiger =

**The characters folder** has a file FONT.txt for each replacement, with hexadecimal code points and ranges, such as `20-7e a0-17f U+20AC`. `fc-query -f '%{charset}' FONT.ttf` prints such a list.

## How sure you can be
**Proved,** of the runs of text that were found, and the policy and lists as they were read:
- The font that's planned for a run is a proposed one whose list has all of the run's characters.
- Only a licensed font that's on a run can block a template.
- A conversion's bytes have been read back and have passed the check below, and only such bytes are saved.
- Files are only read or newly created, never changed or removed.

**Checked on every template,** before it's written: each run has the same text, size and emphasis, none is still in a licensed font, each new font has its run's characters, and other fonts are unchanged. The check finds runs in the same way as the conversion, so it can't notice text that both miss.

**Only tested:** finding the runs and their fonts, reading the policy and the lists, the XML, the ranking, and that no safe edit of one shared style would spare an override. The number of overrides isn't always the lowest possible. test/archive.py judges 2,001 generated text documents with a resolver of its own.

**Not tested:** no file from an office program has been converted, and no result has been opened in one. Line and page breaks move if a replacement has other widths.
