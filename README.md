# refont
Finds the fonts that flat OpenDocument templates (.fodt, .fods, .fodp, .fodg) really use, and replaces the licensed ones. It edits shared styles where that's safe, adds local overrides where it isn't, and ranks the fonts that block the remaining templates. Python's `xml.etree.ElementTree` reads and writes the XML, in a sandbox.

## Running it
Building needs Python 3.11 or later and a C compiler. Keep the folder refont.foreign beside the program.

    $ stet build -o tmp/refont
    $ tmp/refont convert demo/templates --policy demo/policy.txt --characters demo/characters --out tmp/converted
    antrag.fodt: converted with 1 local override; falls back on OpenSymbol
    bescheid.fodt: blocked by Arial (U+260E), Frutiger
    urkunde.fodt: blocked by Frutiger

    1 converted, 0 unchanged, 2 blocked, 0 failed
    Font      Blocks  Alone  Missing characters
    Frutiger       2      1
    Arial          1      0  U+260E
    $ tmp/refont fonts tmp/converted
    antrag.fodt: Liberation Sans, OpenSymbol

*Alone* counts the templates that no other font blocks. The missing characters are those that the closest proposal lacks, or the closest font on the line for a piece that no fallback fits either.

`--out` has to be a new or empty folder. `check` is `convert` without `--out`: it prints the same report and writes nothing. The exit code is 1 if a template was blocked or couldn't be read, and 2 if the run couldn't start or couldn't write a file. It's never 0 if the report couldn't be printed, and a closed pipe stops the run partway.

**The policy** has a line for each licensed font, with its proposed replacements, best first, and any fallbacks after a bar. Other fonts are left alone.

    Arial = Liberation Sans, Noto Sans | OpenSymbol, DejaVu Sans
    Frutiger =

- **List a font as a proposal** if you'd accept whole paragraphs in it. A proposal has to fit a whole run of text, and any style may get it, so one rare character can move a template's body text to a later proposal.
- **List it as a fallback** if you want it only where it's needed, as for boxes, signs or the letters of some names. It goes only on the pieces that no proposal fits: a word, a field, a plain check box, or another character with its accents. In "☐ Ja" just the box gets it, and in a name with one rare letter the whole word does, across any soft hyphens.

A piece gets the first fallback that fits it, in a new span, which counts as a local override. Neighbors with the same fallback share one. A character style or a list's level gets the fallback itself if all of its text is due it, but no style that people type in does. So text that can't be given a span, such as a drop-down or a computed cell, may still block, and then needs a proposal that fits it.

After the report, `check` and `convert` warn on standard error of each line whose font is on no text in any template. Text in a blocked template counts, and a template that failed doesn't. One policy serves many folders, so this isn't an error, but look for a slip:

    refont: policy line 2: no template has text in Airal

**The characters folder** has a file FONT.txt for each proposal and fallback, with hexadecimal code points and ranges, such as `20-7e a0-17f U+20AC`. `fc-query -f '%{charset}' FONT.ttf` prints such a list.

**No licensed font is left behind.** Each declaration of one is removed, with any font data in it, also in embedded objects. Other fonts keep theirs. If a licensed font has no proposal, a style that gives it to no text loses the name, and inherits its font. A template that needs only this is `converted with 0 local overrides`. Where data was removed, and not just a link to it, the report says so:

    brief.fodt: converted with 1 local override; falls back on OpenSymbol; no longer embeds Arial, Frutiger

**Symbol fonts** keep signs on the codes of letters, as Wingdings has its check mark on ü. If the file marks a licensed font with the character set `x-symbol`, no proposal or fallback has its characters from U+0021 to U+00FF, so they block the template.

**Forms.** The text of a LibreOffice drop-down or check box only gets a font that has all of its choices. So does a spreadsheet's cell with a validation list, even an empty one, and a list box that's fed from cells.

## Limits
- A symbol font that the file doesn't mark isn't recognized, whatever its name. List it with no proposal, as in `Wingdings =`.
- An unused bullet still names its licensed font, with no declaration or data, if that's a marked symbol font with no proposal, or if the font has proposals and none has the bullet, unless its character style gets a fallback that does. Any other unused bullet loses a font that has no proposal, and the font that it inherits may lack it.
- A licensed font's name also stays where it isn't the one that counts, as in `Carlito, Arial`.
- A font that's bold only by its name, such as Frutiger 65 Bold, needs a bold proposal.
- Checking a template that has cuts takes about 100 bytes of memory for each character of its text.
- A validation list is read if it's written out, or is a range of the file's own cells, named or not. Lists that a formula computes, as with INDIRECT or OFFSET, aren't read, and nor are those in other files. Such a cell may get a font that lacks a choice.
- OLE objects aren't read. A field counts only for the text that's saved in it, except for sheet names, user fields, a slide's header and footer, and empty page numbers and counts, dates and times.

## How sure you can be
A *run* is text in one script between two changes of style. The proofs are about the runs, pieces and fonts that refont found, and the policy and lists as it read them. Finding and reading those are only tested. Text that's overlooked blocks nothing, so it can lose its font, or get one that lacks a character, with no warning. Bugs 2 and 8 in REVIEWS.md are known cases.

**Proved:**
- The font that's planned for a run is a proposal or a fallback whose list has all of the run's characters. If the run is shown in capitals or lowercase, the list has each letter's usual form in that case too.
- A fallback is planned only for a run that no proposal fits, and that was cut out or can't be given a span. It's the first fallback that fits.
- What's picked for cutting out starts and ends with a piece that needs it, and holds only such pieces and spaces. Deciding which pieces need it, and making the cuts, are only tested.
- A font blocks a template only if it's licensed and is on a run that nothing fits, or that can't be given a span. A blocked template's fonts include every licensed one with a run that nothing fits. Fallbacks count here only for the runs that may have one.
- A template is never converted if one of its runs has a sign in a licensed font that's marked as a symbol font.
- A font that's picked to replace an unused bullet's own is on the policy's line and has the bullet, and one is picked whenever a proposal on that line has it. Finding the bullet's line, and giving it the new one, are only tested.
- A line of the policy is picked for a warning exactly when its font isn't among those found on text.
- The ranking has one row for each font that blocks a template. Blocks counts the templates that it blocks, and Alone those that no other font does. The rows are in order of Blocks, and then of Alone. Printing the table is only tested.
- The declarations that are picked for removal are just those of licensed fonts, and no file passes the checks below with one left. Reading which font a declaration stands for is only tested.
- Only a file that has been read back and has passed the checks below is saved. It's handed over for saving with its own template's name.
- Files are only read or newly created, never changed or removed.

**Checked on every template,** before it's written:
- Each run has the same text, size and emphasis, and none is still in a licensed font. Each new font has the characters that its run saves and shows, no sign has a new font, and text in other fonts keeps them. This check finds runs in the same way as the conversion, so it overlooks the same text. It sees the emphasis that styles set, and not bold that's only in a font's name or declaration. A template with cuts is compared piece by piece, so a cut inside a word, or before an accent, is refused too.
- The XML is the same node for node, including tabs, line breaks, counts of spaces, attributes and pictures. Only the fonts that styles name may differ, only licensed fonts' declarations may go, and only font declarations and spans that just set a font may be added. So every other font keeps its declarations and its data. A text that spans have cut has to add up to exactly what it was. This check doesn't depend on finding runs, but both files are read by the same Python code.
- The XML has no declaration of a licensed font, and so none of the font data that such a declaration holds. This goes for an unchanged template too. OLE objects and pictures aren't looked into, so one of those can still name or embed a licensed font.

**Only tested:**
- Finding the runs, their scripts, their fonts and their case. That includes the marks of symbol fonts, the choices of content controls and of a spreadsheet's lists, the cells that a conditional format covers, capital initials, drop caps, and special forms such as SS for ß and the Turkish İ.
- That the written file has the very fonts that were planned. The checks accept any proposal or fallback that fits.
- Finding the pieces, that each one which no proposal fits is cut out, and that neighbors share a span.
- Which styles get a fallback, and that no paragraph style, cell style or default does.
- Reading the policy and the lists, matching font names, reading and writing XML, and the two checks' notions of the same look and the same XML.
- That a template which isn't blocked passes the checks, that an unused style gets its first proposal, and which unused bullets keep their font.
- That leftover names are taken out, and that no style still refers to a removed declaration.
- That there's no override where some choice of proposals for the shared styles serves all the text, and that no safe edit of one shared style would spare one. Where overrides are needed, their number isn't always the lowest possible.
- That text which can't be given a span blocks a template only if no choice of proposals for the styles serves it.
- Gathering the fonts for the warnings, their order and wording, and that they change nothing else.
- The printed report, with its counts of overrides, its fallbacks, the fonts that are no longer embedded, its missing characters and its order for ties, the output's paths, and that a full disk leaves only whole files.

test/archive.py judges 2,502 generated text documents and spreadsheets with a resolver of its own, and test/fallbacks.py judges 1,252 more under a policy with fallbacks. They have spaces, tabs, fields, links, headers, lists, tables, pictures, embedded fonts, symbol fonts, content controls and every case. Notes, shapes, slides, charts and other form controls only have tests with small samples, as do the lists of places that can hold text and of ways that a style can reach it. Validation lists, conditional formats, unused bullets and words with soft hyphens are also tried on small generated cases.

**Not tested:** no file from an office program has been converted, and no result has been opened in one. Line and page breaks move if a replacement has other widths.
