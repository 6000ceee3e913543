# refont
refont replaces the licensed fonts in a folder of office templates, for an organization that's moving to open fonts. It finds the fonts that each template's text really uses, checks your replacements against lists of the characters that they have, and writes converted copies. A template that can't be converted safely is *blocked* and isn't written. refont ranks the fonts that block the most templates, so that you know what to solve next.

It reads flat OpenDocument files (.fodt, .fods, .fodp and .fodg), with Python's `xml.etree.ElementTree` in a sandbox. Save zipped files, such as .odt, as flat XML first. Your originals are never changed.

## Converting a folder
Building needs Stet, Python 3.11 or later and a C compiler. It also makes a folder, refont.foreign, which has to stay beside the program. Run this from the top of the project:

    $ stet build -o tmp/refont
    $ tmp/refont convert demo/templates --policy demo/policy.txt --characters demo/characters --out tmp/converted
    antrag.fodt: converted with 1 local override; falls back on OpenSymbol
    bescheid.fodt: blocked by Arial (U+260E), Frutiger
    urkunde.fodt: blocked by Frutiger

    1 converted, 0 unchanged, 2 blocked, 0 failed
    Font      Blocks  Alone  Missing characters
    Frutiger       2      1
    Arial          1      0  U+260E
    $ tmp/refont fonts tmp/converted
    antrag.fodt: Liberation Sans, OpenSymbol

In antrag.fodt, the default style changed from Arial to Liberation Sans. That font has no ☐, so the check box got OpenSymbol by a *local override*, which is a font that's set on the text itself and not in a shared style. The other two templates weren't written, since Frutiger has no replacement, and neither of Arial's has ☎ (U+260E).

In the table, *Blocks* counts the templates that a font blocks, and *Alone* counts those that no other font does. The missing characters are those that the closest replacement lacks.

`--out` has to be a new or empty folder. `check` is `convert` without `--out`: it prints the same report and writes nothing. `fonts` lists the fonts that each template's text uses.

The exit code is 1 if a template was blocked, as above, or couldn't be read. It's 2 if the command couldn't start or couldn't write a file. It's never 0 if the report couldn't be printed, and a closed pipe stops the command partway.

## What you supply
The **policy** has a line for each licensed font. The fonts after `=` are its *proposals*, and any after a bar are its *fallbacks*, each best first. Fonts that have no line are left alone.

    Arial = Liberation Sans, Noto Sans | OpenSymbol, DejaVu Sans
    Frutiger =

List a font as a proposal if you'd accept whole paragraphs in it. A proposal has to have every character of a *run*, which is the text in one script (western, Asian or complex) between two changes of style. Any style may get it, so one rare character can move a template's body text to a later proposal.

List a font as a fallback if you want it only where it's needed. It goes only on the *pieces* that no proposal fits. A piece is a word, a field, a plain check box, or any other character with its accents. So in "☐ Ja" just the box gets a fallback, and in a name with one rare letter the whole word does.

The **characters folder** has a file FONT.txt for each proposal and fallback, with hexadecimal code points and ranges, such as `20-7e a0-17f U+20AC`. `fc-query -f '%{charset}' FONT.ttf` prints such a list.

After the report, refont warns on standard error of each line of the policy whose font is on no text. Text in a blocked template counts, and text in one that failed doesn't. One policy serves many folders, so this isn't an error, but look for a slip:

    refont: policy line 2: no template has text in Airal

## What changes in a template
refont edits shared styles where that's safe, and adds local overrides where it isn't. A form's drop-down, check box or list box needs a font that has all of its choices, and so does a cell with a validation list, even an empty one.

A piece gets the first fallback that fits it, in a new *span*, which is OpenDocument's way to format part of a paragraph. Neighbors with the same fallback share a span. A character style or a list's level gets the fallback itself if all of its text needs that one, but no other style or default does. Some text can't be given a span, such as a drop-down or a computed cell. It may still block, and then needs a proposal that fits it.

A template has a *declaration* for each font, which may hold the font's data. Each declaration of a licensed font is removed, also in embedded objects. If a licensed font has no proposal, a style that gives it to no text loses the name, and inherits its font. A template that needs only this is `converted with 0 local overrides`. Where data was removed, and not just a link to it, the report says so:

    brief.fodt: converted with 1 local override; falls back on OpenSymbol; no longer embeds Arial, Frutiger

A symbol font keeps *signs* on the codes of letters, as Wingdings has its check mark on ü. If the file marks a licensed font with the character set `x-symbol`, its characters from U+0021 to U+00FF are signs. No replacement has those, so they block the template.

## Limits
No file from an office program has been converted yet, and no result has been opened in one. So nothing has confirmed, for example, that a paragraph's own style overrides its classes, as refont assumes. Line and page breaks will move if a replacement has other widths.

**Some text can still get a font that lacks a character,** with no warning.
- A choice that starts with a symbol, such as a dash, can be checked against the wrong font if it follows a choice in another script. This happens in drop-down fields, Word's drop-downs, list boxes and a chart's data.
- A list's circled numbers past ten aren't checked. Nor are any others that its format doesn't spell out.
- A drop cap's font can lack a letter in three cases: its heading has a saved number, its letter comes from a drop-down field, or it has a space that's saved as a newline and indentation.

**Some things aren't read.** Their text blocks nothing, so it can lose its font or get one that lacks a character.
- Pictures, formulas, macros and OLE objects aren't looked into, so they can still name or embed a licensed font.
- A chart's number format, the other titles that a chapter field may show, and an index that isn't generated yet aren't read. Most fields count only for the text that's saved in them.
- A paragraph style's conditions aren't followed, and nor are the designs of a text document's tables or of older slides' tables.
- A validation list isn't read if it's in another file, or if a formula computes it, as with INDIRECT or OFFSET.

**Some text can look different afterward.**
- An empty field or cell can follow its style into a fallback or a symbol font, so that people type in that font.
- Bold that's only in a font's declaration is lost. A font that's bold only by its name, such as Frutiger 65 Bold, needs a bold proposal.
- A symbol font that the file doesn't mark isn't recognized, so its signs can turn into letters. List it with no proposal, as in `Wingdings =`.
- On a list's level that no item uses yet, a bullet loses a font that has no proposal, unless that's a marked symbol font. The font that it inherits may lack it.

**A licensed font can leave traces.**
- Its name stays where it isn't the first of a list, as in `Carlito, Arial`. A declaration whose family is empty, or is `ArialMT, Arial`, even keeps its data.
- An unused bullet that no replacement has may go on naming its font, with no declaration or data.

**A template can be blocked needlessly.**
- Text that needs a span blocks if it can be shown in two licensed fonts, as a link can, or in two spellings of one, such as `Arial` and `arial`.
- An invisible character, such as a zero-width space, blocks unless a replacement's list has it.

**The report leaves some things out.** It doesn't mention that a policy is empty. Linked folders are skipped without a word, and so are files with other endings, such as .otm, .odm, .oth or .xml. A copy doesn't keep its original's permissions.

**Some inputs are costly.** A long list of single code points is far slower than the same list as ranges. A template that needs spans for its fallbacks takes about 100 bytes of memory for each character.

## What's proved and what's only tested
`stet prove --thorough` proves the claims, and `stet test --thorough --scripts` runs the tests. The proofs are about the runs, pieces and fonts that refont found, and the policy and lists as it read them. Finding and reading those are only tested.

### Proved
- **A planned font has its text's characters.** The font that's planned for a run is a proposal or a fallback whose list has all of the run's characters. If the run is shown in capitals or lowercase, the list has each letter's usual form in that case too. No template is converted if one of its runs has a sign in a licensed font.
- **Fallbacks go only where they're needed.** One is planned only for a run that no proposal fits, and that was cut out for a span of its own or can't be given one. It's the first fallback that fits. What's picked for cutting out starts and ends with a piece that needs it, and holds only such pieces and spaces.
- **The right fonts are blamed.** A font blocks a template only if it's licensed and is on a run that nothing fits, or that can't be given a span. A blocked template's fonts include every licensed one with a run that nothing fits. Fallbacks count here only for the runs that may have one.
- **A font that's picked for an unused bullet has that bullet.** It's on the line of the policy that was found for the bullet, and one is picked whenever a proposal on that line has the bullet.
- **Just the licensed fonts' declarations are picked for removal,** and no file passes the checks below with one left.
- **The ranking and the warnings are right.** The ranking has one row for each font that blocks a template, with the right counts, in order of Blocks and then of Alone. A line of the policy is picked for a warning exactly when its font isn't among those found on text.
- **Files are only read or newly created.** Only a file that has passed the checks below is saved, and it's handed over for saving with its own template's name.

### Checked on every template
The editing isn't proved, so refont reads each result back before it writes it, and refuses one that fails any of these checks. What they take for the same emphasis and the same XML is only tested.
- **Each run has the same text, size and emphasis.** None is still in a licensed font, each new font has the characters that its run saves and shows, no sign has a new font, and text in other fonts keeps them. A cut inside a word, or before an accent, is refused too. This check finds runs as the conversion does, so it overlooks the same text.
- **The XML is the same, node for node.** Only the fonts that styles name may differ, only licensed fonts' declarations may go, and only declarations and spans that just set a font may be added. This check doesn't depend on finding runs, but both files are read by the same Python code.
- **No licensed font is declared,** even in a template that's unchanged.

### Only tested
- **Reading** is only tested. That covers the policy, the lists, the XML, the matching of font names and the font that a declaration stands for. It also covers finding the runs and pieces, with their scripts, fonts, choices and symbol marks, and special forms such as SS for ß.
- **Choosing and editing** are only tested, since the checks accept any replacement that fits. The tests show that the planned fonts are the ones written, that each piece which needs a fallback is cut out, which styles get a fallback, and what becomes of unused styles and bullets. They also show that a template which isn't blocked passes the checks, and that no style refers to a removed declaration.
- **Keeping overrides few** is only tested. There's none where some choice of proposals for the shared styles serves all the text, and no safe edit of one shared style would spare one. Their number isn't always the lowest possible. Text that can't be given a span blocks only if no choice of proposals for the styles serves it.
- **The output** is only tested. That covers the printed report and warnings, the paths of the copies, and that a full disk leaves only whole files.

test/archive.py judges 2,502 generated text documents and spreadsheets with a resolver of its own, and test/fallbacks.py judges 1,252 more under a policy with fallbacks. Notes, shapes, slides, charts, form controls, validation lists and conditional formats are tested only on small samples.

## Working on it
NOTES.md has the rules that must always hold, and the finer ones that this page leaves out. In src/, start with `convert` in conversion.stet, which takes a template through these steps:
1. runs.stet and its parts find the text and its styles.
2. cuts.stet cuts out the pieces that need a fallback.
3. search.stet chooses the styles' fonts, and plan.stet says what then becomes of each run.
4. assignments.stet adds the fonts of unused styles and bullets, and rewrite.stet edits the XML.
5. conversion.stet and changes.stet check the result.

The tests share the fonts, policies and documents in src/samples.tests.
