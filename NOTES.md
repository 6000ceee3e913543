# Notes

## Rules that must always hold
1. A converted template has the same text as before, down to each space, in the same sizes and with the same emphasis. Nothing else in it changes either, apart from fonts, their declarations and the spans that set them. This is checked on every file before it's written.
2. No text is given a font that lacks one of its characters, whether as saved or as shown, whichever choice I pick in a form and whichever style shows it. The known exceptions are among README.md's limits.
3. An unused bullet's own font is never replaced by a proposal or fallback that lacks it.
4. Converting never turns a marked symbol font's sign into a letter.
5. No template that's written has text in a licensed font, declares one or embeds one.
6. A font that isn't licensed stays on its text, and keeps its declarations and its data.
7. A font that's declared but isn't on any text never blocks a template.
8. Text gets no local override where editing a shared style would safely do.
9. A font is used as a fallback only on pieces that no proposal fits, and on the spaces between them.
10. A cut never falls inside a word, or between a character and its accents.
11. My originals are never changed, and no file is overwritten.
12. A warning changes neither the report, the exit code nor what's written.

## Other rules
README.md explains the terms, and gives the main rules and the limits.

### What counts as text
- A run goes on through tabs, line breaks, fields and bookmarks, and through a content control that holds only plain text, as a check box may.
- Only a cut splits a run between two fonts. With no fallbacks, "☐ Ja" therefore blocks its template unless one proposal has both the box and the letters.
- A space or a symbol has the script of the character before it, and is western at the start of a paragraph.
- Spaces are text, so a font that's only on spaces can block. Tabs, line breaks, empty paragraphs and white space that XML collapses aren't.
- Headers, notes, comments, tracked deletions, hidden text, shapes, form controls and embedded objects are text. So are bullets, list and line numbers, note marks, drop caps and tab leaders. A cell's help and error messages, the reason for a tracked change, and the value behind a button or a check box aren't.
- A list's number needs all the digits of its format, and a chart's label or data table needs the digits and all of the chart's data. A field, a note's mark or a computed cell needs only the values that are saved in the file. A page number, a date or a time that has none needs the digits, and a master slide's header, footer or date needs that of every slide.
- A user field needs its variable's text too, and any value of that variable if the field is empty. A sheet's name in a header or footer needs the name of every sheet, and elsewhere that of its own.
- A note's continuation notices are text in each of its paragraphs' styles. A list's number needs what its format, such as "%1%–%2%", shows, and also its prefix and suffix, which older programs show.
- A content control's choices are text: each `loext:list-item`'s `loext:display-text`, or its `loext:value` if that's absent or empty, and the control's `loext:checked-state` and `loext:unchecked-state`. All text inside the control, in a span or not, has to suit every choice. If it shows no text, its choices are text in the style around it. A note, a comment or a frame that's anchored in it isn't its text.
- A content control's choice, a sheet's name and a user variable's text are each read as if they stood where their element starts. So their Asian letters need the Asian font, and their first letters may be a drop cap. The choices and values of other fields and of form controls are read end to end.
- Each choice of a spreadsheet's validation list is text in all of the cell's styles, and can't be given a span. That holds even if the list isn't set to drop down. A list box or a combo box that's fed from cells has their text in its own style.
- Such a list is written out, or is a range of this file's cells, given directly or by the name of a range, an expression or a database range. A range without $ signs moves along with each cell that uses it, from its base cell. If its sheet moves too, both sheets count. A list box is taken to stand in A1.
- Text that can be shown in several styles has to suit them all: a link and a visited link, a conditional style, a conditional format whose range has any copy of the cell, a cell that's repeated across columns, the parts of a slide table's design, a text document's frame or cell with and without its own font, each frame or cell around a nested table, and a shape's own style both over and under its classes.
- Text also has to suit these both ways: a tab's leader with and without its own style, a list's number or bullet with and without its paragraph's `loext:marker-style-name`, and a grid's column with and without its own style. A level and its character style come before that marker style. A leader's style that names no font isn't given one.
- Text that a style shows in capitals, small capitals or lowercase needs its letters in that case too, with İ and ı if it's marked as Turkish or Azeri. With capital initials, a word starts after anything but a letter, and at each span or field. A drop cap needs every case that's used in its paragraph.
- A paragraph that names no style has the default paragraph style. A default style for the family `text` is ignored.
- A style that isn't defined does nothing. A template fails if it uses one that's defined twice or inherits from itself. So does a slide or a drawing with a table inside a cell that can be shown in several styles.

### Choosing fonts
- Text is in a symbol font if the style that names its font, or the declaration that this style names, gives the character set `x-symbol` for that script. A declaration has one character set, which holds for any script.
- Font names match whole, in any case. The replacement for a list such as `Arial, sans-serif` takes the place of the whole list.
- A template's own declaration of a new font is used only if it says nothing more, such as a weight, an encoding or a second family. Otherwise another one is added.
- Fewer local overrides come first, and then the policy's order. So a later proposal that fits all of a style's text beats an earlier one that needs an override.
- A style isn't moved to a font that would put more characters under overrides, even to save some overrides. That keeps a form's body style out of the font of its check boxes. The exception is for text that can't be given a span and would otherwise block: its nearest style that can serve it is moved.
- A style that text uses only through its shared heirs is never given a later proposal than the first. The heirs take what their text needs. It can still inherit one from a style that has text, even a symbol font.
- A style that no text uses gets its font's first proposal, since people will type into a template. It's given that font by name if it would otherwise follow its parent or the default into another one. An unused character style that had no font then gets the first proposal for its parent's text.
- A local override is a new span, or a font that's added to an automatic style, other than a list's. Local formatting that already named a font is edited in place, and isn't counted or removed.
- Generated text, a computed cell, text that's directly in a drop-down control, and already formatted text in a spreadsheet can't be given a span, and none goes around a drop-down control. If proposals fit them, but no choice of the styles' fonts serves them all, their font blocks the template, with no missing characters.

### Unused bullets
- An unused bullet blocks nothing. Its own font is the one that its level or its character style names.
- It gets the first proposal that has it. If none has it, it keeps its font by name, unless its character style gets a fallback that has it, from that font's line.
- If a marked symbol font has no proposal, any unused bullet keeps it by name. Any other font with no proposal is taken out, as from a style. If that leaves the bullet with a licensed font from its character style, it gets that font's first proposal that has it, and otherwise just inherits.
- A font that's kept is named by the level itself, with its mark and without a declaration, so an audit that searches for names will find it. A level keeps a licensed name only for an unused bullet, in the scripts that the bullet counts for. Its other names are on no text, and are treated as a style's are.
- Every bullet counts for the western script, as in LibreOffice. An Asian or complex one counts for its own script too, so an unused 中 may keep a licensed name in both.
- One with no font of its own doesn't follow its character style into a fallback, unless no proposal has it.

### Fallbacks
- A fallback needs a list of characters, and can't be licensed. A bar anywhere but between a line's proposals and its fallbacks is a mistake, and so is a second bar.
- A content control that holds only plain text is one piece, and so is any text that can't be given a span. Every piece takes along the combining marks that follow it.
- A word is an unbroken row of letters, digits and combining marks. Soft hyphens, zero-width joiners and non-joiners that stand between those are part of it, so its font needs them too. At a word's start or end they're pieces of their own. A word goes on through a bookmark and other marks that show nothing, such as an index entry or a soft page break. It ends at an ordinary hyphen, a tab, a line break, a field, even an empty one, and a letter or digit of another script.
- No piece goes on through a change of style, or through a note, a comment or a frame that's anchored in it. If just the ş of Ayşe is bold, just the ş gets a fallback, and the same goes for an accent that's styled apart from its letter.
- A fallback's span never goes inside a field or a control that's a piece. It may go inside a span that a control already has, as a proposal's may, and all of that text still has to suit every choice. A `text:meta-field`, which holds formatted text, is cut like a link.
- A font fits a piece as it fits a run. Each part that's left once the pieces are cut out is a run of its own, in every script, and needs one proposal for all of it. So "5 Ω" still blocks if one proposal has just the 5 and another just the Ω, whatever the fallbacks have.
- Pieces with the same fallback and only spaces between them share a span, if that fallback has the space. Other spaces stay outside. A tab, a line break or a no-break space isn't such a space. New spans never nest.
- A character style or a list's level is given a fallback when all the text that would get its font from there is due that fallback, and that text gets no span. Of several that could be, it's the nearest one that costs no override.
- A style isn't given a proposal just so that another can take a fallback. If a character style has only boxes, and its heir has words that need no font of their own, the boxes get spans, or block if they can't.
- An unused style doesn't follow a character style into a fallback. An unused level's number does follow it, since LibreOffice ignores a font on such a level.
- A run that no proposal fits blocks with the characters that its closest proposal lacks. A piece that no font on its line fits blocks with those that the closest font on the line lacks, the earlier one on a tie. A piece that can get its fallback from neither a span nor a style blocks with those that its closest proposal lacks.
- A converted template's line in the report names the fallbacks that its pieces got, ordered as `fonts` orders names.

### Clearing out licensed fonts
- A declaration stands for the first font of its `svg:font-family`, and for its own name only if it has no such attribute.
- Where a style loses a licensed name, that script's family and character set go with it. The style then follows its parent anywhere, even into a symbol font or a fallback. This isn't a local override. A family beside the name of another font doesn't count as naming one, and stays.
- After `no longer embeds`, each font is named once, as the policy spells it, and they're ordered as `fonts` orders names. Data is an `office:binary-data` that isn't blank, or a `data:` URL. Any other link isn't.

### Files
- Subfolders are searched, and the output has the same layout. A template that needs no change is copied byte for byte.
- A zipped file, such as .odt or .ott, is reported as failed. So is one with a DOCTYPE, or with elements more than 500 deep, which is about as deep as ElementTree safely writes.
- A failure to write stops the command. The files that were already written are whole, and there are no warnings about the policy.
