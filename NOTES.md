# Notes

## Open questions
- **May a run be split between two fonts?** The spec speaks of whole runs, so it isn't: no word ends up in two typefaces. "☐ Ja" therefore blocks its template unless one proposal has both the box and the letters.
- **Should a style that no text uses be converted?** It is, to its font's first proposal, since people will type into a template. It's given that font by name if it would otherwise follow its parent or the default into another one. An unused character style that had no font then gets the first proposal for its parent's text. An unused bullet gets the first proposal that has it. With no such proposal it's left as it is, and blocks nothing.
- **Should a blocked template be written with what could be replaced?** It isn't, so that everything in the output folder is finished.
- **Should a licensed font's declaration be removed?** It stays, along with any font data that's embedded in it. If the license forbids passing that on, it has to be stripped.
- **Should a policy line that matches no font be reported?** It isn't. With a typo, quotes as in `"Arial" =`, or two fonts before the `=`, the templates come out as unchanged and the exit code is 0. A warning for each such line would show that. Until then, run `fonts` on the output.
- **Does a font's name count as emphasis?** It doesn't. Text that's bold only by being in "Frutiger 65 Bold", or by that font's declaration, gets just the proposed font. So the policy needs a line with a bold proposal for such a name. The alternative is to block it.
- **What about symbol fonts that keep their signs on letters?** The saved character counts, so Wingdings' check mark, which is saved as ü, becomes a ü in any proposal that has one. Such a font should be listed with no proposal. The alternative is a table that translates the characters.
- **Should a font that's only on spaces block a template?** It does if it has no proposal, since a space has its font's width. The alternative is to give spaces the font beside them.
- **May a style with no text of its own inherit a symbol font?** It may, if its parent's text and its heirs' text both need that font. Naming the first proposal in it would suit typing better, but would edit its heirs as well.
- **Which style has a paragraph that names none?** It has the default paragraph style, as the standard says, and a default style for the family `text` is ignored. LibreOffice may use "Standard" for it. That needs trying with real files.
- **Is there text in other places?** An OLE object, the choices of a LibreOffice content control, and an empty field other than a page number, a date or a time aren't read. If real templates have these, their characters aren't checked.

## Rules that must always hold
1. A converted template has the same text as before, in the same sizes and with the same emphasis. Nothing else in it changes either, apart from fonts and the spans that set them.
2. No text is given a font that lacks one of its characters, whether as saved or as shown.
3. A font that's declared but isn't on any text never blocks a template.
4. No text in a converted template is still in a licensed font, and text in any other font keeps it.
5. Text gets no local override where editing a shared style would safely do.
6. My originals are never changed, and no file is overwritten.

## Other rules
### What counts as text
- A run is the characters of one script (western, Asian or complex) between two changes of style. It goes on through tabs, line breaks, fields and bookmarks.
- A space or a symbol has the script of the character before it, and is western at the start of a paragraph.
- Spaces are text. Tabs, line breaks, empty paragraphs and white space that XML collapses aren't.
- Headers, notes, comments, tracked deletions, hidden text, shapes, form controls and embedded objects are text. So are bullets, list and line numbers, note marks, drop caps and tab leaders. A cell's help and error messages, the reason for a tracked change, and the value behind a button or a check box aren't.
- A list's number needs all the digits of its format, and a chart's label needs the digits and all of the chart's data. A field, a note's mark or a computed cell needs only the values that are saved in the file. A page number, a date or a time that has none needs the digits, and a master slide's header, footer or date needs that of every slide.
- Text that can be shown in several styles has to suit them all: a link and a visited link, a conditional style, a cell that's repeated across columns, the parts of a slide table's design, and a text document's frame or cell with and without its own font.
- Text that a style shows in capitals, small capitals or lowercase needs its letters in that case too, with İ and ı if it's marked as Turkish or Azeri. With capital initials, a word starts after anything but a letter, and at each span or field. A drop cap needs every case that's used in its paragraph.
- A style that isn't defined does nothing. A template fails if it uses one that's defined twice or inherits from itself. So does a slide or a drawing with a table inside a cell that can be shown in several styles.

### Choosing fonts
- Font names match whole, in any case. In a list such as `Arial, sans-serif`, only the first counts, and the replacement takes the place of the whole list.
- A template's own declaration of a new font is used only if it says nothing more, such as a weight, an encoding or a fallback. Otherwise another one is added.
- Fewer local overrides come first, and then the policy's order. So a later proposal that fits all of a style's text beats an earlier one that needs an override.
- A style isn't moved to a font that would put more characters under overrides, even to save some overrides. That keeps a form's body style out of the font of its check boxes. The exception is for text that can't be given a span and would otherwise block: its nearest style that can serve it is moved.
- A style that text uses only through its shared heirs is never given a later proposal than the first. The heirs take what their text needs. It can still inherit one from a style that has text.
- A local override is a new span, or a font that's added to an automatic style, other than a list's. Local formatting that already named a font is edited in place, and isn't counted or removed.
- Generated text, a computed cell and already formatted text in a spreadsheet can't be given a span. If no choice of the styles' fonts serves them all, their font blocks the template, with no missing characters.

### Files
- Subfolders are searched, but not links to folders. The output has the same layout. A template that needs no change is copied byte for byte.
- A zipped file, such as .odt or .ott, is reported as failed. So is one with a DOCTYPE, or with elements more than 500 deep, which is about as deep as ElementTree safely writes. Files of other kinds are ignored.
- A failure to write stops the run. The files that were already written are whole.
