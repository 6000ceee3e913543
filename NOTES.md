# Notes

## Open questions
- **May a run be split between two fonts?** The spec speaks of whole runs, so it isn't: no word ends up in two typefaces. "☐ Ja" therefore blocks its template unless one proposal has both the box and the letters.
- **Should a style that no text uses be converted?** It is, to its font's first proposal, since people will type into a template. With no proposal it's left as it is, and blocks nothing.
- **Should a blocked template be written with what could be replaced?** It isn't, so that everything in the output folder is finished.

## Rules that must always hold
1. A converted template has the same text as before, in the same sizes and with the same emphasis.
2. No text is given a font that lacks one of its characters.
3. A font that's declared but isn't on any text never blocks a template.
4. No text in a converted template is still in a licensed font, and text in any other font keeps it.
5. Text gets no local override where editing a shared style would safely do.
6. My originals are never changed, and no file is overwritten.
