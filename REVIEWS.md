# Reviews
Bugs 1, 3, 4, 6, 7 and 10 have since been fixed, as have the cut at a soft hyphen and the unused bullet that lost a marked Wingdings. Bugs 2, 5, 8, 9 and 11 are open.

## 2027-01-08, at 4230594
Five bugs were found, each on the built program. No office program was at hand, so what a file shows is judged by OpenDocument's meaning and by NOTES.md, whose rules are cited by number.

**Tried, with no fault found:**
- Clearing out fonts: declarations with misleading names, an object inside a document, and a file that needs only clearing.
- 12,000 random documents, sheets and slides with cuts, links, notes, frames, controls, drop caps and mixed scripts. None failed. The 8,642 that converted had no licensed declaration or reference to one, kept another font's data, and were `unchanged` on a second run.
- UTF-16 and 8-bit encodings, empty and cut-off files, `xmlns=""`, odd file names, links, and `--out` reused or inside the input.
- A sheet of 200,000 cells (20 s), a 300 MB font (15 s), 20,000 styles (4 s), 60,000 cuts in a paragraph (4 s) and 1,000 embedded objects (1 s).

### Bugs, worst first
The inputs use this policy and these lists. So Noto has ş, ś, –, → and ▪, and Lib has none of them.

    Arial = Lib, Noto | Sym
    Frutiger =
    Wingdings =

    Lib.txt   20-7e a0-ff 2022
    Noto.txt  20-7e a0-17f 2013 2022 25aa 2192
    Sym.txt   20 2022 2610-2612 f0a7

In bugs 1 to 4 the program says `converted with 0 local overrides`, writes the file and exits with 0.

**1. A style that's on text is taken for unused, so its font is removed, or replaced by one that lacks a character.** In a spreadsheet, cell A1 of sheet T says "Ayşe" in the style Default, which is Carlito. The cell style Warn, an heir of Default, names Frutiger. There's no `style:map`, and the table ends with:

    <calcext:conditional-formats>
      <calcext:conditional-format calcext:target-range-address="T.A1:T.A1">
        <calcext:condition calcext:apply-style-name="Warn"
          calcext:value="contains-text(&quot;Ay&quot;)" calcext:base-cell-address="T.A1"/>
      </calcext:conditional-format>
    </calcext:conditional-formats>

- Right: `blocked by Frutiger`, and if Warn names Arial instead, it gets Noto. Text has to suit its conditional styles, and these are the answers when the condition is a `style:map`.
- Did: took Frutiger out of Warn, so the text moves to a font that nobody proposed. With Arial, Warn got Lib, which lacks ş, against rule 2.

Frutiger is taken out in the same way, where it should block, from a style that reaches its text by:
- a tab stop's `style:leader-text-style`, with `style:leader-text="→"` and a tab in the paragraph. With Arial, that style gets Lib.
- a shape's classes, as in `<draw:rect draw:class-names="G"><text:p>x</text:p></draw:rect>` in a drawing.
- a column of a `form:grid`, as in `<form:column form:label="Name" form:text-style-name="P1">`.

**2. A drop-down gets a font that lacks one of its choices, depending on their order.** The default paragraph style has `style:font-name="Arial"` and `style:font-name-complex="Amiri"`. The only paragraph is:

    <text:p><text:drop-down><text:label text:value="Deutsch"/><text:label text:value="عربي"/><text:label text:value="–"/>–</text:drop-down></text:p>

- Right: Noto, by rules 2 and 8. The dash starts its paragraph, so it's western. Noto is the answer if the last two choices are swapped, or if the same choices are in a content control.
- Did: gave it Lib, which lacks even the choice that's shown.

The same happens to those choices in a `form:listbox` and in a Word drop-down (`Dropdown_ListEntry`). Likewise a chart's legend in Arial, with no Asian font named, gets Lib for the data "A", "中", "A → B", and Noto for just the last two.

**3. An unused bullet that has its font from a character style gets one that lacks it.** The default paragraph style and the character style B name Arial. The document has a list with one item, at level 1, in this style:

    <text:list-style style:name="L">
      <text:list-level-style-bullet text:level="1" text:style-name="B" text:bullet-char="•"/>
      <text:list-level-style-bullet text:level="2" text:style-name="B" text:bullet-char="▪"/>
    </text:list-style>

- Right: level 2 is in Noto, since "an unused bullet gets the first proposal that has it". That's the answer if a level names Arial itself.
- Did: gave B the font Lib and level 2 none, so whoever indents an item gets a bullet that its font lacks.

It also happens if the list isn't used at all. A bullet ►, which no proposal has, goes to Lib too, though NOTES.md says that it keeps its font.

**4. Generated text that's saved in the file gets a font that lacks its characters.** Each of these is in Arial:
- A spreadsheet's header has `<text:sheet-name>???</text:sheet-name>`, and the sheet is named "Chóśebuz".
- A paragraph has an empty `<text:user-field-get text:name="N"/>`, and N's `text:user-field-decl` has `office:string-value="Ayşe"`.
- A document has a footnote, and its `text:notes-configuration` has the `text:note-continuation-notice-forward` "weiter →".
- A list has an item at level 2, which has `text:display-levels="2"` and `loext:num-list-format="%1%–%2%"`.

The right font is Noto, by rule 2, "as saved or as shown". README.md excuses only fields whose text isn't in the file. Each got Lib. The user field in Frutiger lost its font and didn't block.

**5. A long list of single code points turns seconds into minutes.** There are 300 templates, each with 5,000 random Chinese characters and with Arial as its Asian font. Lib.txt has the characters `20-7e a0-17f 3400-9fff`, written one code point to a line, as README.md allows.
- Right: about the 2 s that it takes with the same list written as three ranges.
- Did: took 131 s. With German text and check boxes it was 15 s against 6 s.

### For the owner to decide
These follow README.md or NOTES.md, or neither settles them. Each was tried, and each could hurt.
- **A licensed font can still be embedded in a finished template.** One file had a zipped document as an OLE object, which used, declared and embedded Arial. Another had an SVG picture with Arial text and an `@font-face` with data. Both were `unchanged`, with exit code 0. Should the report name the objects that weren't read?
- **A declaration named Arial keeps its data** if its `svg:font-family` is empty. So does one whose family is `ArialMT, Arial`. Both files were `unchanged`, as was one in `Carlito, Arial`.
- **Under `Wingdings =`, an unused bullet loses its sign.** U+F0A7 in a marked Wingdings, as lists from Word have it, and ü in an unmarked one, both lose their font and inherit the paragraph's. README.md recommends that very line. A marked ü keeps the name Wingdings instead, which an audit will find.
- **An unmarked symbol font that has a proposal turns into letters.** Under `Wingdings = Lib`, a check mark became ü.
- **An empty field in Frutiger,** such as `text:sender-company`, now loses its font, and whatever fills it later gets an unchecked one.
- **A style that loses its name can end up in a symbol font.** Under `Arial = Lib, Sym`, an unused Frutiger style followed its parent, which had only a ☐, into Sym.
- **Bold that's only in a font's name or declaration is lost.** That happened with `Frutiger 65 Bold = Lib`, and with a declaration of Arial that had `svg:font-weight="bold"` and `style:font-adornments="Bold"`. No line of the policy can single out the second.
- **A chart's number format isn't read.** An axis in euros got Lib, which lacks €.
- **A linked subfolder is skipped with no word in the report,** while a link to a file outside the folder fails with "access is denied".

## 2027-01-08, a second review, at 5d0a026
The code is the same as above, so bugs 1 to 5 stand. Six more were found, each on the built program, and they're numbered from 6. They use the policy and lists above, unless others are given. Again no office program was at hand.

**Tried, with no fault found:**
- 5,000 random documents with two licensed fonts, links, bullets and capitals. Each had the same report with its paragraphs or its styles reversed, with other namespace prefixes, and as an object in another document. Doubling the text never changed whether one converted. Adding fallbacks never changed the report of one that converted without them.
- A folder of 20,000 templates (25 s, 14 MB), two runs into one `--out`, and files removed or cut short during a run. An interrupted or killed run left only whole templates, and after `kill -9` one hidden temporary file.
- A named pipe among the templates, names in Latin-1 or of 255 bytes, ten odd XML encodings, and a policy from a pipe, with CRLF or in UTF-16.
- Objects nested five deep, spans nested to the limit, and a proposal with `&`, `<` and `'` in its name.
- 20 drop-downs of 11,000 choices (4 s), 20,000 controls (1 s), 3,000 list styles (2 s), and 36,500 cells with 60 conditional styles (10 s, but 1.4 GB).

### Bugs, worst first
In bugs 6 to 10 the program says `converted`, writes the file and exits with 0.

**6. A spreadsheet's drop-down gets a font that lacks its choices.** The cell style Default names Arial, and the spreadsheet is:

    <table:content-validations>
      <table:content-validation table:name="v" table:display-list="unsorted"
        table:condition="of:cell-content-is-in-list(&quot;Cottbus&quot;;&quot;Chóśebuz&quot;)"/>
    </table:content-validations>
    <table:table table:name="T"><table:table-column/><table:table-row>
      <table:table-cell office:value-type="string" table:content-validation-name="v"><text:p>Cottbus</text:p></table:table-cell>
    </table:table-row></table:table>

- Right: Noto, by rule 8: "Whichever choice I pick in a converted form, its new font has the characters." NOTES.md leaves out only a cell's help and error messages.
- Did: gave Default the font Lib, which lacks ś.

A `form:listbox` in Arial also gets Lib when its `form:source-cell-range` is a cell that says "Chóśebuz" in Carlito. An empty drop-down cell in Frutiger loses its font, and doesn't block.

**7. Text in a table inside a frame doesn't count for the frame's font.** The default paragraph style is Carlito, and the shared graphic style Fr names Frutiger. The only text is "Ayşe", in the one cell of a table that has no styles:

    <text:p><draw:frame draw:style-name="Fr"><draw:text-box><table:table>…</table:table></draw:text-box></draw:frame></text:p>

- Right: `blocked by Frutiger`, and if Fr names Arial instead, it gets Noto. NOTES.md has text suit its "frame or cell with and without its own font", and these are the answers without the table.
- Did: took Frutiger out of Fr. With Arial, Fr got Lib, which lacks ş.

That's the harm of bug 1 by another way. These styles also lose Frutiger, or get Lib for Arial:
- The style of a text document's cell, when "Ayşe" is in a table inside that cell.
- The style of a chart's `chart:data-table` or `loext:data-table`, or of a series with `chart:data-label-series="true"`, when the chart's data has "Ayşe".
- The character style in a list paragraph's `loext:marker-style-name`, which formats its number, when the level has `style:num-suffix=" –"`.

**8. A list's number or a drop cap gets a font that lacks it.** Here Lib.txt is `20-7e 2460-2469`, which has ① to ⑩, and Noto.txt is `20-7e 2460-2473`. A list in Arial has `style:num-format="①, ②, ③, ..."` and eleven items, the last with `<text:number>⑪</text:number>`.
- Right: Noto, by rule 2, and since "a list's number needs all the digits of its format".
- Did: gave it Lib, which lacks ⑪.

With the usual lists, a drop cap's character style in Arial gets Lib, which lacks Ş, in each of these:
- One letter of a heading that's `<text:number>1.</text:number>Şen`. It gets Noto without the saved number.
- One letter of a `text:drop-down` that shows "Ali" and offers "Şen". It gets Noto in a content control.
- Three characters of "A Şen", where the space is saved as a newline and indentation. It gets Noto with a plain space.

**9. An automatic style with no text follows its parent into a font with no letters.** The default paragraph style and the shared character style K name Arial. The automatic style T1 inherits from K, and only adds bold.

    <text:p><text:span text:style-name="K">☐</text:span> Name: <text:span text:style-name="T1"><text:text-input/></text:span></text:p>

- Right: T1 is in Lib, since "an unused style or bullet doesn't follow a character style into a fallback". That's the answer if T1 is shared.
- Did: gave K the font Sym and T1 none, so the name is typed in Sym.

Under `Arial = Lib, Sym`, an empty cell's automatic style likewise follows Default into Sym, if Default's only text is ☐. So does an unused shared graphic style follow the graphic default, in a text document or a spreadsheet. In a drawing it gets Lib.

**10. A bullet that's in use, and isn't in Arial, goes on naming Arial.** A list has one item, at this level:

    <text:list-level-style-bullet text:level="1" text:bullet-char="◦">
      <style:text-properties style:font-name="OpenSymbol" style:font-name-complex="Arial"/>
    </text:list-level-style-bullet>

- Right: the complex font is Lib, as for any name that's on no text. README.md and NOTES.md let only an unused bullet keep a licensed name, and this bullet has no need of it.
- Did: wrote `style:font-family-complex="'Arial'"`, which an audit will find.

A ☐ bullet with Arial for all three scripts gets Sym, and keeps Arial as its Asian and complex family.

**11. The case of a font's name decides whether a template is blocked.** A cell says "☐ Ja". Its style inherits Arial from Default, and has a `style:map` to the style W, which names `arial`.
- Right: `converted with 1 local override; falls back on Sym`, as when W names `Arial`, since "font names match whole, in any case".
- Did: `blocked by Arial (U+2610)`. The same happens to a link whose visited style names `ARIAL`.

### For the owner to decide
Each was tried, and none is in the list above.
- **People can end up typing in a fallback.** One automatic style in Arial was on a ☐ and on an empty input field. It got Sym, field and all. That follows NOTES.md, but README.md says that "no style that people type in" gets a fallback.
- **A soft hyphen ends a word, so a cut can fall inside a name.** Under `Arial = Lib | Noto`, "Kara-ka-şoğlu" with soft hyphens got Noto on just "şoğlu". A zero-width non-joiner does the same. That fits the ticket's definition of a word, but a reader would say that rule 11 is broken.
- **Characters that show nothing block a template** unless a list has them: U+200B, U+200E, U+2060, and U+FE0F after ☑.
- **Text that an office program fills in from elsewhere in the file isn't checked.** A header's `text:chapter` was saved as "Cottbus", and got Lib though the next chapter is "Chóśebuz". The title "Wopśimjeśe" of a table of contents that wasn't generated yet got Lib too, and in Frutiger it lost its font.
- **A paragraph style's `style:map` isn't followed** unless the paragraph has `text:cond-style-name`, and a text table's design isn't either. Frutiger was taken out of the styles that they name. So it was for a slide table's design that's named by `text:style-name`, as in older files.
- **Text that can be shown in two licensed fonts gets no span.** A link "☐ Ja" in Arial, and in Frutiger once visited, blocked though both lines were `Lib | Sym`. NOTES.md doesn't list it among the text that can't be given a span.
- **A policy with no rules passes in silence.** With an empty file, a template in Arial was `unchanged`, with no warning and exit code 0. So it was with a policy that starts with a comment and ends its lines with CR alone.
- **Some templates get no line in the report.** Files named .otm, .odm and .oth are ignored, where .ott is reported as failed. So is a flat document named .xml.
- **A licensed name stays in a formula or a macro,** as in MathML's `fontfamily="Frutiger"` and Basic's `CharFontName = "Arial"`. Nothing is reported.
- **A private template's copy isn't private.** An original with mode 600 was written with mode 644.
