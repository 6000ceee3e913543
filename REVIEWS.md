# Reviews

## 2027-01-08, at 4230594
Five bugs were found, each on the built program. No office program was at hand, so what a file shows is judged by OpenDocument's meaning and by NOTES.md, whose rules are cited by number.

**Tried, with no fault found:**
- Clearing out fonts: declarations with misleading names, an object inside a document, and a file that needs only clearing.
- 12,000 random documents, sheets and slides with cuts, links, notes, frames, controls, drop caps and mixed scripts. None failed. The 8,642 that converted had no licensed declaration or reference to one, kept another font's data, and were `unchanged` on a second run.
- UTF-16 and 8-bit encodings, empty and cut-off files, `xmlns=""`, odd file names, links, and `--out` reused or inside the input.
- A sheet of 200,000 cells (20 s), a 300 MB font (15 s), 20,000 styles (4 s), 60,000 cuts in a paragraph (4 s) and 1,000 embedded objects (1 s).

### Bugs, worst first
The inputs use this policy and these lists. So Noto has ş, ś, –, → and ▪, and Lib has none of them.

    Arial = Lib, Noto | Sym
    Frutiger =
    Wingdings =

    Lib.txt   20-7e a0-ff 2022
    Noto.txt  20-7e a0-17f 2013 2022 25aa 2192
    Sym.txt   20 2022 2610-2612 f0a7

In bugs 1 to 4 the program says `converted with 0 local overrides`, writes the file and exits with 0.

**1. A style that's on text is taken for unused, so its font is removed, or replaced by one that lacks a character.** In a spreadsheet, cell A1 of sheet T says "Ayşe" in the style Default, which is Carlito. The cell style Warn, an heir of Default, names Frutiger. There's no `style:map`, and the table ends with:

    <calcext:conditional-formats>
      <calcext:conditional-format calcext:target-range-address="T.A1:T.A1">
        <calcext:condition calcext:apply-style-name="Warn"
          calcext:value="contains-text(&quot;Ay&quot;)" calcext:base-cell-address="T.A1"/>
      </calcext:conditional-format>
    </calcext:conditional-formats>

- Right: `blocked by Frutiger`, and if Warn names Arial instead, it gets Noto. Text has to suit its conditional styles, and these are the answers when the condition is a `style:map`.
- Did: took Frutiger out of Warn, so the text moves to a font that nobody proposed. With Arial, Warn got Lib, which lacks ş, against rule 2.

Frutiger is taken out in the same way, where it should block, from a style that reaches its text by:
- a tab stop's `style:leader-text-style`, with `style:leader-text="→"` and a tab in the paragraph. With Arial, that style gets Lib.
- a shape's classes, as in `<draw:rect draw:class-names="G"><text:p>x</text:p></draw:rect>` in a drawing.
- a column of a `form:grid`, as in `<form:column form:label="Name" form:text-style-name="P1">`.

**2. A drop-down gets a font that lacks one of its choices, depending on their order.** The default paragraph style has `style:font-name="Arial"` and `style:font-name-complex="Amiri"`. The only paragraph is:

    <text:p><text:drop-down><text:label text:value="Deutsch"/><text:label text:value="عربي"/><text:label text:value="–"/>–</text:drop-down></text:p>

- Right: Noto, by rules 2 and 8. The dash starts its paragraph, so it's western. Noto is the answer if the last two choices are swapped, or if the same choices are in a content control.
- Did: gave it Lib, which lacks even the choice that's shown.

The same happens to those choices in a `form:listbox` and in a Word drop-down (`Dropdown_ListEntry`). Likewise a chart's legend in Arial, with no Asian font named, gets Lib for the data "A", "中", "A → B", and Noto for just the last two.

**3. An unused bullet that has its font from a character style gets one that lacks it.** The default paragraph style and the character style B name Arial. The document has a list with one item, at level 1, in this style:

    <text:list-style style:name="L">
      <text:list-level-style-bullet text:level="1" text:style-name="B" text:bullet-char="•"/>
      <text:list-level-style-bullet text:level="2" text:style-name="B" text:bullet-char="▪"/>
    </text:list-style>

- Right: level 2 is in Noto, since "an unused bullet gets the first proposal that has it". That's the answer if a level names Arial itself.
- Did: gave B the font Lib and level 2 none, so whoever indents an item gets a bullet that its font lacks.

It also happens if the list isn't used at all. A bullet ►, which no proposal has, goes to Lib too, though NOTES.md says that it keeps its font.

**4. Generated text that's saved in the file gets a font that lacks its characters.** Each of these is in Arial:
- A spreadsheet's header has `<text:sheet-name>???</text:sheet-name>`, and the sheet is named "Chóśebuz".
- A paragraph has an empty `<text:user-field-get text:name="N"/>`, and N's `text:user-field-decl` has `office:string-value="Ayşe"`.
- A document has a footnote, and its `text:notes-configuration` has the `text:note-continuation-notice-forward` "weiter →".
- A list has an item at level 2, which has `text:display-levels="2"` and `loext:num-list-format="%1%–%2%"`.

The right font is Noto, by rule 2, "as saved or as shown". README.md excuses only fields whose text isn't in the file. Each got Lib. The user field in Frutiger lost its font and didn't block.

**5. A long list of single code points turns seconds into minutes.** There are 300 templates, each with 5,000 random Chinese characters and with Arial as its Asian font. Lib.txt has the characters `20-7e a0-17f 3400-9fff`, written one code point to a line, as README.md allows.
- Right: about the 2 s that it takes with the same list written as three ranges.
- Did: took 131 s. With German text and check boxes it was 15 s against 6 s.

### For the owner to decide
These follow README.md or NOTES.md, or neither settles them. Each was tried, and each could hurt.
- **A licensed font can still be embedded in a finished template.** One file had a zipped document as an OLE object, which used, declared and embedded Arial. Another had an SVG picture with Arial text and an `@font-face` with data. Both were `unchanged`, with exit code 0. Should the report name the objects that weren't read?
- **A declaration named Arial keeps its data** if its `svg:font-family` is empty. So does one whose family is `ArialMT, Arial`. Both files were `unchanged`, as was one in `Carlito, Arial`.
- **Under `Wingdings =`, an unused bullet loses its sign.** U+F0A7 in a marked Wingdings, as lists from Word have it, and ü in an unmarked one, both lose their font and inherit the paragraph's. README.md recommends that very line. A marked ü keeps the name Wingdings instead, which an audit will find.
- **An unmarked symbol font that has a proposal turns into letters.** Under `Wingdings = Lib`, a check mark became ü.
- **An empty field in Frutiger,** such as `text:sender-company`, now loses its font, and whatever fills it later gets an unchecked one.
- **A style that loses its name can end up in a symbol font.** Under `Arial = Lib, Sym`, an unused Frutiger style followed its parent, which had only a ☐, into Sym.
- **Bold that's only in a font's name or declaration is lost.** That happened with `Frutiger 65 Bold = Lib`, and with a declaration of Arial that had `svg:font-weight="bold"` and `style:font-adornments="Bold"`. No line of the policy can single out the second.
- **A chart's number format isn't read.** An axis in euros got Lib, which lacks €.
- **A linked subfolder is skipped with no word in the report,** while a link to a file outside the folder fails with "access is denied".
