# Notes

## Open questions about the spec
- Does "in one word" mean one occurrence, or that spelling throughout the letter? It's taken as the one occurrence at the caret, since "Will" the name and "will" the verb may need different answers.
- May pages be saved while a character is missing from the table? They may not: any stand-in cell would mean something else to the reader, who can't check it against the print.
- The spec names no braille code and no file formats. The table's format is this program's own, and pages are BRF, which embossers take.

## Rules that must always hold
1. Every braille cell traces to its print characters or to a named indicator rule, and none of what I typed is left out.
2. A contraction never crosses a boundary that I've marked.
3. A contraction is only used in a part of the word where my table allows it, and never where I've forbidden it.
4. No line is wider than the page, and no page has too many lines.
5. A character that's missing from my table is reported, and never reaches the embosser as something else.
6. The cell count and the page breaks on the screen are those of the saved pages.
7. My letter and its marks aren't lost, and saving pages never overwrites my letter or my table.
