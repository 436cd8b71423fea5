# Notes

## Rules that must always hold
1. Every braille cell traces to its print characters, to a named indicator rule, to its paragraph's style or to its page's number. Layout never loses, changes or reorders a cell of my text, and none of what I typed is left out, but for blank lines that would waste a sheet.
2. A contraction is only used in a part of the word where my table allows it. It never crosses a boundary that I've marked, and is never used where I've forbidden it, whichever apostrophe it has.
3. A ban in one word stays with that word, and reaches no other.
4. A lone punctuation mark in a word, or a whole run of letters, is never saved so that it reads as a contraction that my table allows there. The exception is a run that's written as one contraction, which gets no letter sign even if my table gives another contraction the same cells there.
5. A character that's missing from my table is reported, and never reaches the embosser as something else.
6. No line is wider than the page, and no page has too many lines.
7. A heading is never parted from the start of its text when one page could hold both, unless I've marked a new page between them or the page is narrower than 10 cells.
8. Page numbers go up by one. A running title never changes one, or moves a line of my text.
9. The cell count and the pages on the screen are those that are saved.
10. My letter and its marks aren't lost, within the limits that README.md lists. Saving the pages never replaces my letter, my table or any other file that holds anything but braille pages.
11. Saving and quitting always tell me if another program has changed my letter's file.

## Other rules
These are the ones that neither SPEC.md nor README.md gives.

**Indicators and contractions**
- One capital gets the capital sign, and two or more in a row get the capital word sign. If small letters follow that directly, the end of capitals sign goes between.
- The number sign goes before a number's first digit. The letter sign goes before a cell that would be read as more of a number, as in "3a" and "5…", though never before a space.
- Punctuation inside a contraction doesn't end a run of letters.
- Of two ways to write a word in as few cells, the one whose contractions' positions in the table add up to less wins. Indicators aren't counted among those cells.
- A contraction isn't used if an indicator would have to go inside it.
- A word doesn't end at a boundary, so the "ing" of "s¦ing" is still at the end of one. Nor does it end before its "'s", so a contraction that's allowed only at the `end` is used in "Emily" and not in "Emily's".

**Bans**
- Forbidding goes by a contraction's letters, so forbidding "the" leaves "there" alone. "In one word" is the one occurrence at the caret.
- For a ban, digits aren't letters, but a letter that the table lacks is. Nothing can be forbidden in a word that has no letters.
- A ban that an older letter has on punctuation goes to that word's letters when it's opened, or is dropped if there are none.

**Lines and pages**
- Lines end only at spaces, and not at hyphens, unless a word has to be divided. Spaces at a paragraph's start are dropped if they leave no room for its first word.
- The count of cells includes the blank ones within and before lines, and a page's number counts as a full line, with or without a running title. A missing character counts as one until it's replaced.
- A page has at least 2 cells and 1 line, or 2 lines if it's numbered.
- A plain paragraph of spaces, or of no-break spaces that the table has, is blank, and doesn't count as a heading's text. A paragraph is empty only if it holds nothing at all, not even a space or a boundary.
- A letter always has a first page, even if all of it is blank.
- Blank paragraphs that end up left out of the pages still count among the lines that go with a heading.
- A page's number that can't be written is drawn as a red ?. Only a `digit` entry counts as a digit for it.
- A running title's missing characters are reported, and stop the pages, only while the pages are numbered. Each counts once, however many pages there are. Ctrl-N can't go to them, so it says where they are once the text has none.
- A running title that's too long for a page is drawn there as far as it fits, and then a red …, and the screen says by how much. The dialog still accepts it, since the room depends on each page's number.

**The table**
- A table is refused if it repeats an entry, or has a contraction that's no shorter than its letters or isn't made of its own letters and signs. The continuation sign is one cell.
- A `sign` or a `numeric` that has a blank cell counts as a `separator`, since the reader takes that cell for a space. A table is refused if a letter, a digit, a contraction or an indicator has one.
- A tab is a character like any other, so it's reported unless the table has it.

**Keys**
- Page Up on the first page goes to the start of the letter, and Page Down on the last to its end.
- In the braille, the caret skips the lines that are left out of the pages. Going up or down keeps its column on the page, as nearly as the line's text allows.
- In a dialog, a line feed doesn't stand for Enter, and is ignored, but the line breaks of a bracketed paste become spaces in the running title. The styles' dialog ignores the keys that it doesn't list, including Enter.
- Undo goes back 200 steps, where a typed word is one step. It isn't kept after quitting. It works in the list of contractions too, and does nothing while a style or the page size is being set.
- Choosing a style that changes nothing makes no undo step, and doesn't make the saved pages old.

**Files**
- The letter is saved within about a second of a change, and on leaving, even by Ctrl-C or a signal. If that last save fails, the file's contents are printed and the exit code is 1.
- If another program has changed the letter's file, it's left alone, and a save of the letter fails, with or without a new edit. Ctrl-S still saves the pages. The warning goes when the file has its old contents again, or is deleted.
- If the letter's file is deleted or moved while it's open, it's made again at the next change, at Ctrl-S or on leaving.
- Pages are refused if `--pages` names a folder, a pipe or a device, or if they're so wide that an indent or a number's line can't be held in memory. They're also refused while the letter has no file of its own, since until then `--pages` could name that file unnoticed.
