# Notes

## Open questions about the spec
- Should blank paragraphs at the very start of a letter, before a marked one, make a blank first sheet? They fit the first page, and there's no page before it for the caret, so they still do.
- Should "CAN'T" use a table's joined "can"? A capital sign inside it rules out the contraction for "can't", so it's spelled out, as it is when that's forbidden.

## Rules that must always hold
1. Every braille cell traces to its print characters, to a named indicator rule, to its paragraph's style or to its page's number, and none of what I typed is left out, but for blank lines that would waste a sheet.
2. A contraction never crosses a boundary that I've marked.
3. A contraction is only used in a part of the word where my table allows it, and never where I've forbidden it, whichever apostrophe it has.
4. No line is wider than the page, and no page has too many lines.
5. A character that's missing from my table is reported, and never reaches the embosser as something else.
6. The cell count and the pages on the screen are those that are saved.
7. My letter and its marks aren't lost, and saving pages never overwrites my letter or my table.
8. Saving the pages never replaces a file that holds anything but braille pages.
9. A lone punctuation mark in a word, or a whole run of letters, is never saved so that it reads as a contraction that my table allows there.
10. Layout never loses, changes or reorders a cell of my text.
11. A heading is never parted from the start of its text when one page could hold both, unless I've marked a new page between them or the page is narrower than 10 cells.
12. Page numbers go up by one.
13. A running title never moves a line of my text, or changes a page's number.
14. A letter without a running title has nothing but the number on a numbered page's top line, which the number may fill.
15. Saving and quitting always tell me if another program has changed my letter's file.
16. A ban in one word stays with that word, and reaches no other.

## Other rules
- One capital gets the capital sign, and two or more in a row get the capital word sign. If small letters follow that directly, the end of capitals sign goes between.
- The number sign goes before a number's first digit. After a digit, nothing more in that word is contracted.
- The letter sign goes before a cell that would be read as more of a number, as in "3a" and "5…", though never before a space.
- A run of letters that's written as one contraction gets no letter sign, even if the table gives another contraction the same cells there. Punctuation inside a contraction doesn't end a run.
- Of two ways to write a word in as few cells, the one whose contractions' positions in the table add up to less wins, unless a letter sign would spoil it. Indicators aren't counted among those cells.
- A contraction isn't used if an indicator would have to go inside it.
- A boundary doesn't end a word, so the "ing" of "s¦ing" is still at the end of one.
- A word doesn't end before its "'s", so a contraction that's allowed only at the `end` is used in "Emily" and not in "Emily's".
- Forbidding goes by a contraction's letters, so forbidding "the" leaves "there" alone. "In one word" is the one occurrence at the caret.
- For a ban, digits aren't letters, but a letter that the table lacks is. Nothing can be forbidden in a word that has no letters.
- A ban that an older letter has on punctuation goes to that word's letters when it's opened, or is dropped if there are none.
- Lines end only at spaces, which are dropped there, as is an indent that leaves no room for the first word. A word is divided, with the continuation sign, only if it starts a line and doesn't fit the room that its style leaves there.
- The count of cells includes the blank ones within and before lines, and a page's number counts as a full line, with or without a running title. A missing character counts as one until it's replaced.
- Pages are refused while a character is missing from the table, since any stand-in cell would mean something else to the reader.
- A running title's missing characters are reported, and stop the pages, only while the pages are numbered. Each counts once, however many pages there are. Ctrl-N can't go to them, so it says where they are once the text has none.
- A tab is a character like any other, so it's reported unless the table has it.
- A page has at least 2 cells and 1 line, or 2 lines if it's numbered.
- A paragraph is blank if it raises no dot, so a plain one of spaces, or of no-break spaces, doesn't count as a heading's text. It's empty only if it holds nothing at all, not even a space or a boundary.
- A letter always has a first page, even if all of it is blank.
- Blank paragraphs that end up left out of the pages still count among the lines that go with a heading.
- In the braille, the caret skips the lines that are left out of the pages.
- Page Up on the first page goes to the start of the letter, and Page Down on the last to its end.
- Going up or down in the braille keeps the caret's column on the page, as nearly as the line's text allows.
- A page's number that can't be written is drawn as a red ?. Only a `digit` entry counts as a digit for it.
- A running title that's too long for a page is drawn there as far as it fits, and then a red …, and the screen says by how much. The dialog still accepts it, since the room depends on each page's number.
- Line breaks that are pasted into the running title become spaces.
- Pages are refused if they're so wide that an indent or a number's line can't be held in memory.
- The styles' dialog ignores the keys that it doesn't list, including Enter.
- Choosing a style that changes nothing makes no undo step, and doesn't make the saved pages old.
- A table is refused if it repeats an entry, or has a contraction that's no shorter than its letters or isn't made of its own letters and signs. The continuation sign is one cell.
- A `sign` or a `numeric` that has a blank cell counts as a `separator`, since the reader takes that cell for a space. A table is refused if a letter, a digit, a contraction or an indicator has one.
- The letter is saved within about a second of a change, and on leaving, even by Ctrl-C or a signal. If that last save fails, the file's contents are printed and the exit code is 1.
- If another program has changed the letter's file, it's left alone, and a save of the letter fails, with or without a new edit. Ctrl-S still saves the pages. The warning goes when the file has its old contents again, or is deleted.
- If the letter's file is deleted or moved while it's open, it's made again at the next change, at Ctrl-S or on leaving.
- Pages are refused while the letter has no file of its own, since until then `--pages` could name that file unnoticed.
- Pages are refused if `--pages` names a folder, a pipe or a device.
- In a dialog, a line feed doesn't stand for Enter, and is ignored.
- Undo goes back 200 steps, where a typed word is one step. It isn't kept after quitting. It works in the list of contractions too, and does nothing while a style or the page size is being set.
