# Braille Page Preparer

This program helps a volunteer to prepare letters and newsletters for someone who reads braille. You type ordinary print in a terminal, and the program shows the braille beside it, with the true count of cells and the page breaks. When the letter is ready, you save its pages in a file that an embosser can use.

Each braille character is a *cell* of up to six dots. Braille shortens common words and groups of letters, and each shortening is called a *contraction*. It also has *indicators*, such as the signs that announce a capital or a number. The program takes all of these from a *table*, which your transcriber supplies. A table can't foresee every word, so you can overrule a contraction wherever it would mislead the reader.

## From a letter to saved pages
This example uses the sample table and a sample newsletter. You need the Stet toolchain, and a terminal that's at least 80 columns wide. Run these commands in the project's folder.

    stet build
    tmp/main news.json --table examples/english.table --pages news.brf --from examples/newsletter.txt

The first builds the program. The second starts a letter called `news.json` from the newsletter's plain text, with a paragraph for each line. The print is on the left, the braille is on the right, and the caret is at the end.

1. Press Enter, and type `No mishap`. The braille follows as you type, and contracts the "sh" to one cell.
2. That "s" and "h" belong to different parts of the word, so press Left three times and then Ctrl-B. The print now shows a boundary, as mis¦hap, and the braille spells the word out.
3. Press Ctrl-S to save the pages. The status line near the bottom says `367 cells in all · pages saved`.
4. Press Ctrl-Q to quit.

The pages are now in `news.brf`, ready for your embosser's own software. It's a BRF file, in which each character stands for one cell, so `head -n 3 news.brf` prints this:

    ,,G>D5 ,,CLUB ,,NEWS

    ,DE> ,MIRIAM1

The letter itself is kept in `news.json` as you type, but the pages are only saved when you press Ctrl-S. To come back to a letter, or to start one from nothing, leave out `--from`.

    tmp/main news.json --table examples/english.table --pages news.brf

If the letter has a character that the table lacks, the screen shows it in red, and the pages are refused, since any stand-in cell would mean something else to the reader. Press Ctrl-N to find it, and then replace it or have it added to the table. No transcriber has checked the sample table, so ask yours for one before you emboss a real letter.

## The keys
| Key | What it does |
|-|-|
| Arrows, Home, End | Move the caret. Ctrl-Home and Ctrl-End go to the ends of the letter |
| Enter | Start a paragraph. So does a line feed, and CR LF starts just one |
| Backspace, Ctrl-H | Delete the character before the caret |
| Page Up, Page Down | Go to the same line of the adjacent page of braille, or its nearest line of text |
| Tab | Switch between the print and the braille, where the caret goes cell by cell |
| Ctrl-B | Mark a boundary that no contraction may cross, as in mis¦hap. Delete it like a character |
| Ctrl-F | List the word's contractions. `w` forbids or allows one in this word, and `e` everywhere |
| Ctrl-N | Go to the next character that's missing from the table |
| Ctrl-T | Set the paragraph's style, or mark it to start a new page |
| Ctrl-P | Set the page size, which starts as 40 cells by 25 lines, the first page number and the running title |
| Ctrl-S | Save the pages, as BRF (Braille ASCII) |
| Ctrl-Z, Ctrl-Y | Undo and redo |
| Ctrl-Q | Quit |

## What you can rely on
Some of the program's rules are *proved*, which means that the compiler has checked them for every letter and every table. The rest are *only tested*, on examples and on many made-up letters.

- It's proved that every character is written once and in order, with the table's dots, and that a contraction is only used where the table allows it and you haven't ruled it out.
- It's proved that no line or page is too long, that the layout loses no text, and that the totals on the screen are those of the saved pages.
- It's proved that the pages are refused while a character is missing from the table, and that they only replace a file that was empty or looked like saved pages.
- It's only tested that each word has the fewest cells, and that it reads back as it was typed. Reading the table, the keys, the drawing and getting the letter onto the disk are only tested too.

The rest of this page has the fine points. It includes the [known limits](#limits) and [just what's proved](#whats-proved-in-full). NOTES.md lists the rules that must always hold, and some smaller ones.

## The screen
Contractions are cyan, indicators are yellow and missing characters are red. A word is underlined if a contraction is forbidden in it.

Under the panes, the cells at the caret are drawn large, with the print, table line or indicator rule that each came from. An explanation that doesn't fit ends in …, and gives its table line first. There, in the braille pane and on the status line, a number is shown whole or not at all.

## Forbidding a contraction
Ctrl-F lists the contractions that fit the caret's word. Choose one with Up and Down, and press `w` to forbid it in this word or `e` to forbid it everywhere. That's called a *ban*, and the same key lifts it. Enter or Esc closes the list.

A ban in one word lasts until you allow it again or none of the word's letters is left, counting those that you add later. If you split the word, the ban stays with each part that has letters from when you made it. Once those are all deleted, the letters that were left take their place. Two words that you join become one, with the bans of both, but if you carry straight on deleting one of them, its bans go with it.

For forbidding and allowing, ' and ’ are the same character, so a ban on "it's" covers "it’s". The print keeps the one that you typed.

## Saving
Ctrl-S and Ctrl-Q close any dialog, and then act as usual. Ctrl-S first accepts a page size as Enter does, and saves no pages if that's refused. Ctrl-Q drops a page size that hasn't been accepted.

Ctrl-S only replaces a file that's empty or looks like saved pages. Such a file has nothing but BRF's 64 characters, CR, LF and form feeds, with a form feed last. Any other file, or one that can't be read, is left as it was, and the screen says why.

## Styles and new pages
A style says how a paragraph is indented or centred. After Ctrl-T, one key acts on the caret's paragraph, and Esc cancels.

| Key | What it does |
|-|-|
| `p` | Plain, which is how paragraphs begin |
| `b` | Body: the first line is indented by 2 cells |
| `l` | List item: every line but the first is indented by 2 |
| `h` | Heading: each line has room for the page's width less 6, and is centred, with any odd cell on the right |
| `a` | Make all of the letter's plain paragraphs body |
| `n` | Set or clear the mark that starts a new page |

The print's margin shows B, L or H for a paragraph's style and N for its mark, and the pane's title spells them out for the caret's paragraph. In every style but plain, spaces at a paragraph's ends make no cells. On pages narrower than 10 cells, every style is remembered but acts as plain.

When a paragraph is split, each part keeps its style, and only the first keeps its mark. Paragraphs added at a heading's very end are plain. Joining two keeps the first's style and mark. If the first is empty, the result has the second's style, and is marked if either was.

A marked paragraph starts a new page, unless it's first on one already. A heading goes with any blank paragraphs and headings after it, and the next paragraph's first line, stopping before a mark. If those don't fit the rest of the page but would fit a fresh one, it starts a new page. A blank heading is just a blank paragraph, and a page that ends early isn't padded.

A run of unmarked blank paragraphs that ends at a marked paragraph, or at the letter's end, never starts a new page. Its lines that don't fit are left out of the pages and the counts, so that no sheet is wasted. They stay in the print, and while the caret is in one, the braille pane and the status line put it at the end of the page before.

## Page numbers and the running title
Ctrl-P sets both of these. With a first page number, from 1 to 9999, each page's top line holds its number, ending in the last cell. That line counts among the page's lines, and without a running title the number may fill it. If a number is wider than the page, or needs a digit that the table lacks, the screen says so and the pages are refused.

A running title is one line of print, without the spaces at its ends. It starts in the first cell of each numbered page's top line, and on pages without numbers it's remembered but not written. It's put into braille as a paragraph would be, so it obeys what you've forbidden everywhere, but it's only edited in the dialog and the caret skips it. If it doesn't leave a blank cell before some page's number, or has a character that the table lacks, the screen says so and the pages are refused.

## The table
The table is a text file that says how each character and contraction is written. It's read each time that you open a letter, so a correction takes effect then. Each line has a kind of entry, its print and its dots, with hyphens between cells. A line that starts with `#` is a comment. [examples/english.table](examples/english.table) is a sample with the commoner signs of Unified English Braille, which no transcriber has checked.

| Entry | Meaning |
|-|-|
| `letter a 1` | A letter, in lower case. Its capital is understood |
| `digit 1 1` | A digit |
| `sign ! 235` | Punctuation or a symbol |
| `numeric . 256` | A sign that a number carries on through |
| `separator - 36` | A sign that ends a word, as a space does. Write one that can't be seen by its number, as in `separator U+00A0 0` |
| `indicator capital 6` | One line is needed for each of `capital`, `capital-word`, `capital-end`, `number`, `letter` and `continuation` |
| `contraction ing 346 middle end` | A contraction, and where it's allowed: `anywhere`, or some of `word`, `start`, `middle`, `end` and `joined` |

The place `word` means a whole word, which may have punctuation around it. The place `joined` means one that has more attached by punctuation or digits, as in "and/or". A `start` or an `end` that has more attached in that way, as "Con" does in "O'Connor", needs `middle` too. Each word is written in the fewest cells that the table and the letter sign allow, and entries that come earlier settle a tie. After a digit, nothing more in that word is contracted.

## The letter sign
The letter sign tells the reader that what follows isn't a digit or a contraction. Besides ending a number, it goes before print whose cells would be read as a contraction, which happens in three ways.
- It goes before letters that match a whole-word contraction, as in "Plan B" and "p's".
- It goes before a whole run of letters in a `joined` place that matches a contraction which is allowed there, as in "b/c" if "but" and "can" are.
- It goes before a `sign` or a `numeric` whose cells are exactly those of a contraction that the table allows in its place, as in "s,t" (seat) and ".com" (discom). It doesn't go directly after the same sign, as in "...and".

None of those applies after a digit in the word. Bans and boundaries make no difference, since the reader can't see them. Nothing gets two letter signs.

A word is written without any contraction that its letter sign would turn into letters. That happens if the contraction is the whole run of letters after the sign, or if it helps to make the cells of the table's own contraction for the print there. So if "can" is allowed `joined`, "can't" still gets its own contraction, and is spelled out if a ban, a boundary or its capitals rule that out. The same goes for "friends", if "friend" may `start` a word.

## Limits
These are known, and have been left as they are.

**In the braille**
- Several signs in a row, or a sign together with letters, can still match a contraction. So can a separator, or an indicator together with what follows it.
- With other tables than the sample, two contractions that have the same cells can be misread. If "st" is allowed `anywhere`, "St." and "Still." are embossed alike. Letters inside a longer word can be misread too: if "friend" may `start` a word, "fry" has the cells of "friendy".
- "CAN'T" in capitals is spelled out, even if the table allows "can" `joined`, since a capital sign would have to go inside the contraction for "can't".
- A running title can't have a ban of its own. It only obeys what you've forbidden everywhere.
- Blank paragraphs at the very start of a letter, before one that's marked to start a new page, make a blank first sheet.

**In saving your work**
- Ctrl-Q doesn't say that the pages are old or were refused, so look for "pages saved" on the status line before you quit.
- After another program changes the letter's file, your new work isn't saved. It's only printed when you leave, so closing the terminal loses it.
- Most terminals bracket a paste, which tells the program that it isn't typing. If yours doesn't, a signal during a long paste, such as from closing the terminal, can lose the paste and the typing just before it. Such a paste also drops its tabs, and its line feeds in the running title.

## What's proved, in full
These statements hold for any print and any table. They start from the table as it was read, and they don't rule out a panic, where the program gives up on a key or stops with an error.

Some also rely on two small steps that are only tested. One turns the running title's print into characters, when the pages are numbered. The other works out how many lines of text a page has room for.

**Cells**
- Every character is written exactly once and in order, with the table's dots, by itself or in a contraction. The only other cells in a paragraph are named indicators, spaces and the places of missing characters.
- No word has a blank cell inside it, which the reader would take for a space.
- Capital, end of capitals and number signs are just where the rules in NOTES.md put them, and so is the letter sign that ends a number.
- Punctuation gets any other letter sign just where it would be read as a contraction, by the rule above. Nothing has two letter signs. Which words and runs of letters get one, and which contractions give way to it, is only tested, so it isn't proved that a word reads back as it was typed. Writing a word again without those contractions always comes to an end.
- A contraction never crosses a marked boundary or hides an indicator. It's only used for its own letters, in a place that the table allows, and where it isn't forbidden with either apostrophe. One that's only for the start of a word has no letter anywhere before it in that word, and likewise for the end. That contractions are used at all, and give the fewest cells, is only tested.

**Lines and pages**
- No style loses, changes or reorders a cell of the text, and words never run together. Spaces are only dropped where a line ends, or at the ends of a paragraph that isn't plain. Within a paragraph, a line ends only when what follows doesn't fit the room that its style leaves.
- Each line is indented or centred as its style says, and an empty line has no indent.
- A word is only divided if it starts a line and doesn't fit that line's room. Each of its parts but the last ends in the continuation sign, which is added nowhere else. Where in the word the cut falls is only tested.
- After any edit, no line is wider than the page, no page has too many lines, and no paragraph's braille or page break is out of date.
- A marked paragraph is first on its page. A heading is on the same page as the first line of its text whenever a page has room for both, unless there's a mark between them or the page is narrower than 10 cells. No page ends early but for a mark or by the rule for headings.
- A paragraph counts as blank just if its print raises no dot and has no missing character.
- The only lines that are left out of the pages are those of unmarked blank paragraphs before a mark or the letter's end, and only when their page is full. No such line starts a page but the first.
- A line that's left out has no dot and no missing character. The one exception is the continuation sign, since a run of no-break spaces that's too long for a line is divided like a word, and is then left out along with that sign.
- The saved pages have each of the letter's other lines once and in order, with CR LF after each line and a form feed after each page. No cell's byte can be taken for another cell or for the end of a line or page. That it's the byte in the published BRF chart is tested, for all 64.
- Page numbers go up by one from the first. Each is written with the table's number sign and digits, and ends in the last cell of its page's top line.
- The running title's characters are put into braille as a paragraph's are. All of those cells are on each numbered page's top line, from its first cell, and never touch the number. The rest of that line is blank.
- Setting, changing or clearing the running title leaves every line, page break and page number as it was.
- The status line's totals of cells and pages are those of the saved pages. The caret's page and line, and the lines of text that the braille pane is given, agree with them too. A caret in a line that's left out is put on the last line of the page before. Scrolling and drawing are only tested.
- The list of missing characters has just those that the table lacks, in the text or in the title of numbered pages. Pages are refused if there are any, or if a page's number can't be written or doesn't fit beside the title. They're never refused for those reasons otherwise. How often each character is used, and what the screen says, are only tested.

**The letter and its files**
- Inserting, deleting, marking a boundary, forbidding, allowing, setting a style and setting the page size each change just the print, mark, style or setting that they're meant to. Splits and joins pass on styles and marks by the rules above. Splitting typed text into characters and paragraphs, and which key makes which edit where, are only tested.
- A ban in one word is only ever kept on letters, so punctuation can't carry it. Deleting a letter leaves its bans with the rest of its word, if that has a letter, and gives them to no other word. Telling when a deletion carries straight on from joining two words is only tested, as is the underlining.
- What's written for the letter's file reads back with the same print, marks, bans, styles, page size, first number and running title. Getting it onto the disk is only tested.
- If a letter's file has a ban on punctuation, as an older one may, opening it changes nothing but the bans in its words. Its characters, boundaries, styles, marks for new pages, settings and bans everywhere are those of the file. Which bans its words then have is only tested.
- The program writes only the letter's file and the `--pages` file. The pages are those of the letter in the editor, and are only saved once the check on `--pages`, under the next heading, has passed. That a save goes ahead when it should is only tested.
- The pages only replace a file that was empty or looked like saved pages when it was read, just before the save. What another program writes there in that moment isn't noticed. The pages that are saved always look like saved pages.

## What's checked as it runs
Each save of the pages checks that `--pages` isn't the letter, its table or the text that `--from` names in that run.

Each time that an edit is saved, and at Ctrl-S and on leaving even if there's no new edit, the program checks that no other program has changed the contents of the letter's file.

That these checks give the right answers is only tested.

## What's only tested
Besides the jobs that are named above, reading the table, looking characters up in it and telling capitals from small letters are only tested. So are the caret, undo, the keys, the dialogs, when the letter is saved, and that nothing is contracted after a digit. These are the main tests.

- A slow transcriber (src/model.tests) tries every way to write print with capitals, digits, punctuation, boundaries and forbidden contractions, and has to agree cell for cell.
- A reader (src/reader.tests) has to get the print back from the cells alone, while taking any lone mark or whole run of letters for a contraction that it matches, unless it has the letter sign. If the table's signs are all different, there has to be no other reading.
- Both of those use the sample table and made-up ones, which they read for themselves.
- A slow layout (src/layout.tests) sets made-up letters in every style, with marks, numbers and titles, and has to agree with the BRF bytes.
- The braille pane and the status line are compared with the BRF bytes, editing is compared with a plain list, and bans are compared with a list of words (src/bans.tests).
- Saving is tried under disk faults and kills, and with two copies of the program on one letter.
- A script (test/run.py) types into the built program, with letters of up to a megabyte.

## For the next programmer
Run `stet test` after an edit. A change has to pass `stet prove --thorough` and then `stet test --thorough --scripts`. This table says where in src/ each job is done.

| Job | Modules |
|-|-|
| Read the table | `table_file`, `code` and `dots` |
| Hold the print and its bans | `print` and `bans` |
| Turn a paragraph into cells | `translate` finds the `indicators`, and has `words` write each word with `contractions` and `letter_signs`. `tracing` says what makes a sign right |
| Set the cells in lines | `typesetting`, `styles` and `wrap` |
| Set the lines on pages | `page_setup`, `paging` and `numbering` |
| Keep all of that current | `letter`, with its edits and its reports in letter/ |
| Move the caret | `editor`, `link` and `print_rows` |
| Draw the screen and take keys | `view`, `app`, `panes`, `inspector`, `dialogs`, `choices` and `clip` |
| Save | `emboss`, `letter_file`, `storage` and `main` |

The tests share their keys in src/keyboard.tests, their letters in src/samples.tests and their made-up tables in src/tables.tests. The spec functions and the slow models repeat the code's rules on purpose, so never merge one with the code that it checks.
