# Braille Page Preparer

A terminal editor that turns print into contracted braille as you type, by a transcriber's table. It shows the dots beside the print with a linked caret, the true count of cells and the page breaks, and saves pages for an embosser.

    stet build
    tmp/main news.json --table examples/english.table --pages news.brf --from examples/newsletter.txt

The letter and its marks are kept in `news.json` as you type. `--from` starts a new letter from plain text, with a paragraph for each line. Leave it out to start from nothing, or to come back to a letter:

    tmp/main news.json --table examples/english.table --pages news.brf

| Key | What it does |
|-|-|
| Arrows, Home, End | Move the caret. Ctrl-Home and Ctrl-End go to the ends of the letter |
| Page Up, Page Down | Move by a page of braille |
| Tab | Switch between the print and the braille, where the caret goes cell by cell |
| Ctrl-B | Mark a boundary that no contraction may cross, as in mis¦hap. Delete it like a character |
| Ctrl-F | List the word's contractions. `w` forbids or allows one in this word, and `e` everywhere |
| Ctrl-N | Go to the next character that's missing from the table |
| Ctrl-P | Set the page size, which starts as 40 cells by 25 lines |
| Ctrl-S | Save the pages, as BRF (Braille ASCII) |
| Ctrl-Z, Ctrl-Y | Undo and redo |
| Ctrl-Q | Quit |

Contractions are cyan, indicators yellow and missing characters red, and a word with a contraction forbidden in it is underlined. Under the panes, the cells at the caret are drawn large, with the print, table line or indicator rule that each came from.

## The table
Each line has a kind of entry, its print and its dots, with hyphens between cells. A line that starts with `#` is a comment. [examples/english.table](examples/english.table) is a sample with the commoner signs of Unified English Braille, which no transcriber has checked.

| Entry | Meaning |
|-|-|
| `letter a 1` | A letter, in lower case. Its capital is understood |
| `digit 1 1` | A digit |
| `sign ! 235` | Punctuation or a symbol. Write one that can't be seen by its number, as in `sign U+00A0 0` |
| `numeric . 256` | A sign that a number carries on through |
| `separator - 36` | A sign that ends a word, as a space does |
| `indicator capital 6` | One line is needed for each of `capital`, `capital-word`, `capital-end`, `number`, `letter` and `continuation` |
| `contraction ing 346 middle end` | A contraction, and where it's allowed: `anywhere`, or some of `word`, `start`, `middle`, `end` and `joined` |

`word` is a whole word, which may have punctuation around it. `joined` is one that has more attached by punctuation or digits, as in "and/or". Each word is written in the fewest cells that the table allows, and entries that come earlier settle a tie.

## What's proved
- Every cell is a space, a continuation sign or the place of a missing character, or else has dots from the table's entry for its print or for a named indicator. Every character has a cell.
- A contraction never crosses a marked boundary. It's only used for its own letters, in a place that the table allows, and where it isn't forbidden.
- Breaking cells into lines loses, adds and moves none, apart from spaces and continuation signs.
- After any edit, no line is wider than the page, and no paragraph's braille is out of date.
- The pages hold exactly the letter's lines, and each has the set number of lines, or fewer if it's the last. They're refused exactly when a cell holds the place of a missing character.

## What's only tested
Reading the table and looking characters up in it, which indicator goes where, that a sign has all of its cells and that signs come in order, that the fewest cells are used, that words keep a space between them, the Braille ASCII bytes and line endings, editing, undo, the screen with its counts and its list of missing characters, and saving the letter. Indicators are tested against an independent reader, contractions against an exhaustive search, and saving under disk faults and kills.

Each save checks that the pages won't replace the letter, its table or its text, and that no other program has changed the letter's file.
