# Reviews

## 2027-01-09, at ba8a7f5
I ran the built program on a terminal, with the sample table unless another is named. Braille is given as saved BRF, with `·` for a blank cell.

I tried the ticket's cases; titles that just fit or don't, or hold tabs, line breaks, accents or invisible characters; bans, marks and undo together; capitals, numbers and punctuation inside words; files that are linked, emptied or replaced while open; two copies on one letter; a closed terminal; letters of a megabyte; and 400 runs of random keys on screens of four sizes. Nothing panicked, and I found no bug in the running title or the new rule for joins. The three below are in older features.

### Bugs, worst first
**1. "can't" is embossed as "c't", with nothing forbidden.**
- Input: in the sample table, change `contraction can 14 word` to `contraction can 14 word joined`. Type "I can't come" and press Ctrl-S.
- Right answer: `,I·C'T·COME`, as with the sample table. The table has those cells for "can't", and the letter sign tells the reader that they aren't a contraction. README.md gives this misreading as a limit only if "can't" is forbidden.
- It saved `,I·;C'T·COME` with no warning, which is just what it saves for "I c't come". With "it", "that" and "you" allowed `joined` too, "it's that's you'll you're" is `;X'S·;T'S·;Y'LL·;Y'RE`.

**2. If the letter's file is changed after the last edit, Ctrl-S and Ctrl-Q don't notice.**
- Input: type "my whole letter" and wait two seconds. Empty the letter's file from outside, or put another letter in its place. Press Ctrl-S, and then Ctrl-Q.
- Right answer: the screen says that another program has changed the file, and quitting prints the letter and exits with 1. That's what happens if one more key is typed first. NOTES.md says that the letter isn't lost and is saved on leaving, and README.md said that each save checks the file.
- It said "pages saved", printed nothing and exited with 0. The letter was gone, and the emptied file wouldn't open.
- Likewise, open "Meet on 3 July" in two copies. In one, change it to "4 July", save the pages and quit. Ctrl-S in the other puts "3 July" back in the pages, and says only "pages saved", while the letter's file says "4 July".

**3. A contraction that's forbidden in one word becomes forbidden in another.**
- Input: type "Bring a dish.", and then Ctrl-F, `w` on "dis" and Enter. Press Left, type " to display" and press Ctrl-S.
- Right answer: `,BR+·A·DI%·TO·4PLAY4`, as when the full stop is typed last. NOTES.md says that "in one word" is the one occurrence at the caret.
- It saved `,BR+·A·DI%·TO·DISPLAY4`. Ctrl-F on "display." says "forbidden in this word", and that lasts after the letter is opened again.

### For the owner to decide
These are gaps that README.md or NOTES.md name, and that could hurt.
- **A title can't have a ban of its own.** "Pine cones" is `,P9E·3ES`, with the "con" that the sample table says to forbid in "cone". The only way round is to forbid "con" everywhere, from a word in the text, and then "concert" loses it too. Is that enough?
- **Several signs, or an indicator and a sign, can still misread.** "...appear" and "..disappear" are both `444APPE>`, and `a"b` and "aGgb" are both `A,7B`. Should the screen warn of these?
- **A forbidden "can't" reads as "c't"** with bug 1's table. You chose to leave that, but may want it mended along with bug 1.
- **A line feed in a dialog is ignored.** If a terminal sends one for Enter, Enter doesn't accept the page size. In a paste that the terminal doesn't bracket, "Club", LF, "news" makes the title "Clubnews". Should it act as Enter does?
