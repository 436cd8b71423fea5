# Reviews

## 2027-01-09, at ba8a7f5
I ran the built program on a terminal, with the sample table unless another is named. Braille is given as saved BRF, with `·` for a blank cell.

I tried the ticket's cases; titles that just fit or don't, or hold tabs, line breaks, accents or invisible characters; bans, marks and undo together; capitals, numbers and punctuation inside words; files that are linked, emptied or replaced while open; two copies on one letter; a closed terminal; letters of a megabyte; and 400 runs of random keys on screens of four sizes. Nothing panicked, and I found no bug in the running title or the new rule for joins. The three below are in older features.

### Bugs, worst first
**1. "can't" is embossed as "c't", with nothing forbidden.**
- Input: in the sample table, change `contraction can 14 word` to `contraction can 14 word joined`. Type "I can't come" and press Ctrl-S.
- Right answer: `,I·C'T·COME`, as with the sample table. The table has those cells for "can't", and the letter sign tells the reader that they aren't a contraction. README.md gives this misreading as a limit only if "can't" is forbidden.
- It saved `,I·;C'T·COME` with no warning, which is just what it saves for "I c't come". With "it", "that" and "you" allowed `joined` too, "it's that's you'll you're" is `;X'S·;T'S·;Y'LL·;Y'RE`.

**2. If the letter's file is changed after the last edit, Ctrl-S and Ctrl-Q don't notice.**
- Input: type "my whole letter" and wait two seconds. Empty the letter's file from outside, or put another letter in its place. Press Ctrl-S, and then Ctrl-Q.
- Right answer: the screen says that another program has changed the file, and quitting prints the letter and exits with 1. That's what happens if one more key is typed first. NOTES.md says that the letter isn't lost and is saved on leaving, and README.md said that each save checks the file.
- It said "pages saved", printed nothing and exited with 0. The letter was gone, and the emptied file wouldn't open.
- Likewise, open "Meet on 3 July" in two copies. In one, change it to "4 July", save the pages and quit. Ctrl-S in the other puts "3 July" back in the pages, and says only "pages saved", while the letter's file says "4 July".

**3. A contraction that's forbidden in one word becomes forbidden in another.**
- Input: type "Bring a dish.", and then Ctrl-F, `w` on "dis" and Enter. Press Left, type " to display" and press Ctrl-S.
- Right answer: `,BR+·A·DI%·TO·4PLAY4`, as when the full stop is typed last. NOTES.md says that "in one word" is the one occurrence at the caret.
- It saved `,BR+·A·DI%·TO·DISPLAY4`. Ctrl-F on "display." says "forbidden in this word", and that lasts after the letter is opened again.

### For the owner to decide
These are gaps that README.md or NOTES.md name, and that could hurt.
- **A title can't have a ban of its own.** "Pine cones" is `,P9E·3ES`, with the "con" that the sample table says to forbid in "cone". The only way round is to forbid "con" everywhere, from a word in the text, and then "concert" loses it too. Is that enough?
- **Several signs, or an indicator and a sign, can still misread.** "...appear" and "..disappear" are both `444APPE>`, and `a"b` and "aGgb" are both `A,7B`. Should the screen warn of these?
- **A forbidden "can't" reads as "c't"** with bug 1's table. You chose to leave that, but may want it mended along with bug 1.
- **A line feed in a dialog is ignored.** If a terminal sends one for Enter, Enter doesn't accept the page size. In a paste that the terminal doesn't bracket, "Club", LF, "news" makes the title "Clubnews". Should it act as Enter does?

## 2027-01-09, at 0c1d47d
The code is the same as in the review above, whose bugs I haven't repeated. I ran the built program on a terminal, which was 80 by 24 for each bug below.

I tried pastes with and without brackets, and with control characters; `--from` in other encodings; odd paths for the letter and the pages; a write that fails and then works; signals in a dialog and while busy; tiny screens; tables of 50,000 contractions; and what the screen says of each whole-word contraction. Among 800,000 short strings, the only ones that shared their cells had several signs in a row, which README.md gives as a limit. In 1,800 turns of the page through made-up letters, Page Up and Page Down went to the right line, and the braille pane matched the saved pages. The three bugs below are all small or need unusual input.

### Bugs, worst first
**1. Closing the terminal during a slow paste loses the paste, and what was typed just before it.**
- Input: start a letter from 40 copies of examples/newsletter.txt with its line ends made spaces, which is one paragraph of 18 KB. Wait two seconds, and type " Dear Tom". Within a second, paste 8 more such copies (3.5 KB) from a terminal that doesn't bracket pastes. Three seconds later, close the terminal or send SIGTERM.
- Right answer: the letter's file has "Dear Tom", or else its contents are printed and the exit code is 1. NOTES.md says that the letter is saved within about a second of a change, and on leaving, even by a signal.
- The file had neither "Dear Tom", which had been on the screen, nor any of the paste. After SIGTERM it printed only "stopped: the grace period after a signal ran out", and ended by that signal. Left alone, it saved nothing for 25 seconds. The same happened in a letter of a megabyte with ordinary paragraphs. With a bracketed paste, everything was saved.

**2. A contraction that's forbidden in a word comes back when the word is corrected.**
- Input: type "dish", and then Ctrl-F, `w` on "dis" and Enter. Type "es". Press Home and Delete four times, type "Dish" and press Ctrl-S.
- Right answer: `,DI%ES`, as when the ban is made after "es" is typed. NOTES.md says that it lasts until all of the word's characters are deleted, and "es" never was.
- It saved `,4HES`, with no warning.
- Likewise, forbid "sh" in "mish" and then type "ap". Only "mish" is underlined, though README.md says that the word is.

**3. The screen traces a contraction to the wrong line of the table.**
- Input: type "braille", on a terminal that's 80 columns wide.
- Right answer: "table line 208", as it says at 100 columns. README.md says that the cells at the caret are shown with the table line that they came from.
- It says "“braille” contracted: whole word, table line 2", with nothing to show that more is cut off. Line 2 is a comment. Nine more of the sample's 71 whole words show no number at all, such as "friends", "great" and "together", and 16 do when they begin with a capital.

### For the owner to decide
- **Two contractions with the same cells aren't told apart.** If a table allows "st" `anywhere`, "St. Mary" and "Still. Mary" are both `,/4·,M>Y`. NOTES.md chooses that, but its rule 9 rules it out. Should the word get the letter sign, or the table be refused? The sample table isn't affected.
- **Letters inside a longer word can read as a contraction.** If a table allows "friend" and "after" at the `start`, for "friendly" and "afternoon", then "fry" has the cells of "friendy" and "afraid" those of "afterraid". README.md's limits don't name this. The sample table isn't affected.
- **A tab is dropped from a paste that the terminal doesn't bracket**, since it's taken for the Tab key. "one", tab, "two" is saved as `"OTWO`, and nothing is reported. In a bracketed paste, the tab is reported.
- **After another program changes the letter's file, new work isn't kept anywhere.** One added line feed is enough. The screen warns of it, and Ctrl-Q prints the letter, but closing the terminal loses every edit since. Should it be saved under another name?
- **Ctrl-Q doesn't say that the pages were refused or are old.** Save "Meet on 3 July", change it to "4 July" and add "naïve", and then press Ctrl-S and Ctrl-Q. It prints nothing and exits with 0, and the pages that are left for the embosser say "3 July".
