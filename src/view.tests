// A Session runs the view with no terminal.
import ./dots { Dots }
import ./keyboard {
  backspace, ctrl_h, ctrl_home, delete, down, end, enter_setup, escape, fill_page_dialog,
  forbid_here, home, left, mark_boundary, next_missing, open_contractions, open_page_dialog,
  open_styles, page_down, page_up, paste, redo, right, undo, up,
}
import ./letter { Position }
import ./letter_file
import ./page_setup { PageSetup }
import ./samples {
  any_letter, english_table, letter_of, lines_of, print_of, saved_pages, styled, titled,
}
import ./table_file

fn frame_after(edit app: App, keys: Str, size: (Int, Int) = (80, 24)) -> tui.Frame {
  var session = ui.Session.new(size)
  session.send_keys(keys)
  session.render((edit provider) => with ui.View = edit provider { show(edit app) })
}

fn frame_of(keys: Str) -> tui.Frame {
  var app = App(letter_of(""))
  frame_after(edit app, keys)
}

fn screen_of(keys: Str) -> Text { frame_of(keys).text() }

fn letter_after(keys: Str, letter: Letter = letter_of("")) -> Letter {
  var app = App(letter)
  _ = frame_after(edit app, keys)
  app.editor.letter
}

fn lines_after(keys: Str, letter: Letter = letter_of("")) -> List<Text> {
  lines_of(letter_after(keys, letter))
}

test "typing shows the print, its dots and the count of cells" {
  screen = screen_of("The day\r2")
  expect screen.contains("│The day ") and screen.contains("│⠠⠮\u{2800}⠐⠙ ")
  expect screen.contains("│ 5│") and screen.contains("│ 2│")
  expect screen.contains("Page 1 of 1, line 2 of 25 · 7 cells in all")
}

test "the print and the cells at the caret are lit up together" {
  lit = ui.highlighted_text(frame_of("a Mother" + left))
  expect lit.lines() == ["Mother", "⠠⠐⠍"]
}

test "Tab takes the cursor to the linked cell" {
  expect frame_of("a mother" + left).cursor == (8, 1)
  expect frame_of("a mother" + left + "\t").cursor == (38, 2)
}

test "a boundary is shown in the print, and undoes the contraction" {
  screen = screen_of("mishap" + left.repeat(3) + mark_boundary)
  expect screen.contains("mis¦hap") and screen.contains("⠍⠊⠎⠓⠁⠏")
}

test "an indent is drawn and counted, and the cursor and the light skip it" {
  var app = App(styled(["h: aa"]))
  frame = frame_after(edit app, home + "\t")
  expect frame.text().contains("│" + "\u{2800}".repeat(9) + "⠁⠁         │11│")
  expect frame.cursor == (65, 2)
  expect frame.text().contains("A space that's dropped where the paragraph starts.")
  expect ui.highlighted_text(frame_after(edit app, right)).lines() == ["a", "⠁"]
}

test "page breaks are drawn between the right lines" {
  var letter = letter_of("a\ni\no")
  letter.set_up_pages(PageSetup { cells: 20, lines: 2 })
  var app = App(letter)
  rows = frame_after(edit app, "").text().lines()
  expect rows[1].contains("Page 1 of 2") and rows[3].contains("⠊")
  expect rows[4].contains("Page 2 of 2") and rows[5].contains("⠕")
}

// The braille pane's rows, without their counts' padding.
fn braille_rows(screen: Str) -> List<Text> {
  screen.lines().filter_map(row => {
    (_, some(pane)) = row.cut_text("││") else return none
    text = pane.replace(" ", "").replace("─", "")
    if text == "│" { none } else { text }
  })
}

// What the pane should show for these pages of BRF.
fn rows_for(pages: [List<Text>]) -> List<Text> {
  var expected = List<Text>()
  for at, page in pages {
    expected.push("Page{at + 1}of{pages.size}│")
    for line in page {
      cells = line.bytes.map(byte => {
        cell = List.filled_by(64, each => Dots(each)).first_where(each => dots.ascii(each) == byte)
        "{dots.pattern(cell else panic("it's Braille ASCII"))}"
      })

      expected.push("{cells.join("")}│{line.size}│")
    }
  }

  expected
}

test "the screen shows pages that end early" {
  var app = App(styled(["a", "n:", "n:i", "o"]))
  screen = frame_after(edit app, "").text()
  expect braille_rows(screen) == rows_for([["A"], [""], ["I", "O"]])
  expect screen.contains("Page 3 of 3, line 2 of 5")
}

test "in a blank paragraph that's left out, the caret is at the end of the page before" {
  setup = PageSetup { cells: 20, lines: 3, first_number: 1 }
  var ended = App(styled(["one", "two", ""], setup))
  frame = frame_after(edit ended, "")
  expect frame.text().contains("Page 1 of 1, line 3 of 3 · 25 cells") and frame.cursor == (1, 3)
  expect frame.runs()[4].any(run => run.style.reverse)
  expect frame_after(edit ended, "\t").cursor == (59, 4)
  expect frame_after(edit ended, "a").text().contains("Page 2 of 2, line 2 of 3 · 46 cells")

  var marked = App(styled(["one", "two", "", "n:six"], setup))
  screen = frame_after(edit marked, up).text()
  expect screen.contains("Page 1 of 2, line 3 of 3 · 48 cells")
  expect braille_rows(screen) == rows_for(saved_pages(marked.editor.letter))
}

test "a page's number is drawn and counted, in the indicators' colour" {
  var app = App(styled(["one", "two"], PageSetup { cells: 3, lines: 2, first_number: 98 }))
  frame = frame_after(edit app, "")
  expect braille_rows(frame.text()) == ["Pa│", "⠼⠊⠓│3│", "⠐⠕│2│", "Pa│", "⠼⠊⠊│3│", "⠞⠺⠕│3│"]
  expect frame.runs()[2].any(run => run.text == "⠼⠊⠓" and run.style.color == :yellow)
  expect frame.text().contains("Page 2 of 2, line 2 of 2 · 11 cells")
}

test "the screen says so if a number can't be written" {
  var app = App(styled(["one", "two"], PageSetup { cells: 3, lines: 2, first_number: 99 }))
  screen = frame_after(edit app, "").text()
  expect screen.contains("page number 100 is wider than the page") and screen.contains("?│3│")
}

test "a running title is drawn on each page in its cells' colours, and is never lit up" {
  var app = App(titled("The €", ["the", "two", "six"]))
  frame = frame_after(edit app, ctrl_home)
  for y in [2, 6] {
    runs = frame.runs()[y]
    expect runs.any(run => run.text == "⠠" and run.style.color == :yellow)
    expect runs.any(run => run.text == "⠮" and run.style.color == :cyan)
    expect runs.any(run => run.text == "?" and run.style == panes.alarm)
  }

  expect ui.highlighted_text(frame).lines() == ["the", "⠮"]
}

test "the caret skips the title" {
  var app = App(titled("Club news"))
  expect frame_after(edit app, "\t" + home).cursor == (56, 7)
  expect frame_after(edit app, each(up, left + home)).cursor == (56, 4)
  expect app.editor.caret == Position { paragraph: 1 }
}

test "the screen says so if the title is too long for a page, and shows where" {
  var app = App(titled("a".repeat(17)))
  screen = frame_after(edit app, "", (100, 24)).text()
  expect screen.contains("the running title is 1 cell too long for page number 10.")
  expect screen.contains("│" + "⠁".repeat(17) + "\u{2800}⠼⠊│20│")
  expect screen.contains("│" + "⠁".repeat(16) + "…⠼⠁⠚│20│")
}

test "a title never hides a number, or the mark for one that can't be written" {
  setup = PageSetup { cells: 3, lines: 2, first_number: 99, title: "aa" }
  var app = App(styled(["one", "two"], setup))
  rows = braille_rows(frame_after(edit app, "").text())
  expect rows[1] == "⠼⠊⠊│3│" and rows[4] == "⠁…?│3│"
}

type Small = Int where 1 <= it <= 9

test "the screen shows the lines, page breaks and counts of the saved file" (
  keys: List<u8>,
  cells: Small,
  lines: Small,
  is_tall: Bool,
) {
  parts = keys.first_items(20).map(key => ["aaaaa", "B", "7", " ", "\n", "day", "é", ". "][key % 8])
  var letter = letter_of(parts.join(""))
  letter.set_up_pages(PageSetup { cells: cells + 13, lines })
  pages = saved_pages(letter)
  var app = App(letter)
  screen = frame_after(edit app, "", (80, if is_tall { 60 } else { 16 })).text()

  // The caret is at the end, so a pane that's too short shows the last rows.
  (shown, expected) = (braille_rows(screen), rows_for(pages))
  expect shown == expected.last_items(if is_tall { 50 } else { 6 })

  last_line = pages[pages.size - 1].size
  expect screen.contains(
    "Page {pages.size} of {pages.size}, line {last_line} of {lines} · "
      + "{emboss.brf(letter).count(byte => byte >= ' ')} cell"
  )
}

test "wherever the caret is in a styled letter, the screen shows the saved pages around it" (
  seed: u64,
  ups: u8,
) {
  // A narrower pane would cut its pages' banners short.
  var letter = any_letter(seed)
  letter.set_up_pages(PageSetup { ..letter.setup, cells: letter.setup.cells + 12 })
  all = rows_for(saved_pages(letter))
  var app = App(letter)
  keys = "\t" + up.repeat(ups % 16)
  frame = frame_after(edit app, keys, (80, 16))
  (_, y) = frame.cursor else panic("the caret is in view")

  // The status line names the row that the cursor is on.
  place = link.page_line(letter, app.editor.spot())
  expect frame.text()
    .contains("Page {place.page + 1} of {letter.page_count()}, line {place.line + 1} ")
  banner = all.find("Page{place.page + 1}of{letter.page_count()}│") else panic("it's a page")
  top = banner + 1 + place.line - (y - 1)
  expect braille_rows(frame.text()) == all[top..].first_items(6)
}

test "both panes scroll to the caret, and stack on a narrow screen" {
  var app = App(letter_of("a\n".repeat(99) + "zebra"))
  screen = frame_after(edit app, "", each((80, 24), (40, 20))).text()
  expect screen.contains("zebra") and screen.contains("⠵⠑⠃⠗⠁")
  expect screen.contains("Page 4 of 4, line 25 of 25")
}

test "missing characters are reported" {
  screen = screen_of("a€€ " + paste("\t"))
  expect screen.contains("Not in the table: € (U+20AC) ×2, □ (U+0009) ×1")
    and screen.contains("⠁??")
  expect screen_of("a{next_missing}").contains("Every character is in the table.")
}

test "a title's missing characters are reported, and Ctrl-N says so once the text has none" {
  var app = App(titled("5€ ☃", ["€", "two", "six"]))
  expect frame_after(edit app, "").text().contains("table: € (U+20AC) ×2, ☃ (U+2603) ×1")
  expect frame_after(edit app, next_missing).text().contains("€ (U+20AC) isn't in the table")
  expect frame_after(edit app, "{delete}{next_missing}")
    .text()
    .contains("The running title has a character")
}

test "a title that isn't written has nothing to report" {
  var app = App(styled(["one"], PageSetup { cells: 20, title: "€".repeat(30) }))
  screen = frame_after(edit app, "").text()
  expect not screen.contains("Not in the table") and not screen.contains("can't be saved")
  expect frame_after(edit app, next_missing).text().contains("Every character is in the table.")
}

test "a paste goes in as text" {
  expect print_of(letter_after(paste("one\rtwo") + "!")) == "one\ntwo!"
}

test "a line feed starts a paragraph, and so does CR LF" {
  expect print_of(letter_after("one\ntwo\r\ncats")) == "one\ntwo\ncats"
}

test "a CR LF that closes a dialog starts no paragraph" {
  expect print_of(letter_after("other" + each(open_contractions, open_page_dialog) + "\r\ns"))
    == "others"
}

test "Ctrl-H does what Backspace does" {
  expect print_of(letter_after("one\ntwo\r\ncats{ctrl_h}")) == "one\ntwo\ncat"
  expect lines_after("aaa aaa{open_page_dialog}{ctrl_h}\r") == ["aaa", "aaa"]
}

test "any typing gives its print, however the terminal sends Enter and Backspace" (keys: List<u8>) {
  sent = keys.first_items(40)
    .map(key => ["a", "b", "\r", "\n", "\r\n", backspace, ctrl_h][key % 7])
    .join("")
  var expected = ""
  for char in sent.replace("\r\n", "\n").replace("\r", "\n").chars {
    if char is '\x7f' | '\x08' { _ = expected.pop() } else { expected.push_char(char) }
  }

  expect print_of(letter_after(sent)) == expected
}

test "the cells at the caret are traced to their print or their rule" {
  screen = screen_of("Then" + left.repeat(2))
  expect screen.contains(" · ·  · ●        dots 6       capital sign: the next letter is a capital")
  expect screen.contains(
    " · ·  ● ·        dots 2346    “The” contracted: start of word, table line 87"
  )
  expect screen.contains(" · ●  ● ●")
}

test "at 80 columns, a long word is traced to its whole line number" {
  (word, line) = each(("braille", 208), ("Together", 227))
  expect screen_of(word).contains("table line {line}")
}

test "at 80 columns, each of the sample's whole words shows its line, with or without a capital" {
  for at, line in english_table.lines() {
    ["contraction", word, _, "word"] = line.words().list() else continue
    for typed in [Text(word), word[..1].upper_ascii() + word[1..]] {
      expect numbers_in(screen_of(typed).cut_text("table line ").1 else "").first() == "{at + 1}"
    }
  }
}

// Each run of digits, which may be hexadecimal, as in "20AC".
fn numbers_in(text: Str) -> List<Text> {
  text.bytes
    .split_where(byte => byte is not '0'..='9' | 'A'..='F')
    .filter(run => run.any(byte => byte.is_digit()))
    .map(run => run.utf8_lossy())
}

fn rows_at_width(app: App, columns: Int) -> List<Text> {
  var shown = app
  frame_after(edit shown, "", (columns, 24)).text().lines().map(row => Text(row.trim_end()))
}

test "at any width, a number is whole or isn't shown, and an explanation that's cut ends in …" {
  last: Str = each("braille", "You’ll", "Together", "4", "€", "a|", "")
  setup = PageSetup { cells: each(12, 40), lines: 1 }
  app = App(styled(List<Str>.filled(233, "aaaaaaaaaaa") + [last], setup))
  wide = rows_at_width(app, 200)
  whole = numbers_in(wide.join("\n"))
  for columns in 1..100 {
    rows = rows_at_width(app, columns)

    // The panes may show other pages, whose numbers have three digits too.
    for y, row in rows {
      expect numbers_in(row).all(number => whole.has(number) or (y < 16 and number.size == 3))
    }

    for y in 16..20 {
      if rows[y].chars.any(char => char is 'a'..='z') and rows[y] != wide[y] {
        expect rows[y].ends_with("…")
      }
    }
  }
}

test "everything that the caret can be on is explained" {
  (keys, expected) = each(
    ("", "The end of a paragraph."),
    ("7", "number sign: a number begins"),
    ("é", "dots 45-34-15 “é”"),
    ("a ", "dots 0       a space"),
    ("☃", "☃ (U+2603) isn't in the table"),
    ("a{mark_boundary}", "A boundary"),
    ("a".repeat(40) + " ", "A space that's dropped"),
    ("a".repeat(41) + left.repeat(3), "continuation sign"),
  )
  expect screen_of(keys).contains(expected)
}

test "a letter sign before punctuation is counted, colored and explained like any other" {
  expect screen_of("s,t seat").contains("8 cells in all")

  frame = frame_of("s,t" + left.repeat(2))
  expect frame.text().contains("dots 56      letter sign: not a digit or a contraction")
  expect frame.runs()[2].any(run => run.text == "⠰" and run.style.color == :yellow)
}

test "Ctrl-F lists a word's contractions, and whether each is used" {
  screen = screen_of("other{open_contractions}")
  expect screen.contains("Contractions in “other”")
  expect screen.contains("the          ⠮     used")
    and screen.contains("th           ⠹     not used")
  expect screen_of("a{open_contractions}").contains("There are none here.")
}

test "w forbids a contraction in one word, and e everywhere" {
  expect lines_after("other other{forbid_here} other") == ["o!r o?] o!r"]
  expect lines_after("other other{open_contractions}e\r other") == ["o?] o?] o?]"]
  expect lines_after("other{open_contractions}w" + down + "w") == ["oth]"]
  expect lines_after("other{open_contractions}wewe") == ["o!r"]
  expect screen_of("other{open_contractions}we").contains("forbidden in this word and everywhere")
}

test "a ban covers both apostrophes, and can be lifted from either" {
  expect lines_after("it's it’s") == ["x's x's"]

  from_second = "it's it’s" + home + "{open_contractions}e\r" + end + open_contractions
  expect lines_after(from_second) == ["it's it's"]
  expect screen_of(from_second).contains("it’s         ⠭⠄⠎   forbidden everywhere")
  expect screen_of(from_second).count("forbidden everywhere") == 1
  expect lines_after(from_second + "e") == ["x's x's"]
  expect screen_of(from_second + "e\r").contains("│it's it’s ")
}

test "a word whose start could be contracted alone is listed as used, and can be forbidden" {
  own = table_file.parse(
    english_table.replace("can         14                  word", "can 14 word joined")
  )
  var app = App(Letter.of_text(Frozen.of(own), "I can't"))
  expect frame_after(edit app, open_contractions).text().contains("can't        ⠉⠄⠞   used")

  _ = frame_after(edit app, down + each("w", "e") + "\r come")
  expect lines_of(app.editor.letter) == [",i can't come"]
}

test "a ban in one word outlasts a change of apostrophe" {
  (first, second) = each(("'", "’"), ("’", "'"))
  changed = "it{first}s{forbid_here}" + left + "{backspace}{second}{open_contractions}"
  expect lines_after(changed) == ["it's"] and lines_after(changed + "w") == ["x's"]
  expect screen_of(changed).count("forbidden in this word") == 1
}

// Types each run of keys after opening the letter again.
fn lines_after_sittings(sittings: [Str]) -> List<Text> {
  var letter = letter_of("")
  for keys in sittings {
    letter = letter_file.decode(letter.braille, letter_file.encode(letter_after(keys, letter)))
  }

  lines_of(letter)
}

fn underlined(frame: tui.Frame) -> Text {
  frame.runs()
    .flat_map(row => row.filter(run => run.style.underline).map(run => copy run.text))
    .join("")
}

test "punctuation doesn't carry a ban to another word" {
  (first, second) = ("Bring a dish." + forbid_here, left + " to display")
  expect lines_after(first + second) == [",br+ a di% to 4play4"]
  expect lines_after_sittings([first, second]) == [",br+ a di% to 4play4"]
  expect lines_after("dish." + forbid_here + home + delete.repeat(4) + "display") == ["4play4"]
}

test "a ban covers the letters that are added to its word, and lasts while they do" {
  (first, second) = ("dish" + forbid_here + "es", home + delete.repeat(4) + "Dish")
  expect underlined(frame_of(first + " and")) == "dishes"
  expect lines_after(first + second) == [",di%es"]
  expect lines_after_sittings([first, second]) == [",di%es"]
}

test "a word that's typed before or after a banned one doesn't get its ban" {
  expect lines_after("dish" + forbid_here + home + "display ") == ["4play di%"]
  expect lines_after("dish" + forbid_here + " display") == ["di% 4play"]
  expect lines_after("dish" + forbid_here + "display" + left.repeat(7) + " ") == ["di% 4play"]
}

test "in a word that's split, a ban stays with the letters that it was made on" {
  expect underlined(frame_of("dishes" + forbid_here + left.repeat(2) + " ")) == "dishes"
  expect underlined(frame_of("dish" + forbid_here + "es" + left.repeat(2) + " ")) == "dish"
}

test "a word that's deleted along with its space leaves no ban to the next, even after an undo" {
  joined = "dish" + forbid_here + " display" + left.repeat(7) + backspace
  expect lines_after(joined + each("", backspace + undo) + backspace.repeat(4)) == ["4play"]
}

test "two words that are joined and then corrected are one word" {
  joined = "dish" + forbid_here + " es" + left.repeat(2) + backspace
  expect lines_after(joined + home + delete.repeat(4) + "Dish") == [",di%es"]
}

test "two words that are joined have the bans of both" {
  joined = "dish" + forbid_here + " thing" + forbid_here + left.repeat(5) + backspace
  expect lines_after(joined) == ["di%th+"] and lines_after_sittings([joined]) == ["di%th+"]
  expect lines_after("dishthing") == ["4h?+"]
}

test "a letter that the table lacks keeps its word's ban, and a sign that it lacks doesn't" {
  (added, expected) = each(("ï", "di%"), ("»", "4h"))
  retyped = "dish" + forbid_here + added + home + delete.repeat(4) + "dish" + delete
  expect lines_after(retyped) == [expected]
}

test "a contraction can be allowed again from outside any word" {
  expect screen_of("other{open_contractions}e\r {open_contractions}")
    .contains("Forbidden contractions")
  expect lines_after("other{open_contractions}e\r {open_contractions}we") == ["o!r "]
}

test "Ctrl-T and one key set a style, which lasts through Enter and Backspace" {
  narrow = styled([""])
  typed = "Club news{open_styles}h\rHello"
  expect lines_after(typed, narrow) == ["     ,club news", ",hello"]
  expect lines_after(typed + "{open_styles}a", narrow) == ["     ,club news", "  ,hello"]

  split = typed + left.repeat(11) + "\r"
  expect lines_after(split, narrow) == ["       ,club", "        news", ",hello"]
  expect lines_after(split + backspace, narrow) == ["     ,club news", ",hello"]
  expect lines_after("\rClub{open_styles}h{home}{backspace}", narrow) == ["       ,club"]
}

test "each key of the styles' dialog acts once and closes it, and can be undone" {
  (narrow, word) = (styled([""]), "a".repeat(12))
  (key, first, second) = each(("p", 0, 0), ("b", 2, 0), ("l", 0, 2), ("h", 4, 4), ("a", 2, 0))
  keys = "{word} {word}{open_styles}{key}"
  expect lines_after(keys, narrow) == [" ".repeat(first) + word, " ".repeat(second) + word]
  expect not screen_of(keys).contains("Style of")
  expect lines_after(keys + "{open_styles}h{open_styles}p" + undo, narrow)
    == ["    {word}", "    {word}"]
}

test "Ctrl-T and n set or clear the mark for a new page, and a style leaves it alone" {
  expect screen_of("a\ri{open_styles}n{open_styles}b")
    .contains("Page 2 of 2, line 1 of 25 · 4 cells")
  expect screen_of("a\ri{open_styles}b{open_styles}n{open_styles}n")
    .contains("Page 1 of 1, line 2 of 25 · 4 cells")
}

test "Enter and then Backspace at the start of a marked paragraph keep its mark" {
  var app = App(styled(["one", "two"], PageSetup { cells: 20, lines: 3 }))
  _ = frame_after(edit app, "{open_styles}n{home}\r{backspace}")
  expect emboss.brf(app.editor.letter) == "\"O\r\n\x0cTWO\r\n\x0c"
}

test "the print shows each paragraph's style and mark" {
  var app = App(styled(["h:one", "two", "n:six", "b:", "ln:ten"]))
  frame = frame_after(edit app, "")
  rows = frame.text().lines()
  expect rows[0].contains("Print · list item · new page") and frame.cursor == (7, 5)
  for at, start in ["│H  one ", "│   two ", "│ N six ", "│B   ", "│LN ten "] {
    expect rows[at + 1].starts_with(start)
  }
}

test "the caret moves by the rows that are drawn beside the tags" {
  var app = App(styled(["b:" + "a".repeat(60)]))
  expect frame_after(edit app, "").cursor == (15, 2)
  expect frame_after(edit app, up).cursor == (15, 1)
}

test "keys that the styles' dialog doesn't list do nothing, and Esc cancels it" {
  keys = "a" + open_styles + each("x", "\r", backspace, undo, paste("hb"))
  expect screen_of(keys).contains("p  plain (as it is now)") and lines_after(keys) == ["a"]
  expect not screen_of(keys + escape).contains("Style of") and lines_after(keys + escape) == ["a"]
}

test "Ctrl-P changes the page size" {
  screen = screen_of("aaa aaa aaa" + enter_setup("4", "2"))
  expect screen.contains("Page 2 of 2, line 1 of 2 · 9 cells") and not screen.contains("Page size")
  expect lines_after("aaa aaa" + fill_page_dialog(cells: "4") + escape) == ["aaa aaa"]
}

test "a page size that can't be is refused" {
  (cells, lines) = each(("1", "25"), ("40", "0"), ("", "25"), ("-4", "x"), ("9".repeat(19), "1"))
  screen = screen_of(enter_setup(cells, lines))
  expect screen.contains("at least 2 cells") and screen.contains("line 1 of 25")
}

test "the first page number is set in the page's dialog, as one undo step" {
  var app = App(styled(["one", "two", "h:Club news", "", "ten"]))
  numbered = frame_after(edit app, "{up}{up}" + enter_setup(first_number: "9")).text()
  expect numbered.contains("Page 2 of 2, line 2 of 5 · 62 cells")
  expect frame_after(edit app, undo).text().contains("Page 1 of 1, line 3 of 5 · 22 cells")
}

test "the first page number is kept when the size changes, until it's cleared" {
  keys = enter_setup(first_number: each("1", " 9999 ")) + enter_setup("10", "2")
  expect screen_of(keys).contains("line 2 of 2 · 10 cells")
  expect screen_of(keys + enter_setup(first_number: each("", " ")))
    .contains("line 1 of 2 · 0 cells")
}

test "a first number that can't be is refused" {
  screen =
    screen_of(enter_setup(first_number: each("0", "10000", "x", "-1", "1.5", "9".repeat(20))))
  expect screen.contains("has to be 1 to 9999, or empty.") and screen.contains("line 1 of 25")
}

test "a first page number is refused with 1 line to a page" {
  keys = each(
    enter_setup("40", "1") + enter_setup(first_number: "1"),
    enter_setup(first_number: "1") + enter_setup("40", "1"),
  )
  expect screen_of(keys).contains("A numbered page needs at least 2 lines.")
}

// The saved pages' top lines, with · for a blank cell.
fn top_lines(app: App) -> List<Text> {
  saved_pages(app.editor.letter).map(page => page[0].replace(" ", "·"))
}

test "a title is put into braille as a paragraph is, without the spaces at its ends" {
  (cells, title, expected) = each(
    (30, "  The garden, 3 July ", ",!·G>D51·#C·,JULY···········#A"),
    (20, "Plan B", ",PLAN·;,B·········#A"),
    (20, "   ", "··················#A"),
    (20, "cafe\u{301}", "CAF^/E············#A"),
    (20, paste("one\r\ntwo\n"), `"O·TWO············#A`),
    (20, "on\ne", `"O················#A`),
  )
  var app = App(styled(["one"], PageSetup { cells, lines: 3, first_number: 1 }))
  _ = frame_after(edit app, enter_setup(title: title))
  expect top_lines(app) == [expected]
}

test "Ctrl-B and Ctrl-F mark nothing in the title's field" {
  var app = App(titled(""))
  _ = frame_after(edit app, enter_setup(title: "dish{mark_boundary}{open_contractions}"))
  expect app.editor.letter.setup.title == "dish" and print_of(app.editor.letter) == "one\ntwo\nsix"
}

test "a title is one undo step with the rest of its dialog" {
  var app = App(titled("Club news"))
  _ = frame_after(edit app, enter_setup(cells: "10", first_number: "1", title: "Plan"))
  expect top_lines(app) == [",PLAN···#A", ",PLAN···#B"]

  _ = frame_after(edit app, undo)
  expect top_lines(app) == [",CLUB·NEWS········#I", ",CLUB·NEWS·······#AJ"]
}

test "a title stays in the dialog while another field is refused" {
  screen = screen_of(enter_setup(first_number: "0", title: "Club news"))
  expect screen.contains("has to be 1 to 9999") and screen.contains("Running title      Club news")
}

test "any title is accepted, and moves no line" (title: Text, seed: u64) {
  before = any_letter(seed)
  var app = App(before)
  _ = frame_after(edit app, enter_setup(title: paste(title.replace(escape, ""))))
  after = app.editor.letter
  expect app.dialog is :closed
    and after.pages == before.pages
    and lines_of(after) == lines_of(before)
  expect after.setup == PageSetup { ..before.setup, title: after.setup.title }
}

test "a page that's wider than the screen scrolls to the caret" {
  huge = "{1 << 56}"
  expect screen_of(enter_setup(huge, huge) + "a".repeat(100) + "z").contains("⠁⠁⠁⠁⠵")
  expect screen_of(enter_setup(huge, huge) + enter_setup(first_number: "1") + "az{open_styles}h")
    .contains("⠁⠵")
}

test "the cells of very wide numbered pages are still counted" {
  var app =
    App(styled(List.filled(128, "n:"), PageSetup { cells: 1 << 56, lines: 2, first_number: 1 }))

  expect frame_after(edit app, "").text().contains("9223372036854775808 cells in all")
}

const some_keys: List<Text> = [
  "the",
  "B",
  "7",
  " ",
  "\r",
  "日",
  "w",
  "e",
  "\t",
  backspace,
  delete,
  up,
  down,
  right,
  left,
  home,
  end,
  page_up,
  page_down,
  mark_boundary,
  open_contractions,
  next_missing,
  open_page_dialog,
  redo,
  undo,
  enter_setup(cells: "2"),
  "{open_page_dialog}\t\t98\r",
  fill_page_dialog(first_number: "1") + "\tThe 日\r",
  open_styles,
  "{open_styles}h",
  "{open_styles}l",
  "{open_styles}a",
  "{open_styles}n",
]

type Extent = Int where 0 <= it <= 100

test "no keys break the screen, at any size" (keys: List<u8>, columns: Extent, rows: Extent) {
  var app = App(letter_of("The other\n\n12 theatres"))
  typed = keys.first_items(30).map(key => some_keys[key % some_keys.size]).join("")
  frame = frame_after(edit app, typed, (columns, rows / 3))
  if frame.cursor is some((x, y)) { expect 0 <= x < columns and 0 <= y < rows / 3 }
}
