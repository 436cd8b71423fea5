import ./page_setup { PageSetup }
import ./samples { english_table, letter_of, lines_of, saved_pages, styled, titled }
import ./table_file

test "lines and pages end where the page size says" {
  var letter = letter_of("Dear Ann,\n\nThe 2 of us")
  letter.set_up_pages(PageSetup { cells: 10, lines: 2 })
  expect brf(letter) == ",DE> ,ANN1\r\n\r\n\x0c,! #B ( U\r\n\x0c"
}

// The saved lines of each page, with · for a blank cell.
fn saved(letter: Letter) -> List<List<Text>> {
  saved_pages(letter).map(page => page.map(line => line.replace(" ", "·")))
}

test "indents are saved and counted, and the blanks after a heading aren't" {
  letter = styled([
    "h:Club news",
    "b:The roses by the gate have come out at last.",
    "l:- Bring a jar of jam and a dish of mint.",
  ])
  expect letter.cell_count() == 83
  expect saved(letter) == [
    [
      "·····,CLUB·NEWS",
      "··,!·ROSES·BY·!·GATE",
      `H·COME·\·AT·LA/4`,
      "-·,BR+·A·J>·(·JAM·&",
      "··A·4H·(·M9T4",
    ],
  ]
}

test "a page that ends early isn't padded" {
  letter = styled(["one", "two", "six", "h:Club news", "", "ten"])
  expect saved(letter) == [[`"O`, "TWO", "SIX"], ["·····,CLUB·NEWS", "", "T5"]]
  expect saved(styled(["n:one", "n:two", "six"])) == [[`"O`], ["TWO", "SIX"]]
}

test "blank paragraphs at the end, or before a mark, make no sheet of their own" {
  setup = PageSetup { cells: 20, lines: 3, first_number: 1 }
  first: List<Text> = ["··················#A", `"O`, "TWO"]
  blank: Str = each("", "   ")
  ended = styled(["one", "two", blank], setup)
  expect saved(ended) == [first] and ended.cell_count() == 25

  marked = styled(["one", "two", blank, "n:six"], setup)
  expect saved(marked) == [first, ["··················#B", "SIX"]] and marked.cell_count() == 48
}

test "blank lines are saved if they fit their page, are marked or have text after them" {
  setup = PageSetup { cells: 20, lines: 2 }
  expect saved(styled(["one", "", "", "n:six"], setup)) == [[`"O`, ""], ["SIX"]]
  expect saved(styled(["one", "two", "", "six"], setup)) == [[`"O`, "TWO"], ["", "SIX"]]
  expect saved(styled(["one", "two", "n:", "n:six"], setup)) == [[`"O`, "TWO"], [""], ["SIX"]]
  expect saved(styled(["", "", ""], setup)) == [["", ""]]
}

test "blank paragraphs at the very start, before a mark, make a blank first sheet" {
  expect saved(styled(["", "", "", "n:six"], PageSetup { lines: 2 })) == [["", ""], ["SIX"]]
}

// On pages of 2 lines, by the sample table with the no-break space added.
fn with_no_break_spaces(text: Str) -> Letter {
  own = table_file.parse(english_table + "separator U+00A0 0\n")
  var letter = Letter.of_text(Frozen.of(own), text)
  letter.set_up_pages(PageSetup { lines: 2 })
  letter
}

test "a last paragraph of no-break spaces is left out, but not if the table lacks them" {
  spaces = "\u{a0}\u{a0}"
  expect saved(with_no_break_spaces("one\ntwo\n{spaces}")) == [[`"O`, "TWO"]]

  lacking = styled(["one", "two", spaces], PageSetup { lines: 2 })
  expect lacking.missing() == Map.of_pairs([('\u{a0}', 2)])
  expect brf(lacking) fails MissingCharacters {}
}

test "no-break spaces that are too many for a line are left out with their continuation sign" {
  letter = with_no_break_spaces("one\ntwo\n" + "\u{a0}".repeat(41))
  expect lines_of(letter)[2] == " ".repeat(39) + `"` and saved(letter) == [[`"O`, "TWO"]]
}

test "a last paragraph of a single dot gets its own sheet" {
  expect saved(styled(["one", "two", "a"], PageSetup { lines: 2 })) == [[`"O`, "TWO"], ["A"]]
}

test "a page's top line holds its number, which counts among its lines and cells" {
  letter = styled(["one", "two", "h:Club news", "", "ten"], PageSetup {
    cells: 20,
    lines: 5,
    first_number: 9,
  })

  expect letter.cell_count() == 62
  expect saved(letter) == [
    ["··················#I", `"O`, "TWO"],
    ["·················#AJ", "·····,CLUB·NEWS", "", "T5"],
  ]
}

test "there are no pages if a number can't be written" {
  var letter = styled(["one", "two"], PageSetup { cells: 3, lines: 2, first_number: 98 })
  expect saved(letter) == [["#IH", `"O`], ["#II", "TWO"]]

  letter.set_up_pages(PageSetup { ..letter.setup, first_number: 99 })
  expect brf(letter) fails numbering.Problem.too_wide(100)
}

test "numbers go on past 9999" {
  letter = styled(["a", "a"], PageSetup { cells: 6, lines: 2, first_number: 9999 })
  expect saved(letter) == [["·#IIII", "A"], ["#AJJJJ", "A"]]
}

test "a running title starts each numbered page, and adds nothing to the count" {
  letter = titled("Club news")
  expect saved(letter) == [[",CLUB·NEWS········#I", `"O`, "TWO"], [",CLUB·NEWS·······#AJ", "SIX"]]
  expect letter.cell_count() == 48 and titled("").cell_count() == 48
}

test "a title obeys the bans that a paragraph would, and not those on one word" {
  var letter = titled("The end", ["the"])
  letter.forbid_in_word(0, print.Span { from: 0, to: 3 }, "the", true)
  expect saved(letter) == [[",!·5D·············#I", "?E"]]

  letter.forbid_everywhere("the", true)
  expect saved(letter) == [[",?E·5D············#I", "?E"]]

  letter.forbid_everywhere("the", false)
  expect saved(letter)[0][0] == ",!·5D·············#I"
}

test "there are no pages if the title would touch any page's number" {
  title = "a".repeat(17)
  expect saved(titled(title, ["one"])) == [["AAAAAAAAAAAAAAAAA·#I", `"O`]]
  expect brf(titled(title)) fails numbering.Problem.long_title(10, 1)
  expect brf(titled(title + " aaa aaa")) fails numbering.Problem.long_title(9, 8)
}

test "there are no pages if the title has a character that the table lacks" {
  expect brf(titled(each("5€", "a\ttab", "two\nlines"))) fails MissingCharacters {}
}

test "without numbers, no title is written or stops the pages" {
  var letter = titled(each("Club news", "5€", "a".repeat(30)))
  letter.set_up_pages(PageSetup { ..letter.setup, first_number: none })
  expect saved(letter) == [[`"O`, "TWO", "SIX"]] and letter.cell_count() == 8
}

test "there are no pages while a character is missing" {
  expect brf(letter_of(each("☃", "fine\nand a\ttab"))) fails MissingCharacters {}
}

type Small = Int where 2 <= it <= 9

test "the file fits the page, and has the cells and pages that were counted" (
  keys: List<u8>,
  cells: Small,
  lines: Small,
) {
  var letter =
    letter_of(keys.map(key => ["a", "B", "7", " ", "\n", "day", "é", "."][key % 8]).join(""))
  letter.set_up_pages(PageSetup { cells, lines: lines - 1 })
  pages = saved_pages(letter)
  expect pages.size == letter.page_count()
  expect pages.all(page => page.size < lines and page.all(line => line.size <= cells))
  expect pages[..pages.size - 1].all(page => page.size == lines - 1)
  expect brf(letter).count(byte => byte >= ' ') == letter.cell_count()
}
