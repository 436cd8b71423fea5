import ./samples { letter_of, lines_of, print_of, styled }

const newsletter: Str = embed "../examples/newsletter.txt"

test "a new letter has one empty line on one page" {
  letter = letter_of("")
  expect lines_of(letter) == [""] and letter.cell_count() == 0 and letter.page_count() == 1
}

test "any kind of line ending starts a paragraph, and accents join their letters" {
  expect print_of(letter_of("\u{feff}a\r\nb\rc\n\ne\u{301}\n")) == "a\nb\nc\n\né"
}

test "the braille follows each edit" {
  var letter = letter_of("sing")
  expect letter.insert(Position { at: 1 }, "o\nth") == Position { paragraph: 1, at: 2 }
  expect lines_of(letter) == ["s", "?+"]

  letter.remove(Position { at: 2 })
  expect print_of(letter) == "sothing" and lines_of(letter) == ["so?+"]

  letter.insert_boundary(Position { at: 3 })
  expect print_of(letter) == "sot|hing" and lines_of(letter) == ["soth+"]

  letter.remove(Position { at: 3 })
  expect lines_of(letter) == ["so?+"]
}

test "a step goes from one paragraph to the next, and stops at the ends" {
  letter = letter_of("a\nb")
  expect letter.after(Position { at: 1 }) == Position { paragraph: 1 }
  expect letter.before(Position { paragraph: 1 }) == Position { at: 1 }
  expect letter.before(Position {}) is none and letter.after(letter.end()) is none
}

test "the counts follow the page size" {
  var letter = letter_of("and the people\n\nfor you")
  expect letter.cell_count() == 8 and letter.page_count() == 1

  letter.set_up_pages(PageSetup { cells: 3, lines: 2 })
  expect lines_of(letter) == ["& !", "p", "", "= y"]
  expect letter.cell_count() == 7 and letter.page_count() == 2

  letter.set_up_pages(PageSetup { cells: 3, lines: 3 })
  expect letter.page_count() == 2
}

test "a style is remembered while the page is too narrow for it" {
  var letter = styled(["Club news"])
  letter.set_format(0, Format { style: :heading })
  letter.set_up_pages(PageSetup { cells: 9 })
  expect lines_of(letter) == [",club", "news"]

  letter.set_up_pages(PageSetup { cells: 20 })
  expect lines_of(letter) == ["     ,club news"] and letter.cell_count() == 15
}

// Each paragraph's style by its key, with n if it's marked.
fn formats_of(letter: Letter) -> Text {
  letter.paragraphs
    .map(each => "{each.format.style.key}{if each.format.is_marked { "n" } else { "" }}")
    .join(" ")
}

test "every part of a split paragraph keeps its style, and only the first keeps the mark" {
  (key, at) = (each("p", "b", "l", "h"), each(0, 1, 2))
  var letter = styled(["{key}n:ab "])
  _ = letter.insert(Position { at }, "x\n\ny")
  expect formats_of(letter) == "{key}n {key} {key}"
}

test "paragraphs added at a heading's very end are plain" {
  var letter = styled([each("hn:ab", "hn:"), "l:ab"], PageSetup { cells: each(9, 20) })
  _ = letter.insert(letter.end(), "\n")
  _ = letter.insert(Position { at: letter.items(0).size }, "x\n\ny")
  expect formats_of(letter) == "hn p p l l"
}

test "a join keeps the first's format, or if that's empty, the second's style and either's mark" {
  (first, second, expected) = each(
    ("b:a", "hn:a", "b"),
    ("bn: ", "h:a", "bn"),
    ("b:|", "h:a", "b"),
    ("", "hn:a", "hn"),
    ("bn:", "l:", "ln"),
    ("bn:", "n:a", "pn"),
    ("b:", "l:a", "l"),
  )
  var letter = styled([first, second])
  letter.remove(Position { at: letter.items(0).size })
  expect formats_of(letter) == expected
}

test "all the plain paragraphs can be made body" {
  var letter = styled(["a", "h:a", "n:", "ln:a", "b:a"])
  letter.make_plain_body()
  expect formats_of(letter) == "b h bn ln b"
}

test "forbidding reaches one word or every paragraph, and text that's typed later" {
  var letter = letter_of("for for\nfor")
  letter.forbid_in_word(0, Span { from: 4, to: 7 }, "for", true)
  expect lines_of(letter) == ["= for", "="]

  letter.forbid_everywhere("for", true)
  _ = letter.insert(letter.end(), " fort")
  expect lines_of(letter) == ["for for", "for fort"]

  letter.forbid_everywhere("for", false)
  expect lines_of(letter) == ["= for", "= =t"]
}

test "the sample newsletter has 357 cells" { expect letter_of(newsletter).cell_count() == 357 }

test "missing characters are counted" {
  expect letter_of("5€\n\t☃ €").missing() == Map.of_pairs([('€', 2), ('\t', 1), ('☃', 1)])
}
