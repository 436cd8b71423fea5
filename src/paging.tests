import ./page_setup { Height, PageSetup }
import ./samples { lines_of, styled }

// Shows the pages with | between them, and / between their lines, which aren't indented.
fn shown(paragraphs: [Str], lines: Height = 5, cells: Width = 20) -> Text {
  letter = styled(paragraphs, PageSetup { cells, lines })
  all = lines_of(letter).map(line => Text(line.trim()))
  letter.pages.map(page => all[page.from..page.to].join("/")).join("|")
}

test "a marked paragraph starts a new page, unless it's first on one already" {
  expect shown(["n:one", "n:two", "six"]) == `"o|two/six`
  expect shown(["one", "two", "n:six"], 2) == `"o/two|six`
  expect shown(["a", "n:", "n:", "i"]) == "a||/i"
}

test "a heading goes to the page that has the start of its text" {
  expect shown(["one", "two", "six", "h:Club news", "", "ten"]) == `"o/two/six|,club news//t5`
  expect shown(["one", "two", "h:Club news", "", "ten"]) == `"o/two/,club news//t5`
  expect shown(["a", "h:aaaaaaaa iiiiiiii", "o"], 3) == "a|aaaaaaaa/iiiiiiii/o"
}

test "a heading stays where it is if no page could hold it with the start of its text" {
  expect shown(["one", "h:Club news", "", "ten"], 2) == `"o/,club news|/t5`
}

test "only the first line of a heading's text has to fit on its page" {
  word = "o".repeat(20)
  expect shown(["a", "h:i", "{word} o"], 3) == "a/i/{word}|o"
}

test "headings stay together, or else as many of the last as a page can hold" {
  expect shown(["a", "h:i", "h:ii", "o"], 3) == "a|i/ii/o"
  expect shown(["h:a", "h:i", "h:ii", "o"], 3) == "a|i/ii/o"
}

test "what a heading keeps with it stops at a mark or the letter's end" {
  expect shown(["a", "h:i", "n:o"], 2) == "a/i|o"
  expect shown(["a", "h:i", each("n:", "nh:"), "o"], 2) == "a/i|/o"
  expect shown(["a", "h:i"], 2) == "a/i"
  expect shown(["a", "h:i", ""], 2) == "a|i/"
}

test "a paragraph of spaces is blank in any style, and a blank heading keeps nothing" {
  blank: Str = each("  ", "|", "b:  ", "h:", "h:  ")
  expect shown(["a", "h:i", blank, "o"], 3) == "a|i//o"
  expect shown(["a", blank, "o"], 2) == "a/|o"
}

test "a character that the table lacks counts as a heading's text" {
  expect shown(["a", "h:i", "☃", "o"], 3) == "a/i/|o"
}

test "on a narrow page a heading acts as plain, and a mark still counts" {
  expect shown(["a", "h:i", "o", "n:a"], 2, 9) == "a/i|o|a"
}
