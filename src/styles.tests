import ./samples { ascii, english, marked }
import ./translate

// Shows the lines with · for each blank cell, and / between them.
fn shown(text: Str, style: Style, width: Width = 20) -> Text {
  cells = translate.paragraph(english, marked(text), [])
  lines(cells, style, width, english.indicator(:continuation)[0])
    .map(line => "·".repeat(line.indent) + ascii(line.cells).replace(" ", "·"))
    .join("/")
}

test "body indents its first line, and a list item all the others" {
  expect shown("The roses by the gate have come out at last.", :body)
    == `··,!·roses·by·!·gate/h·come·\·at·la/4`
  expect shown("- Bring a jar of jam and a dish of mint.", :list_item)
    == "-·,br+·a·j>·(·jam·&/··a·4h·(·m9t4"
}

test "a heading is centred, with any odd cell on the right" {
  expect shown("Club news", :heading) == "·····,club·news"
  expect shown("Club", :heading) == "·······,club"
  expect shown("  News from the garden club  ", :heading) == "···,news·f·!·g>d5/········club"
}

test "spaces at a styled paragraph's ends make no cells" {
  style: Style = each(:body, :list_item, :heading)
  expect shown(each("", "   ", " | "), style) == ""
  expect shown(each("  a  a  ", "| | a  a | |"), style) == shown("a  a", style)
  expect shown(" a ", :plain) == "·a·"
}

test "a word is divided only if it starts a line and doesn't fit that line's room" {
  word = "a".repeat(11)
  expect shown(word, :list_item, 12) == "aaaaaaaaaaa"
  expect shown(word, :body, 12) == `··aaaaaaaaa"/aa`
  expect shown(word, :heading, 12) == `···aaaaa"/···aaaaaa`
  expect shown("hi {word}", :list_item, 12) == `hi/··aaaaaaaaa"/··aa`
  expect shown("hi {word}", :body, 12) == "··hi/aaaaaaaaaaa"
}

test "every style acts as plain on a page narrower than 10 cells" {
  expect shown("Club news", each(Style.all), 9) == ",club/news"
  expect shown(" a ", each(Style.all), 9) == "·a·"
  expect shown("news", :heading, 10) == "···news"
}
