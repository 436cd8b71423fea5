import ./samples { ascii, english, marked }
import ./translate

fn wrapped(text: Str, first: Width, later: Width? = none) -> List<Line> {
  room = Room { first, later: later else first }
  lines(translate.paragraph(english, marked(text), []), room, english.indicator(:continuation)[0])
}

fn shown(text: Str, first: Width, later: Width? = none) -> Text {
  wrapped(text, first, later).map(line => ascii(line)).join("/")
}

test "a line is filled by cells, and not by print characters" {
  expect shown("knowledge and people", 5) == "k & p"
  expect shown("Al 12", 6) == ";,al/#ab"
}

test "a word that just fits stays on its line" {
  expect shown("aa aa aa", 5) == "aa aa/aa"
  expect shown("aa aa aa", 4) == "aa/aa/aa"
}

test "a line doesn't end at a hyphen" { expect shown("No jam-making", 10) == ",no/jam-mak+" }

test "spaces are dropped only where a line ends" {
  expect shown("  aa  a     aa", 8) == "  aa  a/aa"
  expect shown("aaaa      ", 4) == "aaaa"
  expect shown("   aaaa", 4) == "aaaa"
}

test "an empty paragraph is one blank line" { expect wrapped(each("", "|", "      "), 4) == [[]] }

test "a word longer than the line is divided, with the continuation sign" {
  expect shown("a aaaaaaa a", 4) == `a/aaa"/aaaa/a`
  expect shown("123456", 4) == `#ab"/cdef`
}

test "a sign isn't parted from its indicator or its other cells, if there's any way" {
  expect shown("aaAaa", 4) == `aa"/,aaa`
  expect shown("aadayaa", 4) == `aa"/"daa`
  expect shown("é", 2) == `^"//e`
}

test "the first line has room of its own" {
  expect shown("aa aa aa aa", 3, 5) == "aa/aa aa/aa"
  expect shown("aa aa aa aa", 5, 3) == "aa aa/aa/aa"
}

test "a word is divided by the room on the line that it starts" {
  expect shown("aaaaa", 3, 5) == `aa"/aaa`
  expect shown("a aaaaa", 3, 5) == "a/aaaaa"
  expect shown("a aaaaa", 5, 3) == `a/aa"/aaa`
}

type Narrow = Int where 2 <= it <= 12

test "no cell is lost, no words run together, and no line is too wide" (
  keys: List<u8>,
  first: Narrow,
  later: Narrow,
) {
  text = keys.map(key => ["a", "B", "7", " ", " ", "day", "é", "|"][key % 8]).join("")
  var joined = ""
  for at, line in wrapped(text, first, later) {
    expect line.size <= if at == 0 { first } else { later }
    is_continued = line.last()?.origin == :indicator(:continuation)
    joined.add(if is_continued { ascii(line[..line.size - 1]) } else { ascii(line) + " " })
  }

  expect joined.words().list()
    == ascii(translate.paragraph(english, marked(text), [])).words().list()
}
