import ./samples { ascii, english, marked }
import ./translate

fn wrapped(text: Str, width: Width) -> List<Line> {
  lines(translate.paragraph(english, marked(text), []), width, english.indicator(:continuation)[0])
}

fn shown(text: Str, width: Width) -> Text {
  wrapped(text, width).map(line => ascii(line)).join("/")
}

test "a line is filled by cells, and not by print characters" {
  expect shown("knowledge and people", 5) == "k & p"
  expect shown("Al 12", 6) == ";,al/#ab"
}

test "a word that just fits stays on its line" {
  expect shown("aa aa aa", 5) == "aa aa/aa"
  expect shown("aa aa aa", 4) == "aa/aa/aa"
}

test "spaces are dropped only where a line ends" {
  expect shown("  aa  a     aa", 8) == "  aa  a/aa"
  expect shown("aaaa      ", 4) == "aaaa"
  expect shown("   aaaa", 4) == "aaaa"
}

test "an empty paragraph is one blank line" { expect wrapped(each("", "|", "      "), 4) == [[]] }

test "a word longer than the line is divided, with the continuation sign" {
  expect shown("a aaaaaaa a", 4) == `a/aaa"/aaaa/a`
  expect shown("123456", 4) == `#ab"/cdef`
}

test "a sign isn't parted from its indicator or its other cells, if there's any way" {
  expect shown("aaAaa", 4) == `aa"/,aaa`
  expect shown("aadayaa", 4) == `aa"/"daa`
  expect shown("é", 2) == `^"//e`
}

type Narrow = Int where 2 <= it <= 12

test "no cell is lost, no words run together, and no line is too wide" (
  keys: List<u8>,
  width: Narrow,
) {
  text = keys.map(key => ["a", "B", "7", " ", " ", "day", "é", "|"][key % 8]).join("")
  var joined = ""
  for line in wrapped(text, width) {
    expect line.size <= width
    is_continued = line.last()?.origin == :indicator(:continuation)
    joined.add(if is_continued { ascii(line[..line.size - 1]) } else { ascii(line) + " " })
  }

  expect joined.words().list()
    == ascii(translate.paragraph(english, marked(text), [])).words().list()
}
