// Tries made-up print on the sample table alone: its indicators have to read as English Braille's
// do, its words have to be as short as they can be, and no character may be skipped. These checks
// share no code with the translator, or with reader.tests and model.tests, which take any table.
import ./code { Place }
import ./samples { ascii, english, marked }
import ./translate

const digits = "1234567890"
const digit_letters = "abcdefghij"

// Reads one uncontracted word of Braille ASCII back into print, by its cells alone.
fn read_word(cells: Str) -> Text {
  var text = "", rest = cells, in_number = false, in_capitals = false, is_capital = false
  while not rest.is_empty() {
    sign = [",,", ",'", ",", "#", ";"].first_where(each => rest.starts_with(each)) else rest[..1]
    rest = rest[sign.size..]
    if in_number and digit_letters.find(sign[0]) is some(at) {
      text.add(digits[at..at + 1])
      continue
    }

    if sign[0].is_letter() {
      text.add(if is_capital or in_capitals { sign.upper_ascii() } else { sign })
    }

    if sign == "4" { text.add(".") }
    if sign == "6" { text.add("!") }
    in_number = sign == "#" or (in_number and sign == "4")
    in_capitals = sign == ",," or (in_capitals and sign[0].is_letter())
    is_capital = sign == ","
  }

  text
}

type Key = u8 where it < 12

test "the indicators let a reader get the print back" (keys: List<Key>) {
  text = keys.map(key => "abkABK12.! |"[key]).utf8_lossy()
  all_contractions = english.contractions.map(each => each.name())
  cells = ascii(translate.paragraph(english, marked(text), all_contractions))
  expect cells.split(' ').map(word => read_word(word)).join(" ") == text.replace("|", "")
}

// Tries every way to write `word[at..]`, which has only small letters and boundaries.
fn fewest_cells(word: Str, at: Int, forbidden: [Text]) -> Int {
  if at == word.size { return 0 }

  var fewest = fewest_cells(word, at + 1, forbidden) + if word[at] == '|' { 0 } else { 1 }
  for each in english.contractions {
    name = each.name()
    if not word[at..].starts_with(name) or forbidden.has(name) { continue }

    is_first = word[..at].replace("|", "").is_empty()
    is_last = word[at + name.size..].replace("|", "").is_empty()
    place: Place = match (is_first, is_last) {
      (true, true) => :word
      (true, false) => :start
      (false, true) => :end
      (false, false) => :middle
    }

    if each.places.has(place) {
      fewest = min(fewest, each.cells.size + fewest_cells(word, at + name.size, forbidden))
    }
  }

  fewest
}

const groups = ["|", "t", "h", "e", "a", "r", "d", "the", "ing", "con", "ence", "one"]

test "no allowed way to write a word is shorter" (parts: List<Key>, banned: Key) {
  word = parts.first_items(4).map(part => groups[part]).join("")
  forbidden: List<Text> = [groups[banned]]
  cells = translate.paragraph(english, marked(word), forbidden)
  expect cells.count(cell => cell.origin is not :indicator(_)) == fewest_cells(word, 0, forbidden)
}

test "the cells spell out the print, each character once and in order" (
  parts: List<Key>,
  end: Text,
) {
  text = parts.map(part => groups[part] + if part % 3 == 0 { " " } else { "" }).join("") + end
  items = marked(text)
  var cells = translate.paragraph(english, items, [])
  cells.dedup_by(cell => (cell.from, cell.to))
  expect cells.flat_map(cell => copy items[cell.from..cell.to]) == marked(text.replace("|", ""))
}
