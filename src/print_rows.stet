// Wraps the print into rows of the screen.
import unicode
import ./letter { Letter, Position }
import ./print { Item }

// The items `from..to` of a paragraph.
pub data Row { paragraph: Size, from: Size, to: Size }

// A character that takes no room of its own, such as a control character, gets a visible stand-in.
pub fn glyph(item: Item) -> Char {
  char = item.char() else return '¦'
  if char.is_unsafe_to_print() or char == '\t' or unicode.char_width(char) < 1 { '□' } else { char }
}

pub fn width(items: [Item]) -> Int { items.sum(item => unicode.char_width(glyph(item))) }

// A row ends after a space if it can. The last column is kept free for the caret.
fn rows(letter: Letter, paragraph: Size, columns: Int) -> List<Row> {
  items = letter.items(paragraph)
  var done = List<Row>(), from: Size = 0, after_space: Size = 0, used = 0
  for at, item in items {
    size = unicode.char_width(glyph(item))
    while used + size >= columns and from < at {
      to = if after_space > from { after_space } else { at }
      done.push(Row { paragraph, from, to })
      (from, used) = (to, width(items[to..at]))
    }

    used += size
    if item.char() == ' ' { after_space = at + 1 }
  }

  done.push(Row { paragraph, from, to: items.size })
  done
}

// `rows[current]` holds the position that the window was made for.
pub data Window { rows: List<Row>, current: Size }

// Returns the position's row, and at least `reach` rows on each side where the letter has them.
pub fn around(letter: Letter, position: Position, columns: Int, reach: Int) -> Window {
  var found = rows(letter, position.paragraph, columns)
  var current = found.count(row => row.from <= position.at) - 1
  var first = position.paragraph, last = position.paragraph
  while current < reach and first > 0 {
    first -= 1
    above = rows(letter, first, columns)
    current += above.size
    found = above + found
  }

  while found.size - current <= reach and last + 1 < letter.paragraphs.size {
    last += 1
    found.append(rows(letter, last, columns))
  }

  Window { rows: found, current }
}

pub fn Row.column_of(self, letter: Letter, position: Position) -> Int {
  width(letter.items(@paragraph)[@from..position.at])
}

// The last position in the row that isn't past this column.
pub fn Row.position_at(self, letter: Letter, column: Int) -> Position {
  items = letter.items(@paragraph)

  // The gap after a wrapped row is the start of the next one.
  end = if @to == items.size { @to } else { @to - 1 }
  var at = @from
  while at < end and width(items[@from..at + 1]) <= column { at += 1 }
  Position { paragraph: @paragraph, at }
}
