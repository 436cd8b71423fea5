// Turns a paragraph's print into braille cells, each of which says where it came from.
import ./code { Code, Indicator }
import ./contractions
import ./dots { Dots }
import ./indicators
import ./print { Item }

// A contraction is named by its position in the code's `contractions`. A `missing` cell only holds
// the place of a character that the table lacks.
pub type Origin = space | character | contraction(Size) | indicator(Indicator) | missing

// The cell stands for the items `from..to` of its paragraph, or is an indicator that precedes them.
pub data Cell { dots: Dots, origin: Origin, from: Size, to: Size }

// Whether these dots are rightly there for the items `from..to` of a word.
spec fn traces(
  braille: Code,
  word: [Item],
  forbidden: [Text],
  cell: Dots,
  origin: Origin,
  from: Int,
  to: Int,
) -> Bool {
  if not (0 <= from < to <= word.size) { return false }
  :typed(char, _) = word[from] else return false
  match origin {
    :space => to == from + 1 and char == ' ' and cell == dots.blank
    :character =>
      to == from + 1 and braille.character(char) is some(entry) and entry.cells.has(cell)
    :missing => to == from + 1 and braille.character(char) is none
    :indicator(indicator) => braille.indicator(indicator).has(cell)
    :contraction(id) => braille.contractions.get(id) is some(entry)
      and entry.cells.has(cell)
      and to == from + entry.letters.size
      and contractions.is_allowed(braille, word, forbidden, from, id)
  }
}

spec fn all_trace(braille: Code, word: [Item], forbidden: [Text], cells: [Cell]) -> Bool {
  every cell in cells {
    traces(braille, word, forbidden, cell.dots, cell.origin, cell.from, cell.to)
  }
}

// Whether a cell traces to the print of the paragraph's word that's at `start..end`.
spec fn traces_in(
  braille: Code,
  items: [Item],
  forbidden: [Text],
  cell: Cell,
  start: Int,
  end: Int,
) -> Bool {
  print.is_word(braille, items, start, end)
    and traces(
      braille,
      items[start..end],
      forbidden,
      cell.dots,
      cell.origin,
      cell.from - start,
      cell.to - start,
    )
}

pub spec fn is_traced(braille: Code, items: [Item], forbidden: [Text], cell: Cell) -> Bool {
  any start: Size, end: Size { traces_in(braille, items, forbidden, cell, start, end) }
}

// Whether some cell, other than an indicator, stands for the item at `at`.
spec fn is_written(cells: [Cell], at: Int) -> Bool {
  any cell in cells {
    cell.from <= at < cell.to and cell.origin is not :indicator(_)
  }
}

// `forbidden` names the contractions that are forbidden everywhere.
pub fn paragraph(braille: Code, items: [Item], forbidden: [Text]) -> List<Cell> {
  claim every cell in result { is_traced(braille, items, forbidden, cell) }

  // No character is left out.
  claim every at, item in items { item is :boundary or is_written(result, at) }

  // A contraction never crosses a boundary.
  claim every cell in result {
    if cell.origin is :contraction(_) {
      cell.to <= items.size and every at in cell.from..cell.to { items[at] is not :boundary }
    }
  }

  needed = indicators.for_paragraph(braille, items)
  var cells = List<Cell>(), at: Size = 0
  while at < items.size {
    invariant every cell in cells { is_traced(braille, items, forbidden, cell) }

    // Each round starts at the beginning of a word.
    invariant at == 0
      or at == items.size
      or print.is_kind(braille, items[at - 1], :separator)
      or print.is_kind(braille, items[at], :separator)

    span = print.word_around(braille, items, at)
    word = items[at..span.to]
    var written = write_word(braille, word, needed[at..span.to], forbidden)
    add_letter_sign(edit written, braille, word)
    prove all_trace(braille, word, forbidden, written)
    placed = written.map(cell => Cell { ..cell, from: at + cell.from, to: at + cell.to })
    cells.append(placed)
    at = span.to
  }

  cells
}

// Here a cell's `from` and `to` count from the start of the word.
fn write_word(braille: Code, word: [Item], needed: [Indicator?], forbidden: [Text]) -> List<Cell> {
  require needed.size == word.size
  proved require every at, item in word {
    if item is :boundary { needed[at] is none }
  }

  claim all_trace(braille, word, forbidden, result)
  claim every at, item in word { item is :boundary or is_written(result, at) }

  chosen = contractions.choose(braille, word, needed, forbidden)
  var cells = List<Cell>(), at: Size = 0
  while at < word.size {
    invariant every done in 0..at { word[done] is :boundary or is_written(cells, done) }

    size = if chosen[at] is some(id) { braille.contractions[id].letters.size } else { 1 }
    to = at + size
    if needed[at] is some(indicator) {
      add(edit cells, braille.indicator(indicator), :indicator(indicator), at, to)
    }

    if chosen[at] is some(id) {
      add(edit cells, braille.contractions[id].cells, :contraction(id), at, to)
    } else if word[at].char() is some(char) {
      match braille.character(char) {
        some(_) if char == ' ' => add(edit cells, [dots.blank], :space, at, to)
        some(character) => add(edit cells, character.cells, :character, at, to)
        none => add(edit cells, [dots.blank], :missing, at, to)
      }
    }

    at = to
  }

  cells
}

// Marks a word whose cells would be read as another word, as "B" would be as "But".
fn add_letter_sign(edit cells: List<Cell>, braille: Code, word: [Item]) {
  claim every cell in cells {
    (old cells).has(cell)
      or (cell.origin is :indicator(:letter)
        and braille.indicator(:letter).has(cell.dots)
        and any other in old cells { other.from == cell.from and other.to == cell.to })
  }

  claim every at: Int {
    if is_written(old cells, at) { is_written(cells, at) }
  }

  first = cells.find_where(cell => print.role(braille, word[cell.from]).is_letter()) else return
  (from, to) = (cells[first].from, cells[first].to)

  // A reader takes what comes before an apostrophe for a word too, so "p's" would be "people's".
  apostrophe = word[from..].find_where(item => item.char() is some('\'' | '’'))
  stem = if apostrophe is some(at) { word[..from + at] } else { word }
  if not is_misread(braille, word, cells[first..])
      and not is_misread(braille, stem, cells[first..]) {
    return
  }

  rest = cells.split_off(first)
  add(edit cells, braille.indicator(:letter), :indicator(:letter), from, to)
  cells.append(rest)
}

// `cells` begin at the word's first letter, and may go on past its end.
fn is_misread(braille: Code, word: [Item], cells: [Cell]) -> Bool {
  end = cells.find_last_where(
    cell => cell.to <= word.size and print.role(braille, word[cell.from]).is_letter()
  ) else return false
  letters = cells[..end + 1]
  (first, last) = (letters[0], letters[letters.size - 1])
  if last.origin is :contraction(_) and last.from == first.from { return false }

  shape = letters.filter(cell => cell.origin is not :indicator(_)).map(cell => cell.dots)
  braille.is_word_sign(shape) and contractions.place(braille, word, first.from, last.to) is :word
}

fn add(edit cells: List<Cell>, sign: [Dots], origin: Origin, from: Size, to: Size) {
  cells.append(sign.map(cell => Cell { dots: cell, origin, from, to }))
}
