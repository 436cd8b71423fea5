// Turns a paragraph's print into braille cells, each of which says where it came from.
import ./code { Code, Indicator }
import ./contractions
import ./dots { Dots }
import ./indicators
import ./print { Item }

// A contraction is named by its position in the code's `contractions`. A `missing` cell only holds
// the place of a character that the table lacks.
pub type Origin = space | character | contraction(Size) | indicator(Indicator) | missing

// The cell stands for the items `from..to` of its paragraph, or is an indicator that precedes them.
pub data Cell { dots: Dots, origin: Origin, from: Size, to: Size }

// `forbidden` names the contractions that are forbidden everywhere.
pub fn paragraph(braille: Code, items: [Item], forbidden: [Text]) -> List<Cell> {
  var cells = List<Cell>(), at: Size = 0
  while at < items.size {
    span = print.word_around(braille, items, at)
    word = items[at..span.to]
    var written = write_word(braille, word, forbidden)
    add_letter_sign(edit written, braille, word)
    for cell in written {
      cells.push(Cell { ..cell, from: at + cell.from, to: at + cell.to })
    }

    at = span.to
  }

  cells
}

// Here a cell's `from` and `to` count from the start of the word.
fn write_word(braille: Code, word: [Item], forbidden: [Text]) -> List<Cell> {
  needed = indicators.for_word(braille, word)
  chosen = contractions.choose(braille, word, needed, forbidden)
  var cells = List<Cell>(), at: Size = 0
  while at < word.size {
    size = if chosen[at] is some(id) { braille.contractions[id].letters.size } else { 1 }
    to = at + size
    if needed[at] is some(indicator) {
      add(edit cells, braille.indicator(indicator), :indicator(indicator), at, to)
    }

    if chosen[at] is some(id) {
      add(edit cells, braille.contractions[id].cells, :contraction(id), at, to)
    } else if word[at].char() is some(char) {
      match braille.character(char) {
        some(_) if char == ' ' => add(edit cells, [dots.blank], :space, at, to)
        some(character) => add(edit cells, character.cells, :character, at, to)
        none => add(edit cells, [dots.blank], :missing, at, to)
      }
    }

    at = to
  }

  cells
}

// Marks a word whose cells would be read as another word, as "B" would be as "But".
fn add_letter_sign(edit cells: List<Cell>, braille: Code, word: [Item]) {
  first = cells.find_where(cell => print.role(braille, word[cell.from]).is_letter()) else return
  last = cells.find_last_where(cell => print.role(braille, word[cell.from]).is_letter()) else return
  if not is_misread(braille, word, cells[first..last + 1]) { return }

  (from, to) = (cells[first].from, cells[first].to)
  rest = cells.split_off(first)
  add(edit cells, braille.indicator(:letter), :indicator(:letter), from, to)
  cells.append(rest)
}

// `letters` are the word's cells, without the punctuation around them.
fn is_misread(braille: Code, word: [Item], letters: [Cell]) -> Bool {
  (first, last) = (letters[0], letters[letters.size - 1])
  if last.origin is :contraction(_) and last.from == first.from { return false }

  shape = letters.filter(cell => cell.origin is not :indicator(_)).map(cell => cell.dots)
  braille.is_word_sign(shape) and contractions.place(braille, word, first.from, last.to) is :word
}

fn add(edit cells: List<Cell>, sign: [Dots], origin: Origin, from: Size, to: Size) {
  for cell in sign { cells.push(Cell { dots: cell, origin, from, to }) }
}
