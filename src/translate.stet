// Turns a paragraph's print into braille cells, each of which says where it came from.
import ./code { Code, Indicator }
import ./contractions
import ./dots { Dots }
import ./indicators
import ./print { Item }

// A contraction is named by its position in the code's `contractions`. A `missing` cell only holds
// the place of a character that the table lacks.
pub type Origin = character | contraction(Size) | indicator(Indicator) | missing

// The cell stands for the items `from..to` of its paragraph, or is an indicator that precedes them.
pub data Cell { dots: Dots, origin: Origin, from: Size, to: Size }

pub fn paragraph(braille: Code, items: [Item]) -> List<Cell> {
  var cells = List<Cell>(), at: Size = 0
  while at < items.size {
    span = print.word_around(braille, items, at)
    add_word(edit cells, braille, items[at..span.to], at)
    at = span.to
  }

  cells
}

// `offset` is where the word begins in its paragraph.
fn add_word(edit cells: List<Cell>, braille: Code, word: [Item], offset: Size) {
  needed = indicators.for_word(braille, word)
  chosen = contractions.choose(braille, word, needed)
  var at: Size = 0
  while at < word.size {
    size = if chosen[at] is some(id) { braille.contractions[id].letters.size } else { 1 }
    (from, to) = (offset + at, offset + at + size)
    if needed[at] is some(indicator) {
      add(edit cells, braille.indicator(indicator), :indicator(indicator), from, to)
    }

    if chosen[at] is some(id) {
      add(edit cells, braille.contractions[id].cells, :contraction(id), from, to)
    } else if word[at].char() is some(char) {
      match braille.character(char) {
        some(character) => add(edit cells, character.cells, :character, from, to)
        none => add(edit cells, [dots.blank], :missing, from, to)
      }
    }

    at += size
  }
}

fn add(edit cells: List<Cell>, sign: [Dots], origin: Origin, from: Size, to: Size) {
  for cell in sign { cells.push(Cell { dots: cell, origin, from, to }) }
}
