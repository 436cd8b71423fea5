// Writes a page's number in braille.
import ./code { Code }
import ./dots { Dots }
import ./wrap { Width }

pub type FirstNumber = Int where 1 <= it <= 9999

// Why a page's number can't be written.
pub type Problem =
  | too_wide(number: Int)
  | missing_digit(number: Int, digit: Char)
  | long_title(number: Int, excess: Int)

pub fn Problem.describe(self) -> Text {
  match self {
    :too_wide(number) => "page number {number} is wider than the page"
    :missing_digit(number, digit) =>
      "page number {number} needs the digit {digit}, which isn't in the table"
    :long_title(number, excess) =>
      "the running title is {excess.with_noun("cell", "cells")} too long for page number {number}"
  }
}

// The table's cells for a digit, or nothing if it lacks that digit.
spec fn digit_cells(braille: Code, digit: Char) -> [Dots] {
  character = braille.character(digit) else return []
  if character.kind is :digit { character.cells } else { [] }
}

// The table's number sign, and then its cells for each digit.
pub spec fn spelled(braille: Code, number: Int) -> [Dots] {
  braille.indicator(:number)
    + signed_decimal(number).flat_map(digit => digit_cells(braille, Char(digit)))
}

// Without a blank cell between them, the reader would take the number for part of the title.
pub spec fn is_writable(braille: Code, number: Int, width: Int, title_size: Int) -> Bool {
  (if title_size == 0 { 0 } else { title_size + 1 }) + spelled(braille, number).size <= width
    and every digit in signed_decimal(number) { not digit_cells(braille, Char(digit)).is_empty() }
}

// How many cells a running title may have, beside a number that has this many.
pub fn title_room(number_size: Size, width: Width) -> Size { max(width - number_size - 1, 0) }

// The number shares its line with a running title of `title_size` cells.
pub fn cells(braille: Code, number: Int, width: Width, title_size: Size = 0) -> List<Dots> {
  claim succeeds == is_writable(braille, number, width, title_size)
  claim if succeeds { result == spelled(braille, number) }

  var written = copy braille.indicator(:number)
  decimal = "{number}"
  for done, byte in decimal.bytes {
    invariant written
      == braille.indicator(:number)
        + decimal.bytes[..done].flat_map(each => digit_cells(braille, Char(each)))
    invariant every each in decimal.bytes[..done] {
      not digit_cells(braille, Char(each)).is_empty()
    }

    digit = Char(byte)
    character = braille.character(digit) else fail Problem.missing_digit(number, digit)
    if character.kind is not :digit { fail Problem.missing_digit(number, digit) }
    written.extend(character.cells)
  }

  if written.size > width { fail Problem.too_wide(number) }

  excess = title_size - title_room(written.size, width)
  if excess > 0 { fail Problem.long_title(number, excess) }
  written
}
