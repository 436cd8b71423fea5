// Writes a page's number in braille.
import ./code { Code }
import ./dots { Dots }
import ./wrap { Width }

pub type FirstNumber = Int where 1 <= it <= 9999

// Why a page's number can't be written.
pub type Problem = too_wide(number: Int) | missing_digit(number: Int, digit: Char)

pub fn Problem.describe(self) -> Text {
  match self {
    :too_wide(number) => "page number {number} is wider than the page"
    :missing_digit(number, digit) =>
      "page number {number} needs the digit {digit}, which isn't in the table"
  }
}

// The table's number sign, and then its cells for each digit.
pub fn cells(braille: Code, number: Int, width: Width) -> List<Dots> {
  var written = copy braille.indicator(:number)
  for digit in "{number}".char_list() {
    character = braille.character(digit) else fail Problem.missing_digit(number, digit)
    if character.kind is not :digit { fail Problem.missing_digit(number, digit) }
    written.extend(character.cells)
  }

  if written.size > width { fail Problem.too_wide(number) }
  written
}
