// Six-dot braille cells, and the ways to write one down.

// Bit 0 is dot 1, and bit 5 is dot 6.
pub type Dots = u8 where it < 64

pub const blank: Dots = 0

// North American Braille ASCII, which is what embossers read, in the order of `Dots`.
const braille_ascii = ` A1B'K2L@CIF/MSP"E3H9O6R^DJG>NTQ,*5<-U8V.%[$+X!&;:4\0Z7(_?W]#Y)=`

// Reads one cell's dot numbers, such as "2346". "0" is the blank cell.
fn parse_cell(numbers: Str) -> Dots? {
  if numbers == "0" { return blank }
  if numbers.is_empty() { return none }

  var bits: u8 = 0
  for digit in numbers.bytes {
    if digit is not '1'..='6' { return none }
    bit = u8(1) << (digit - '1')
    if (bits & bit) != 0 { return none }
    bits |= bit
  }

  Dots.of(bits)
}

// Reads cells that are joined by hyphens, such as "5-145".
pub fn parse(text: Str) -> List<Dots>? {
  var cells = List<Dots>()
  for numbers in text.split('-') { cells.push(try parse_cell(numbers)) }
  cells
}

pub fn is_raised(cell: Dots, dot: Int) -> Bool {
  require 1 <= dot <= 6

  ((cell >> (dot - 1)) & 1) == 1
}

// Writes a cell as a table does.
pub fn numbers(cell: Dots) -> Text {
  if cell == blank { return "0" }
  [1, 2, 3, 4, 5, 6].filter(dot => is_raised(cell, dot)).map(dot => "{dot}").join("")
}

// The Unicode character that shows this cell.
pub fn pattern(cell: Dots) -> Char {
  Char.of(0x2800 + u32(cell)) else panic("every cell has a Unicode pattern")
}

// The byte that makes an embosser raise these dots.
pub fn ascii(cell: Dots) -> u8 {
  // No cell can be taken for the end of a line or a page, or for another cell.
  claim ' ' <= result <= '_'
  claim every other: Dots { (braille_ascii[other] == result) == (other == cell) }

  braille_ascii[cell]
}
