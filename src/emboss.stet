// Writes a letter's pages as BRF, the Braille ASCII files that embossers take.
import ./dots
import ./letter { Letter }

pub data MissingCharacters {}

// Each row is one line's cells, a byte for each.
fn rows(letter: Letter) -> List<List<u8>> {
  var all = List<List<u8>>()
  for paragraph in letter.paragraphs {
    for line in paragraph.lines {
      // Whatever stood in for the character would mean something else to the reader.
      if line.any(cell => cell.origin is :missing) { fail MissingCharacters {} }
      all.push(line.map(cell => dots.ascii(cell.dots)))
    }
  }

  all
}

// Every line ends in CR LF, and every page in a form feed.
pub fn brf(letter: Letter) -> List<u8> {
  var bytes = List<u8>()
  for page in rows(letter).chunks(letter.page.lines) {
    for row in page {
      bytes.extend(row)
      bytes.extend("\r\n")
    }

    bytes.push('\x0c')
  }

  bytes
}
