// Writes a letter's pages as BRF, the Braille ASCII files that embossers take.
import ./dots
import ./letter { Letter }
import ./wrap { Line }

pub data MissingCharacters {}

// One line's cells, a byte for each.
type Row = List<u8>

fn row_of(line: Line) -> Row {
  claim result.size == line.size and every at, cell in line { result[at] == dots.ascii(cell.dots) }

  line.map(cell => dots.ascii(cell.dots))
}

fn rows(letter: Letter) -> List<Row> {
  claim fails == any paragraph in letter.paragraphs {
    any line in paragraph.lines {
      any cell in line { cell.origin is :missing }
    }
  }

  claim if succeeds {
    result == letter.paragraphs.flat_map(each => each.lines.map(row_of))
  }

  claim if succeeds {
    every row in result { row.size <= letter.page.cells }
  }

  // Every byte of a row is a cell to the embosser, so none can start a line or a page.
  claim if succeeds {
    every row in result {
      every byte in row { ' ' <= byte <= '_' }
    }
  }

  var all = List<Row>()
  for paragraph in letter.paragraphs {
    for line in paragraph.lines {
      // Whatever stood in for the character would mean something else to the reader.
      if line.any(cell => cell.origin is :missing) { fail MissingCharacters {} }
      all.push(row_of(line))
    }
  }

  all
}

fn pages(letter: Letter) -> List<List<Row>> {
  claim if succeeds { result.flat_map(page => page) == rows(letter) }
  claim if succeeds {
    every at in 0..result.size - 1 { result[at].size == letter.page.lines }
  }

  claim if succeeds {
    every page in result {
      0 < page.size <= letter.page.lines and every row in page { row.size <= letter.page.cells }
    }
  }

  all = rows(letter)
  var done = List<List<Row>>(), at: Size = 0
  while at < all.size {
    invariant if at < all.size {
      every page in done { page.size == letter.page.lines }
    }

    end = min(at + letter.page.lines, all.size)
    done.push(copy all[at..end])
    at = end
  }

  done
}

const form_feed = '\x0c'

spec fn page_bytes(page: [Row]) -> [u8] { page.flat_map(row => row + ['\r', '\n']) + [form_feed] }

// Every line ends in CR LF, and every page in a form feed.
pub fn brf(letter: Letter) -> List<u8> {
  claim fails == (rows(letter) fails _)
  claim if succeeds { result == pages(letter).flat_map(page => page_bytes(page)) }

  var bytes = List<u8>()
  for page in pages(letter) {
    for row in page {
      bytes.extend(row)
      bytes.extend("\r\n")
    }

    bytes.push(form_feed)
  }

  bytes
}
