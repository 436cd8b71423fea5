// Writes a letter's pages as BRF, the Braille ASCII files that embossers take.
import ./dots
import ./letter { Letter }
import ./numbering
import ./paging { Page }
import ./print
import ./styles { Line }

pub data MissingCharacters {}

// One line's cells, a byte for each.
pub type Row = List<u8>

pub spec fn is_row_of(row: [u8], line: Line) -> Bool {
  row.size == line.width()
    and every at in 0..line.indent { row[at] == ' ' }
    and every at, cell in line.cells { row[line.indent + at] == dots.ascii(cell.dots) }
}

spec fn are_rows_of(all: [Row], lines: [Line]) -> Bool {
  all.size == lines.size and every at, line in lines { is_row_of(all[at], line) }
}

// Every byte of these rows is a cell to the embosser, so none can start a line or a page.
spec fn are_printable(all: [Row]) -> Bool {
  every row in all {
    every byte in row { ' ' <= byte <= '_' }
  }
}

fn row_of(line: Line) -> Row {
  claim is_row_of(result, line) and are_printable([result])

  List.filled(line.indent, dots.ascii(dots.blank)) + line.cells.map(cell => dots.ascii(cell.dots))
}

fn rows(letter: Letter) -> List<Row> {
  claim fails == any paragraph in letter.paragraphs { paragraph.value.has_missing_cell() }

  claim if succeeds {
    are_rows_of(result, letter.lines()) and are_printable(result)
  }

  claim if succeeds {
    every row in result { row.size <= letter.setup.cells }
  }

  var all = List<Row>()
  for done, paragraph in letter.paragraphs {
    spec earlier = letter.paragraphs[..done].flat_map(each => each.lines)

    for at, line in paragraph.lines {
      invariant are_rows_of(all, earlier + paragraph.lines[..at])
      invariant every each in paragraph.lines[..at] {
        every cell in each.cells { cell.origin is not :missing }
      }

      // Whatever stood in for the character would mean something else to the reader.
      if line.cells.any(cell => cell.origin is :missing) { fail MissingCharacters {} }
      all.push(row_of(line))
    }
  }

  all
}

// Whether a row holds only the running title, from the first cell, and this number, ending in the
// last. The two never touch.
spec fn is_top_row(row: [u8], letter: Letter, number: Int) -> Bool {
  (title, cells) = (letter.title_cells.value, numbering.spelled(letter.braille.value, number))
  start = letter.setup.cells - cells.size
  (if title.is_empty() { start >= 0 } else { start > title.size })
    and row.size == letter.setup.cells
    and every at, cell in title { row[at] == dots.ascii(cell.dots) }
    and every at in title.size..start { row[at] == ' ' }
    and every at, cell in cells { row[start + at] == dots.ascii(cell) }
}

fn top_row(letter: Letter, number: Int) -> Row {
  claim succeeds == numbering.is_writable(
    letter.braille.value, number, letter.setup.cells, letter.title_cells.size,
  )
  claim if succeeds {
    is_top_row(result, letter, number) and are_printable([result])
  }

  title = letter.title_cells.value
  cells = numbering.cells(letter.braille.value, number, letter.setup.cells, title.size)
  title.map(cell => dots.ascii(cell.dots))
    + List.filled(letter.setup.cells - title.size - cells.size, dots.ascii(dots.blank))
    + cells.map(cell => dots.ascii(cell))
}

// Whether it's this page of the letter: its title and number, if there are numbers, and then its
// own run of lines.
pub spec fn is_page_of(page: [Row], letter: Letter, at: Int) -> Bool {
  span = letter.pages.get(at) else return false
  top = letter.setup.number_lines()
  page.size == top + span.to - span.from
    and span.from < span.to
    and (if letter.setup.first_number is some(first) { is_top_row(page[0], letter, first + at) })
    and every row in top..page.size {
      letter.lines().get(span.from + row - top) is some(line) and is_row_of(page[row], line)
    }
}

spec fn rows_on(spans: [Page], all: [Row]) -> [Row] {
  spans.flat_map(span => if span.from <= span.to <= all.size {
    all[span.from..span.to]
  } else {
    []
  })
}

pub fn pages(letter: Letter) -> List<List<Row>> {
  claim fails
    == (letter.has_unwritable_number()
      or letter.has_missing_in_title()
      or any paragraph in letter.paragraphs { paragraph.value.has_missing_cell() })
  claim if succeeds {
    result.size == letter.pages.size and every at, page in result { is_page_of(page, letter, at) }
  }

  // Below their numbers, the pages have every line that isn't left out, once and in order.
  claim if succeeds {
    result.flat_map(page => page.last_items(page.size - letter.setup.number_lines()))
      == rows_on(letter.pages, rows(letter))
  }

  claim if succeeds {
    every page in result {
      letter.setup.number_lines() < page.size <= letter.setup.lines
        and every row in page { row.size <= letter.setup.cells }
    }
  }

  claim if succeeds {
    every page in result { are_printable(page) }
  }

  claim if succeeds {
    result.flat_map(page => page).sum(row => row.size)
      == letter.pages.sum(page => letter.cells_on(page))
        + result.size * letter.setup.number_lines() * letter.setup.cells
  }

  if letter.has_missing_in_title() { fail MissingCharacters {} }

  all = rows(letter)
  var done = List<List<Row>>()
  for at, page in letter.pages {
    invariant done.size == at
    invariant every earlier, each in done { is_page_of(each, letter, earlier) }
    invariant every each in done {
      letter.setup.number_lines() < each.size <= letter.setup.lines
        and every row in each { row.size <= letter.setup.cells }
    }

    invariant done.flat_map(each => each.last_items(each.size - letter.setup.number_lines()))
      == rows_on(letter.pages[..at], all)
    invariant done.flat_map(each => each).sum(row => row.size)
      == letter.pages[..at].sum(each => letter.cells_on(each))
        + at * letter.setup.number_lines() * letter.setup.cells

    var sheet = List<Row>()
    if letter.setup.page_number(at) is some(number) { sheet.push(top_row(letter, number)) }
    sheet.extend(all[page.from..page.to])
    prove is_page_of(sheet, letter, at)
    proof rows_are_counted(all[page.from..page.to], letter.lines()[page.from..page.to])
    done.push(sheet)
  }

  done
}

pub const form_feed = '\x0c'

pub fn is_brf_byte(byte: u8) -> Bool { byte is ' '..='_' | '\r' | '\n' | '\x0c' }

// Every line ends in CR LF, and every page in a form feed.
spec fn line_bytes(page: [Row]) -> [u8] { page.flat_map(row => row + ['\r', '\n']) }

spec fn file_bytes(all: [List<Row>]) -> [u8] { all.flat_map(page => line_bytes(page) + ['\x0c']) }

// Whether a file is empty or looks like saved pages, so that nothing else is lost if it's replaced.
pub spec fn has_only_pages(file: [u8]) -> Bool {
  (file.is_empty() or file[file.size - 1] == '\x0c')
    and every byte in file { byte is ' '..='_' | '\r' | '\n' | '\x0c' }
}

pub spec fn pages_in(file: [u8]) -> Int { file.count(byte => byte == '\x0c') }

pub spec fn cells_in(file: [u8]) -> Int { file.count(byte => byte >= ' ') }

proof fn page_is_counted(page: [Row]) {
  require are_printable(page)
  claim pages_in(line_bytes(page)) == 0 and cells_in(line_bytes(page)) == page.sum(row => row.size)

  if page.last() is some(row) { page_is_counted(page[..page.size - 1]) }
}

proof fn file_is_counted(all: [List<Row>]) {
  require every page in all { are_printable(page) }
  claim pages_in(file_bytes(all)) == all.size
  claim cells_in(file_bytes(all)) == all.flat_map(page => page).sum(row => row.size)

  if all.last() is some(last) {
    earlier = all[..all.size - 1]
    file_is_counted(earlier)
    page_is_counted(last)
  }
}

proof fn rows_are_counted(all: [Row], lines: [Line]) {
  require are_rows_of(all, lines)
  claim all.sum(row => row.size) == lines.sum(line => line.width())

  if not all.is_empty() { rows_are_counted(all[..all.size - 1], lines[..all.size - 1]) }
}

pub fn brf(letter: Letter) -> List<u8> {
  // The pages are refused exactly when their text or their title has a character that the table
  // lacks, or a page's number can't be written beside the title.
  claim fails
    == (letter.has_unwritable_number()
      or letter.has_missing_in_title()
      or any paragraph in letter.paragraphs {
        any item in paragraph.items { print.is_missing(letter.braille.value, item) }
      })

  claim if succeeds { result == file_bytes(pages(letter)) }

  // A later save may replace them.
  claim if succeeds { has_only_pages(result) }

  // The counts on the screen are those of the file.
  claim if succeeds { pages_in(result) == letter.page_count() }
  claim if succeeds { cells_in(result) == letter.cell_count() }

  prove every paragraph in letter.paragraphs {
    paragraph.value.has_missing_cell()
      == any item in paragraph.items { print.is_missing(letter.braille.value, item) }
  }

  all = pages(letter)
  var bytes = List<u8>()
  for done, page in all {
    invariant bytes == file_bytes(all[..done])

    for at, row in page {
      invariant bytes == file_bytes(all[..done]) + line_bytes(page[..at])

      bytes.extend(row)
      bytes.extend("\r\n")
    }

    bytes.push(form_feed)
  }

  proof file_is_counted(all)
  bytes
}
