// Links a position in the print to one in the braille, in both directions.
import ./emboss
import ./letter { Letter, Position }
import ./print { Span }
import ./styles { Line }
import ./translate { Cell }

// A cell in one of a paragraph's lines, or the gap after that line's last cell. An indent's
// cells aren't counted, so a spot is never in one.
pub data Spot { paragraph: Size = 0, line: Size = 0, cell: Size = 0 }

pub fn line_at(letter: Letter, spot: Spot) -> read Line {
  letter.paragraphs[spot.paragraph].lines[spot.line]
}

// Where a spot is across the page, counting from 0.
pub fn column_of(letter: Letter, spot: Spot) -> Int { line_at(letter, spot).indent + spot.cell }

// The spot in this one's line that's nearest to a column of the page.
pub fn nearest_to(letter: Letter, spot: Spot, column: Int) -> Spot {
  line = line_at(letter, spot)
  Spot { ..spot, cell: (column - line.indent).clamp(0, line.cells.size) }
}

// The first cell for the print at this position. A space that was dropped at the end of a line
// links to that end.
pub fn spot_for(letter: Letter, position: Position) -> Spot {
  paragraph = position.paragraph
  lines = letter.paragraphs[paragraph].lines
  for line, placed in lines {
    cell = placed.cells.find_where(each => each.to > position.at) else continue
    if cell == 0 and line > 0 and letter.items(paragraph)[position.at].char() == ' ' {
      return Spot { paragraph, line: line - 1, cell: lines[line - 1].cells.size }
    }

    return Spot { paragraph, line, cell }
  }

  Spot { paragraph, line: lines.size - 1, cell: lines[lines.size - 1].cells.size }
}

pub fn position_for(letter: Letter, spot: Spot) -> Position {
  cells = line_at(letter, spot).cells
  at = if spot.cell < cells.size { cells[spot.cell].from } else { cells.last()?.to else 0 }
  Position { paragraph: spot.paragraph, at }
}

// The cells that come from the print at this position, with their indicators.
pub fn cells_for(letter: Letter, position: Position) -> List<Cell> {
  lines = letter.paragraphs[position.paragraph].lines
  lines.flat_map(line => line.cells.filter(cell => cell.from <= position.at < cell.to))
}

// All of the print that shares its cells with the item at this position.
pub fn span_for(letter: Letter, position: Position) -> Span? {
  cells_for(letter, position).first().map(cell => Span { from: cell.from, to: cell.to })
}

spec fn is_in(letter: Letter, spot: Spot) -> Bool {
  letter.paragraphs.get(spot.paragraph) is some(paragraph) and spot.line < paragraph.lines.size
}

spec fn number_of(letter: Letter, spot: Spot) -> Int {
  letter.paragraphs.first_items(spot.paragraph).flat_map(each => each.lines).size + spot.line
}

// Counts from 0 at the first line of the letter.
pub fn line_number(letter: Letter, spot: Spot) -> Int {
  claim result == number_of(letter, spot)
  claim if is_in(letter, spot) { letter.lines().get(result) == line_at(letter, spot) }

  letter.lines_before(spot.paragraph) + spot.line
}

// The start of the line that has this number, or none if there's no such line.
pub fn line_start(letter: Letter, number: Int) -> Spot? {
  claim if result is some(spot) {
    is_in(letter, spot)
      and letter.lines().get(number) == line_at(letter, spot)
      and number_of(letter, spot) == number
  }

  claim if result is none { letter.lines().get(number) is none }

  if number < 0 { return none }

  var line = number
  for paragraph, each in letter.paragraphs {
    invariant line
      == number - letter.paragraphs[..paragraph].flat_map(earlier => earlier.lines).size

    if line < each.lines.size { return Spot { paragraph, line } }
    line -= each.lines.size
  }

  none
}

// A line of the embossed pages. Both numbers count from 0, and a page's own number is on its
// line 0.
pub data PageLine { page: Int, line: Int }

// Whether the saved pages have the spot's line there.
spec fn is_saved_at(
  pages: [List<emboss.Row>],
  place: PageLine,
  letter: Letter,
  spot: Spot,
) -> Bool {
  is_in(letter, spot)
    and pages.get(place.page) is some(page)
    and page.get(place.line) is some(row)
    and emboss.is_row_of(row, line_at(letter, spot))
}

// The page that has the line with this number, or leaves it out.
fn page_of(letter: Letter, number: Int) -> Size {
  letter.pages.find_where(each => number < each.next) else panic("the pages account for every line")
}

// The spot itself, or if its line is left out of the pages, the end of the page before.
pub fn on_page(letter: Letter, spot: Spot) -> Spot {
  spec own = number_of(letter, spot)
  claim if is_in(letter, spot) {
    is_in(letter, result) and any page in letter.pages {
      page.from <= own < page.next
        and if own < page.to { result == spot } else { number_of(letter, result) == page.to - 1 }
    }
  }

  number = line_number(letter, spot)
  page = letter.pages[page_of(letter, number)]
  if number < page.to { return spot }

  last = line_start(letter, page.to - 1) else panic("a page's lines are in the letter")
  Spot { ..last, cell: line_at(letter, last).cells.size }
}

// The start of the line that's above or below the spot's on the pages, or none if there's none.
pub fn adjacent_line(letter: Letter, spot: Spot, is_above: Bool) -> Spot? {
  number = line_number(letter, spot) + if is_above { -1 } else { 1 }
  page = try letter.pages.first_where(each => number < each.next)
  line_start(
    letter,
    if number < page.to { number } else if is_above { page.to - 1 } else { page.next },
  )
}

pub fn page_line(letter: Letter, spot: Spot) -> PageLine {
  claim if is_in(letter, spot) and emboss.pages(letter) returns pages {
    is_saved_at(pages, result, letter, on_page(letter, spot))
  }

  number = line_number(letter, spot)
  page = page_of(letter, number)
  lines = letter.pages[page]
  PageLine { page, line: letter.page.number_lines() + min(number, lines.to - 1) - lines.from }
}

// The start of a page's line, or none if there's no such line of text.
pub fn start_of(letter: Letter, place: PageLine) -> Spot? {
  require place.page >= 0 and place.line >= 0
  claim if emboss.pages(letter) returns pages {
    match result {
      some(spot) => is_saved_at(pages, place, letter, spot)
      none => not (pages.get(place.page) is some(page)
        and letter.page.number_lines() <= place.line < page.size)
    }
  }

  page = try letter.pages.get(place.page)
  line = place.line - letter.page.number_lines()
  if line < 0 or line >= page.size() { return none }
  line_start(letter, page.from + line)
}
