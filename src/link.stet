// Links a position in the print to one in the braille, in both directions.
import ./emboss
import ./letter { Letter, Position }
import ./print { Span }
import ./styles { Line }
import ./translate { Cell }

// A cell in one of a paragraph's lines, or the gap after that line's last cell. An indent's
// cells aren't counted, so a spot is never in one.
pub data Spot { paragraph: Size = 0, line: Size = 0, cell: Size = 0 }

pub fn line_at(letter: Letter, spot: Spot) -> read Line {
  letter.paragraphs[spot.paragraph].lines[spot.line]
}

// Where a spot is across the page, counting from 0.
pub fn column_of(letter: Letter, spot: Spot) -> Int { line_at(letter, spot).indent + spot.cell }

// The spot in this one's line that's nearest to a column of the page.
pub fn nearest_to(letter: Letter, spot: Spot, column: Int) -> Spot {
  line = line_at(letter, spot)
  Spot { ..spot, cell: (column - line.indent).clamp(0, line.cells.size) }
}

// The first cell for the print at this position. A space that was dropped at the end of a line
// links to that end.
pub fn spot_for(letter: Letter, position: Position) -> Spot {
  paragraph = position.paragraph
  lines = letter.paragraphs[paragraph].lines
  for line, placed in lines {
    cell = placed.cells.find_where(each => each.to > position.at) else continue
    if cell == 0 and line > 0 and letter.items(paragraph)[position.at].char() == ' ' {
      return Spot { paragraph, line: line - 1, cell: lines[line - 1].cells.size }
    }

    return Spot { paragraph, line, cell }
  }

  Spot { paragraph, line: lines.size - 1, cell: lines[lines.size - 1].cells.size }
}

pub fn position_for(letter: Letter, spot: Spot) -> Position {
  cells = line_at(letter, spot).cells
  at = if spot.cell < cells.size { cells[spot.cell].from } else { cells.last()?.to else 0 }
  Position { paragraph: spot.paragraph, at }
}

// The cells that come from the print at this position, with their indicators.
pub fn cells_for(letter: Letter, position: Position) -> List<Cell> {
  lines = letter.paragraphs[position.paragraph].lines
  lines.flat_map(line => line.cells.filter(cell => cell.from <= position.at < cell.to))
}

// All of the print that shares its cells with the item at this position.
pub fn span_for(letter: Letter, position: Position) -> Span? {
  cells_for(letter, position).first().map(cell => Span { from: cell.from, to: cell.to })
}

spec fn is_in(letter: Letter, spot: Spot) -> Bool {
  letter.paragraphs.get(spot.paragraph) is some(paragraph) and spot.line < paragraph.lines.size
}

// How many of the letter's lines come before the spot's.
spec fn lines_above(letter: Letter, spot: Spot) -> Int {
  letter.paragraphs.first_items(spot.paragraph).flat_map(each => each.lines).size + spot.line
}

// Counts from 0 at the first line of the letter.
pub fn line_number(letter: Letter, spot: Spot) -> Int {
  claim result == lines_above(letter, spot)
  claim if is_in(letter, spot) { letter.lines().get(result) == line_at(letter, spot) }

  letter.lines_before(spot.paragraph) + spot.line
}

// The start of the line that has this number, or none if there's no such line.
pub fn line_start(letter: Letter, number: Int) -> Spot? {
  claim if result is some(spot) {
    is_in(letter, spot)
      and letter.lines().get(number) == line_at(letter, spot)
      and lines_above(letter, spot) == number
  }

  claim if result is none { letter.lines().get(number) is none }

  if number < 0 { return none }

  var line = number
  for paragraph, each in letter.paragraphs {
    invariant line
      == number - letter.paragraphs[..paragraph].flat_map(earlier => earlier.lines).size

    if line < each.lines.size { return Spot { paragraph, line } }
    line -= each.lines.size
  }

  none
}

// A line of the embossed pages. Both numbers count from 0, and a page's own number is on its
// line 0.
pub data PageLine { page: Int, line: Int }

// Whether the saved pages have the spot's line there.
spec fn is_saved_at(
  pages: [List<emboss.Row>],
  place: PageLine,
  letter: Letter,
  spot: Spot,
) -> Bool {
  is_in(letter, spot)
    and pages.get(place.page) is some(page)
    and page.get(place.line) is some(row)
    and emboss.is_row_of(row, line_at(letter, spot))
}

// A line that's left out of the pages is given the place of the last line of the page before.
data Location { place: PageLine, is_left_out: Bool }

// This is the only way from a line to its page, and `start_of` is the only way back.
fn locate(letter: Letter, spot: Spot) -> Location {
  number = line_number(letter, spot)
  at = letter.pages.find_where(each => number < each.next)
    else panic("the pages account for every line")
  page = letter.pages[at]
  line = letter.setup.number_lines() + min(number, page.to - 1) - page.from
  Location { place: PageLine { page: at, line }, is_left_out: number >= page.to }
}

// The start of a page's line, or none if there's no such line of text.
pub fn start_of(letter: Letter, place: PageLine) -> Spot? {
  claim if emboss.pages(letter) returns pages {
    match result {
      some(spot) => is_saved_at(pages, place, letter, spot)
      none => not (pages.get(place.page) is some(page)
        and letter.setup.number_lines() <= place.line < page.size)
    }
  }

  page = try letter.pages.get(place.page)
  line = place.line - letter.setup.number_lines()
  if line < 0 or line >= page.size() { return none }
  line_start(letter, page.from + line)
}

// The spot itself, or if its line is left out of the pages, the end of the page before.
pub fn on_page(letter: Letter, spot: Spot) -> Spot {
  spec own = lines_above(letter, spot)
  claim if is_in(letter, spot) {
    is_in(letter, result) and any page in letter.pages {
      page.from <= own < page.next
        and if own < page.to { result == spot } else { lines_above(letter, result) == page.to - 1 }
    }
  }

  location = locate(letter, spot)
  if not location.is_left_out { return spot }

  last = start_of(letter, location.place) else panic("a page's lines are in the letter")
  Spot { ..last, cell: line_at(letter, last).cells.size }
}

pub fn page_line(letter: Letter, spot: Spot) -> PageLine {
  claim if is_in(letter, spot) and emboss.pages(letter) returns pages {
    is_saved_at(pages, result, letter, on_page(letter, spot))
  }

  locate(letter, spot).place
}

// The start of the page's line of text that's nearest to this one, or none if there's no such page.
pub fn nearest_line(letter: Letter, place: PageLine) -> Spot? {
  page = try letter.pages.get(place.page)
  first = letter.setup.number_lines()
  start_of(letter, PageLine { ..place, line: place.line.clamp(first, first + page.size() - 1) })
}

// The start of the line that's above or below the spot's on the pages, or none if there's none.
pub fn adjacent_line(letter: Letter, spot: Spot, is_above: Bool) -> Spot? {
  PageLine { page, line } = page_line(letter, spot)
  (step, edge) = if is_above { (-1, letter.setup.lines - 1) } else { (1, 0) }
  start_of(letter, PageLine { page, line: line + step })
    else nearest_line(letter, PageLine { page: page + step, line: edge })
}
