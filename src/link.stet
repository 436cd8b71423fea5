// Links a position in the print to one in the braille, in both directions.
import ./letter { Letter, Position }
import ./print { Span }
import ./translate { Cell }
import ./wrap { Line }

// A cell in one of a paragraph's lines, or the gap after that line's last cell.
pub data Spot { paragraph: Size = 0, line: Size = 0, cell: Size = 0 }

pub fn line_at(letter: Letter, spot: Spot) -> read Line {
  letter.paragraphs[spot.paragraph].lines[spot.line]
}

// The first cell for the print at this position. A space that was dropped at the end of a line
// links to that end.
pub fn spot_for(letter: Letter, position: Position) -> Spot {
  paragraph = position.paragraph
  lines = letter.paragraphs[paragraph].lines
  for line, cells in lines {
    cell = cells.find_where(each => each.to > position.at) else continue
    if cell == 0 and line > 0 and letter.items(paragraph)[position.at].char() == ' ' {
      return Spot { paragraph, line: line - 1, cell: lines[line - 1].size }
    }

    return Spot { paragraph, line, cell }
  }

  Spot { paragraph, line: lines.size - 1, cell: lines[lines.size - 1].size }
}

pub fn position_for(letter: Letter, spot: Spot) -> Position {
  line = line_at(letter, spot)
  at = if spot.cell < line.size { line[spot.cell].from } else { line.last()?.to else 0 }
  Position { paragraph: spot.paragraph, at }
}

// The cells that come from the print at this position, with their indicators.
pub fn cells_for(letter: Letter, position: Position) -> List<Cell> {
  lines = letter.paragraphs[position.paragraph].lines
  lines.flat_map(line => line.filter(cell => cell.from <= position.at < cell.to))
}

// All of the print that shares its cells with the item at this position.
pub fn span_for(letter: Letter, position: Position) -> Span? {
  cells_for(letter, position).first().map(cell => Span { from: cell.from, to: cell.to })
}

// Counts from 0 at the first line of the letter.
pub fn line_number(letter: Letter, spot: Spot) -> Int {
  letter.lines_before(spot.paragraph) + spot.line
}

// The start of the line that has this number, or none if there's no such line.
pub fn line_start(letter: Letter, number: Int) -> Spot? {
  var line = try Size.of(number)
  for paragraph, each in letter.paragraphs {
    if line < each.lines.size { return Spot { paragraph, line } }
    line -= each.lines.size
  }

  none
}
