// Breaks a paragraph's cells into lines.
import ./dots { Dots }
import ./translate { Cell }

// A line needs room for one cell and the continuation sign.
pub type Width = Size where it >= 2

pub type Line = List<Cell>

fn is_space(cell: Cell) -> Bool { cell.origin is :space }

// Whether a cell is one that the layout has no say in.
pub spec fn is_text(cell: Cell) -> Bool { cell.origin is not :space | :indicator(:continuation) }

// Lines end at spaces, which are dropped there. Only a word that's longer than a whole line is
// divided, and each part but its last ends in `continuation`. An empty paragraph is a blank line.
pub fn lines(cells: [Cell], width: Width, continuation: Dots) -> List<Line> {
  claim result.size > 0 and every line in result { line.size <= width }

  // No cell is lost, added or moved, apart from spaces and continuation signs.
  claim result.flat_map(line => line.filter(is_text)) == cells.filter(is_text)
  claim every line in result {
    every cell in line { cells.has(cell) or cell.origin is :indicator(:continuation) }
  }

  var done = List<Line>(), at: Size = 0
  while cells.size - at > width {
    invariant done.flat_map(line => line.filter(is_text)) == cells[..at].filter(is_text)

    if cells[at..at + width + 1].find_last_where(is_space) is some(space) {
      var end = at + space, next = at + space + 1
      while end > at and is_space(cells[end - 1]) { end -= 1 }
      while next < cells.size and is_space(cells[next]) { next += 1 }
      if end > at { done.push(copy cells[at..end]) }
      at = next
    } else {
      end = at + part_size(cells[at..at + width])
      sign = Cell { ..cells[end - 1], dots: continuation, origin: :indicator(:continuation) }
      var line = copy cells[at..end]
      line.push(sign)
      done.push(line)
      at = end
    }
  }

  if at < cells.size or done.is_empty() { done.push(copy cells[at..]) }
  done
}

// How many of a line's worth of cells go before the continuation sign. The cells of one character
// or contraction stay together, with their indicator, unless they can't fit on any line.
fn part_size(cells: [Cell]) -> Size {
  require cells.size >= 2

  for size in reverse 1..cells.size {
    if cells[size].from != cells[size - 1].from { return size }
  }

  cells.size - 1
}
