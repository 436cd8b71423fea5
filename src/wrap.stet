// Breaks a paragraph's cells into lines.
import ./dots { Dots }
import ./translate { Cell }

// A line needs room for one cell and the continuation sign.
pub type Width = Size where it >= 2

// How many cells fit on a paragraph's first line, and on each of the others.
pub data Room { first: Width, later: Width }

// Lines count from 0.
pub fn Room.on(self, line: Int) -> Width {
  if line == 0 { @first } else { @later }
}

type Line = List<Cell>

pub fn is_space(cell: Cell) -> Bool { cell.origin is :space }

// Whether a cell is one that the layout has no say in.
pub spec fn is_text(cell: Cell) -> Bool { cell.origin is not :space | :indicator(:continuation) }

// A line holds the paragraph's cells `from..to`, and then the continuation sign if it's divided.
spec data Stretch { from: Int, to: Int, is_divided: Bool = false }

spec data Layout { stretches: List<Stretch> }

spec fn are_spaces(cells: [Cell], from: Int, to: Int) -> Bool {
  0 <= from <= to <= cells.size and every at in from..to { cells[at].origin is :space }
}

spec fn holds(line: Line, cells: [Cell], stretch: Stretch, width: Int, continuation: Dots) -> Bool {
  (from, to) = (stretch.from, stretch.to)
  if not (0 <= from <= to <= cells.size) { return false }
  if not stretch.is_divided { return line == cells[from..to] }

  // What's left of the word is longer than this whole line.
  from < to < from + width < cells.size
    and every at in from..from + width + 1 { cells[at].origin is not :space }
    and line
      == cells[from..to]
        + [Cell { ..cells[to - 1], dots: continuation, origin: :indicator(:continuation) }]
}

// Whether only spaces lie between a line and `next`, and what follows them wouldn't fit on it.
spec fn is_break(cells: [Cell], line: Stretch, next: Int, width: Int) -> Bool {
  line.to < next
    and are_spaces(cells, line.to, next)
    and line.from + width < cells.size
    and every at in next..line.from + width + 1 { cells[at].origin is not :space }
}

// Whether the line after these may start at `next`. A divided word goes straight on. A paragraph
// only loses its indent if that leaves no room for the first word.
spec fn may_start_at(cells: [Cell], earlier: [Stretch], next: Int, room: Room) -> Bool {
  width = if earlier.size <= 1 { room.first } else { room.later }
  last =
    earlier.last() else return next == 0 or is_break(cells, Stretch { from: 0, to: 0 }, next, width)
  if last.is_divided {
    next == last.to
  } else {
    last.from < last.to and is_break(cells, last, next, width)
  }
}

spec fn are_first_lines(
  lines: [Line],
  cells: [Cell],
  stretches: [Stretch],
  room: Room,
  continuation: Dots,
) -> Bool {
  stretches.size == lines.size and every at in 0..lines.size {
    holds(lines[at], cells, stretches[at], room.on(at), continuation)
      and may_start_at(cells, stretches[..at], stretches[at].from, room)
  }
}

spec fn are_all_lines(
  lines: [Line],
  cells: [Cell],
  layout: Layout,
  room: Room,
  continuation: Dots,
) -> Bool {
  are_first_lines(lines, cells, layout.stretches, room, continuation)
    and layout.stretches.last() is some(last)
    and not last.is_divided
    and (last.from < last.to or lines.size == 1)
    and (last.to == cells.size or is_break(cells, last, cells.size, room.on(lines.size - 1)))
}

// Whether the lines are the cells, cut only at spaces or inside a word that its line can't hold.
pub spec fn is_layout(lines: [Line], cells: [Cell], room: Room, continuation: Dots) -> Bool {
  any layout: Layout { are_all_lines(lines, cells, layout, room, continuation) }
}

// Lines end at spaces, which are dropped there. A word is only divided if it starts a line and
// doesn't fit there, and each part but its last ends in `continuation`. An empty paragraph is a
// blank line.
pub fn lines(cells: [Cell], room: Room, continuation: Dots) -> List<Line> {
  claim result.size > 0 and every at, line in result { line.size <= room.on(at) }

  // No cell is lost, added or moved, apart from spaces and continuation signs.
  claim result.flat_map(line => line.filter(is_text)) == cells.filter(is_text)
  claim every line in result {
    every cell in line { cells.has(cell) or cell.origin is :indicator(:continuation) }
  }

  // No words run together or come apart, and only a divided word has the continuation sign.
  claim is_layout(result, cells, room, continuation)

  var done = List<Line>(), at: Size = 0
  spec var stretches = List<Stretch>()
  while cells.size - at > room.on(done.size) {
    invariant are_first_lines(done, cells, stretches, room, continuation)
      and may_start_at(cells, stretches, at, room)
    invariant if stretches.last() is some(last) and last.is_divided {
      at < cells.size and cells[at].origin is not :space
    }

    invariant done.flat_map(line => line.filter(is_text)) == cells[..at].filter(is_text)

    width = room.on(done.size)
    if cells[at..at + width + 1].find_last_where(is_space) is some(space) {
      var end = at + space, next = at + space + 1
      while end > at and is_space(cells[end - 1]) { end -= 1 }
      while next < cells.size and is_space(cells[next]) { next += 1 }

      // This was the last space in reach, so the next word wouldn't have fit.
      prove is_break(cells, Stretch { from: at, to: end }, next, width)
      if end > at {
        done.push(copy cells[at..end])
        spec stretches += [Stretch { from: at, to: end }]
      }

      at = next
    } else {
      end = at + part_size(cells[at..at + width])
      sign = Cell { ..cells[end - 1], dots: continuation, origin: :indicator(:continuation) }
      var line = copy cells[at..end]
      line.push(sign)
      done.push(line)
      spec stretches += [Stretch { from: at, to: end, is_divided: true }]
      at = end
    }
  }

  if at < cells.size or done.is_empty() {
    done.push(copy cells[at..])
    spec stretches += [Stretch { from: at, to: cells.size }]
  }

  prove are_all_lines(done, cells, Layout { stretches }, room, continuation)
  done
}

// How many of a line's worth of cells go before the continuation sign. The cells of one character
// or contraction stay together, with their indicator, unless they can't fit on any line.
fn part_size(cells: [Cell]) -> Size {
  require cells.size >= 2

  for size in reverse 1..cells.size {
    if cells[size].from != cells[size - 1].from { return size }
  }

  cells.size - 1
}
