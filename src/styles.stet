// The styles that a paragraph can have, and where each puts its lines on the page.
import ./dots { Dots }
import ./translate { Cell }
import ./wrap { Room, Width }

pub table Style | key: Char | title: Str {
  plain         | 'p'       | "plain"
  body          | 'b'       | "body"
  list_item     | 'l'       | "list item"
  heading       | 'h'       | "heading"
}

const min_styled_width = 10
const indent_cells = 2
const heading_margins = 6

// The style that this one acts as, on a page of this width.
pub fn Style.at_width(self, width: Width) -> Style {
  if width < min_styled_width { :plain } else { self }
}

// `indent` counts the blank cells before the text, which stand for no print.
pub data Line { indent: Size, cells: List<Cell> }

pub fn Line.width(self) -> Int { @indent + @cells.size }

pub spec fn acts_as(style: Style, width: Int) -> Style {
  if width >= 10 { style } else { :plain }
}

fn room_for(style: Style, width: Width) -> Room {
  spec acting = acts_as(style, width)
  claim width - result.first == match acting {
    :body => 2
    :heading => 6
    else => 0
  }

  claim width - result.later == match acting {
    :list_item => 2
    :heading => 6
    else => 0
  }

  match style.at_width(width) {
    :plain => Room { first: width, later: width }
    :body => Room { first: width - indent_cells, later: width }
    :list_item => Room { first: width, later: width - indent_cells }
    :heading => Room { first: width - heading_margins, later: width - heading_margins }
  }
}

// Whether `from..to` is all of the cells but the spaces at their ends.
spec fn is_trimmed(cells: [Cell], from: Int, to: Int) -> Bool {
  0 <= from <= to <= cells.size
    and every at in 0..from { cells[at].origin is :space }
    and every at in to..cells.size { cells[at].origin is :space }
    and (from == to or (cells[from].origin is not :space and cells[to - 1].origin is not :space))
}

// The cells that go on the page. Only a plain paragraph keeps the spaces at its ends.
fn text_of(cells: [Cell], style: Style, width: Width) -> [Cell] {
  claim if acts_as(style, width) is :plain {
    result == cells
  } else {
    any from: Size, to: Size { is_trimmed(cells, from, to) and result == cells[from..to] }
  }

  claim result.filter(wrap.is_text) == cells.filter(wrap.is_text)
  claim every cell in result { cells.has(cell) }

  if style.at_width(width) is :plain { return cells }

  var from: Size = 0, to = cells.size
  while from < to and wrap.is_space(cells[from]) { from += 1 }
  while from < to and wrap.is_space(cells[to - 1]) { to -= 1 }
  prove is_trimmed(cells, from, to)
  cells[from..to]
}

// Whether the line that's at this place in its paragraph is indented as its style says.
spec fn is_indented(line: Line, at: Int, style: Style, width: Int) -> Bool {
  if line.cells.is_empty() { return line.indent == 0 }

  spare = width - line.indent - line.cells.size
  match acts_as(style, width) {
    :plain => line.indent == 0
    :body => line.indent == if at == 0 { 2 } else { 0 }
    :list_item => line.indent == if at == 0 { 0 } else { 2 }
    :heading => 3 <= line.indent <= spare <= line.indent + 1
  }
}

pub proof fn keeps_text(all: [Line], cells: [Cell]) {
  require all.flat_map(line => line.cells.filter(wrap.is_text)) == cells.filter(wrap.is_text)
  claim every cell in cells {
    if wrap.is_text(cell) {
      any line in all { line.cells.has(cell) }
    }
  }
}

pub fn lines(cells: [Cell], style: Style, width: Width, continuation: Dots) -> List<Line> {
  claim result.size > 0 and every line in result { line.indent + line.cells.size <= width }
  claim every at, line in result { is_indented(line, at, style, width) }

  // No style loses, changes or moves a cell of the text.
  claim result.flat_map(line => line.cells.filter(wrap.is_text)) == cells.filter(wrap.is_text)
  claim every line in result {
    every cell in line.cells { cells.has(cell) or cell.origin is :indicator(:continuation) }
  }

  claim wrap.is_layout(
    result.map(line => line.cells),
    text_of(cells, style, width),
    room_for(style, width),
    continuation,
  )

  room = room_for(style, width)
  var placed = List<Line>()
  for at, line in take wrap.lines(text_of(cells, style, width), room, continuation) {
    indent = if line.is_empty() {
      0
    } else if style.at_width(width) is :heading {
      (width - line.size) / 2
    } else {
      width - room.on(at)
    }

    placed.push(Line { indent, cells: line })
  }

  placed
}
