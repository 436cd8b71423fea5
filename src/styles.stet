// The styles that a paragraph can have, and where each puts its lines on the page.
import ./dots { Dots }
import ./translate { Cell }
import ./wrap { Room, Width }

pub table Style | key: Char | title: Str {
  plain         | 'p'       | "plain"
  body          | 'b'       | "body"
  list_item     | 'l'       | "list item"
  heading       | 'h'       | "heading"
}

const min_styled_width = 10
const indent_cells = 2
const heading_margins = 6

// The style that this one acts as, on a page of this width.
pub fn Style.at_width(self, width: Width) -> Style {
  if width < min_styled_width { :plain } else { self }
}

// `indent` counts the blank cells before the text, which stand for no print.
pub data Line { indent: Size, cells: List<Cell> }

pub fn Line.width(self) -> Int { @indent + @cells.size }

fn room_for(style: Style, width: Width) -> Room {
  match style.at_width(width) {
    :plain => Room { first: width, later: width }
    :body => Room { first: width - indent_cells, later: width }
    :list_item => Room { first: width, later: width - indent_cells }
    :heading => Room { first: width - heading_margins, later: width - heading_margins }
  }
}

// The cells that go on the page. Only a plain paragraph keeps the spaces at its ends.
fn text_of(cells: [Cell], style: Style, width: Width) -> [Cell] {
  if style.at_width(width) is :plain { return cells }

  var from: Size = 0, to = cells.size
  while from < to and wrap.is_space(cells[from]) { from += 1 }
  while from < to and wrap.is_space(cells[to - 1]) { to -= 1 }
  cells[from..to]
}

pub fn lines(cells: [Cell], style: Style, width: Width, continuation: Dots) -> List<Line> {
  room = room_for(style, width)
  var placed = List<Line>()
  for at, line in take wrap.lines(text_of(cells, style, width), room, continuation) {
    indent = if line.is_empty() {
      0
    } else if style.at_width(width) is :heading {
      (width - line.size) / 2
    } else {
      width - room.on(at)
    }

    placed.push(Line { indent, cells: line })
  }

  placed
}
