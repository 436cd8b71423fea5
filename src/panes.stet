// Draws the print and the braille, with what's at the caret lit up in both.
import extra/tui { Frame, Style }
import ./bans
import ./clip
import ./dots
import ./editor { Editor }
import ./letter { Letter }
import ./link { PageLine, Spot }
import ./numbering
import ./paging { Page }
import ./print { Span }
import ./print_rows
import ./tracing { Origin }
import ./translate { Cell }
import ./typesetting { Format }

pub const muted = Style { dim: true }
pub const alarm = Style { color: :red, bold: true }

pub table origin_style(origin: Origin) -> Style {
  :space or :character => Style {}
  :contraction(_)      => Style { color: :cyan }
  :indicator(_)        => Style { color: :yellow }
  :missing             => alarm
}

pub fn cell_glyph(cell: Cell) -> Text {
  if cell.origin is :missing { "?" } else { "{dots.pattern(cell.dots)}" }
}

// The first row to show, so that the caret's is in the middle unless it's near either end.
fn first_row_in_view(current: Int, total: Int, visible: Int) -> Int {
  max(min(current - visible / 2, total - visible), 0)
}

// The print has a margin for its paragraphs' tags, once any of them has one.
pub fn print_margin(letter: Letter) -> Int {
  if letter.has_formats() { 3 } else { 0 }
}

// A tag is the keys that give a paragraph its style and its mark.
fn tag(format: Format) -> Text {
  style = if format.style is :plain { ' ' } else { format.style.key }
  "{style}{if format.is_marked { 'n' } else { ' ' }}".upper_ascii()
}

// Underlining marks a word in which a contraction is forbidden.
pub fn draw_print(edit frame: Frame, editor: Editor) {
  (letter, caret) = (editor.letter, editor.caret)
  margin = print_margin(letter)
  window = print_rows.around(letter, caret, frame.columns - margin, frame.rows)
  top = first_row_in_view(window.current, window.rows.size, frame.rows)
  linked = link.span_for(letter, caret)

  // A long word may fill every row, and is only gone through once.
  var word = Span { from: 0, to: 0 }, is_underlined = false
  for y, row in window.rows[top..].first_items(frame.rows) {
    if margin > 0 and (row.from == 0 or y == 0) {
      frame.put(0, y, tag(letter.format(row.paragraph)), Style { color: :green, dim: row.from > 0 })
    }

    items = letter.items(row.paragraph)
    var x = margin
    for at in row.from..row.to {
      if at == 0 or at >= word.to {
        word = print.word_around(letter.braille.value, items, at)
        is_underlined = bans.is_any_in(items[word.from..word.to])
      }

      item = items[at]
      var style = match print.role(letter.braille.value, item) {
        :missing => alarm
        :boundary => Style { color: :magenta, bold: true }
        else => Style {}
      }

      style.underline = is_underlined
      style.reverse =
        row.paragraph == caret.paragraph and linked is some(span) and span.from <= at < span.to
      frame.put(x, y, "{print_rows.glyph(item)}", style)
      x += print_rows.width([item])
    }
  }

  if not editor.is_in_braille() {
    frame.cursor =
      (margin + window.rows[window.current].column_of(letter, caret), window.current - top)
  }
}

// The row of the braille pane that has this page's banner, or the end of the rows if it's past the
// last page.
fn banner_row(letter: Letter, page: Size) -> Int {
  letter.pages[..page].sum(each => rows_for(letter, each))
}

fn rows_for(letter: Letter, page: Page) -> Int { 1 + letter.setup.number_lines() + page.size() }

// Each page begins with a banner that names it, and each line ends with its count of cells.
pub fn draw_braille(edit frame: Frame, editor: Editor) {
  (letter, spot) = (editor.letter, editor.spot())
  place = link.page_line(letter, spot)
  current = banner_row(letter, place.page) + 1 + place.line
  top = first_row_in_view(current, banner_row(letter, letter.page_count()), frame.rows)

  // A page that's wider than the pane scrolls sideways.
  column = link.column_of(letter, spot)
  left = max(column + 1 - frame.columns, 0)

  // `row` counts from the page's banner.
  var page = place.page, row = top - banner_row(letter, page)
  while row < 0 {
    page -= 1
    row += rows_for(letter, letter.pages[page])
  }

  for y in 0..frame.rows {
    if page + 1 < letter.page_count() and row == rows_for(letter, letter.pages[page]) {
      (page, row) = (page + 1, 0)
    }

    if row == 0 {
      banner = clip.cut("── Page {page + 1} of {letter.page_count()} ", frame.columns)
      frame.put(0, y, banner + "─".repeat(frame.columns), Style { color: :green })
    } else if row == 1 and letter.setup.page_number(page) is some(number) {
      draw_top_line(edit frame, letter, number, -left, y)
    } else {
      start = link.start_of(letter, PageLine { page, line: row - 1 }) else break
      draw_line(edit frame, editor, spot, start, -left, y)
    }

    row += 1
  }

  if editor.is_in_braille() { frame.cursor = (column - left, current - top) }
}

// A page may be far wider than the pane, so this only visits the columns that are in view.
fn draw_blanks(edit frame: Frame, from: Int, to: Int, y: Int) {
  for x in max(from, 0)..min(to, frame.columns) {
    frame.put(x, y, "{dots.pattern(dots.blank)}", Style {})
  }
}

fn draw_count(edit frame: Frame, count: Int, width: Int, x: Int, y: Int) {
  digits = "{count}".pad_start("{width}".size)
  frame.put(x + width, y, "│" + clip.cut(digits, frame.columns - (x + width + 1)), muted)
}

fn draw_top_line(edit frame: Frame, letter: Letter, number: Int, x: Int, y: Int) {
  width = letter.setup.cells
  draw_blanks(edit frame, x, x + width, y)
  draw_count(edit frame, width, width, x, y)
  cells = numbering.cells(letter.braille.value, number, width) catch _ {
    draw_running_title(edit frame, letter, numbering.title_room(1, width), x, y)
    return frame.put(x + width - 1, y, "?", alarm)
  }

  // The number is drawn last, since it may fill the line.
  draw_running_title(edit frame, letter, numbering.title_room(cells.size, width), x, y)
  patterns = cells.map(cell => "{dots.pattern(cell)}").join("")
  frame.put(x + width - cells.size, y, patterns, origin_style(:indicator(:number)))
}

// One that's too long is drawn as far as it fits, to show how much of it has to go.
fn draw_running_title(edit frame: Frame, letter: Letter, room: Size, x: Int, y: Int) {
  for at, cell in letter.title_cells.first_items(room) {
    frame.put(x + at, y, cell_glyph(cell), origin_style(cell.origin))
  }

  if letter.title_cells.size > room { frame.put(x + room, y, "…", alarm) }
}

// `spot` is the caret's.
fn draw_line(edit frame: Frame, editor: Editor, spot: Spot, start: Spot, x: Int, y: Int) {
  (caret, width) = (editor.caret, editor.letter.setup.cells)
  line = link.line_at(editor.letter, start)
  draw_blanks(edit frame, x, x + line.indent, y)
  for at, cell in line.cells {
    is_linked = start.paragraph == caret.paragraph and cell.from <= caret.at < cell.to
    frame.put(x + line.indent + at, y, cell_glyph(cell), Style {
      ..origin_style(cell.origin),
      reverse: is_linked,
    })
  }

  draw_count(edit frame, line.width(), width, x, y)
  if spot == (Spot { ..start, cell: line.cells.size }) and not editor.is_in_braille() {
    frame.put(x + line.width(), y, if line.width() == width { "│" } else { " " }, Style {
      reverse: true,
    })
  }
}
