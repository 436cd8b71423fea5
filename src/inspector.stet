// Shows the cells at the caret as large dots, and says where each came from.
import extra/tui { Frame, Style }
import ./clip
import ./contractions
import ./dots
import ./editor { Editor }
import ./letter { Letter, Position }
import ./link
import ./panes
import ./print
import ./print_rows
import ./translate { Cell }

// There's a row for each of two indicators, the sign itself and a continuation sign.
pub const height = 4

const columns_per_cell = 5

pub fn describe(char: Char) -> Text {
  "{print_rows.glyph(:typed(char, []))} (U+{Int(char).hex(4).upper_ascii()})"
}

// Names the print or the rule that a cell came from. If that's going to be cut short to fit
// `columns`, the table's line comes first.
fn source(letter: Letter, paragraph: Size, cell: Cell, columns: Int) -> Text {
  (braille, items) = (letter.braille.value, letter.items(paragraph))
  text = print.text_of(items[cell.from..cell.to])
  match cell.origin {
    :space => "a space"
    :character => "“{text}”"
    :missing => "{describe(text.char_list()[0])} isn't in the table"
    :indicator(indicator) => "{indicator.title}: {indicator.purpose}"
    :contraction(id) => {
      span = print.word_around(braille, items, cell.from)
      word = items[span.from..span.to]
      (from, to) = (cell.from - span.from, cell.to - span.from)
      place = contractions.place(braille, word, contractions.core_of(braille, word), from, to)
      (rule, line) = ("contracted: {place.title}", "table line {braille.contractions[id].line}")
      usual = "“{text}” {rule}, {line}"
      if clip.fits(usual, columns) { usual } else { "“{text}”, {line}, {rule}" }
    }
  }
}

// At the end of a paragraph, that's whatever was just typed.
fn subject(editor: Editor) -> Position {
  caret = editor.caret
  is_at_end = 0 < caret.at and caret.at == editor.letter.items(caret.paragraph).size
  if is_at_end and not editor.is_in_braille() {
    Position { ..caret, at: caret.at - 1 }
  } else {
    caret
  }
}

fn is_before_text(letter: Letter, position: Position) -> Bool {
  letter.paragraphs[position.paragraph].lines[0].cells.first() is some(cell)
    and position.at < cell.from
}

pub fn draw(edit frame: Frame, editor: Editor) {
  (letter, position) = (editor.letter, subject(editor))
  cells = link.cells_for(letter, position)
  if cells.is_empty() {
    text: Str = match letter.items(position.paragraph).get(position.at) {
      none => "The end of a paragraph."
      some(:boundary) => "A boundary, which no contraction crosses."
      some(_) if is_before_text(letter, position) =>
        "A space that's dropped where the paragraph starts."
      some(_) => "A space that's dropped where the line ends."
    }

    frame.put(1, 0, clip.shorten(text, frame.columns - 1), panes.muted)
    return
  }

  for at, cell in cells { draw_large(edit frame, 1 + at * columns_per_cell, cell) }

  x = 2 + max(cells.size, 3) * columns_per_cell
  for y, sign in cells.chunks_by(cell => cell.origin).list() {
    numbers = sign.map(cell => dots.numbers(cell.dots)).join("-")
    label = if sign[0].origin is :missing { "no dots" } else { "dots {numbers}" }
    (start, room) = ("{label.pad_end(12)} ", frame.columns - x)
    text = start + source(letter, position.paragraph, sign[0], room - start.size)
    frame.put(x, y, clip.shorten(text, room), panes.origin_style(sign[0].origin))
  }
}

fn draw_large(edit frame: Frame, x: Int, cell: Cell) {
  for dot in 1..=6 {
    is_raised = dots.is_raised(cell.dots, dot)
    style: Style = if is_raised { panes.origin_style(cell.origin) } else { panes.muted }
    frame.put(x + (dot - 1) / 3 * 2, (dot - 1) % 3, if is_raised { "●" } else { "·" }, style)
  }
}
