// Sets one paragraph in braille: its print and its format go in, and its lines come out.
import ./code { Code }
import ./dots
import ./print { Item }
import ./styles { Line, Style }
import ./translate { Cell }
import ./wrap { Width }

// How a paragraph is laid out. One that's marked starts a new page.
pub data Format { style: Style = :plain, is_marked: Bool = false }

// All of a paragraph but its braille.
pub data Draft { items: List<Item>, format: Format = Format {} }

// Whether a cell has no dot, and doesn't hold the place of a missing character.
spec fn is_blank_cell(cell: Cell) -> Bool {
  cell.dots == dots.blank and cell.origin is not :missing
}

// Whether a line has no dot and no missing character. A continuation sign doesn't count, since a
// run of no-break spaces that's longer than a line is divided like any word.
pub spec fn is_blank_line(line: Line) -> Bool {
  every cell in line.cells {
    is_blank_cell(cell) or cell.origin is :indicator(:continuation)
  }
}

// `missing` has the position of each item that the table lacks.
pub type Paragraph {
  pub readonly items: List<Item>,
  pub readonly format: Format,
  pub readonly lines: List<Line>,
  pub readonly missing: List<Size>,
  pub readonly is_blank: Bool,
}
  claim @lines.size > 0
  claim @is_blank == every line in @lines { is_blank_line(line) }

pub spec fn Paragraph.has_missing_cell(self) -> Bool {
  any line in @lines {
    any cell in line.cells { cell.origin is :missing }
  }
}

// Whether it lists the characters that the table lacks, and has a cell for one just if there are
// any.
pub spec fn Paragraph.marks_missing(self, braille: Code) -> Bool {
  every at in @missing { at < @items.size and print.is_missing(braille, @items[at]) }
    and every at, item in @items {
      if print.is_missing(braille, item) { @missing.has(at) }
    }
    and @has_missing_cell() == (@missing.size > 0)
}

pub fn typeset(
  take items: List<Item>,
  format: Format,
  braille: Code,
  forbidden: [Text],
  width: Width,
) -> Paragraph {
  claim result.items == old items and result.format == format
  claim every line in result.lines {
    every cell in line.cells {
      cell.origin is :indicator(:continuation)
        or translate.is_traced(braille, old items, forbidden, cell)
    }
  }

  // The lines hold all of the translation.
  claim result.lines.flat_map(line => line.cells.filter(wrap.is_text))
    == translate.paragraph(braille, old items, forbidden).filter(wrap.is_text)

  claim result.lines == styles.lines(
    translate.paragraph(braille, old items, forbidden),
    format.style,
    width,
    braille.indicator(:continuation)[0],
  )

  claim every line in result.lines { line.width() <= width }
  claim result.marks_missing(braille)

  // It's blank just if its print raises no dot and has no missing character.
  claim result.is_blank
    == every cell in translate.paragraph(braille, old items, forbidden) { is_blank_cell(cell) }

  cells = translate.paragraph(braille, items, forbidden)
  lines = styles.lines(cells, format.style, width, braille.indicator(:continuation)[0])
  missing = missing_in(cells)

  // The layout adds no missing cell of its own.
  prove every line in lines {
    every cell in line.cells {
      if cell.origin is :missing { missing.has(cell.from) }
    }
  }

  // A missing character's cell isn't a space, so it can't be dropped where a line ends.
  proof styles.keeps_text(lines, cells)

  // It's therefore still in one of the lines.
  prove every cell in cells {
    if cell.origin is :missing {
      any line in lines {
        any each in line.cells { each.origin is :missing }
      }
    }
  }

  prove if missing.size > 0 {
    any cell in cells { cell.origin is :missing and cell.from == missing[0] }
  }

  is_blank = missing.is_empty() and cells.all(cell => cell.dots == dots.blank)
  Paragraph { items, format, lines, missing, is_blank }
}

fn missing_in(cells: [Cell]) -> List<Size> {
  claim every cell in cells {
    if cell.origin is :missing { result.has(cell.from) }
  }

  claim every at in result {
    any cell in cells { cell.origin is :missing and cell.from == at }
  }

  var missing = List<Size>()
  for cell in cells {
    if cell.origin is :missing { missing.push(cell.from) }
  }

  missing
}
