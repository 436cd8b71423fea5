// What several modules' tests share.
import ./code { Code }
import ./dots
import ./letter { Format, Letter, PageSize }
import ./numbering { FirstNumber }
import ./print { Item }
import ./styles { Style }
import ./table_file
import ./translate { Cell }

pub const english_table: Str = embed "../examples/english.table"

pub const english: Code = table_file.parse(english_table) catch _ { panic("the sample is valid") }

// Reads print in which | marks a boundary.
pub fn marked(text: Str) -> List<Item> {
  print.items_of(text).map(item => if item.char() == '|' { :boundary } else { item })
}

// Writes cells in Braille ASCII, in lower case as braille books quote it.
pub fn ascii(cells: [Cell]) -> Text {
  cells.map(cell => dots.ascii(cell.dots).lower_ascii()).utf8_lossy()
}

pub fn letter_of(text: Str) -> Letter { Letter.of_text(Frozen.of(english), text) }

// A letter on pages of 20 cells by 5 lines. A paragraph that begins like "h:" has that key's style,
// and one that begins like "n:" or "nh:" is marked.
pub fn styled(paragraphs: [Str], page: PageSize = PageSize { cells: 20, lines: 5 }) -> Letter {
  Letter(Frozen.of(english), page, [], paragraphs.map(text => {
    (keys, some(rest)) = text.cut(':') else return letter.Draft { items: marked(text) }
    style = Style.all.first_where(each => keys.chars.has(each.key)) else :plain
    letter.Draft { items: marked(rest), format: Format { style, is_marked: keys.has('n') } }
  }))
}

// The makings of a small letter, for a test to generate.
pub data Sketch { paragraphs: List<(Format, [u8; 4])>, cells: u8, lines: u8, first_number: u8? }

// Its print has only spaces and letters that are never contracted, and so have one cell each.
pub fn any_letter(sketch: Sketch) -> Letter {
  pieces = ["", "", " ", "   ", "aa ", "ii", "oo aa", "aiaiaiaia"]
  drafts = sketch.paragraphs.first_items(16).map(((format, keys)) => letter.Draft {
    items: marked(keys[1..=keys[0] % 4].map(key => pieces[key % 8]).join("")),
    format: Format { ..format, is_marked: format.is_marked and keys[0] % 3 == 0 },
  })

  page = PageSize {
    cells: 2 + (Int(sketch.cells) + 8) % 20,
    lines: (if sketch.first_number is none { 1 } else { 2 }) + (Int(sketch.lines) + 2) % 7,
    first_number: sketch.first_number.map(key => FirstNumber([1, 8, 97, 9998][key % 4])),
  }

  Letter(Frozen.of(english), page, [], drafts)
}

// The letter's print, with | for a boundary and a line for each paragraph.
pub fn print_of(letter: Letter) -> Text {
  letter.paragraphs
    .map(each => each.items.map(item => "{item.char() else '|'}").join(""))
    .join("\n")
}

// The letter's lines, in Braille ASCII.
pub fn lines_of(letter: Letter) -> List<Text> {
  letter.paragraphs.flat_map(
    paragraph => paragraph.lines.map(line => " ".repeat(line.indent) + ascii(line.cells))
  )
}
