// What several modules' tests share.
import ./code { Code }
import ./dots
import ./letter { Letter }
import ./print { Item }
import ./table_file
import ./translate { Cell }

pub const english_table: Str = embed "../examples/english.table"

pub const english: Code = table_file.parse(english_table) catch _ { panic("the sample is valid") }

// Reads print in which | marks a boundary.
pub fn marked(text: Str) -> List<Item> {
  print.items_of(text).map(item => if item.char() == '|' { :boundary } else { item })
}

// Writes cells in Braille ASCII, in lower case as braille books quote it.
pub fn ascii(cells: [Cell]) -> Text {
  cells.map(cell => dots.ascii(cell.dots).lower_ascii()).utf8_lossy()
}

pub fn letter_of(text: Str) -> Letter { Letter.of_text(Frozen.of(english), text) }

// The letter's print, with | for a boundary and a line for each paragraph.
pub fn print_of(letter: Letter) -> Text {
  letter.paragraphs
    .map(each => each.items.map(item => "{item.char() else '|'}").join(""))
    .join("\n")
}

// The letter's lines, in Braille ASCII.
pub fn lines_of(letter: Letter) -> List<Text> {
  letter.paragraphs.flat_map(paragraph => paragraph.lines.map(line => ascii(line)))
}
