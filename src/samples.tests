// What several modules' tests share.
import ./code { Code }
import ./dots
import ./print { Item }
import ./table_file
import ./translate { Cell }

pub const english_table: Str = embed "../examples/english.table"

pub const english: Code = table_file.parse(english_table) catch _ { panic("the sample is valid") }

// Reads print in which | marks a boundary.
pub fn marked(text: Str) -> List<Item> {
  print.items_of(text).map(item => if item.char() == '|' { :boundary } else { item })
}

// Writes cells in Braille ASCII, in lower case as braille books quote it.
pub fn ascii(cells: [Cell]) -> Text {
  cells.map(cell => dots.ascii(cell.dots).lower_ascii()).utf8_lossy()
}
