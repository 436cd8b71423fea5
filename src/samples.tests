// What several modules' tests share.
import random
import ./code { Code }
import ./dots
import ./emboss
import ./letter { Letter }
import ./page_setup { PageSetup }
import ./print { Item }
import ./styles { Style }
import ./table_file
import ./translate { Cell }
import ./typesetting { Draft, Format }

pub const english_table: Str = embed "../examples/english.table"

pub const english: Code = table_file.parse(english_table) catch _ { panic("the sample is valid") }

// Reads print in which | marks a boundary.
pub fn marked(text: Str) -> List<Item> {
  print.items_of(text).map(item => if item.char() == '|' { :boundary } else { item })
}

// Writes cells in Braille ASCII, in lower case as braille books quote it.
pub fn ascii(cells: [Cell]) -> Text {
  cells.map(cell => dots.ascii(cell.dots).lower_ascii()).utf8_lossy()
}

pub fn letter_of(text: Str) -> Letter { Letter.of_text(Frozen.of(english), text) }

// A letter on pages of 20 cells by 5 lines. A paragraph that begins like "h:" has that key's style,
// and one that begins like "n:" or "nh:" is marked.
pub fn styled(paragraphs: [Str], setup: PageSetup = PageSetup { cells: 20, lines: 5 }) -> Letter {
  Letter(Frozen.of(english), setup, [], paragraphs.map(text => {
    (keys, some(rest)) = text.cut(':') else return Draft { items: marked(text) }
    style = Style.all.first_where(each => keys.chars.has(each.key)) else :plain
    Draft { items: marked(rest), format: Format { style, is_marked: keys.has('n') } }
  }))
}

// Numbered from 9 with a running title, on pages of 20 cells by 3 lines. Unless it's given other
// paragraphs, it has two pages.
pub fn titled(title: Str, paragraphs: [Str] = ["one", "two", "six"]) -> Letter {
  styled(paragraphs, PageSetup { cells: 20, lines: 3, first_number: 9, title })
}

// A small letter, with every kind of paragraph and page. Its print has only spaces and letters that
// are never contracted, and so have one cell each.
pub fn any_letter(seed: u64) -> Letter {
  var rng = random.new(seed), drafts = List<Draft>()
  pieces = [" ", "   ", "aa ", "ii", "oo aa", "aiaiaiaia"]
  for _ in 0..rng.below(17) {
    var text = ""
    for _ in 0..rng.below(5) { text.add(pieces[rng.below(pieces.size)]) }
    format = Format { style: Style.all[rng.below(Style.all.size)], is_marked: rng.below(8) == 0 }

    drafts.push(Draft { items: marked(text), format })
  }

  var setup = PageSetup { cells: 2 + rng.below(24), lines: 1 + rng.below(8) }
  if setup.lines > 1 and rng.below(2) == 0 { setup.first_number = [1, 8, 97, 9998][rng.below(4)] }
  if rng.below(2) == 0 { setup.title = ["aa", "ii  oo", "aiaiaia"][rng.below(3)] }
  Letter(Frozen.of(english), setup, [], drafts)
}

// The letter's print, with | for a boundary and a line for each paragraph.
pub fn print_of(letter: Letter) -> Text {
  letter.paragraphs
    .map(each => each.items.map(item => "{item.char() else '|'}").join(""))
    .join("\n")
}

// The letter's lines, in Braille ASCII.
pub fn lines_of(letter: Letter) -> List<Text> {
  letter.paragraphs.flat_map(
    paragraph => paragraph.lines.map(line => " ".repeat(line.indent) + ascii(line.cells))
  )
}

// The lines of each page of the letter's BRF file, as they're read from its bytes.
pub fn saved_pages(letter: Letter) -> List<List<Text>> {
  file = emboss.brf(letter).utf8_lossy()
  file.trim_suffix("\x0c").split('\x0c').map(page => page.lines().map(line => Text(line)))
}
