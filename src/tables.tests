// Makes up tables, and print to go with them. The tests' own view of a table is here too, so that a
// slip in reading one or in looking something up can't be on both sides of a comparison.
import random { Rng }
import unicode
import ./code { Code }
import ./print { Item }
import ./samples { english_table }
import ./table_file

// One line of a table. Each cell is its dot numbers.
pub data Entry { kind: Text, print: Text, cells: List<Text>, places: List<Text> = [] }

pub data Table { entries: List<Entry> }

const all_places: List<Text> = ["word", "start", "middle", "end", "joined"]

pub fn sample() -> Table {
  entries = english_table.lines().filter_map(line => {
    fields = line.words().map(field => "{field}")
    [kind, print, cells, ..] = fields else return none
    if kind == "#" { return none }

    places = if fields.last() == "anywhere" { all_places } else { copy fields[3..] }
    Entry { kind, print, cells: cells.split('-').map(cell => "{cell}"), places }
  })

  Table { entries }
}

pub fn Table.text(self) -> Text {
  @entries
    .map(each => "{each.kind} {each.print} {each.cells.join("-")} {each.places.join(" ")}\n")
    .join("")
}

// What the program makes of the table's file.
pub fn Table.code(self) -> Code {
  table_file.parse(@text()) catch mistake { panic("it was refused: {mistake.describe()}") }
}

pub fn Table.of_kind(self, kind: Str) -> List<Entry> { @entries.filter(each => each.kind == kind) }

pub fn Table.indicator(self, keyword: Str) -> List<Text> {
  entry = @entries.first_where(each => each.kind == "indicator" and each.print == keyword)
  entry?.cells else panic("a table has every indicator")
}

// Every table has the space. A character that it lacks gets an entry of the kind "missing".
pub fn Table.character(self, char: Char) -> Entry {
  print = "{unicode.lower_char(char)}"
  @entries.first_where(each => each.print == print and each.kind != "contraction")
    else Entry { kind: if char == ' ' { "separator" } else { "missing" }, print, cells: ["0"] }
}

fn pick(edit rng: Rng, choices: [Text]) -> Text { rng.choice(choices) else panic("there are some") }

// All 63 cells that have dots, in any order.
fn deck(edit rng: Rng) -> List<Text> {
  var cells = List.filled_by(63, at => {
    [1, 2, 3, 4, 5, 6]
      .filter(dot => (((at + 1) >> (dot - 1)) & 1) == 1)
      .map(dot => "{dot}")
      .join("")
  })

  rng.shuffle(edit cells)
  cells
}

// In a `clear` table every sign begins with a cell of its own, except that digits and whole words
// may use those of letters. In a `crowded` one, all but the indicators share a few cells.
pub type Style = clear | crowded

type Dealer { rng: Rng, style: Style, unused: List<Text>, common: List<Text> }

fn Dealer.fresh_sign(edit self, size: Int) -> List<Text> {
  var cells: List<Text> = [@unused.pop() else panic("the deck is large enough")]
  while cells.size < size { cells.push(pick(edit @rng, @common)) }
  cells
}

fn Dealer.sign(edit self, size: Int) -> List<Text> {
  var cells = @fresh_sign(size)
  if @style is :crowded { cells[0] = pick(edit @rng, @common) }
  cells
}

fn Dealer.size(edit self) -> Int { [1, 1, 1, 2, 3][@rng.below(5)] }

const letters: List<Text> = ["a", "b", "ж"]

pub fn made_up(edit rng: Rng, style: Style) -> Table {
  cells = deck(edit rng)
  var dealer = Dealer { rng, style, unused: copy cells[5..], common: copy cells[..5] }
  var made = Table { entries: [] }
  for print in ["capital", "capital-word", "capital-end", "number", "letter", "continuation"] {
    size = if print == "continuation" { 1 } else { dealer.size() }
    made.entries.push(Entry { kind: "indicator", print, cells: dealer.fresh_sign(size) })
  }

  for (kind, prints) in [
    ("letter", "abж"),
    ("digit", "12"),
    ("numeric", "."),
    ("sign", "'!"),
    ("separator", "-"),
  ] {
    for at, char in prints.char_list() {
      size = dealer.size()
      is_like_letter = kind == "digit" and dealer.rng.below(3) > 0
      sign = if is_like_letter { made.of_kind("letter")[at].cells } else { dealer.sign(size) }
      made.entries.push(Entry { kind, print: "{char}", cells: sign })
    }
  }

  for _ in 0..dealer.rng.below(20) {
    if contraction(edit dealer, made) is some(entry) { made.entries.push(entry) }
  }

  rng = dealer.rng
  rng.shuffle(edit made.entries)
  made
}

// Returns none if what it drew would be refused, or would make a clear table unclear.
fn contraction(edit dealer: Dealer, made: Table) -> Entry? {
  var parts = List.filled_by(1 + dealer.rng.below(4), _ => pick(edit dealer.rng, letters))
  if parts.size > 2 and dealer.rng.below(4) == 0 { parts[1] = pick(edit dealer.rng, ["'", "."]) }

  size = dealer.size()
  var entry = Entry { kind: "contraction", print: parts.join(""), cells: dealer.sign(size) }
  if dealer.style is :crowded and dealer.rng.below(3) == 0 {
    entry = made.with_ending(edit dealer.rng, try dealer.rng.choice(made.of_kind("contraction")))
  } else if dealer.rng.below(3) == 0 {
    short_form = List.filled_by(size, _ => pick(edit dealer.rng, letters)).join("")
    entry.cells = spelled_out(made, short_form)
    entry.places = ["word"]
  } else {
    entry.places = all_places.filter(_ => dealer.rng.below(3) > 0)
  }

  competes = made.of_kind("contraction").any(other => {
    (other.print == entry.print or (other.cells == entry.cells and dealer.style is :clear))
      and other.places.any(place => entry.places.has(place))
  })

  is_shorter = entry.cells.size < spelled_out(made, entry.print).size
  if is_shorter and not competes and not entry.places.is_empty() { entry } else { none }
}

// A whole word that's written as this contraction and an ending, as "can't" and "friends" are.
pub fn Table.with_ending(self, edit rng: Rng, stem: Entry) -> Entry {
  ending = pick(edit rng, ["", "'", "."]) + pick(edit rng, letters)
  cells = stem.cells + spelled_out(self, ending)
  Entry { kind: "contraction", print: stem.print + ending, cells, places: ["word"] }
}

pub fn spelled_out(made: Table, print: Str) -> List<Text> {
  print.char_list().flat_map(char => made.character(char).cells)
}

// A word or two, made of the table's own characters and contractions in any mix of capitals, with
// some boundaries and some contractions forbidden in one word.
pub fn Table.some_print(self, edit rng: Rng) -> List<Item> {
  var items = List<Item>()
  for _ in 0..=rng.below(5) {
    kinds: List<Text> = ["letter", "contraction", "digit", "numeric", "sign", "separator", "space"]
    kind = kinds[[0, 0, 0, 1, 1, 1, 2, 2, 3, 4, 4, 5, 6][rng.below(13)]]
    part = rng.choice(@of_kind(kind))?.print else " "
    case = rng.below(6)
    for at, char in part.char_list() {
      is_capital = case == 0 or (case == 1 and at == 0) or (case == 2 and rng.below(2) == 0)
      forbidden = if rng.below(20) == 0 { @some_names(edit rng) + [part] } else { [] }
      items.push(:typed(if is_capital { unicode.upper_char(char) } else { char }, forbidden))
      if rng.below(12) == 0 { items.push(:boundary) }
    }
  }

  items
}

// Some of the table's contractions, to forbid.
pub fn Table.some_names(self, edit rng: Rng) -> List<Text> {
  @of_kind("contraction").filter(_ => rng.below(8) == 0).map(each => copy each.print)
}
