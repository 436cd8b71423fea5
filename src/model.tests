// Compares translations with those of a slow transcriber, who follows README.md and NOTES.md and
// tries every way to write each word. It shares no code with the translator.
import random
import ./dots
import ./print { Item }
import ./tables { Entry, Style, Table }
import ./translate

// A character of the print, which is the item at `at`.
data Typed { at: Int, char: Char, entry: Entry, forbidden: List<Text>, indicator: Text? = none }

// The characters `from..to` of a word, written with one entry. `rank` is a contraction's position
// among the table's, counting from 1.
data Piece { from: Int, to: Int, entry: Entry, rank: Int = 0 }

// A cell's dot numbers, and the items that it's for.
type Written = (Text, Int, Int)

fn Typed.is_one_of(self, kinds: [Str]) -> Bool { kinds.has(@entry.kind) }

fn is_capital(text: [Typed], at: Int) -> Bool {
  text.get(at) is some(each) and each.is_one_of(["letter"]) and "{each.char}" != each.entry.print
}

fn indicator_before(rules: Table, text: [Typed], at: Int) -> Text? {
  typed = text[at]
  is_in_number =
    text[..at].last_where(each => not each.is_one_of(["numeric"]))?.entry.kind == "digit"
  if typed.is_one_of(["digit"]) {
    return if is_in_number { none } else { "number" }
  }

  if is_capital(text, at) {
    if is_capital(text, at - 1) { return none }
    return if is_capital(text, at + 1) { "capital-word" } else { "capital" }
  }

  if typed.is_one_of(["letter"]) and is_capital(text, at - 1) and is_capital(text, at - 2) {
    return "capital-end"
  }

  looks_like_number = rules.entries.any(each => {
    each.kind is "digit" | "numeric" and each.cells[0] == typed.entry.cells[0]
  })

  ends_number = typed.char != ' ' and typed.is_one_of(["letter", "sign", "separator"])
  if is_in_number and ends_number and looks_like_number { "letter" } else { none }
}

fn place(word: [Typed], from: Int, to: Int) -> Str {
  follows_letter = from > 0 and word[from - 1].is_one_of(["letter"])
  precedes_letter = to < word.size and word[to].is_one_of(["letter"])
  if follows_letter {
    return if precedes_letter { "middle" } else { "end" }
  }

  if precedes_letter { return "start" }
  if (word[..from] + word[to..]).all(each => each.is_one_of(["sign", "numeric"])) {
    "word"
  } else {
    "joined"
  }
}

// Whether these characters of a word are more than its punctuation.
fn has_more(part: [Typed]) -> Bool { not part.all(each => each.is_one_of(["sign", "numeric"])) }

// The places that a contraction has to be allowed in.
fn places(word: [Typed], from: Int, to: Int) -> List<Text> {
  own = place(word, from, to)
  is_inside = (own == "start" and has_more(word[..from])) or (own == "end" and has_more(word[to..]))
  if is_inside { [own, "middle"] } else { [own] }
}

fn may_contract(word: [Typed], from: Int, entry: Entry, forbidden: [Text]) -> Bool {
  to = from + entry.print.char_count()
  to <= word.size
    and word[from..to].map(each => copy each.entry.print).join("") == entry.print
    and word[to - 1].at - word[from].at == to - 1 - from  // There's no boundary among them.
    and places(word, from, to).all(each => entry.places.has(each))
    and not forbidden.any(name => name.replace("’", "'") == entry.print.replace("’", "'"))
    and not word[..from].any(each => each.is_one_of(["digit"]))
    and word[from + 1..to].all(each => each.indicator is none)
}

// Every way to write `word[from..]`.
fn ways(contractions: [Entry], word: [Typed], from: Int, forbidden: [Text]) -> List<List<Piece>> {
  if from == word.size { return [[]] }

  var firsts: List<Piece> = [Piece { from, to: from + 1, entry: word[from].entry }]
  for at, entry in contractions {
    if entry.print.starts_with(word[from].entry.print)
        and may_contract(word, from, entry, forbidden) {
      firsts.push(Piece { from, to: from + entry.print.char_count(), entry, rank: at + 1 })
    }
  }

  firsts.flat_map(
    first => ways(contractions, word, first.to, forbidden).map(rest => [first] + rest)
  )
}

fn cost(way: [Piece]) -> (Int, Int) {
  (way.sum(piece => piece.entry.cells.size), way.sum(piece => piece.rank))
}

// Whether the letters of `word[..end]` would be read as a whole-word contraction that they aren't.
fn looks_like_a_word(rules: Table, word: [Typed], way: [Piece], end: Int) -> Bool {
  from = word[..end].find_where(each => each.is_one_of(["letter"])) else return false
  to = (word[..end].find_last_where(each => each.is_one_of(["letter"])) else from) + 1
  pieces = way.filter(piece => from <= piece.from and piece.to <= to)
  if pieces.last()?.to != to or (pieces is [only] and only.rank > 0) { return false }

  cells = pieces.flat_map(piece => piece.entry.cells)
  place(word[..end], from, to) == "word"
    and rules.entries.any(each => each.places.has("word") and each.cells == cells)
}

// Whether the table allows a contraction with these cells in the place of `word[from..to]`.
fn could_be_contracted(rules: Table, word: [Typed], from: Int, to: Int, cells: [Text]) -> Bool {
  not word[..from].any(each => each.is_one_of(["digit"])) and rules.entries.any(entry => {
    entry.cells == cells and places(word, from, to).all(each => entry.places.has(each))
  })
}

fn is_misleading_mark(rules: Table, word: [Typed], piece: Piece) -> Bool {
  piece.entry.kind is "sign" | "numeric"
    and word[..piece.from].last()?.char != word[piece.from].char
    and could_be_contracted(rules, word, piece.from, piece.to, piece.entry.cells)
}

fn Piece.has_letters(self) -> Bool { @entry.kind is "letter" | "contraction" }

// Whether a whole run of letters begins with this piece, and looks like a joined word's
// contraction.
fn begins_misleading_run(rules: Table, word: [Typed], way: [Piece], piece: Piece) -> Bool {
  run = way.split_where(each => not each.has_letters()).first_where(each => each.first() == piece)
    else return false
  to = run[run.size - 1].to
  place(word, piece.from, to) == "joined"
    and not (run is [only] and only.rank > 0)
    and could_be_contracted(rules, word, piece.from, to, run.flat_map(each => each.entry.cells))
}

fn gets_letter_sign(rules: Table, word: [Typed], way: [Piece], piece: Piece) -> Bool {
  first_letter = word.find_where(each => each.is_one_of(["letter"])) else 0
  apostrophe = word[first_letter..].find_where(each => each.char is '\'' | '’')
  (piece.from == first_letter
      and (looks_like_a_word(rules, word, way, word.size)
        or (apostrophe is some(at) and looks_like_a_word(rules, word, way, first_letter + at))))
    or is_misleading_mark(rules, word, piece)
    or begins_misleading_run(rules, word, way, piece)
}

// Whether these pieces have the print and the cells of one of the table's contractions.
fn add_up(rules: Table, pieces: [Piece]) -> Bool {
  print = pieces.map(piece => piece.entry.print.replace("’", "'")).join("")
  cells = pieces.flat_map(piece => piece.entry.cells)
  rules.of_kind("contraction")
    .any(each => each.print.replace("’", "'") == print and each.cells == cells)
}

// The contractions that give way to a letter sign.
fn giving_way(rules: Table, word: [Typed], way: [Piece]) -> List<Text> {
  var pieces = List<Piece>()
  for from, piece in way {
    if not gets_letter_sign(rules, word, way, piece) { continue }
    if not (way.get(from + 1)?.has_letters() else false) { pieces.push(piece) }
    for to in from + 2..=way.size {
      if add_up(rules, way[from..to]) { pieces.extend(way[from..to]) }
    }
  }

  pieces.filter(piece => piece.rank > 0).map(piece => copy piece.entry.print)
}

fn write(rules: Table, word: [Typed], way: [Piece]) -> List<Written> {
  way.flat_map(piece => {
    var cells = List<Text>()
    if gets_letter_sign(rules, word, way, piece) { cells.append(rules.indicator("letter")) }
    if word[piece.from].indicator is some(keyword) { cells.append(rules.indicator(keyword)) }
    cells.extend(piece.entry.cells)
    cells.map(cell => (copy cell, word[piece.from].at, word[piece.to - 1].at + 1))
  })
}

fn best_ways(rules: Table, word: [Typed], forbidden: [Text]) -> List<List<Written>> {
  all = ways(rules.of_kind("contraction"), word, 0, forbidden)
  least = all.map(way => cost(way)).min()
  all.filter(way => cost(way) == least).flat_map(way => {
    names = giving_way(rules, word, way)
    if names.is_empty() {
      [write(rules, word, way)]
    } else {
      best_ways(rules, word, forbidden + names)
    }
  })
}

// Returns each of the best ways to write the print. There are several if a tie isn't settled.
fn transcribe(rules: Table, items: [Item], forbidden: [Text]) -> List<List<Written>> {
  var text = List<Typed>()
  for at, item in items {
    if item is :typed(char, names) {
      text.push(Typed { at, char, entry: rules.character(char), forbidden: names })
    }
  }

  for at in 0..text.size { text[at].indicator = indicator_before(rules, text, at) }

  var done: List<List<Written>> = [[]], from = 0
  while from < text.size {
    size =
      max(text[from..].find_where(each => each.is_one_of(["separator"])) else (text.size - from), 1)
    word = text[from..from + size]
    best = best_ways(rules, word, forbidden + word.flat_map(each => each.forbidden))
    done = done.flat_map(before => best.map(cells => before + cells))
    from += size
  }

  done
}

fn compare(rules: Table, edit rng: random.Rng) {
  braille = rules.code()
  for _ in 0..20 {
    var items = rules.some_print(edit rng)
    if rng.below(8) == 0 { items.insert(rng.below(items.size + 1), :typed('☃', [])) }

    forbidden = rules.some_names(edit rng)
    cells = translate.paragraph(braille, items, forbidden)
    written: List<Written> = cells.map(cell => (dots.numbers(cell.dots), cell.from, cell.to))
    expect transcribe(rules, items, forbidden).has(written)
  }
}

test "any print is written as the slow transcriber would, by the sample table" (seed: u64) {
  var rng = random.new(seed)
  compare(tables.sample(), edit rng)
}

test "any print is written as the slow transcriber would, by any table" (seed: u64, style: Style) {
  var rng = random.new(seed)
  made_up = tables.made_up(edit rng, style)
  compare(made_up, edit rng)
}
