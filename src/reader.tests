// Reads contracted braille back into print, by any table, and checks that it can't be misread. The
// reader has only the cells and the table, and shares no code with the translator.
import random
import unicode
import ./dots
import ./print
import ./samples
import ./tables { Entry, Table }
import ./translate

// One way to read the cells before `at`. `signs` leaves out the indicators.
data Reading {
  at: Int = 0,
  text: Text = "",
  signs: List<Sign> = [],
  indicators: List<Text> = [],  // those since the last sign
  is_in_number: Bool = false,
  is_in_capitals: Bool = false,
}

data Sign { entry: Entry, has_letter_sign: Bool }

fn Sign.is_one_of(self, kinds: [Str]) -> Bool { kinds.has(@entry.kind) }

fn Sign.has_letters(self) -> Bool { @is_one_of(["letter", "contraction"]) }

// Returns none if the entry makes no sense here.
fn Reading.with_entry(self, rules: Table, entry: Entry) -> Reading? {
  var next = Reading { ..self, at: @at + entry.cells.size }
  next.is_in_number = entry.print == "number" and entry.kind == "indicator"
    or (@is_in_number and entry.kind is "digit" | "numeric")
  if entry.kind == "indicator" {
    if entry.print == "continuation" or @indicators.has(entry.print) { return none }
    next.indicators.push(entry.print)
    next.is_in_capitals = entry.print == "capital-word"
    return next
  }

  if entry.kind == "digit" and not @is_in_number { return none }
  for at, char in entry.print.char_list() {
    if rules.character(char).kind != "letter" { next.is_in_capitals = false }
    is_capital = next.is_in_capitals or (at == 0 and @indicators.has("capital"))
    next.text.push_char(if is_capital { unicode.upper_char(char) } else { char })
  }

  next.signs.push(Sign { entry, has_letter_sign: @indicators.has("letter") })
  next.indicators.clear()
  next
}

fn is_punctuation(signs: [Sign]) -> Bool { signs.all(each => each.is_one_of(["sign", "numeric"])) }

// A contraction is only recognized where the table allows it, and not after a digit. The letter
// sign rules one out, unless it could be there for the longer spelling that the contraction begins.
fn is_in_its_place(word: [Sign], at: Int) -> Bool {
  (before, after) = (word[..at], word[at + 1..])
  place = match (before.last()?.has_letters() else false, after.first()?.has_letters() else false) {
    (true, true) => "middle"
    (true, false) => "end"
    (false, true) => "start"
    (false, false) => if is_punctuation(before + after) { "word" } else { "joined" }
  }

  is_inside = (place == "start" and not is_punctuation(before))
    or (place == "end" and not is_punctuation(after))
  word[at].entry.places.has(place)
    and (not is_inside or word[at].entry.places.has("middle"))
    and not before.any(each => each.is_one_of(["digit"]))
    and not (word[at].has_letter_sign and place != "start")
}

// Cells that stand alone and match a whole-word contraction are always taken for one, unless they
// have the letter sign.
fn overlooks_a_word(rules: Table, word: [Sign]) -> Bool {
  from = word.find_where(each => each.has_letters()) else return false
  to = (word.find_last_where(each => each.has_letters()) else from) + 1
  cells = word[from..to].flat_map(each => each.entry.cells)
  is_punctuation(word[..from] + word[to..])
    and not word[from].has_letter_sign
    and not (to == from + 1 and word[from].is_one_of(["contraction"]))
    and rules.entries.any(each => each.places.has("word") and each.cells == cells)
}

// Cells that would make sense as one contraction are taken for it, unless they have the letter
// sign.
fn overlooks_a_contraction(rules: Table, word: [Sign], from: Int, to: Int) -> Bool {
  cells = word[from..to].flat_map(each => each.entry.cells)
  not word[from].has_letter_sign and rules.entries.any(entry => {
    entry.kind == "contraction"
      and entry.cells == cells
      and is_in_its_place(
        word[..from] + [Sign { entry, has_letter_sign: false }] + word[to..],
        from,
      )
  })
}

fn makes_sense(rules: Table, word: [Sign]) -> Bool {
  for at, sign in word {
    if sign.is_one_of(["contraction"]) and not is_in_its_place(word, at) { return false }

    is_repeated = word[..at].last()?.entry == sign.entry
    if is_punctuation([sign])
        and not is_repeated
        and overlooks_a_contraction(rules, word, at, at + 1) {
      return false
    }
  }

  var start = 0
  for run in word.chunks_by(each => each.has_letters()) {
    is_spelled = run[0].has_letters() and not (run is [only] and only.is_one_of(["contraction"]))
    if is_spelled and overlooks_a_contraction(rules, word, start, start + run.size) { return false }
    start += run.size
  }

  // What comes before an apostrophe counts as a word too.
  from = word.find_where(each => each.has_letters()) else 0
  apostrophe = word[from..].find_where(
    each => each.entry.print.contains("'") or each.entry.print.contains("’")
  )
  has_stem = apostrophe is some(at) and not word[from + at].has_letters()
  not overlooks_a_word(rules, word)
    and not (has_stem and overlooks_a_word(rules, word[..from + (apostrophe else 0)]))
}

// Every text that the cells can be read as. To save time, a reading is given up as soon as it
// differs from `wanted`, if that's given.
fn readings(rules: Table, cells: [Text], wanted: Str? = none) -> List<Text> {
  entries = rules.entries + [rules.character(' ')]
  var found = List<Text>(), open: List<Reading> = [Reading {}]
  while open.pop() is some(reading) {
    if wanted is some(text) and not text.starts_with(reading.text) { continue }
    if reading.at == cells.size {
      words = reading.signs.split_where(each => each.is_one_of(["separator"]))
      if words.all(word => makes_sense(rules, word)) { found.push_unique(reading.text) }
      continue
    }

    var matching =
      entries.filter(each => cells[reading.at..].first_items(each.cells.size) == each.cells)

    // A number goes on for as long as the cells allow.
    if reading.is_in_number and matching.any(each => each.kind is "digit" | "numeric") {
      matching.retain(each => each.kind is "digit" | "numeric")
    }

    open.append(matching.filter_map(entry => reading.with_entry(rules, entry)))
  }

  found
}

fn sample_readings(cells: Str) -> List<Text> {
  readings(tables.sample(), cells.split('-').map(cell => "{cell}"))
}

test "the reader is misled by a missing indicator" {
  expect sample_readings("56-12") == ["b"] and sample_readings("12") == ["but"]
  expect sample_readings("3456-14-56-1") == ["3a"] and sample_readings("3456-14-1") == ["31"]
  expect sample_readings("234-56-2-2345") == ["s,t"] and sample_readings("234-2-2345") == ["seat"]
  expect sample_readings("6-6-136-13-234") == ["UKS"]
}

fn read_back(rules: Table, edit rng: random.Rng, is_clear: Bool) {
  braille = rules.code()
  for _ in 0..10 {
    items = rules.some_print(edit rng)
    text = print.text_of(items)
    cells = translate.paragraph(braille, items, rules.some_names(edit rng))
    numbers = cells.map(cell => dots.numbers(cell.dots))
    if is_clear {
      expect readings(rules, numbers) == [text]
    } else {
      expect readings(rules, numbers, wanted: text).has(text)
    }
  }
}

test "by a table whose signs are all different, the cells can only be read as the print" (
  seed: u64,
) {
  var rng = random.new(seed)
  read_back(tables.made_up(edit rng, :clear), edit rng, is_clear: true)
}

// The sample gives “ and ? the same cell, for instance, so there may be other readings.
test "by a table whose signs share cells, the cells can still be read as the print" (
  seed: u64,
  is_sample: Bool,
) {
  var rng = random.new(seed)
  rules = if is_sample { tables.sample() } else { tables.made_up(edit rng, :crowded) }
  read_back(rules, edit rng, is_clear: false)
}

test "a word is never embossed as the letters that its short form is written with" (seed: u64) {
  var rng = random.new(seed)
  var rules = tables.made_up(edit rng, :clear)
  rules.entries.retain(each => each.kind != "contraction")
  short_form = ["a", "b", "ab"][rng.below(3)]
  stem = Entry {
    kind: "contraction",
    print: "aжжbж",
    cells: tables.spelled_out(rules, short_form),
    places: ["word", "joined", "start"].filter(_ => rng.below(3) > 0).map(place => Text(place))
      + ["end"],
  }

  whole = rules.with_ending(edit rng, stem)
  rules.entries += [stem, whole]
  rng.shuffle(edit rules.entries)
  braille = rules.code()

  // The word may be kept from its own contraction by a ban, a boundary or its capitals.
  (typed, ending) = (rng.below(4), whole.print.trim_prefix(stem.print))
  forbidden: List<Text> = if typed == 1 { [whole.print] } else { [] }
  [word, letters] = [stem.print[..], short_form].map(start => {
    text = "{start}{if typed == 2 { "|" } else { "" }}{ending}"
    items = samples.marked(if typed == 3 { unicode.upper(text) } else { text })
    translate.paragraph(braille, items, forbidden).map(cell => dots.numbers(cell.dots))
  }) else panic("there are two")

  expect word != letters
  if typed == 0 { expect word == whole.cells }
}
