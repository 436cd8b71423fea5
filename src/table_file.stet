// Reads a transcriber's table. README.md describes the format.
import unicode
import ./code { Cells, Character, Code, Contraction, Indicator, Kind, Place, WordCells }
import ./dots

pub data Mistake { line: Size?, message: Text }

pub fn Mistake.describe(self) -> Text {
  if @line is some(line) { "line {line}: {@message}" } else { @message }
}

type Entries {
  characters: Map<Char, Character>,
  indicators: Map<Indicator, WordCells> = Map(),
  contractions: List<Contraction> = [],
}

pub fn parse(text: Str) -> Code {
  space = Character { kind: :separator, cells: [dots.blank] }
  var entries = Entries { characters: Map.of_pairs([(' ', space)]) }
  for index, line in text.trim_prefix("\u{feff}").lines() {
    if not line.trim().starts_with("#") { entries.add(line.words().list(), index + 1) }
  }

  // A contraction may come before its letters, so these checks wait for the whole table.
  for contraction in entries.contractions { check_letters(contraction, entries.characters) }

  var indicators = List<WordCells>()
  for indicator in Indicator.all {
    indicators.push(entries.indicators.get(indicator) else fail Mistake {
      line: none,
      message: "it needs a line \"indicator {indicator.keyword} DOTS\"",
    })
  }

  Code.new(entries.characters, indicators, entries.contractions)
}

fn Entries.add(edit self, fields: [Str], line: Size) {
  if fields.is_empty() { return }
  [keyword, name, numbers, ..] = fields
    else fail Mistake { line, message: "expected a kind of entry, its print and its dots" }

  cells = parse_cells(numbers)
    else fail Mistake { line, message: "\"{numbers}\" isn't dot numbers, such as 2346 or 5-145" }

  if keyword == "contraction" {
    return @add_contraction(name, word_cells(cells, line), fields[3..], line)
  }

  if fields.size > 3 {
    fail Mistake { line, message: "expected nothing after the dots" }
  }

  if keyword == "indicator" { return @add_indicator(name, word_cells(cells, line), line) }
  kind = Kind.from_name(keyword)
    else fail Mistake { line, message: "\"{keyword}\" isn't a kind of entry" }

  @add_character(name, character_of(kind, cells, line), line)
}

// Punctuation that has a blank cell ends a word, whichever kind the table calls it.
fn character_of(kind: Kind, take cells: Cells, line: Size) -> Character {
  if kind is :letter | :digit { return Character { kind, cells: word_cells(cells, line) } }
  Character { kind: if cells.has(dots.blank) { :separator } else { kind }, cells }
}

fn word_cells(take cells: Cells, line: Size) -> WordCells {
  WordCells.of(cells)
    else fail Mistake { line, message: "a blank cell would be read as a space inside a word" }
}

fn parse_cells(numbers: Str) -> Cells? { Cells.of(try dots.parse(numbers)) }

// Reads one character, or a code point such as U+00A0 for one that can't be seen.
fn parse_char(name: Str) -> Char? {
  if unicode.nfc(name).char_list() is [char] { return char }
  digits = try name.strip_prefix("U+")
  Char.of(try u32.of(try digits.parse_digits(16)))
}

fn Entries.add_character(edit self, name: Str, take character: Character, line: Size) {
  char = parse_char(name) else fail Mistake { line, message: "\"{name}\" isn't one character" }
  if code.is_capital(char) {
    fail Mistake { line, message: "write \"{name}\" in lower case" }
  }

  if @characters.has(char) {
    fail Mistake { line, message: "\"{name}\" is already in the table" }
  }

  if character.kind is not :letter and code.is_capital(unicode.upper_char(char)) {
    fail Mistake { line, message: "\"{name}\" has a capital, so it has to be a letter" }
  }

  @characters[char] = character
}

fn Entries.add_indicator(edit self, keyword: Str, take cells: WordCells, line: Size) {
  indicator = Indicator.all.first_where(each => each.keyword == keyword) else {
    keywords = Indicator.all.map(each => each.keyword).join(", ")
    fail Mistake { line, message: "\"{keyword}\" isn't one of the indicators: {keywords}" }
  }

  if @indicators.has(indicator) {
    fail Mistake { line, message: "the {indicator.title} is already in the table" }
  }

  if indicator is :continuation and cells.size > 1 {
    fail Mistake { line, message: "the continuation sign has to be one cell" }
  }

  @indicators[indicator] = cells
}

fn Entries.add_contraction(
  edit self,
  name: Str,
  take cells: WordCells,
  where_allowed: [Str],
  line: Size,
) {
  letters = unicode.nfc(name).char_list()
  places = parse_places(where_allowed) else {
    choices = "anywhere, or some of word, start, middle, end and joined"
    fail Mistake { line, message: "after the dots, say where it's allowed: {choices}" }
  }

  for other in @contractions {
    if other.letters == letters and other.places.any(place => places.has(place)) {
      fail Mistake { line, message: "line {other.line} already contracts \"{name}\" there" }
    }
  }

  @contractions.push(Contraction { letters, cells, places, line })
}

fn parse_places(names: [Str]) -> List<Place>? {
  if names.is_empty() { return none }
  if names is ["anywhere"] { return copy Place.all }

  var places = List<Place>()
  for name in names { places.push_unique(try Place.from_name(name)) }
  places
}

// Refuses a contraction that could never be used, since its author would think that it was.
fn check_letters(contraction: Contraction, characters: Map<Char, Character>) {
  claim if succeeds { code.has_letters(characters, contraction) }

  line = contraction.line
  var uncontracted_size = 0
  for at, char in contraction.letters {
    character = characters.get(char)
      else fail Mistake { line, message: "\"{char}\" isn't a small letter or a sign in the table" }

    is_inside = 0 < at < contraction.letters.size - 1
    if not (character.kind is :letter or (is_inside and character.kind is :sign | :numeric)) {
      fail Mistake { line, message: "a contraction is made of letters, with only signs between" }
    }

    uncontracted_size += character.cells.size
  }

  if contraction.cells.size >= uncontracted_size {
    fail Mistake { line, message: "\"{contraction.name()}\" is no shorter than its letters" }
  }
}
