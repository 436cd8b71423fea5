// A braille code: the characters, indicators and contractions of a transcriber's table.
import unicode
import ./dots { Dots }

pub type Cells = List<Dots> where not it.is_empty()

// The reader takes a blank cell for the end of a word, so whatever goes inside one has none.
pub type WordCells = Cells where not it.has(dots.blank)

// A number carries on through a `numeric` sign, such as a decimal point. A `separator`, such as a
// hyphen or the space, ends a word.
pub type Kind = letter | digit | sign | numeric | separator

pub data Character { kind: Kind, cells: Cells }
  where kind is :separator or not cells.has(dots.blank)

// Each of these is a rule that adds cells which stand for no print character.
pub table Indicator | keyword: Str   | title: Str             | purpose: Str {
  capital           | "capital"      | "capital sign"         | "the next letter is a capital"
  capital_word      | "capital-word" | "capital word sign"    | "a run of capitals begins"
  capital_end       | "capital-end"  | "end of capitals sign" | "small letters follow capitals"
  number            | "number"       | "number sign"          | "a number begins"
  letter            | "letter"       | "letter sign"          | "not a digit or a contraction"
  continuation      | "continuation" | "continuation sign"    | "the word goes on in the next line"
}

// Where a group of letters stands in its word. `joined` is for letters that would be a whole word,
// but for what's attached to them by punctuation or digits, as in "and/or".
pub table Place | title: Str {
  word          | "whole word"
  start         | "start of word"
  middle        | "middle of word"
  end           | "end of word"
  joined        | "joined word"
}

// `letters` are in lower case, and `line` is the contraction's line in the table.
pub data Contraction { letters: List<Char>, cells: WordCells, places: List<Place>, line: Size }
  where not letters.is_empty()

pub fn Contraction.name(self) -> Text { @letters.map(letter => "{letter}").join("") }

// Whether two names differ in nothing but their kind of apostrophe.
pub spec fn are_alike(first: Str, second: Str) -> Bool {
  (these, those) = (first.chars.remaining(), second.chars.remaining())
  these.size == those.size and every at, char in these {
    char == those[at] or (char is '\'' | '’' and those[at] is '\'' | '’')
  }
}

pub fn is_apostrophe(char: Char) -> Bool { char is '\'' | '’' }

// Two names have the same key if they differ in nothing but their kind of apostrophe.
pub fn name_key(name: Str) -> List<Char> {
  name.char_list().map(char => if is_apostrophe(char) { '\'' } else { char })
}

pub type Code {
  pub readonly characters: Map<Char, Character>,
  pub readonly contractions: List<Contraction>,
  indicators: List<WordCells>,
  by_first_letter: Map<Char, List<Size>>,
  by_cells: Map<List<Dots>, List<Size>>,
} where indicators.size == Indicator.all.size
  // No contraction can hide a character that the table lacks.
  claim every contraction in @contractions { has_letters(@characters, contraction) }
  claim is_space_a_separator(@characters)
  claim is_index_of(@by_cells, @contractions)

// Whether each contraction is listed under its own cells, and under no others.
spec fn is_index_of(by_cells: Map<List<Dots>, List<Size>>, contractions: [Contraction]) -> Bool {
  (every id, contraction in contractions {
    by_cells.get(contraction.cells) is some(ids) and ids.has(id)
  })
    and every cells, ids in by_cells {
      every id in ids { id < contractions.size and contractions[id].cells == cells }
    }
}

fn is_space_a_separator(characters: Map<Char, Character>) -> Bool {
  characters.get(small(' ')) is some(space) and space.kind is :separator
}

pub spec fn has_letters(characters: Map<Char, Character>, contraction: Contraction) -> Bool {
  every letter in contraction.letters { characters.has(letter) }
}

// `indicators` are in the order of `Indicator.all`.
pub fn Code.new(
  take characters: Map<Char, Character>,
  take indicators: List<WordCells>,
  take contractions: List<Contraction>,
) -> Code {
  require indicators.size == Indicator.all.size
  require is_space_a_separator(characters)
  proved require every contraction in contractions { has_letters(characters, contraction) }

  var by_first_letter = Map<Char, List<Size>>(), by_cells = Map<List<Dots>, List<Size>>()
  for id, contraction in contractions {
    invariant is_index_of(by_cells, contractions[..id])

    by_first_letter.get_or_insert(contraction.letters[0], []).push(id)
    by_cells.get_or_insert(contraction.cells, []).push(id)
  }

  Code { characters, contractions, indicators, by_first_letter, by_cells }
}

// Returns the small letter for a capital, and any other character as it is. A capital that isn't
// just the large form of its small letter, such as İ, is left alone so that it isn't misspelled.
pub fn small(char: Char) -> Char {
  lower = unicode.lower_char(char)
  if unicode.upper_char(lower) == char { lower } else { char }
}

pub fn is_capital(char: Char) -> Bool { small(char) != char }

pub fn Code.character(self, char: Char) -> read Character? { @characters.get(small(char)) }

pub fn Code.indicator(self, indicator: Indicator) -> [Dots] { @indicators[Int(indicator)] }

// Returns positions in `contractions`, in the table's order.
pub fn Code.starting_with(self, char: Char) -> [Size] {
  @by_first_letter.get(small(char)) else return []
}

// The positions in `contractions` of those that have exactly these cells.
pub fn Code.written_as(self, cells: [Dots]) -> [Size] { @by_cells.get(cells) else return [] }
