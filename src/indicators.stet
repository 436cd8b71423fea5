// The rules that put capital, number and letter signs into a word.
import ./code { Code, Indicator }
import ./print { Item, Role }

// What the signs so far have told the reader to expect.
type Mode = plain | capitals | number

// Returns the indicators that go before each of a word's items.
pub fn for_word(braille: Code, word: [Item]) -> List<Indicator?> {
  claim result.size == word.size
  claim every at, item in word {
    if item is :boundary { result[at] is none }
  }

  var needed = List<Indicator?>(), mode = Mode.plain
  for at, item in word {
    role = print.role(braille, item)
    indicator = needed_before(braille, word[at..], role, mode)
    needed.push(indicator)
    mode = mode_after(role, indicator, mode)
  }

  needed
}

// `role` is that of the first item in `rest`.
fn needed_before(braille: Code, rest: [Item], role: Role, mode: Mode) -> Indicator? {
  match (role, mode) {
    (:digit, :number) | (:capital, :capitals) => none
    (:digit, _) => :number
    (:capital, _) if print.first_role(braille, rest[1..]) == :capital => :capital_word
    (:capital, _) => :capital
    (:small, :capitals) => :capital_end
    (:small | :sign, :number) if reads_as_digit(braille, rest[0]) => :letter
    else => none
  }
}

table mode_after(role: Role, indicator: Indicator?, mode: Mode) -> Mode {
  :boundary | _             | _         => mode
  :digit    | _             | _         => :number
  :numeric  | _             | :number   => :number
  :capital  | :capital_word | _         => :capitals
  :capital  | _             | :capitals => :capitals
  _         | _             | _         => :plain
}

fn reads_as_digit(braille: Code, item: Item) -> Bool {
  char = item.char() else return false
  character = braille.character(char) else return false
  braille.characters.any(
    (_, other) => other.kind is :digit and other.cells[0] == character.cells[0]
  )
}
