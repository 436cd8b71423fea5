// The rules that put capital, number and letter signs into a paragraph.
import ./code { Code, Indicator }
import ./print { Item, Role }

// What the signs so far have told the reader to expect.
type Mode = plain | capitals | number

// Returns the indicator that goes before each item.
pub fn for_paragraph(braille: Code, items: [Item]) -> List<Indicator?> {
  claim result.size == items.size
  claim every at, item in items {
    if item is :boundary { result[at] is none }
  }

  var needed = List<Indicator?>(), mode = Mode.plain
  for at, item in items {
    role = print.role(braille, item)
    indicator = needed_before(braille, items[at..], role, mode)
    needed.push(indicator)
    mode = mode_after(role, indicator, mode)
  }

  needed
}

// `role` is that of the first item in `rest`.
fn needed_before(braille: Code, rest: [Item], role: Role, mode: Mode) -> Indicator? {
  match (role, mode) {
    (:digit, :number) | (:capital, :capitals) => none
    (:digit, _) => :number
    (:capital, _) if print.first_role(braille, rest[1..]) == :capital => :capital_word
    (:capital, _) => :capital
    (:small, :capitals) => :capital_end
    (:small | :sign | :separator, :number) if reads_as_number(braille, rest[0]) => :letter
    else => none
  }
}

table mode_after(role: Role, indicator: Indicator?, mode: Mode) -> Mode {
  :boundary | _             | _         => mode
  :digit    | _             | _         => :number
  :numeric  | _             | :number   => :number
  :capital  | :capital_word | _         => :capitals
  :capital  | _             | :capitals => :capitals
  _         | _             | _         => :plain
}

// Whether the item begins like a digit, or like a sign that a number carries on through, as "…"
// begins like a decimal point. A space always ends a number.
fn reads_as_number(braille: Code, item: Item) -> Bool {
  char = item.char() else return false
  character = braille.character(char) else return false
  char != ' '
    and braille.characters.any(
      (_, other) => other.kind is :digit | :numeric and other.cells[0] == character.cells[0]
    )
}
