// The rules that put capital, number and letter signs into a paragraph.
import ./code { Code, Indicator }
import ./print { Item, Role }

// What the signs so far have told the reader to expect.
type Mode = plain | capitals | number

spec fn is_capital(braille: Code, item: Item) -> Bool {
  print.is_kind(braille, item, :letter) and item is :typed(char, _) and code.is_capital(char)
}

// How many capitals in a row `items` ends with. Here and below, boundaries don't count.
spec fn capitals_at_end(braille: Code, items: [Item]) -> Int {
  claim result >= 0

  last = items.last() else return 0
  earlier = capitals_at_end(braille, items[..items.size - 1])
  if last is :boundary { earlier } else if is_capital(braille, last) { earlier + 1 } else { 0 }
}

spec fn starts_with_capital(braille: Code, items: [Item]) -> Bool {
  items.find_where(item => item is not :boundary) is some(at) and is_capital(braille, items[at])
}

// Whether a number is still going on at the gap before `at`.
pub spec fn is_in_number(braille: Code, items: [Item], at: Int) -> Bool {
  any digit in 0..min(at, items.size) {
    print.is_kind(braille, items[digit], :digit)
      and every between in digit + 1..min(at, items.size) {
        items[between] is :boundary or print.is_kind(braille, items[between], :numeric)
      }
  }
}

spec fn begins_like_a_number(braille: Code, char: Char) -> Bool {
  braille.character(char) is some(entry) and any _, other in braille.characters {
    other.kind is :digit | :numeric and other.cells[0] == entry.cells[0]
  }
}

// The indicator that the rules in NOTES.md put before the item at `at`, by the print around it.
// The letter sign that sets print apart from a contraction isn't among them.
pub spec fn called_for(braille: Code, items: [Item], at: Int) -> Indicator? {
  some(:typed(char, _)) = items.get(at) else return none
  entry = braille.character(char) else return none
  capitals = capitals_at_end(braille, items[..at])
  in_number = is_in_number(braille, items, at)
  match entry.kind {
    :digit => if in_number { none } else { :number }
    :numeric => none
    :letter if code.is_capital(char) => {
      if capitals > 0 { return none }
      if starts_with_capital(braille, items[at + 1..]) { :capital_word } else { :capital }
    }
    :letter if capitals >= 2 => :capital_end
    else => if in_number and char != ' ' and begins_like_a_number(braille, char) {
      :letter
    } else {
      none
    }
  }
}

// Returns the indicator that goes before each item.
pub fn for_paragraph(braille: Code, items: [Item]) -> List<Indicator?> {
  claim result.size == items.size
  claim every at, item in items {
    if item is :boundary { result[at] is none }
  }

  claim every at, indicator in result { indicator == called_for(braille, items, at) }

  var needed = List<Indicator?>(), mode = Mode.plain
  for at, item in items {
    invariant (mode is :number) == is_in_number(braille, items, at)
    invariant (mode is :capitals)
      == (capitals_at_end(braille, items[..at]) >= 2
        or (capitals_at_end(braille, items[..at]) == 1
          and starts_with_capital(braille, items[at..])))
    invariant needed.size == at
      and every done, indicator in needed { indicator == called_for(braille, items, done) }

    role = print.role(braille, item)
    indicator = needed_before(braille, items[at..], role, mode)
    needed.push(indicator)
    mode = mode_after(role, indicator, mode)
  }

  needed
}

// `role` is that of the first item in `rest`.
fn needed_before(braille: Code, rest: [Item], role: Role, mode: Mode) -> Indicator? {
  match (role, mode) {
    (:digit, :number) | (:capital, :capitals) => none
    (:digit, _) => :number
    (:capital, _) if print.first_role(braille, rest[1..]) == :capital => :capital_word
    (:capital, _) => :capital
    (:small, :capitals) => :capital_end
    (:small | :sign | :separator, :number) if reads_as_number(braille, rest[0]) => :letter
    else => none
  }
}

table mode_after(role: Role, indicator: Indicator?, mode: Mode) -> Mode {
  :boundary | _             | _         => mode
  :digit    | _             | _         => :number
  :numeric  | _             | :number   => :number
  :capital  | :capital_word | _         => :capitals
  :capital  | _             | :capitals => :capitals
  _         | _             | _         => :plain
}

// Whether the item begins like a digit, or like a sign that a number carries on through, as "…"
// begins like a decimal point. A space always ends a number.
fn reads_as_number(braille: Code, item: Item) -> Bool {
  claim result == (item is :typed(char, _) and char != ' ' and begins_like_a_number(braille, char))

  char = item.char() else return false
  character = braille.character(char) else return false
  char != ' '
    and braille.characters.any(
      (_, other) => other.kind is :digit | :numeric and other.cells[0] == character.cells[0]
    )
}
