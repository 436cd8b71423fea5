// The print of a paragraph, and how it falls into words.
import ./code { Code, Kind }

// A boundary is a mark between two characters. It's never embossed, and doesn't end a word.
// `forbidden` has the bans that a character holds for its word, whose rules are in bans.stet.
pub type Item = typed(Char, forbidden: List<Text>) | boundary

pub fn Item.char(self) -> Char? {
  if self is :typed(char, _) { char } else { none }
}

pub fn Item.bans(self) -> [Text] {
  :typed(_, forbidden) = self else return []
  forbidden
}

pub fn items_of(text: Str) -> List<Item> { text.char_list().map(char => :typed(char, [])) }

pub fn text_of(items: [Item]) -> Text {
  claim if every item in items { item is not :boundary } {
    result.char_list().size == items.size
      and every at, char in result.char_list() { items[at].char() == char }
  }

  var text = ""
  for done, item in items {
    invariant if every each in items { each is not :boundary } {
      utf8_chars(text).size == done and every at in 0..done {
        items[at] is :typed(char, _) and Int(char) == utf8_chars(text)[at]
      }
    }

    if item.char() is some(char) { text.push_char(char) }
  }

  text
}

// What an item is, according to a table.
pub type Role = small | capital | digit | sign | numeric | separator | missing | boundary

pub fn Role.is_letter(self) -> Bool { self is :small | :capital }

pub fn role(braille: Code, item: Item) -> Role {
  char = item.char() else return :boundary
  character = braille.character(char) else return :missing
  match character.kind {
    :letter => if code.is_capital(char) { :capital } else { :small }
    :digit => :digit
    :sign => :sign
    :numeric => :numeric
    :separator => :separator
  }
}

// The role of the first item that isn't a boundary.
pub fn first_role(braille: Code, items: [Item]) -> Role? {
  role(braille, try items.first_where(item => item is not :boundary))
}

// The role of the last item that isn't a boundary.
pub fn last_role(braille: Code, items: [Item]) -> Role? {
  role(braille, try items.last_where(item => item is not :boundary))
}

pub data Span { from: Size, to: Size }

pub spec fn is_kind(braille: Code, item: Item, kind: Kind) -> Bool {
  item is :typed(char, _) and braille.character(char) is some(character) and character.kind == kind
}

pub spec fn is_missing(braille: Code, item: Item) -> Bool {
  item is :typed(char, _) and braille.character(char) is none
}

// A word is all that lies between two separators, with its punctuation. A separator is a word by
// itself, so that a paragraph's words cover all of it.
pub spec fn is_word(braille: Code, items: [Item], from: Int, to: Int) -> Bool {
  if not (0 <= from < to <= items.size) { return false }
  if is_kind(braille, items[from], :separator) { return to == from + 1 }

  (from == 0 or is_kind(braille, items[from - 1], :separator))
    and (to == items.size or is_kind(braille, items[to], :separator))
    and every at in from..to { not is_kind(braille, items[at], :separator) }
}

pub fn word_around(braille: Code, items: [Item], at: Size) -> Span {
  require at < items.size
  claim result.from <= at < result.to and is_word(braille, items, result.from, result.to)

  if role(braille, items[at]) is :separator { return Span { from: at, to: at + 1 } }

  var from = at, to = at + 1
  while from > 0 and role(braille, items[from - 1]) is not :separator { from -= 1 }
  while to < items.size and role(braille, items[to]) is not :separator { to += 1 }
  Span { from, to }
}
