// The print of a paragraph, and how it falls into words.
import unicode
import ./code { Code, Kind }

// A boundary is a mark between two characters. It's never embossed, and doesn't end a word.
//
// `forbidden` names contractions that the character's word may not use. Forbidding one marks the
// letters that the word has then. Those that are typed later aren't marked, since they may turn out
// to be another word, but the last marked letter passes the ban on to them when it's deleted.
pub type Item = typed(Char, forbidden: List<Text>) | boundary

pub fn Item.char(self) -> Char? {
  if self is :typed(char, _) { char } else { none }
}

pub fn Item.bans(self) -> [Text] {
  :typed(_, forbidden) = self else return []
  forbidden
}

pub fn items_of(text: Str) -> List<Item> { text.char_list().map(char => :typed(char, [])) }

pub fn text_of(items: [Item]) -> Text {
  claim if every item in items { item is not :boundary } {
    result.char_list().size == items.size
      and every at, char in result.char_list() { items[at].char() == char }
  }

  var text = ""
  for done, item in items {
    invariant if every each in items { each is not :boundary } {
      utf8_chars(text).size == done and every at in 0..done {
        items[at] is :typed(char, _) and Int(char) == utf8_chars(text)[at]
      }
    }

    if item.char() is some(char) { text.push_char(char) }
  }

  text
}

// What an item is, according to a table.
pub type Role = small | capital | digit | sign | numeric | separator | missing | boundary

pub fn Role.is_letter(self) -> Bool { self is :small | :capital }

pub fn role(braille: Code, item: Item) -> Role {
  char = item.char() else return :boundary
  character = braille.character(char) else return :missing
  match character.kind {
    :letter => if code.is_capital(char) { :capital } else { :small }
    :digit => :digit
    :sign => :sign
    :numeric => :numeric
    :separator => :separator
  }
}

// The role of the first item that isn't a boundary.
pub fn first_role(braille: Code, items: [Item]) -> Role? {
  role(braille, try items.first_where(item => item is not :boundary))
}

// The role of the last item that isn't a boundary.
pub fn last_role(braille: Code, items: [Item]) -> Role? {
  role(braille, try items.last_where(item => item is not :boundary))
}

pub data Span { from: Size, to: Size }

pub spec fn is_kind(braille: Code, item: Item, kind: Kind) -> Bool {
  item is :typed(char, _) and braille.character(char) is some(character) and character.kind == kind
}

pub spec fn is_missing(braille: Code, item: Item) -> Bool {
  item is :typed(char, _) and braille.character(char) is none
}

// A word is all that lies between two separators, with its punctuation. A separator is a word by
// itself, so that a paragraph's words cover all of it.
pub spec fn is_word(braille: Code, items: [Item], from: Int, to: Int) -> Bool {
  if not (0 <= from < to <= items.size) { return false }
  if is_kind(braille, items[from], :separator) { return to == from + 1 }

  (from == 0 or is_kind(braille, items[from - 1], :separator))
    and (to == items.size or is_kind(braille, items[to], :separator))
    and every at in from..to { not is_kind(braille, items[at], :separator) }
}

pub fn word_around(braille: Code, items: [Item], at: Size) -> Span {
  require at < items.size
  claim result.from <= at < result.to and is_word(braille, items, result.from, result.to)

  if role(braille, items[at]) is :separator { return Span { from: at, to: at + 1 } }

  var from = at, to = at + 1
  while from > 0 and role(braille, items[from - 1]) is not :separator { from -= 1 }
  while to < items.size and role(braille, items[to]) is not :separator { to += 1 }
  Span { from, to }
}

// A letter that the table lacks is still one of its word's letters.
pub fn can_hold_ban(braille: Code, item: Item) -> Bool {
  char = item.char() else return false
  character = braille.character(char) else return unicode.is_letter(char)
  character.kind is :letter
}

pub spec fn are_bans_on_letters(braille: Code, items: [Item]) -> Bool {
  every item in items { item.bans().is_empty() or can_hold_ban(braille, item) }
}

// The contractions that are forbidden in this word alone.
pub fn forbidden_in(word: [Item]) -> List<Text> {
  claim every item in word {
    if item is :typed(_, forbidden) {
      every name in forbidden { result.has(name) }
    }
  }

  var names = List<Text>()
  for item in word {
    if item is :typed(_, forbidden) {
      for name in forbidden { names.push_unique(name) }
    }
  }

  names
}

// Whether `after` is `before` with just this contraction forbidden or allowed.
pub spec fn is_marked(before: Item, after: Item, name: Str, is_forbidden: Bool) -> Bool {
  :typed(char, had) = before else return after is :boundary
  after is :typed(same, has)
    and same == char
    and code.is_banned(has, name) == is_forbidden
    and every other in had { code.are_alike(other, name) or has.has(other) }
    and every other in has { other == name or had.has(other) }
}

pub fn forbid(braille: Code, edit word: [Item], name: Str) {
  claim every at, item in word {
    if can_hold_ban(braille, (old word)[at]) {
      is_marked((old word)[at], item, name, true)
    } else {
      item == (old word)[at]
    }
  }

  for edit item in word {
    if can_hold_ban(braille, item) and edit item is :typed(_, forbidden) {
      forbidden.push_unique(name)
    }
  }
}

pub fn allow(edit word: [Item], name: Str) {
  claim every at, item in word { is_marked((old word)[at], item, name, false) }

  for edit item in word {
    if edit item is :typed(_, forbidden) {
      forbidden.retain(each => code.ban_key(each) != code.ban_key(name))
    }
  }
}

spec fn has_ban(word: [Item], name: Str) -> Bool {
  any item in word { code.is_banned(item.bans(), name) }
}

// Whether `after` is `before` with no ban lost, and none gained but these, which only a letter can.
spec fn has_inherited(braille: Code, before: Item, after: Item, names: [Text]) -> Bool {
  after.char() == before.char()
    and (can_hold_ban(braille, before) or after == before)
    and every name in before.bans() { after.bans().has(name) }
    and every name in after.bans() { before.bans().has(name) or names.has(name) }
}

// Gives the word's letters those of these bans that it doesn't have.
fn pass_on(braille: Code, edit word: [Item], names: [Text]) {
  claim every at, item in word { has_inherited(braille, (old word)[at], item, names) }
  claim if (old word).any(item => can_hold_ban(braille, item)) {
    every name in names { has_ban(word, name) }
  }

  for name in names {
    invariant every at, item in word { has_inherited(braille, (old word)[at], item, names) }

    if not word.any(item => item.bans().has(name)) { forbid(braille, edit word, name) }
  }
}

// The part of its word that the item at `at` leaves its bans to. If two words have only just been
// joined, `seam` is the gap between them, which no ban crosses.
fn heirs_of(braille: Code, items: [Item], at: Size, seam: Size?) -> Span {
  require at < items.size
  spec word = word_around(braille, items, at)
  claim word.from <= result.from <= at < result.to <= word.to
  claim if seam is some(gap) { not (result.from < gap < result.to) } else { result == word }

  whole = word_around(braille, items, at)
  gap = seam else return whole
  if gap <= at {
    Span { ..whole, from: max(whole.from, gap) }
  } else {
    Span { ..whole, to: min(whole.to, gap) }
  }
}

// Deletes the item at `at`, and passes on its bans.
pub fn without(braille: Code, items: [Item], at: Size, seam: Size?) -> List<Item> {
  require at < items.size
  spec span = heirs_of(braille, items, at, seam)
  spec others = items.without(at)

  // The bans reach no other word, and nothing else changes.
  claim result.size == others.size and every other, item in result {
    if span.from <= other < span.to - 1 {
      has_inherited(braille, others[other], item, items[at].bans())
    } else {
      item == others[other]
    }
  }

  // They last while a letter is left.
  claim if others[span.from..span.to - 1].any(item => can_hold_ban(braille, item)) {
    every name in items[at].bans() { has_ban(result[span.from..span.to - 1], name) }
  }

  claim if are_bans_on_letters(braille, items) { are_bans_on_letters(braille, result) }

  heirs = heirs_of(braille, items, at, seam)
  var rest = copy items
  removed = rest.remove(at)
  pass_on(braille, edit rest[heirs.from..heirs.to - 1], removed.bans())
  rest
}

// An older letter, or one that was saved with another table, may have bans on other characters than
// letters. This moves each to its word's letters, or drops it if there are none.
pub fn with_bans_on_letters(braille: Code, take items: List<Item>) -> List<Item> {
  claim are_bans_on_letters(braille, result)
  claim if are_bans_on_letters(braille, old items) { result == old items }
  claim result.size == (old items).size
    and every at, item in result { item.char() == (old items)[at].char() }

  if items.all(item => item.bans().is_empty() or can_hold_ban(braille, item)) { return items }

  var from: Size = 0
  while from < items.size {
    invariant from <= items.size and every at in 0..from {
      items[at].bans().is_empty() or can_hold_ban(braille, items[at])
    }

    to = word_around(braille, items, from).to
    names = forbidden_in(items[from..to])
    for edit item in items[from..to] {
      if not can_hold_ban(braille, item) and edit item is :typed(_, forbidden) { forbidden.clear() }
    }

    pass_on(braille, edit items[from..to], names)
    from = to
  }

  items
}
