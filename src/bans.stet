// A ban forbids a contraction, which it names by its letters, in one word or everywhere.
//
// The letter keeps a list of those that apply everywhere. A ban in one word is held by each of the
// letters that the word had when it was made. Letters that are typed later don't hold it, since
// they may turn out to be another word, but the last that does passes it on when it's deleted.
import unicode
import ./code { Code }
import ./print { Item, Span }

pub table Scope | title: Str {
  word          | "in this word"
  everywhere    | "everywhere"
}

// Whether one of these bans is on the contraction with this name.
pub spec fn is_banned(bans: [Text], name: Str) -> Bool {
  any ban in bans { code.are_alike(ban, name) }
}

pub fn covers(bans: [Text], name: Str) -> Bool {
  claim result == is_banned(bans, name)

  // Most names have no apostrophe, and are quicker to compare as they are.
  if not name.chars.any(code.is_apostrophe) { return bans.has(name) }
  bans.any(ban => code.name_key(ban) == code.name_key(name))
}

// A letter that the table lacks is still one of its word's letters.
pub fn can_hold_ban(braille: Code, item: Item) -> Bool {
  char = item.char() else return false
  character = braille.character(char) else return unicode.is_letter(char)
  character.kind is :letter
}

pub spec fn are_on_letters(braille: Code, items: [Item]) -> Bool {
  every item in items { item.bans().is_empty() or can_hold_ban(braille, item) }
}

// The contractions that are forbidden in this word alone.
pub fn in_word(word: [Item]) -> List<Text> {
  claim every item in word {
    if item is :typed(_, forbidden) {
      every name in forbidden { result.has(name) }
    }
  }

  var names = List<Text>()
  for item in word {
    if item is :typed(_, forbidden) {
      for name in forbidden { names.push_unique(name) }
    }
  }

  names
}

// Whether any contraction is forbidden in this word alone.
pub fn is_any_in(word: [Item]) -> Bool { word.any(item => not item.bans().is_empty()) }

// Whether `after` is `before` with just this contraction forbidden or allowed.
pub spec fn has_ban_set(before: Item, after: Item, name: Str, is_forbidden: Bool) -> Bool {
  :typed(char, had) = before else return after is :boundary
  after is :typed(same, has)
    and same == char
    and is_banned(has, name) == is_forbidden
    and every other in had { code.are_alike(other, name) or has.has(other) }
    and every other in has { other == name or had.has(other) }
}

pub fn forbid(braille: Code, edit word: [Item], name: Str) {
  claim every at, item in word {
    if can_hold_ban(braille, (old word)[at]) {
      has_ban_set((old word)[at], item, name, true)
    } else {
      item == (old word)[at]
    }
  }

  for edit item in word {
    if can_hold_ban(braille, item) and edit item is :typed(_, forbidden) {
      forbidden.push_unique(name)
    }
  }
}

pub fn allow(edit word: [Item], name: Str) {
  claim every at, item in word { has_ban_set((old word)[at], item, name, false) }

  for edit item in word {
    if edit item is :typed(_, forbidden) {
      forbidden.retain(each => code.name_key(each) != code.name_key(name))
    }
  }
}

// Whether some item of the word holds a ban on this contraction.
spec fn is_banned_in(word: [Item], name: Str) -> Bool {
  any item in word { is_banned(item.bans(), name) }
}

// Whether `after` is `before` with no ban lost, and none gained but these, which only a letter can.
spec fn has_inherited(braille: Code, before: Item, after: Item, names: [Text]) -> Bool {
  after.char() == before.char()
    and (can_hold_ban(braille, before) or after == before)
    and every name in before.bans() { after.bans().has(name) }
    and every name in after.bans() { before.bans().has(name) or names.has(name) }
}

// Gives the word's letters those of these bans that it doesn't have.
fn pass_on(braille: Code, edit word: [Item], names: [Text]) {
  claim every at, item in word { has_inherited(braille, (old word)[at], item, names) }
  claim if (old word).any(item => can_hold_ban(braille, item)) {
    every name in names { is_banned_in(word, name) }
  }

  for name in names {
    invariant every at, item in word { has_inherited(braille, (old word)[at], item, names) }

    if not word.any(item => item.bans().has(name)) { forbid(braille, edit word, name) }
  }
}

// The part of its word that the item at `at` leaves its bans to. If two words have only just been
// joined, `seam` is the index of the second one's first item, and no ban crosses it.
fn heirs_of(braille: Code, items: [Item], at: Size, seam: Size?) -> Span {
  require at < items.size
  spec word = print.word_around(braille, items, at)
  claim word.from <= result.from <= at < result.to <= word.to
  claim if seam is some(gap) { not (result.from < gap < result.to) } else { result == word }

  whole = print.word_around(braille, items, at)
  gap = seam else return whole
  if gap <= at {
    Span { ..whole, from: max(whole.from, gap) }
  } else {
    Span { ..whole, to: min(whole.to, gap) }
  }
}

// Returns the items without the one at `at`, whose bans go to its heirs.
pub fn after_deleting(braille: Code, items: [Item], at: Size, seam: Size?) -> List<Item> {
  require at < items.size
  spec span = heirs_of(braille, items, at, seam)
  spec others = items.without(at)

  // The bans reach no other word, and nothing else changes.
  claim result.size == others.size and every other, item in result {
    if span.from <= other < span.to - 1 {
      has_inherited(braille, others[other], item, items[at].bans())
    } else {
      item == others[other]
    }
  }

  // They last while a letter is left.
  claim if others[span.from..span.to - 1].any(item => can_hold_ban(braille, item)) {
    every name in items[at].bans() { is_banned_in(result[span.from..span.to - 1], name) }
  }

  claim if are_on_letters(braille, items) { are_on_letters(braille, result) }

  heirs = heirs_of(braille, items, at, seam)
  var rest = copy items
  removed = rest.remove(at)
  pass_on(braille, edit rest[heirs.from..heirs.to - 1], removed.bans())
  rest
}

// Whether these have the same characters and boundaries, whatever bans they hold.
pub spec fn is_same_print(first: [Item], second: [Item]) -> Bool {
  first.size == second.size and every at, item in first { item.char() == second[at].char() }
}

// An older letter, or one that was saved with another table, may have bans on other characters than
// letters. This moves each to its word's letters, or drops it if there are none.
pub fn moved_to_letters(braille: Code, take items: List<Item>) -> List<Item> {
  claim are_on_letters(braille, result)
  claim if are_on_letters(braille, old items) { result == old items }
  claim is_same_print(result, old items)

  if items.all(item => item.bans().is_empty() or can_hold_ban(braille, item)) { return items }

  var from: Size = 0
  while from < items.size {
    invariant from <= items.size and every at in 0..from {
      items[at].bans().is_empty() or can_hold_ban(braille, items[at])
    }

    to = print.word_around(braille, items, from).to
    names = in_word(items[from..to])
    for edit item in items[from..to] {
      if not can_hold_ban(braille, item) and edit item is :typed(_, forbidden) { forbidden.clear() }
    }

    pass_on(braille, edit items[from..to], names)
    from = to
  }

  items
}
