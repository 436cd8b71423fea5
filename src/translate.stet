// Turns a paragraph's print into braille cells, each of which says where it came from.
part proofs/translate

import ./code { Code, Contraction, Indicator, Place }
import ./contractions
import ./dots { Dots }
import ./indicators
import ./print { Item, Span }
import ./tracing { Origin, Sign }

// The cell stands for the items `from..to` of its paragraph, or is an indicator that precedes them.
pub data Cell { dots: Dots, origin: Origin, from: Size, to: Size }

spec fn cells_of(braille: Code, items: [Item], sign: Sign) -> List<Cell> {
  tracing.entry_for(braille, items, sign.origin, sign.from)
    .map(each => Cell { dots: each, origin: sign.origin, from: sign.from, to: sign.to })
}

pub spec fn is_traced(braille: Code, items: [Item], forbidden: [Text], cell: Cell) -> Bool {
  tracing.is_sign_traced(braille, items, forbidden, Sign {
    origin: cell.origin,
    from: cell.from,
    to: cell.to,
  }) and tracing.entry_for(braille, items, cell.origin, cell.from).has(cell.dots)
}

// Whether some cell, other than an indicator, stands for the item at `at`.
spec fn is_written(cells: [Cell], at: Int) -> Bool {
  any cell in cells {
    cell.from <= at < cell.to and cell.origin is not :indicator(_)
  }
}

spec fn is_misleading_mark(braille: Code, items: [Item], at: Int) -> Bool {
  any start: Size, end: Size {
    print.is_word(braille, items, start, end)
      and contractions.is_misleading_mark(braille, items[start..end], at - start)
  }
}

// `forbidden` names the contractions that are forbidden everywhere.
pub fn paragraph(braille: Code, items: [Item], forbidden: [Text]) -> List<Cell> {
  // Each sign is written whole, once and in its turn.
  claim result
    == signs_for(braille, items, forbidden).flat_map(sign => cells_of(braille, items, sign))
  claim every cell in result { is_traced(braille, items, forbidden, cell) }

  // No character is left out.
  claim every at, item in items { item is :boundary or is_written(result, at) }

  // The characters that the table lacks are marked as missing, and no others are.
  claim every at, item in items {
    if print.is_missing(braille, item) {
      any cell in result { cell.origin is :missing and cell.from == at }
    }
  }

  claim every cell in result {
    if cell.origin is :missing {
      items.get(cell.from) is some(item) and print.is_missing(braille, item)
    }
  }

  // The reader takes any blank cell for the end of a word, so there's none inside one.
  claim every cell in result {
    if cell.dots == dots.blank and cell.origin is not :missing {
      items.get(cell.from) is some(item) and print.is_kind(braille, item, :separator)
    }
  } by {
    only_a_separator_is_blank(braille, items, forbidden, cell)
  }

  // A contraction never crosses a boundary.
  claim every cell in result {
    if cell.origin is :contraction(_) {
      cell.to <= items.size and every at in cell.from..cell.to { items[at] is not :boundary }
    }
  }

  var cells = List<Cell>()
  signs = signs_for(braille, items, forbidden)
  for done, sign in signs {
    invariant every earlier in signs[..done] {
      any cell in cells {
        cell.origin == earlier.origin and cell.from == earlier.from and cell.to == earlier.to
      }
    }

    Sign { origin, from, to } = sign
    spec size = cells.size
    cells.append(tracing.dots_of(braille, items, sign)
      .map(each => Cell { dots: each, origin, from, to }))
    prove cells.size > size
      and cells[size].origin == origin
      and cells[size].from == from
      and cells[size].to == to
  }

  prove every at, item in items {
    if print.is_missing(braille, item) {
      any sign in signs { sign.origin is :missing and sign.from == at }
    }
  } by {
    prove every sign in signs {
      if sign.from <= at < sign.to and sign.origin is not :indicator(_) {
        sign.origin is :missing and sign.from == at
      }
    } by {
      only_missing_covers_missing(braille, items, forbidden, sign, at)
    }
  }

  cells
}

fn signs_for(braille: Code, items: [Item], forbidden: [Text]) -> List<Sign> {
  claim every sign in result { tracing.is_sign_traced(braille, items, forbidden, sign) }
  claim every at, item in items { item is :boundary or tracing.has_sign(result, at) }
  claim tracing.is_in_order(result)

  // No indicator is left out, and the only other one is a letter sign before a letter or before
  // punctuation that needs it.
  claim every at in 0..items.size {
    if indicators.called_for(braille, items, at) is some(indicator) {
      tracing.has_indicator(result, at, indicator)
    }
  }

  claim every sign in result {
    if sign.origin is :indicator(indicator) {
      indicators.called_for(braille, items, sign.from) == indicator
        or (indicator is :letter
          and sign.from < items.size
          and (print.is_kind(braille, items[sign.from], :letter)
            or is_misleading_mark(braille, items, sign.from)))
    }
  }

  // No punctuation is left to be read as a contraction.
  claim every sign in result {
    if sign.origin is :character and is_misleading_mark(braille, items, sign.from) {
      tracing.has_indicator(result, sign.from, :letter)
    }
  }

  needed = indicators.for_paragraph(braille, items)
  var signs = List<Sign>(), at: Size = 0
  while at < items.size {
    invariant every sign in signs { tracing.is_sign_traced(braille, items, forbidden, sign) }

    invariant every done in 0..at {
      if needed[done] is some(indicator) { tracing.has_indicator(signs, done, indicator) }
    }

    invariant every sign in signs {
      if sign.origin is :indicator(indicator) {
        sign.from < items.size
          and (needed[sign.from] == indicator
            or (indicator is :letter
              and (print.is_kind(braille, items[sign.from], :letter)
                or is_misleading_mark(braille, items, sign.from))))
      }
    }

    invariant every sign in signs {
      if sign.origin is :character and is_misleading_mark(braille, items, sign.from) {
        tracing.has_indicator(signs, sign.from, :letter)
      }
    }

    invariant tracing.is_in_order(signs) and every sign in signs { sign.to <= at }
    invariant every done in 0..at { items[done] is :boundary or tracing.has_sign(signs, done) }

    // Each round starts at the beginning of a word.
    invariant at == 0
      or at == items.size
      or print.is_kind(braille, items[at - 1], :separator)
      or print.is_kind(braille, items[at], :separator)

    span = print.word_around(braille, items, at)
    word = items[at..span.to]

    // A separator ends a number, so one that reaches a letter began in the same word.
    prove every inside in 0..word.size {
      if needed[at + inside] is some(:letter) and print.is_kind(braille, word[inside], :letter) {
        any digit in 0..inside { print.is_kind(braille, word[digit], :digit) }
      }
    }

    written = write_legibly(braille, word, needed[at..span.to], forbidden)
    prove tracing.all_trace(braille, word, forbidden, written)
    placed = written.map(sign => Sign { ..sign, from: at + sign.from, to: at + sign.to })
    prove every sign in placed {
      is_misleading_mark(braille, items, sign.from)
        == contractions.is_misleading_mark(braille, word, sign.from - at)
    } by {
      mark_is_judged_in_its_word(braille, items, at, span.to, sign.from)
    }

    prove every sign in placed {
      if sign.origin is :character and is_misleading_mark(braille, items, sign.from) {
        tracing.has_indicator(placed, sign.from, :letter)
      }
    }

    signs.append(placed)
    at = span.to
  }

  signs
}

// Writes a word with its letter signs, and again without any contraction that one of them spoils.
// Here and below, a sign's `from` and `to` count from the start of the word.
fn write_legibly(
  braille: Code,
  word: [Item],
  needed: [Indicator?],
  forbidden: [Text],
) -> List<Sign> {
  require needed.size == word.size
  proved require every at, each in needed {
    if each is some(indicator) { may_precede(braille, word, indicator, at) }
  }

  claim tracing.all_trace(braille, word, forbidden, result)
  claim tracing.is_in_order(result)
  claim every at, item in word { item is :boundary or tracing.has_sign(result, at) }
  claim every at, each in needed {
    if each is some(indicator) { tracing.has_indicator(result, at, indicator) }
  }

  claim every sign in result {
    if sign.origin is :indicator(indicator) {
      sign.from < needed.size
        and (needed[sign.from] == indicator
          or (indicator is :letter
            and (print.is_kind(braille, word[sign.from], :letter)
              or contractions.is_misleading_mark(braille, word, sign.from))))
    }
  }

  claim every sign in result {
    if sign.origin is :character and contractions.is_misleading_mark(braille, word, sign.from) {
      tracing.has_indicator(result, sign.from, :letter)
    }
  }

  signs = with_letter_signs(braille, word, write_word(braille, word, needed, forbidden))
  spoiled = spoiled_in(braille, word, signs)
  if spoiled.is_empty() { signs } else { write_legibly(braille, word, needed, forbidden + spoiled) }
}

// So far only a number has called for a letter sign, and punctuation has no other indicator.
spec fn may_precede(braille: Code, word: [Item], indicator: Indicator, at: Int) -> Bool {
  item = word.get(at) else return false
  if indicator is :letter {
    item is not :boundary
      and if print.is_kind(braille, item, :letter) {
        any digit in 0..at { print.is_kind(braille, word[digit], :digit) }
      }
  } else {
    print.is_kind(braille, item, :letter) or print.is_kind(braille, item, :digit)
  }
}

fn write_word(braille: Code, word: [Item], needed: [Indicator?], forbidden: [Text]) -> List<Sign> {
  require needed.size == word.size
  proved require every at, item in word {
    if item is :boundary { needed[at] is none }
  }

  claim tracing.all_trace(braille, word, forbidden, result)
  claim tracing.is_in_order(result)
  claim every at, item in word { item is :boundary or tracing.has_sign(result, at) }
  claim every at, each in needed {
    if each is some(indicator) { tracing.has_indicator(result, at, indicator) }
  }

  claim every sign in result {
    if sign.origin is :indicator(indicator) {
      sign.from < needed.size and needed[sign.from] == indicator
    }
  }

  chosen = contractions.choose(braille, word, needed, forbidden)
  var signs = List<Sign>(), at: Size = 0
  while at < word.size {
    invariant every done in 0..at { word[done] is :boundary or tracing.has_sign(signs, done) }
    invariant tracing.is_in_order(signs) and every sign in signs { sign.to <= at }

    size = if chosen[at] is some(id) { braille.contractions[id].letters.size } else { 1 }
    to = at + size
    if needed[at] is some(indicator) {
      signs.push(Sign { origin: :indicator(indicator), from: at, to })
    }

    if chosen[at] is some(id) {
      signs.push(Sign { origin: :contraction(id), from: at, to })
    } else if word[at].char() is some(char) {
      origin: Origin = match braille.character(char) {
        some(_) if char == ' ' => :space
        some(_) => :character
        none => :missing
      }

      signs.push(Sign { origin, from: at, to })
    }

    at = to
  }

  signs
}

// Whether it's a letter sign for one of these signs, before a letter or punctuation that needs it.
spec fn is_added(braille: Code, word: [Item], signs: [Sign], sign: Sign) -> Bool {
  sign.origin is :indicator(:letter)
    and sign.from < word.size
    and (print.is_kind(braille, word[sign.from], :letter)
      or contractions.is_misleading_mark(braille, word, sign.from))
    and any other in signs { other.from == sign.from and other.to == sign.to }
}

// Adds the letter sign wherever the word's cells would be read as a contraction that they aren't.
fn with_letter_signs(braille: Code, word: [Item], signs: [Sign]) -> List<Sign> {
  proved require tracing.is_in_order(signs)
  proved require every sign in signs {
    sign.from < sign.to <= word.size and if sign.origin is :character { sign.to == sign.from + 1 }
  }

  proved require every sign in signs {
    if sign.origin is :indicator(indicator) { may_precede(braille, word, indicator, sign.from) }
  }

  claim tracing.is_in_order(result)
  claim every sign in signs { result.has(sign) }
  claim every sign in result { signs.has(sign) or is_added(braille, word, signs, sign) }
  claim every sign in signs {
    if sign.origin is :character and contractions.is_misleading_mark(braille, word, sign.from) {
      tracing.has_indicator(result, sign.from, :letter)
    }
  }

  core = contractions.core_of(braille, word)
  roles = word.map(item => print.role(braille, item))
  first_letter = roles.find_where(role => role.is_letter())
  first_digit = roles.find(:digit) else word.size

  var marked = List<Sign>()
  marked.reserve(signs.size)
  for at, sign in signs {
    invariant marked.last() == signs[..at].last()
    invariant every later in 1..marked.size { tracing.may_follow(marked[later - 1], marked[later]) }
    invariant every done in signs[..at] { marked.has(done) }
    invariant every each in marked { signs.has(each) or is_added(braille, word, signs, each) }
    invariant every done in signs[..at] {
      if done.origin is :character and contractions.is_misleading_mark(braille, word, done.from) {
        tracing.has_indicator(marked, done.from, :letter)
      }
    }

    // The letter sign goes before any other indicator, and after a digit nothing is contracted.
    if (at == 0 or signs[at - 1].from != sign.from) and sign.from < first_digit {
      rest = signs[at..]
      is_misread = match roles[sign.from] {
        :sign | :numeric if sign.origin is :character => is_misread_mark(braille, word, core, sign)
        :small | :capital if at == 0 or not roles[signs[at - 1].from].is_letter() => {
          run = rest[..rest.find_where(each => not roles[each.from].is_letter()) else rest.size]
          (first_letter == sign.from and is_misread_word(braille, word, core, rest))
            or are_misread(braille, word, core, run, :joined)
        }
        else => false
      }

      if is_misread { marked.push(Sign { ..sign, origin: :indicator(:letter) }) }
    }

    marked.push(sign)
  }

  marked
}

// Whether this punctuation would be read as a contraction, as the comma of "s,t" is as "ea".
fn is_misread_mark(braille: Code, word: [Item], core: Span, sign: Sign) -> Bool {
  proved require core == contractions.core_of(braille, word)

  previous = word[..sign.from].last_where(item => item is not :boundary)
  previous?.char() != word[sign.from].char()
    and contractions.could_stand_for(
      braille,
      word,
      core,
      sign.from,
      sign.to,
      tracing.dots_of(braille, word, sign),
    )
}

// Whether the word would be read as another, as "B" would be as "But". `signs` begin at its first
// letter.
fn is_misread_word(braille: Code, word: [Item], core: Span, signs: [Sign]) -> Bool {
  proved require core == contractions.core_of(braille, word)

  if is_misread_alone(braille, word, core, signs) { return true }

  // A reader takes what comes before an apostrophe for a word too, so "p's" would be "people's".
  from = signs[0].from
  apostrophe = word[from..].find_where(
    item => item.char() is some(char) and code.is_apostrophe(char)
  ) else return false
  stem = word[..from + apostrophe]
  is_misread_alone(braille, stem, contractions.core_of(braille, stem), signs)
}

// `signs` begin at the word's first letter, and may go on past its end.
fn is_misread_alone(braille: Code, word: [Item], core: Span, signs: [Sign]) -> Bool {
  proved require core == contractions.core_of(braille, word)

  last = signs.find_last_where(
    sign => sign.to <= word.size and print.role(braille, word[sign.from]).is_letter()
  ) else return false
  are_misread(braille, word, core, signs[..last + 1], :word)
}

// Whether these signs stand in this place, and would be read there as a contraction that they
// aren't.
fn are_misread(braille: Code, word: [Item], core: Span, signs: [Sign], place: Place) -> Bool {
  proved require core == contractions.core_of(braille, word)

  (first, last) = (signs[0], signs[signs.size - 1])
  if last.origin is :contraction(_) and last.from == first.from { return false }
  if contractions.place(braille, word, core, first.from, last.to) != place { return false }

  var shape = List<Dots>()
  for sign in signs {
    if sign.origin is not :indicator(_) { shape.extend(tracing.dots_of(braille, word, sign)) }
  }

  contractions.could_stand_for(braille, word, core, first.from, last.to, shape)
}

// Names the contractions that a letter sign would have the reader take for letters. Those are a
// whole run of letters straight after it, and any that help to make the table's own contraction for
// the print there, as "can" does in "can't" and "friend" in "friends".
fn spoiled_in(braille: Code, word: [Item], signs: [Sign]) -> List<Text> {
  var spoiled = List<Sign>()
  for at, sign in signs {
    if sign.origin is not :indicator(:letter) { continue }

    rest = signs[at + 1..]
    if print.first_role(braille, word[sign.to..]) is not some(:small | :capital) {
      spoiled.push(
        rest.first_where(each => each.origin is not :indicator(_)) else panic("it's for a sign")
      )
    }

    for id in braille.starting_with(word[sign.from].char() else panic("a boundary has no sign")) {
      spoiled.extend(parts_of(braille, word, rest, braille.contractions[id]))
    }
  }

  var names = List<Text>()
  for sign in spoiled {
    if sign.origin is :contraction(id) { names.push_unique(braille.contractions[id].name()) }
  }

  names
}

// Returns the first few signs, if together they have this contraction's print and its cells.
fn parts_of(braille: Code, word: [Item], signs: [Sign], whole: Contraction) -> [Sign] {
  from = signs[0].from
  var shape = List<Dots>()
  for at, sign in signs {
    if sign.origin is :indicator(_) { continue }
    shape.extend(tracing.dots_of(braille, word, sign))
    if shape.size < whole.cells.size { continue }
    if shape != whole.cells or sign.from == from { break }

    letters = code.name_key(print.text_of(word[from..sign.to])).map(code.small)
    return if letters == code.name_key(whole.name()) { signs[..at + 1] } else { [] }
  }

  []
}
