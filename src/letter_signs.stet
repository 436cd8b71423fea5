// Decides where a word needs the letter sign so as not to be read as a contraction, and which
// contractions have to give way to it. The letter sign that ends a number is in indicators.stet.
//
// A sign's `from` and `to` count from the start of its word, and a mark is a punctuation mark.
import ./code { Code, Contraction, Indicator, Place }
import ./contractions
import ./dots { Dots }
import ./print { Item, Span }
import ./tracing { Sign }

// Whether a word's item at `at` is a mark that has the cells of a contraction which could stand
// there. A mark that repeats the one before it is taken for more of the same.
pub spec fn is_misleading_in_word(braille: Code, word: [Item], at: Int) -> Bool {
  some(:typed(char, _)) = word.get(at) else return false
  mark = braille.character(char) else return false
  mark.kind is :sign | :numeric
    and word[..at].last_where(item => item is not :boundary)?.char() != char
    and (every item in word[..at] { not print.is_kind(braille, item, :digit) })
    and any contraction in braille.contractions {
      contraction.cells == mark.cells
        and contractions.is_placed(
          braille,
          word,
          contractions.core_of(braille, word),
          at,
          at + 1,
          contraction.places,
        )
    }
}

// Whether a paragraph's item at `at` is a mark that's misleading in its own word.
pub spec fn is_misleading_in_paragraph(braille: Code, items: [Item], at: Int) -> Bool {
  any start: Size, end: Size {
    print.is_word(braille, items, start, end)
      and is_misleading_in_word(braille, items[start..end], at - start)
  }
}

// So far only a number has called for a letter sign, and punctuation has no other indicator.
pub spec fn may_precede(braille: Code, word: [Item], indicator: Indicator, at: Int) -> Bool {
  item = word.get(at) else return false
  if indicator is :letter {
    item is not :boundary
      and if print.is_kind(braille, item, :letter) {
        any digit in 0..at { print.is_kind(braille, word[digit], :digit) }
      }
  } else {
    print.is_kind(braille, item, :letter) or print.is_kind(braille, item, :digit)
  }
}

// Whether it's a letter sign for one of these signs, before a letter or punctuation that needs it.
spec fn is_added(braille: Code, word: [Item], signs: [Sign], sign: Sign) -> Bool {
  sign.origin is :indicator(:letter)
    and sign.from < word.size
    and (print.is_kind(braille, word[sign.from], :letter)
      or is_misleading_in_word(braille, word, sign.from))
    and any other in signs { other.from == sign.from and other.to == sign.to }
}

// Returns the signs with the letter sign added wherever their cells would be read as a contraction
// that they aren't.
pub fn added_to(braille: Code, word: [Item], signs: [Sign]) -> List<Sign> {
  proved require tracing.is_in_order(signs)
  proved require every sign in signs {
    sign.from < sign.to <= word.size and if sign.origin is :character { sign.to == sign.from + 1 }
  }

  proved require every sign in signs {
    if sign.origin is :indicator(indicator) { may_precede(braille, word, indicator, sign.from) }
  }

  claim tracing.is_in_order(result)
  claim every sign in signs { result.has(sign) }
  claim every sign in result { signs.has(sign) or is_added(braille, word, signs, sign) }
  claim every sign in signs {
    if sign.origin is :character and is_misleading_in_word(braille, word, sign.from) {
      tracing.has_indicator(result, sign.from, :letter)
    }
  }

  core = contractions.core_of(braille, word)
  roles = word.map(item => print.role(braille, item))
  first_letter = roles.find_where(role => role.is_letter())
  first_digit = roles.find(:digit) else word.size

  var marked = List<Sign>()
  marked.reserve(signs.size)
  for at, sign in signs {
    invariant marked.last() == signs[..at].last()
    invariant every later in 1..marked.size { tracing.may_follow(marked[later - 1], marked[later]) }
    invariant every done in signs[..at] { marked.has(done) }
    invariant every each in marked { signs.has(each) or is_added(braille, word, signs, each) }
    invariant every done in signs[..at] {
      if done.origin is :character and is_misleading_in_word(braille, word, done.from) {
        tracing.has_indicator(marked, done.from, :letter)
      }
    }

    // The letter sign goes before any other indicator, and after a digit nothing is contracted.
    if (at == 0 or signs[at - 1].from != sign.from) and sign.from < first_digit {
      rest = signs[at..]
      is_misread = match roles[sign.from] {
        :sign | :numeric if sign.origin is :character =>
          mark_reads_as_contraction(braille, word, core, sign)
        :small | :capital if at == 0 or not roles[signs[at - 1].from].is_letter() => {
          run = rest[..rest.find_where(each => not roles[each.from].is_letter()) else rest.size]
          (first_letter == sign.from and word_or_stem_reads_as_another(braille, word, core, rest))
            or letters_read_as_contraction(braille, word, core, run, :joined)
        }
        else => false
      }

      if is_misread { marked.push(Sign { ..sign, origin: :indicator(:letter) }) }
    }

    marked.push(sign)
  }

  marked
}

// Whether this punctuation would be read as a contraction, as the comma of "s,t" is as "ea".
fn mark_reads_as_contraction(braille: Code, word: [Item], core: Span, sign: Sign) -> Bool {
  proved require core == contractions.core_of(braille, word)

  previous = word[..sign.from].last_where(item => item is not :boundary)
  previous?.char() != word[sign.from].char()
    and could_stand_for(
      braille,
      word,
      core,
      sign.from,
      sign.to,
      tracing.dots_of(braille, word, sign),
    )
}

// Whether the word, or its stem before an apostrophe, would be read as another word. `signs` begin
// at its first letter.
fn word_or_stem_reads_as_another(braille: Code, word: [Item], core: Span, signs: [Sign]) -> Bool {
  proved require core == contractions.core_of(braille, word)

  if reads_as_whole_word(braille, word, core, signs) { return true }

  // A reader takes what comes before an apostrophe for a word too, so "p's" would be "people's".
  from = signs[0].from
  apostrophe = word[from..].find_where(
    item => item.char() is some(char) and code.is_apostrophe(char)
  ) else return false
  stem = word[..from + apostrophe]
  reads_as_whole_word(braille, stem, contractions.core_of(braille, stem), signs)
}

// Whether all of the word's letters would be read as a whole-word contraction, as "B" would be as
// "But". `signs` begin at its first letter, and may go on past its end.
fn reads_as_whole_word(braille: Code, word: [Item], core: Span, signs: [Sign]) -> Bool {
  proved require core == contractions.core_of(braille, word)

  last = signs.find_last_where(
    sign => sign.to <= word.size and print.role(braille, word[sign.from]).is_letter()
  ) else return false
  letters_read_as_contraction(braille, word, core, signs[..last + 1], :word)
}

// Whether these signs stand in this place, and would be read there as a contraction that they
// aren't.
fn letters_read_as_contraction(
  braille: Code,
  word: [Item],
  core: Span,
  signs: [Sign],
  place: Place,
) -> Bool {
  proved require core == contractions.core_of(braille, word)

  (first, last) = (signs[0], signs[signs.size - 1])
  if last.origin is :contraction(_) and last.from == first.from { return false }
  if contractions.place(braille, word, core, first.from, last.to) != place { return false }

  var shape = List<Dots>()
  for sign in signs {
    if sign.origin is not :indicator(_) { shape.extend(tracing.dots_of(braille, word, sign)) }
  }

  could_stand_for(braille, word, core, first.from, last.to, shape)
}

// Whether the table allows a contraction with these cells in the place of the items `from..to`.
// The reader can't see what's forbidden, so that makes no difference.
fn could_stand_for(
  braille: Code,
  word: [Item],
  core: Span,
  from: Size,
  to: Size,
  cells: [Dots],
) -> Bool {
  require from <= to <= word.size
  proved require core == contractions.core_of(braille, word)
  claim result == any contraction in braille.contractions {
    contraction.cells == cells
      and contractions.is_placed(braille, word, core, from, to, contraction.places)
  }

  braille.written_as(cells).any(
    id => contractions.is_placed(braille, word, core, from, to, braille.contractions[id].places)
  )
}

// Whether one of the signs is the contraction with this name.
spec fn is_used(braille: Code, signs: [Sign], name: Str) -> Bool {
  any sign in signs {
    sign.origin is :contraction(id)
      and braille.contractions.get(id) is some(contraction)
      and contraction.name() == name
  }
}

// Names the contractions that a letter sign would have the reader take for letters. Those are a
// whole run of letters straight after it, and any that help to make the table's own contraction for
// the print there, as "can" does in "can't" and "friend" in "friends".
pub fn contractions_spoiled(braille: Code, word: [Item], signs: [Sign]) -> List<Text> {
  claim every name in result { is_used(braille, signs, name) }

  var spoiled = List<Sign>()
  for at, sign in signs {
    invariant every each in spoiled { signs.has(each) }

    if sign.origin is not :indicator(:letter) { continue }

    rest = signs[at + 1..]
    if print.first_role(braille, word[sign.to..]) is not some(:small | :capital) {
      spoiled.push(
        rest.first_where(each => each.origin is not :indicator(_)) else panic("it's for a sign")
      )
    }

    for id in braille.starting_with(word[sign.from].char() else panic("a boundary has no sign")) {
      spoiled.extend(signs_that_add_up_to(braille, word, rest, braille.contractions[id]))
    }
  }

  var names = List<Text>()
  for sign in spoiled {
    if sign.origin is :contraction(id) { names.push_unique(braille.contractions[id].name()) }
  }

  names
}

// Returns the first few signs, if together they have this contraction's print and its cells, as
// those for "can", "'" and "t" have those of "can't". Otherwise it returns no signs.
fn signs_that_add_up_to(braille: Code, word: [Item], signs: [Sign], whole: Contraction) -> [Sign] {
  claim every sign in result { signs.has(sign) }

  from = signs[0].from
  var shape = List<Dots>()
  for at, sign in signs {
    if sign.origin is :indicator(_) { continue }
    shape.extend(tracing.dots_of(braille, word, sign))
    if shape.size < whole.cells.size { continue }
    if shape != whole.cells or sign.from == from { break }

    letters = code.name_key(print.text_of(word[from..sign.to])).map(code.small)
    return if letters == code.name_key(whole.name()) { signs[..at + 1] } else { [] }
  }

  []
}
