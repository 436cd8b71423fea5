// The signs that print is written with, and what it takes for each to trace to that print.
import ./code { Code, Indicator }
import ./contractions
import ./dots { Dots }
import ./print { Item }

// A contraction is named by its position in the code's `contractions`. A `missing` cell only holds
// the place of a character that the table lacks.
pub type Origin = space | character | contraction(Size) | indicator(Indicator) | missing

// One use of an entry in the table, which may have several cells. It stands for the items
// `from..to`, or is an indicator that precedes them.
pub data Sign { origin: Origin, from: Size, to: Size }

// The dots that the table gives a sign.
pub spec fn entry_for(braille: Code, items: [Item], origin: Origin, from: Int) -> [Dots] {
  match origin {
    :space | :missing => [dots.blank]
    :character => {
      some(:typed(char, _)) = items.get(from) else return []
      entry = braille.character(char) else return []
      entry.cells
    }
    :indicator(indicator) => braille.indicator(indicator)
    :contraction(id) => {
      entry = braille.contractions.get(id) else return []
      entry.cells
    }
  }
}

// Whether a sign is rightly there for the items `from..to` of a word.
spec fn traces(
  braille: Code,
  word: [Item],
  forbidden: [Text],
  origin: Origin,
  from: Int,
  to: Int,
) -> Bool {
  if not (0 <= from < to <= word.size) { return false }
  :typed(char, _) = word[from] else return false
  match origin {
    :space => to == from + 1 and char == ' ' and braille.character(char) is not none
    :character => to == from + 1 and char != ' ' and braille.character(char) is not none
    :missing => to == from + 1 and braille.character(char) is none
    :indicator(_) => true
    :contraction(id) => braille.contractions.get(id) is some(entry)
      and to == from + entry.letters.size
      and contractions.is_allowed(braille, word, forbidden, from, id)
  }
}

pub spec fn all_trace(braille: Code, word: [Item], forbidden: [Text], signs: [Sign]) -> Bool {
  every sign in signs {
    traces(braille, word, forbidden, sign.origin, sign.from, sign.to)
  }
}

// Whether a sign traces to the print of the paragraph's word that's at `start..end`.
spec fn traces_in(
  braille: Code,
  items: [Item],
  forbidden: [Text],
  sign: Sign,
  start: Int,
  end: Int,
) -> Bool {
  print.is_word(braille, items, start, end)
    and traces(
      braille,
      items[start..end],
      forbidden,
      sign.origin,
      sign.from - start,
      sign.to - start,
    )
}

pub spec fn is_sign_traced(braille: Code, items: [Item], forbidden: [Text], sign: Sign) -> Bool {
  any start: Size, end: Size { traces_in(braille, items, forbidden, sign, start, end) }
}

pub spec fn has_sign(signs: [Sign], at: Int) -> Bool {
  any sign in signs {
    sign.from <= at < sign.to and sign.origin is not :indicator(_)
  }
}

pub spec fn has_indicator(signs: [Sign], at: Int, indicator: Indicator) -> Bool {
  any sign in signs { sign.from == at and sign.origin == :indicator(indicator) }
}

// An indicator comes straight before its sign, or for the letter sign, before another indicator for
// it. Any other sign is followed by one for later print.
pub spec fn may_follow(first: Sign, second: Sign) -> Bool {
  :indicator(indicator) = first.origin else return first.to <= second.from
  first.from == second.from
    and first.to == second.to
    and if second.origin is :indicator(other) { indicator is :letter and other is not :letter }
}

pub spec fn is_in_order(signs: [Sign]) -> Bool {
  (signs.is_empty() or signs[signs.size - 1].origin is not :indicator(_))
    and every at in 1..signs.size { may_follow(signs[at - 1], signs[at]) }
}

const blank_sign: List<Dots> = [dots.blank]

pub fn dots_of(braille: Code, items: [Item], sign: Sign) -> [Dots] {
  claim result == entry_for(braille, items, sign.origin, sign.from)

  match sign.origin {
    :space | :missing => blank_sign
    :character => {
      char = items[sign.from].char() else panic("a boundary has no sign")
      character = braille.character(char) else panic("it would be marked as missing")
      character.cells
    }
    :indicator(indicator) => braille.indicator(indicator)
    :contraction(id) => braille.contractions[id].cells
  }
}
