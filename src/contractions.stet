// Decides which contractions a word is written with.
import ./bans
import ./code { Code, Contraction, Indicator, Place }
import ./print { Item, Span }

// Whether only boundaries lie between a letter and the gap before `at`.
spec fn is_after_letter(braille: Code, word: [Item], at: Int) -> Bool {
  any other in 0..min(at, word.size) {
    print.is_kind(braille, word[other], :letter)
      and every between in other + 1..min(at, word.size) { word[between] is :boundary }
  }
}

spec fn is_before_letter(braille: Code, word: [Item], at: Int) -> Bool {
  any other in max(at, 0)..word.size {
    print.is_kind(braille, word[other], :letter)
      and every between in max(at, 0)..other { word[between] is :boundary }
  }
}

// What's left of a word without the punctuation at either end. It's found once for a word, since
// looking again from each mark would be slow in a long row of them.
pub fn core_of(braille: Code, word: [Item]) -> Span {
  first = word.find_where(item => not is_punctuation(braille, item))
  last = word.find_last_where(item => not is_punctuation(braille, item))
  Span { from: first else word.size, to: if last is some(at) { at + 1 } else { 0 } }
}

fn is_punctuation(braille: Code, item: Item) -> Bool {
  print.role(braille, item) is :sign | :numeric | :boundary
}

// Where the letters `from..to` stand among those that they touch. Boundaries make no difference.
pub fn place(braille: Code, word: [Item], core: Span, from: Size, to: Size) -> Place {
  require from <= to <= word.size
  proved require core == core_of(braille, word)
  claim (result is :middle | :end) == is_after_letter(braille, word, from)
  claim (result is :middle | :start) == is_before_letter(braille, word, to)
  claim if result is :word | :joined {
    (result is :word) == every at, item in word {
      from <= at < to
        or item is :boundary
        or print.is_kind(braille, item, :sign)
        or print.is_kind(braille, item, :numeric)
    }
  }

  follows_letter = print.last_role(braille, word[..from]) is some(:small | :capital)
  precedes_letter = print.first_role(braille, word[to..]) is some(:small | :capital)
  match (follows_letter, precedes_letter) {
    (true, true) => :middle
    (true, false) => :end
    (false, true) => :start
    (false, false) if from <= core.from and core.to <= to => :word
    (false, false) => :joined
  }
}

// Whether the word has these letters at `from`, in either case, with no boundary among them.
pub spec fn spells(word: [Item], from: Int, letters: [Char]) -> Bool {
  0 <= from and from + letters.size <= word.size and every at in from..from + letters.size {
    word[at] is :typed(char, _) and code.small(char) == letters[at - from]
  }
}

// Whether one of these places leaves room for the word's other letters, however far off they are.
spec fn suits_whole_word(braille: Code, word: [Item], from: Int, to: Int, places: [Place]) -> Bool {
  any allowed in places {
    every at, item in word {
      if print.is_kind(braille, item, :letter) {
        (from <= at or allowed is not :word | :start) and (at < to or allowed is not :word | :end)
      }
    }
  }
}

// A start or an end that has more of the word beyond its punctuation, as "Con" does in "O'Connor",
// is also in the middle. So both places have to be allowed.
pub fn is_placed(
  braille: Code,
  word: [Item],
  core: Span,
  from: Size,
  to: Size,
  places: [Place],
) -> Bool {
  require from <= to <= word.size
  proved require core == core_of(braille, word)
  claim if result {
    places.has(place(braille, word, core, from, to))
      and suits_whole_word(braille, word, from, to, places)
  }

  // Nor is it any stricter than the table, or punctuation could go without its letter sign.
  spec spot = place(braille, word, core, from, to)
  claim result
    == (places.has(spot)
      and (places.has(:middle) or every at, item in word {
        if (spot is :start and at < from) or (spot is :end and to <= at) {
          item is :boundary
            or print.is_kind(braille, item, :sign)
            or print.is_kind(braille, item, :numeric)
        }
      }))

  own = place(braille, word, core, from, to)
  places.has(own) and match own {
    :start => places.has(:middle) or from <= core.from
    :end => places.has(:middle) or core.to <= to
    else => true
  }
}

// Whether the table and the volunteer both allow this contraction at `from`.
pub spec fn is_allowed(braille: Code, word: [Item], forbidden: [Text], from: Int, id: Int) -> Bool {
  contraction = braille.contractions.get(id) else return false
  spells(word, from, contraction.letters)
    and contraction.places.has(
      place(braille, word, core_of(braille, word), from, from + contraction.letters.size)
    )
    and suits_whole_word(braille, word, from, from + contraction.letters.size, contraction.places)
    and not bans.is_banned(forbidden, contraction.name())
    and every item in word {
      not (item is :typed(_, names) and bans.is_banned(names, contraction.name()))
    }
}

spec fn hides_no_indicator(braille: Code, needed: [Indicator?], from: Int, id: Int) -> Bool {
  contraction = braille.contractions.get(id) else return false
  every at, indicator in needed {
    if from < at < from + contraction.letters.size { indicator is none }
  }
}

pub fn fits(braille: Code, word: [Item], core: Span, from: Size, contraction: Contraction) -> Bool {
  proved require core == core_of(braille, word)
  claim result
    == (spells(word, from, contraction.letters)
      and is_placed(braille, word, core, from, from + contraction.letters.size, contraction.places))

  if contraction.letters.size > word.size - from { return false }
  for at, letter in contraction.letters {
    char = word[from + at].char() else return false
    if code.small(char) != letter { return false }
  }

  is_placed(braille, word, core, from, from + contraction.letters.size, contraction.places)
}

// The best way to write the rest of a word, which begins with the contraction `first` if it has
// one. `rank` adds up its contractions' positions in the table, counting from 1.
type Way { first: Size? = none, cells: Int = 0, rank: Int = 0 }

fn Way.is_better_than(self, other: Way) -> Bool { (@cells, @rank) < (other.cells, other.rank) }

// Returns, for each item, the contraction to begin there if no earlier one covers it. Together they
// write the word in the fewest cells. `needed` has the indicator that goes before each item, and
// `forbidden` names the contractions that are forbidden everywhere.
pub fn choose(braille: Code, word: [Item], needed: [Indicator?], forbidden: [Text]) -> List<Size?> {
  require needed.size == word.size
  claim result.size == word.size
  claim every at, first in result {
    if first is some(id) {
      is_allowed(braille, word, forbidden, at, id) and hides_no_indicator(braille, needed, at, id)
    }
  }

  // A contraction after a digit could be read as part of the number.
  first_digit = word.find_where(item => print.role(braille, item) is :digit) else word.size
  core = core_of(braille, word)
  forbidden_here = bans.in_word(word)

  var ways = List.filled(word.size + 1, Way {})
  for at in reverse 0..word.size {
    var best = Way { ..ways[at + 1], first: none }
    if word[at].char() is some(char) {
      if braille.character(char) is some(character) { best.cells += character.cells.size }
      for id in braille.starting_with(char) {
        invariant if best.first is some(first) {
          is_allowed(braille, word, forbidden, at, first)
            and hides_no_indicator(braille, needed, at, first)
        }

        contraction = braille.contractions[id]
        if at > first_digit or not fits(braille, word, core, at, contraction) { continue }

        name = contraction.name()
        if bans.covers(forbidden, name) or bans.covers(forbidden_here, name) { continue }

        // An indicator can't go inside a contraction.
        to = at + contraction.letters.size
        if needed[at + 1..to].any(indicator => indicator is not none) { continue }

        rest = ways[to]
        way = Way {
          first: id,
          cells: rest.cells + contraction.cells.size,
          rank: rest.rank + id + 1,
        }

        if way.is_better_than(best) { best = way }
      }
    }

    ways[at] = best
  }

  ways[..word.size].map(way => way.first)
}
