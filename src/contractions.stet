// Decides which contractions a word is written with.
import ./code { Code, Contraction, Indicator, Place }
import ./print { Item }

// Where the letters `from..to` stand in their word. Boundaries make no difference to that.
pub fn place(braille: Code, word: [Item], from: Size, to: Size) -> Place {
  require from <= to <= word.size

  follows_letter = print.last_role(braille, word[..from]) is some(:small | :capital)
  precedes_letter = print.first_role(braille, word[to..]) is some(:small | :capital)
  match (follows_letter, precedes_letter) {
    (true, true) => :middle
    (true, false) => :end
    (false, true) => :start
    (false, false)
      if is_punctuation(braille, word[..from]) and is_punctuation(braille, word[to..]) => :word
    (false, false) => :joined
  }
}

fn is_punctuation(braille: Code, items: [Item]) -> Bool {
  items.all(item => print.role(braille, item) is :sign | :numeric | :boundary)
}

// Whether the word has the contraction's letters at `from`, with no boundary among them, and in a
// place that the table allows.
pub fn fits(braille: Code, word: [Item], from: Size, contraction: Contraction) -> Bool {
  if contraction.letters.size > word.size - from { return false }
  for at, letter in contraction.letters {
    char = word[from + at].char() else return false
    if code.small(char) != letter { return false }
  }

  contraction.places.has(place(braille, word, from, from + contraction.letters.size))
}

// The best way to write the rest of a word, which begins with the contraction `first` if it has
// one. `rank` adds up its contractions' positions in the table, counting from 1.
type Way { first: Size? = none, cells: Int = 0, rank: Int = 0 }

fn Way.is_better_than(self, other: Way) -> Bool { (@cells, @rank) < (other.cells, other.rank) }

// Returns, for each item, the contraction to begin there if no earlier one covers it. Together they
// write the word in the fewest cells. `needed` has the indicator that goes before each item, and
// `forbidden` names the contractions that are forbidden everywhere.
pub fn choose(braille: Code, word: [Item], needed: [Indicator?], forbidden: [Text]) -> List<Size?> {
  require needed.size == word.size

  // A contraction after a digit could be read as part of the number.
  first_digit = word.find_where(item => print.role(braille, item) is :digit) else word.size
  forbidden_here = print.forbidden_in(word)

  var ways = List.filled(word.size + 1, Way {})
  for at in reverse 0..word.size {
    var best = Way { ..ways[at + 1], first: none }
    if word[at].char() is some(char) {
      if braille.character(char) is some(character) { best.cells += character.cells.size }
      for id in braille.starting_with(char) {
        contraction = braille.contractions[id]
        if at > first_digit or not fits(braille, word, at, contraction) { continue }

        name = contraction.name()
        if forbidden.has(name) or forbidden_here.has(name) { continue }

        // An indicator can't go inside a contraction.
        to = at + contraction.letters.size
        if needed[at + 1..to].any(indicator => indicator is not none) { continue }

        rest = ways[to]
        way = Way {
          first: id,
          cells: rest.cells + contraction.cells.size,
          rank: rest.rank + id + 1,
        }

        if way.is_better_than(best) { best = way }
      }
    }

    ways[at] = best
  }

  ways[..word.size].map(way => way.first)
}
