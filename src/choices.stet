// The contractions that can be forbidden or allowed from the caret.
import ./bans { Scope }
import ./code
import ./contractions
import ./dots { Dots }
import ./letter { Letter, Position }
import ./print { Span }

// `cells` is empty for one that's listed only so that it can be allowed again.
pub data Choice { name: Text, cells: List<Dots>, is_used: Bool, forbidden: List<Scope> }

// The word that the caret is in, or has just passed.
pub fn word_at(letter: Letter, caret: Position) -> Span? {
  (braille, items) = (letter.braille.value, letter.items(caret.paragraph))
  at = try [caret.at, caret.at - 1].first_where(each => {
    items.get(each) is some(item) and print.role(braille, item) is not :separator
  })

  print.word_around(braille, items, at)
}

// Lists those that fit somewhere in the word, from left to right, and then any others that are
// forbidden in it or everywhere.
pub fn at_caret(letter: Letter, caret: Position) -> List<Choice> {
  braille = letter.braille.value
  span = word_at(letter, caret) else Span { from: 0, to: 0 }
  word = letter.items(caret.paragraph)[span.from..span.to]
  core = contractions.core_of(braille, word)

  // Names that differ only in their apostrophes share a row, since they share their bans.
  var candidates = Map<List<Char>, (Text, List<Dots>)>()
  for at, item in word {
    for id in braille.starting_with(item.char() else continue) {
      contraction = braille.contractions[id]
      if contractions.fits(braille, word, core, at, contraction) {
        name = contraction.name()
        _ = candidates.get_or_insert(code.name_key(name), (name, contraction.cells))
      }
    }
  }

  forbidden_here = bans.in_word(word)
  for name in forbidden_here + letter.forbidden {
    _ = candidates.get_or_insert(code.name_key(name), (name, []))
  }

  used = keys_used(letter, caret.paragraph, span)
  candidates.map((key, (name, cells)) => {
    forbidden = Scope.all.filter(scope => match scope {
      :word => bans.covers(forbidden_here, name)
      :everywhere => bans.covers(letter.forbidden, name)
    })

    Choice { name, cells, is_used: used.has(key), forbidden }
  })
}

fn keys_used(letter: Letter, paragraph: Size, word: Span) -> Set<List<Char>> {
  var keys = Set<List<Char>>()
  for line in letter.paragraphs[paragraph].lines {
    for cell in line.cells {
      if cell.origin is :contraction(id) and word.from <= cell.from < word.to {
        keys.add(code.name_key(letter.braille.contractions[id].name()))
      }
    }
  }

  keys
}
