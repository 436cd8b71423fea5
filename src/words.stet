// Writes one word as signs, whose `from` and `to` count from the start of the word.
//
// `needed` has the indicator that goes before each item, and `forbidden` names the contractions
// that are forbidden everywhere.
part proofs/words

import ./bans
import ./code { Code, Contraction, Indicator }
import ./contractions
import ./letter_signs
import ./print { Item }
import ./tracing { Origin, Sign }

// Whether the signs trace to the word, in order, and leave out no character or needed indicator.
pub spec fn is_written_as(
  braille: Code,
  word: [Item],
  needed: [Indicator?],
  forbidden: [Text],
  signs: [Sign],
) -> Bool {
  tracing.all_trace(braille, word, forbidden, signs)
    and tracing.is_in_order(signs)
    and every at, item in word { item is :boundary or tracing.has_sign(signs, at) }
    and every at, each in needed {
      if each is some(indicator) { tracing.has_indicator(signs, at, indicator) }
    }
}

// Writes a word with its letter signs, and again without any contraction that one of them spoils.
pub fn write(braille: Code, word: [Item], needed: [Indicator?], forbidden: [Text]) -> List<Sign> {
  require needed.size == word.size
  proved require every at, each in needed {
    if each is some(indicator) { letter_signs.may_precede(braille, word, indicator, at) }
  }

  claim is_written_as(braille, word, needed, forbidden, result)

  // The only other indicator is a letter sign, before a letter or punctuation that needs it.
  claim every sign in result {
    if sign.origin is :indicator(indicator) {
      sign.from < needed.size
        and (needed[sign.from] == indicator
          or (indicator is :letter
            and (print.is_kind(braille, word[sign.from], :letter)
              or letter_signs.is_misleading_in_word(braille, word, sign.from))))
    }
  }

  claim every sign in result {
    if sign.origin is :character and letter_signs.is_misleading_in_word(braille, word, sign.from) {
      tracing.has_indicator(result, sign.from, :letter)
    }
  }

  // A spoiled contraction was used, so it wasn't forbidden yet. Each try therefore has fewer of the
  // table's contractions left than the one before, and a try that uses none spoils none.
  claim terminates
  decreases count_unbanned(braille.contractions, forbidden)

  signs = letter_signs.added_to(braille, word, contract(braille, word, needed, forbidden))
  spoiled = letter_signs.contractions_spoiled(braille, word, signs)
  if spoiled.is_empty() { return signs }

  prove not bans.is_banned(forbidden, spoiled[0])
  prove any each in braille.contractions { each.name() == spoiled[0] }
  proof more_bans_leave_fewer(braille.contractions, forbidden, spoiled)
  write(braille, word, needed, forbidden + spoiled)
}

spec fn count_unbanned(all: [Contraction], forbidden: [Text]) -> Int {
  all.count(each => not bans.is_banned(forbidden, each.name()))
}

// Writes a word in the fewest cells, with just the indicators that are `needed`.
fn contract(braille: Code, word: [Item], needed: [Indicator?], forbidden: [Text]) -> List<Sign> {
  require needed.size == word.size
  proved require every at, item in word {
    if item is :boundary { needed[at] is none }
  }

  claim is_written_as(braille, word, needed, forbidden, result)
  claim every sign in result {
    if sign.origin is :indicator(indicator) {
      sign.from < needed.size and needed[sign.from] == indicator
    }
  }

  chosen = contractions.choose(braille, word, needed, forbidden)
  var signs = List<Sign>(), at: Size = 0
  while at < word.size {
    invariant tracing.is_in_order(signs) and every sign in signs { sign.to <= at }

    size = if chosen[at] is some(id) { braille.contractions[id].letters.size } else { 1 }
    to = at + size
    if needed[at] is some(indicator) {
      signs.push(Sign { origin: :indicator(indicator), from: at, to })
    }

    if chosen[at] is some(id) {
      signs.push(Sign { origin: :contraction(id), from: at, to })
    } else if word[at].char() is some(char) {
      origin: Origin = match braille.character(char) {
        some(_) if char == ' ' => :space
        some(_) => :character
        none => :missing
      }

      signs.push(Sign { origin, from: at, to })
    }

    at = to
  }

  signs
}
