// Turns a paragraph's print into braille cells, each of which says where it came from.
part proofs/translate

import ./code { Code }
import ./dots { Dots }
import ./indicators
import ./letter_signs
import ./print { Item }
import ./tracing { Origin, Sign }
import ./words

// The cell stands for the items `from..to` of its paragraph, or is an indicator that precedes them.
pub data Cell { dots: Dots, origin: Origin, from: Size, to: Size }

spec fn cells_of(braille: Code, items: [Item], sign: Sign) -> List<Cell> {
  tracing.entry_for(braille, items, sign.origin, sign.from)
    .map(each => Cell { dots: each, origin: sign.origin, from: sign.from, to: sign.to })
}

pub spec fn is_traced(braille: Code, items: [Item], forbidden: [Text], cell: Cell) -> Bool {
  tracing.is_sign_traced(braille, items, forbidden, Sign {
    origin: cell.origin,
    from: cell.from,
    to: cell.to,
  }) and tracing.entry_for(braille, items, cell.origin, cell.from).has(cell.dots)
}

// Whether some cell, other than an indicator, stands for the item at `at`.
spec fn is_written(cells: [Cell], at: Int) -> Bool {
  any cell in cells {
    cell.from <= at < cell.to and cell.origin is not :indicator(_)
  }
}

// `forbidden` names the contractions that are forbidden everywhere.
pub fn paragraph(braille: Code, items: [Item], forbidden: [Text]) -> List<Cell> {
  // Each sign is written whole, once and in its turn.
  claim result
    == signs_for(braille, items, forbidden).flat_map(sign => cells_of(braille, items, sign))
  claim every cell in result { is_traced(braille, items, forbidden, cell) }

  // No character is left out.
  claim every at, item in items { item is :boundary or is_written(result, at) }

  // The characters that the table lacks are marked as missing, and no others are.
  claim every at, item in items {
    if print.is_missing(braille, item) {
      any cell in result { cell.origin is :missing and cell.from == at }
    }
  }

  claim every cell in result {
    if cell.origin is :missing {
      items.get(cell.from) is some(item) and print.is_missing(braille, item)
    }
  }

  // The reader takes any blank cell for the end of a word, so there's none inside one.
  claim every cell in result {
    if cell.dots == dots.blank and cell.origin is not :missing {
      items.get(cell.from) is some(item) and print.is_kind(braille, item, :separator)
    }
  } by {
    only_a_separator_is_blank(braille, items, forbidden, cell)
  }

  // Only the layout adds a continuation sign.
  claim every cell in result { cell.origin is not :indicator(:continuation) }

  // A contraction never crosses a boundary.
  claim every cell in result {
    if cell.origin is :contraction(_) {
      cell.to <= items.size and every at in cell.from..cell.to { items[at] is not :boundary }
    }
  }

  var cells = List<Cell>()
  signs = signs_for(braille, items, forbidden)
  for done, sign in signs {
    invariant every earlier in signs[..done] {
      any cell in cells {
        cell.origin == earlier.origin and cell.from == earlier.from and cell.to == earlier.to
      }
    }

    Sign { origin, from, to } = sign
    spec size = cells.size
    cells.append(tracing.dots_of(braille, items, sign)
      .map(each => Cell { dots: each, origin, from, to }))
    prove cells.size > size
      and cells[size].origin == origin
      and cells[size].from == from
      and cells[size].to == to
  }

  prove every at, item in items {
    if print.is_missing(braille, item) {
      any sign in signs { sign.origin is :missing and sign.from == at }
    }
  } by {
    prove every sign in signs {
      if sign.from <= at < sign.to and sign.origin is not :indicator(_) {
        sign.origin is :missing and sign.from == at
      }
    } by {
      only_missing_covers_missing(braille, items, forbidden, sign, at)
    }
  }

  cells
}

// Writes the paragraph a word at a time.
fn signs_for(braille: Code, items: [Item], forbidden: [Text]) -> List<Sign> {
  claim every sign in result { tracing.is_sign_traced(braille, items, forbidden, sign) }
  claim every at, item in items { item is :boundary or tracing.has_sign(result, at) }
  claim tracing.is_in_order(result)

  // No indicator is left out, and the only other one is a letter sign before a letter or before
  // punctuation that needs it.
  claim every at in 0..items.size {
    if indicators.called_for(braille, items, at) is some(indicator) {
      tracing.has_indicator(result, at, indicator)
    }
  }

  claim every sign in result {
    if sign.origin is :indicator(indicator) {
      indicators.called_for(braille, items, sign.from) == indicator
        or (indicator is :letter
          and sign.from < items.size
          and (print.is_kind(braille, items[sign.from], :letter)
            or letter_signs.is_misleading_in_paragraph(braille, items, sign.from)))
    }
  }

  // No punctuation is left to be read as a contraction.
  claim every sign in result {
    if sign.origin is :character
        and letter_signs.is_misleading_in_paragraph(braille, items, sign.from) {
      tracing.has_indicator(result, sign.from, :letter)
    }
  }

  needed = indicators.for_paragraph(braille, items)
  var signs = List<Sign>(), at: Size = 0
  while at < items.size {
    invariant every sign in signs { tracing.is_sign_traced(braille, items, forbidden, sign) }

    invariant every done in 0..at {
      if needed[done] is some(indicator) { tracing.has_indicator(signs, done, indicator) }
    }

    invariant every sign in signs {
      if sign.origin is :indicator(indicator) {
        sign.from < items.size
          and (needed[sign.from] == indicator
            or (indicator is :letter
              and (print.is_kind(braille, items[sign.from], :letter)
                or letter_signs.is_misleading_in_paragraph(braille, items, sign.from))))
      }
    }

    invariant every sign in signs {
      if sign.origin is :character
          and letter_signs.is_misleading_in_paragraph(braille, items, sign.from) {
        tracing.has_indicator(signs, sign.from, :letter)
      }
    }

    invariant tracing.is_in_order(signs) and every sign in signs { sign.to <= at }
    invariant every done in 0..at { items[done] is :boundary or tracing.has_sign(signs, done) }

    // Each round starts at the beginning of a word.
    invariant at == 0
      or at == items.size
      or print.is_kind(braille, items[at - 1], :separator)
      or print.is_kind(braille, items[at], :separator)

    span = print.word_around(braille, items, at)
    word = items[at..span.to]

    // A separator ends a number, so one that reaches a letter began in the same word.
    prove every inside in 0..word.size {
      if needed[at + inside] is some(:letter) and print.is_kind(braille, word[inside], :letter) {
        any digit in 0..inside { print.is_kind(braille, word[digit], :digit) }
      }
    }

    written = words.write(braille, word, needed[at..span.to], forbidden)
    prove tracing.all_trace(braille, word, forbidden, written)
    placed = written.map(sign => Sign { ..sign, from: at + sign.from, to: at + sign.to })
    prove every sign in placed {
      letter_signs.is_misleading_in_paragraph(braille, items, sign.from)
        == letter_signs.is_misleading_in_word(braille, word, sign.from - at)
    } by {
      mark_is_judged_in_its_word(braille, items, at, span.to, sign.from)
    }

    prove every sign in placed {
      if sign.origin is :character
          and letter_signs.is_misleading_in_paragraph(braille, items, sign.from) {
        tracing.has_indicator(placed, sign.from, :letter)
      }
    }

    signs.append(placed)
    at = span.to
  }

  signs
}
