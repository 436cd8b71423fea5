// Lemmas for the claims about a paragraph's cells.
part of translate

import ../letter_signs

// Nothing else can stand for a character that the table lacks.
proof fn only_missing_covers_missing(
  braille: Code,
  items: [Item],
  forbidden: [Text],
  sign: Sign,
  at: Int,
) {
  require tracing.is_sign_traced(braille, items, forbidden, sign)
    and sign.origin is not :indicator(_)
  require sign.from <= at < sign.to and at < items.size and print.is_missing(braille, items[at])
  claim sign.origin is :missing and sign.from == at
}

proof fn only_a_separator_is_blank(braille: Code, items: [Item], forbidden: [Text], cell: Cell) {
  require is_traced(braille, items, forbidden, cell)
  require cell.dots == dots.blank and cell.origin is not :missing
  claim items.get(cell.from) is some(item) and print.is_kind(braille, item, :separator)
}

// An item is in only one word.
proof fn mark_is_judged_in_its_word(braille: Code, items: [Item], start: Size, end: Size, at: Int) {
  require print.is_word(braille, items, start, end) and start <= at < end
  claim letter_signs.is_misleading_in_paragraph(braille, items, at)
    == letter_signs.is_misleading_in_word(braille, items[start..end], at - start)
}
