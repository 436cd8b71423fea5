// Cuts text to fit the screen, but never inside a number, which would then read as another.
import unicode

// A word that has a digit is kept whole or left out.
pub fn cut(text: Str, columns: Int) -> Str {
  size = unicode.truncate(text, max(columns, 0), "").size
  start = if text[..size].find_last(' ') is some(space) { space + 1 } else { 0 }
  (word, _) = text[start..].cut(' ')
  splits_number = size < start + word.size and word.bytes.any(byte => byte.is_digit())
  text[..if splits_number { start } else { size }]
}

pub fn fits(text: Str, columns: Int) -> Bool { unicode.display_width(text) <= columns }

// The same as `cut`, but the text ends in … if any of it is lost.
pub fn shorten(text: Str, columns: Int) -> Text {
  if fits(text, columns) {
    text
  } else {
    cut(text, columns - 1).trim_end_chars(ascii_set(" ,:")) + "…"
  }
}
