// The JSON file that holds a letter's print, marks and page size. Its braille isn't saved, so a
// corrected table takes effect when the letter is next opened.
import json { Json }
import ./code { Code }
import ./letter { Height, Letter, PageSize }
import ./print { Item }
import ./wrap { Width }

// `forbidding` is text in which the listed contractions are forbidden.
type Part = text(Text) | forbidding(Text, List<Text>) | boundary

data Saved {
  cells_per_line: Width,
  lines_per_page: Height,
  forbidden_everywhere: List<Text>,
  paragraphs: List<List<Part>>,
}

Saved is Json { is_saved = true }

pub fn encode(letter: Letter) -> Text {
  json.encode(Saved {
    cells_per_line: letter.page.cells,
    lines_per_page: letter.page.lines,
    forbidden_everywhere: letter.forbidden,
    paragraphs: letter.paragraphs.map(paragraph => parts_of(paragraph.items)),
  })
}

pub fn decode(take braille: Frozen<Code>, contents: [u8]) -> Letter {
  saved = json.decode_saved<Saved>(contents)
  page = PageSize { cells: saved.cells_per_line, lines: saved.lines_per_page }
  paragraphs = saved.paragraphs.map(parts => parts.flat_map(part => items_of(part)))
  Letter(braille, page, saved.forbidden_everywhere, paragraphs)
}

fn parts_of(items: [Item]) -> List<Part> {
  var parts = List<Part>(), at: Size = 0
  while at < items.size {
    :typed(_, forbidden) = items[at] else {
      parts.push(:boundary)
      at += 1
      continue
    }

    rest = items[at..]
    size = rest.find_where(item => not (item is :typed(_, own) and own == forbidden)) else rest.size
    text = print.text_of(rest[..size])
    parts.push(if forbidden.is_empty() { :text(text) } else { :forbidding(text, forbidden) })
    at += size
  }

  parts
}

fn items_of(part: Part) -> List<Item> {
  match part {
    :text(text) => print.items_of(text)
    :forbidding(text, forbidden) => text.char_list().map(char => :typed(char, forbidden))
    :boundary => [:boundary]
  }
}
