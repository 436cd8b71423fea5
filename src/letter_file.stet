// The JSON file that holds a letter's print, marks, styles, page size and running title. Its
// braille isn't saved, so a corrected table takes effect when the letter is next opened.
import json { Json }
import ./bans
import ./code { Code }
import ./letter { Letter }
import ./numbering { FirstNumber }
import ./page_setup { Height, PageSetup, Title }
import ./print { Item }
import ./typesetting { Draft, Format }
import ./wrap { Width }

// `forbidding` is text in which the listed contractions are forbidden.
type Part = text(Text) | forbidding(Text, List<Text>) | boundary

// There's a format for each paragraph, or none at all if they're all plain and unmarked.
data Saved {
  cells_per_line: Width,
  lines_per_page: Height,
  forbidden_everywhere: List<Text>,
  paragraphs: List<List<Part>>,
  formats: List<Format>? = none,
  first_page_number: FirstNumber? = none,
  running_title: Title? = none,
}
  where first_page_number is none or lines_per_page >= 2, "a numbered page needs 2 lines",
    formats is not some(each) or each.size == paragraphs.size, "each paragraph needs a format"

Saved is Json { is_saved = true }

// A letter reads back with its print, its marks, its styles, its page size and its running title.
pub proof fn reads_back(letter: Letter) {
  claim if encode(letter) returns file and decode(letter.braille, file) returns again {
    again.print() == letter.print()
      and again.formats() == letter.formats()
      and again.setup == letter.setup
      and again.forbidden == letter.forbidden
  }

  claim if encode(letter) returns file { not (decode(letter.braille, file) fails _) }
}

spec fn items_in(part: Part) -> List<Item> {
  match part {
    :text(text) => text.chars.remaining().map(char => :typed(char, []))
    :forbidding(text, forbidden) => text.chars.remaining().map(char => :typed(char, forbidden))
    :boundary => [:boundary]
  }
}

fn Saved.format(self, paragraph: Size) -> Format {
  if @formats is some(formats) { formats[paragraph] } else { Format {} }
}

spec fn holds(saved: Saved, letter: Letter) -> Bool {
  saved.cells_per_line == letter.setup.cells
    and saved.lines_per_page == letter.setup.lines
    and saved.first_page_number == letter.setup.first_number
    and (saved.running_title else "") == letter.setup.title
    and saved.forbidden_everywhere == letter.forbidden
    and saved.paragraphs.map(parts => parts.flat_map(part => items_in(part))) == letter.print()
    and every at, paragraph in letter.paragraphs { saved.format(at) == paragraph.format }
}

// A ban on anything but a letter is moved as the letter is opened.
spec fn has_stray_ban(saved: Saved, braille: Code) -> Bool {
  any parts in saved.paragraphs {
    not bans.are_on_letters(braille, parts.flat_map(part => items_in(part)))
  }
}

pub fn encode(letter: Letter) -> Text {
  claim any saved: Saved { json.spells(result, saved) and holds(saved, letter) }

  formats = letter.paragraphs.map(paragraph => paragraph.format)
  json.encode(Saved {
    cells_per_line: letter.setup.cells,
    lines_per_page: letter.setup.lines,
    forbidden_everywhere: letter.forbidden,
    paragraphs: letter.paragraphs.map(paragraph => parts_of(paragraph.items)),
    formats: if letter.has_formats() { formats } else { none },
    first_page_number: letter.setup.first_number,
    running_title: if letter.setup.title.is_empty() { none } else { letter.setup.title },
  })
}

pub fn decode(take braille: Frozen<Code>, contents: [u8]) -> Letter {
  claim every saved: Saved {
    if json.spells(contents, saved) {
      succeeds
        and (saved.paragraphs.is_empty()
          or has_stray_ban(saved, result.braille.value)
          or holds(saved, result))
    }
  }

  saved = json.decode_saved<Saved>(contents)
  setup = PageSetup {
    cells: saved.cells_per_line,
    lines: saved.lines_per_page,
    first_number: saved.first_page_number,
    title: saved.running_title else "",
  }

  drafts = List.filled_by(saved.paragraphs.size, at => Draft {
    items: saved.paragraphs[at].flat_map(part => items_of(part)),
    format: saved.format(at),
  })

  Letter(braille, setup, saved.forbidden_everywhere, drafts)
}

fn parts_of(items: [Item]) -> List<Part> {
  claim result.flat_map(part => items_in(part)) == items

  var parts = List<Part>(), at: Size = 0
  while at < items.size {
    invariant at <= items.size and parts.flat_map(part => items_in(part)) == items[..at]

    :typed(_, forbidden) = items[at] else {
      parts.push(:boundary)
      at += 1
      continue
    }

    rest = items[at..]
    size = rest.find_where(item => not (item is :typed(_, own) and own == forbidden)) else rest.size
    text = print.text_of(rest[..size])
    parts.push(if forbidden.is_empty() { :text(text) } else { :forbidding(text, forbidden) })
    prove items_in(parts[parts.size - 1]) == rest[..size]
    at += size
  }

  parts
}

fn items_of(part: Part) -> List<Item> {
  claim result == items_in(part)

  match part {
    :text(text) => print.items_of(text)
    :forbidding(text, forbidden) => text.char_list().map(char => :typed(char, forbidden))
    :boundary => [:boundary]
  }
}
