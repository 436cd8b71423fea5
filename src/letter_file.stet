// The JSON file that holds a letter's print, marks, styles, page size and running title. Its
// braille isn't saved, so a corrected table takes effect when the letter is next opened.
import json { Json }
import ./bans
import ./code { Code }
import ./letter { Letter }
import ./numbering { FirstNumber }
import ./page_setup { Height, PageSetup, Title }
import ./print { Item }
import ./typesetting { Draft, Format }
import ./wrap { Width }

// `forbidding` is text in which the listed contractions are forbidden.
type Part = text(Text) | forbidding(Text, List<Text>) | boundary

// There's a format for each paragraph, or none at all if they're all plain and unmarked.
data Saved {
  cells_per_line: Width,
  lines_per_page: Height,
  forbidden_everywhere: List<Text>,
  paragraphs: List<List<Part>>,
  formats: List<Format>? = none,
  first_page_number: FirstNumber? = none,
  running_title: Title? = none,
}
  where first_page_number is none or lines_per_page >= 2, "a numbered page needs 2 lines",
    formats is not some(each) or each.size == paragraphs.size, "each paragraph needs a format"

Saved is Json { is_saved = true }

// A letter reads back with its print, its marks, its styles, its page size and its running title.
pub proof fn reads_back(letter: Letter) {
  claim if encode(letter) returns file and decode(letter.braille, file) returns again {
    again.print() == letter.print()
      and again.formats() == letter.formats()
      and again.setup == letter.setup
      and again.forbidden == letter.forbidden
  }

  claim if encode(letter) returns file { not (decode(letter.braille, file) fails _) }
}

spec fn items_in(part: Part) -> List<Item> {
  match part {
    :text(text) => text.chars.remaining().map(char => :typed(char, []))
    :forbidding(text, forbidden) => text.chars.remaining().map(char => :typed(char, forbidden))
    :boundary => [:boundary]
  }
}

fn Saved.format(self, paragraph: Size) -> Format {
  if @formats is some(formats) { formats[paragraph] } else { Format {} }
}

spec fn Saved.print(self) -> [List<Item>] {
  @paragraphs.map(parts => parts.flat_map(part => items_in(part)))
}

spec fn holds_settings(saved: Saved, letter: Letter) -> Bool {
  saved.cells_per_line == letter.setup.cells
    and saved.lines_per_page == letter.setup.lines
    and saved.first_page_number == letter.setup.first_number
    and (saved.running_title else "") == letter.setup.title
    and saved.forbidden_everywhere == letter.forbidden
}

// Whether the two differ in nothing but the bans in their words.
spec fn holds_but_for_bans(saved: Saved, letter: Letter) -> Bool {
  holds_settings(saved, letter)
    and saved.paragraphs.size == letter.paragraphs.size
    and every at, paragraph in letter.paragraphs {
      bans.is_same_print(paragraph.items, saved.print()[at])
        and saved.format(at) == paragraph.format
    }
}

spec fn holds(saved: Saved, letter: Letter) -> Bool {
  holds_but_for_bans(saved, letter) and saved.print() == letter.print()
}

// A ban on anything but a letter is moved as the letter is opened.
spec fn has_stray_ban(saved: Saved, braille: Code) -> Bool {
  any parts in saved.paragraphs {
    not bans.are_on_letters(braille, parts.flat_map(part => items_in(part)))
  }
}

pub fn encode(letter: Letter) -> Text {
  claim any saved: Saved { json.spells(result, saved) and holds(saved, letter) }

  formats = letter.paragraphs.map(paragraph => paragraph.format)
  json.encode(Saved {
    cells_per_line: letter.setup.cells,
    lines_per_page: letter.setup.lines,
    forbidden_everywhere: letter.forbidden,
    paragraphs: letter.paragraphs.map(paragraph => parts_of(paragraph.items)),
    formats: if letter.has_formats() { formats } else { none },
    first_page_number: letter.setup.first_number,
    running_title: if letter.setup.title.is_empty() { none } else { letter.setup.title },
  })
}

pub fn decode(take braille: Frozen<Code>, contents: [u8]) -> Letter {
  claim every saved: Saved {
    if json.spells(contents, saved) { succeeds and holds_settings(saved, result) }
  }

  // Only its bans may differ from the file's, and only if one of those isn't on a letter.
  claim every saved: Saved {
    if json.spells(contents, saved) and not saved.paragraphs.is_empty() {
      succeeds
        and holds_but_for_bans(saved, result)
        and (has_stray_ban(saved, result.braille.value) or holds(saved, result))
    }
  }

  saved = json.decode_saved<Saved>(contents)
  setup = PageSetup {
    cells: saved.cells_per_line,
    lines: saved.lines_per_page,
    first_number: saved.first_page_number,
    title: saved.running_title else "",
  }

  drafts = List.filled_by(saved.paragraphs.size, at => Draft {
    items: saved.paragraphs[at].flat_map(part => items_of(part)),
    format: saved.format(at),
  })

  spec read = saved
  prove drafts.map(draft => draft.items) == read.print()
  letter = Letter(braille, setup, saved.forbidden_everywhere, drafts)
  prove if not read.paragraphs.is_empty() {
    every at, paragraph in letter.paragraphs { read.format(at) == paragraph.format }
  }

  prove if not read.paragraphs.is_empty() and not has_stray_ban(read, letter.braille.value) {
    read.print() == letter.print()
  }

  letter
}

fn parts_of(items: [Item]) -> List<Part> {
  claim result.flat_map(part => items_in(part)) == items

  var parts = List<Part>(), at: Size = 0
  while at < items.size {
    invariant at <= items.size and parts.flat_map(part => items_in(part)) == items[..at]

    :typed(_, forbidden) = items[at] else {
      parts.push(:boundary)
      at += 1
      continue
    }

    rest = items[at..]
    size = rest.find_where(item => not (item is :typed(_, own) and own == forbidden)) else rest.size
    text = print.text_of(rest[..size])
    parts.push(if forbidden.is_empty() { :text(text) } else { :forbidding(text, forbidden) })
    prove items_in(parts[parts.size - 1]) == rest[..size]
    at += size
  }

  parts
}

fn items_of(part: Part) -> List<Item> {
  claim result == items_in(part)

  match part {
    :text(text) => print.items_of(text)
    :forbidding(text, forbidden) => text.char_list().map(char => :typed(char, forbidden))
    :boundary => [:boundary]
  }
}
