// A letter: its print, the choices made about it, and its braille, which every edit keeps current.
part letter/edits, letter/reports

import unicode
import ./bans
import ./code { Code }
import ./numbering
import ./page_setup { PageSetup }
import ./paging { Page }
import ./print { Item, Span }
import ./styles { Line }
import ./translate { Cell }
import ./typesetting { Draft, Format, Paragraph }

// The gap before an item of a paragraph, or at the paragraph's end.
pub data Position { paragraph: Size = 0, at: Size = 0 }

// `forbidden` names the contractions that are forbidden everywhere. Paragraphs are shared between
// copies of a letter, since the screen copies it for every key and undo keeps earlier ones.
pub type Letter {
  pub readonly braille: Frozen<Code>,
  pub readonly setup: PageSetup,
  pub readonly forbidden: List<Text>,
  pub readonly paragraphs: List<Frozen<Paragraph>>,
  pub readonly pages: List<Page>,
  pub readonly title_cells: Frozen<List<Cell>>,
}
  claim @paragraphs.size > 0

  // No edit makes a line wider than the page.
  claim every paragraph in @paragraphs {
    every line in paragraph.lines { line.width() <= @setup.cells }
  }

  // No edit leaves a paragraph's braille out of date.
  claim every paragraph in @paragraphs {
    paragraph.value == typesetting.typeset(
      paragraph.items, paragraph.format, @braille.value, @forbidden, @setup.cells,
    )
  }

  // No edit leaves a ban on punctuation, which could carry it to another word.
  claim every paragraph in @paragraphs { bans.are_on_letters(@braille.value, paragraph.items) }

  // The running title has the cells that a paragraph with its print would have now.
  claim @title_cells.value == translate.paragraph(@braille.value, @setup.title_items(), @forbidden)

  // Without a title, nothing goes beside the numbers.
  claim if @setup.title.is_empty() { @title_cells.is_empty() }

  // No edit leaves the page breaks out of date.
  claim @pages == paginate(@paragraphs, @setup)

  // No edit leaves a line unaccounted for, or overfills a page.
  claim paging.are_pages(
    @pages,
    @paragraphs.flat_map(each => each.lines).size,
    @setup.lines - @setup.number_lines(),
  )

  // No edit leaves a dot or a missing character out of the pages.
  claim paging.leave_out_only_blanks(@pages, @paragraphs.flat_map(each => each.lines))

  // No edit hides a character that the table lacks.
  claim every paragraph in @paragraphs { paragraph.value.marks_missing(@braille.value) }
  claim @title_cells.any(cell => cell.origin is :missing)
    == any item in @setup.title_items() { print.is_missing(@braille.value, item) }

fn paginate(paragraphs: [Frozen<Paragraph>], setup: PageSetup) -> List<Page> {
  paging.pages(paragraphs, setup.cells, setup.lines - setup.number_lines())
}

// The print and the marks of each paragraph.
pub spec fn Letter.print(self) -> [List<Item>] { @paragraphs.map(each => each.items) }

pub spec fn Letter.formats(self) -> [Format] { @paragraphs.map(each => each.format) }

pub fn Letter.new(
  take braille: Frozen<Code>,
  setup: PageSetup,
  take forbidden: List<Text>,
  take drafts: List<Draft>,
) -> Letter {
  claim identical(result.braille, old braille)
    and result.setup == setup
    and result.forbidden == old forbidden
  spec given = if (old drafts).is_empty() { [Draft { items: [] }] } else { old drafts }
  claim if every draft in given { bans.are_on_letters(result.braille.value, draft.items) } {
    result.print() == given.map(draft => draft.items)
  }

  // Even if some bans have to be moved, nothing else differs.
  claim result.paragraphs.size == given.size
    and every at, draft in given { bans.is_same_print(result.items(at), draft.items) }
  claim result.formats() == given.map(draft => draft.format)

  if drafts.is_empty() { drafts.push(Draft { items: [] }) }

  var paragraphs = List<Frozen<Paragraph>>()
  for draft in take drafts {
    items = bans.moved_to_letters(braille.value, draft.items)
    paragraphs.push(
      Frozen.of(typesetting.typeset(items, draft.format, braille.value, forbidden, setup.cells))
    )
  }

  title_cells = Frozen.of(translate.paragraph(braille.value, setup.title_items(), forbidden))
  Letter { braille, setup, forbidden, pages: paginate(paragraphs, setup), paragraphs, title_cells }
}

// Each line of the text is a paragraph.
pub fn Letter.of_text(take braille: Frozen<Code>, text: Str) -> Letter {
  parts = split_paragraphs(text.trim_prefix("\u{feff}").trim_end())
  Letter(braille, PageSetup {}, [], parts.map(items => Draft { items }))
}

// An accent is joined to its letter, as a table lists it. A terminal pastes a line's end as CR.
fn split_paragraphs(text: Str) -> List<List<Item>> {
  joined = unicode.nfc(text).replace("\r\n", "\n").replace("\r", "\n")
  joined.split('\n').map(line => print.items_of(line))
}

// All of the letter's lines of braille, in order.
pub spec fn Letter.lines(self) -> [Line] { @paragraphs.flat_map(each => each.lines) }

pub fn Letter.items(self, paragraph: Size) -> [Item] { @paragraphs[paragraph].items }

pub fn Letter.format(self, paragraph: Size) -> Format { @paragraphs[paragraph].format }

// Whether any paragraph has a style other than plain, or a mark.
pub fn Letter.has_formats(self) -> Bool { @paragraphs.any(each => each.format != (Format {})) }

// The position one step back, or none at the start of the letter.
pub fn Letter.before(self, position: Position) -> Position? {
  if position.at > 0 { return Position { ..position, at: position.at - 1 } }
  if position.paragraph == 0 { return none }
  Position { paragraph: position.paragraph - 1, at: @items(position.paragraph - 1).size }
}

// The position one step on, or none at the end of the letter.
pub fn Letter.after(self, position: Position) -> Position? {
  if position.at < @items(position.paragraph).size {
    return Position { ..position, at: position.at + 1 }
  }

  if position.paragraph + 1 == @paragraphs.size { return none }
  Position { paragraph: position.paragraph + 1 }
}

pub fn Letter.end(self) -> Position {
  Position { paragraph: @paragraphs.size - 1, at: @items(@paragraphs.size - 1).size }
}
