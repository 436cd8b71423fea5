// A letter: its print, the choices made about it, and its braille, which every edit keeps current.
import unicode
import ./bans
import ./code { Code }
import ./numbering
import ./page_setup { PageSetup }
import ./paging { Page }
import ./print { Item, Span }
import ./styles { Line }
import ./translate { Cell }
import ./typesetting { Draft, Format, Paragraph }

// The gap before an item of a paragraph, or at the paragraph's end.
pub data Position { paragraph: Size = 0, at: Size = 0 }

// `forbidden` names the contractions that are forbidden everywhere. Paragraphs are shared between
// copies of a letter, since the screen copies it for every key and undo keeps earlier ones.
pub type Letter {
  pub readonly braille: Frozen<Code>,
  pub readonly setup: PageSetup,
  pub readonly forbidden: List<Text>,
  pub readonly paragraphs: List<Frozen<Paragraph>>,
  pub readonly pages: List<Page>,
  pub readonly title_cells: Frozen<List<Cell>>,
}
  claim @paragraphs.size > 0

  // No edit makes a line wider than the page.
  claim every paragraph in @paragraphs {
    every line in paragraph.lines { line.width() <= @setup.cells }
  }

  // No edit leaves a paragraph's braille out of date.
  claim every paragraph in @paragraphs {
    paragraph.value == typesetting.typeset(
      paragraph.items, paragraph.format, @braille.value, @forbidden, @setup.cells,
    )
  }

  // No edit leaves a ban on punctuation, which could carry it to another word.
  claim every paragraph in @paragraphs { bans.are_on_letters(@braille.value, paragraph.items) }

  // The running title has the cells that a paragraph with its print would have now.
  claim @title_cells.value == translate.paragraph(@braille.value, @setup.title_items(), @forbidden)

  // Without a title, nothing goes beside the numbers.
  claim if @setup.title.is_empty() { @title_cells.is_empty() }

  // No edit leaves the page breaks out of date.
  claim @pages == paginate(@paragraphs, @setup)

  // No edit leaves a line unaccounted for, or overfills a page.
  claim paging.are_pages(
    @pages,
    @paragraphs.flat_map(each => each.lines).size,
    @setup.lines - @setup.number_lines(),
  )

  // No edit hides a character that the table lacks.
  claim every paragraph in @paragraphs { paragraph.value.marks_missing(@braille.value) }
  claim @title_cells.any(cell => cell.origin is :missing)
    == any item in @setup.title_items() { print.is_missing(@braille.value, item) }

fn paginate(paragraphs: [Frozen<Paragraph>], setup: PageSetup) -> List<Page> {
  paging.pages(paragraphs, setup.cells, setup.lines - setup.number_lines())
}

// The print and the marks of each paragraph.
pub spec fn Letter.print(self) -> [List<Item>] { @paragraphs.map(each => each.items) }

pub spec fn Letter.formats(self) -> [Format] { @paragraphs.map(each => each.format) }

fn Letter.drafts(self) -> List<Draft> {
  @paragraphs.map(each => Draft { items: each.items, format: each.format })
}

spec fn Letter.has_settings_of(self, other: Letter) -> Bool {
  identical(@braille, other.braille) and @setup == other.setup and @forbidden == other.forbidden
}

pub fn Letter.new(
  take braille: Frozen<Code>,
  setup: PageSetup,
  take forbidden: List<Text>,
  take drafts: List<Draft>,
) -> Letter {
  claim identical(result.braille, old braille)
    and result.setup == setup
    and result.forbidden == old forbidden
  spec given = if (old drafts).is_empty() { [Draft { items: [] }] } else { old drafts }
  claim if every draft in given { bans.are_on_letters(result.braille.value, draft.items) } {
    result.print() == given.map(draft => draft.items)
  }

  claim result.formats() == given.map(draft => draft.format)

  if drafts.is_empty() { drafts.push(Draft { items: [] }) }

  var paragraphs = List<Frozen<Paragraph>>()
  for draft in take drafts {
    items = bans.moved_to_letters(braille.value, draft.items)
    paragraphs.push(
      Frozen.of(typesetting.typeset(items, draft.format, braille.value, forbidden, setup.cells))
    )
  }

  title_cells = Frozen.of(translate.paragraph(braille.value, setup.title_items(), forbidden))
  Letter { braille, setup, forbidden, pages: paginate(paragraphs, setup), paragraphs, title_cells }
}

// Each line of the text is a paragraph.
pub fn Letter.of_text(take braille: Frozen<Code>, text: Str) -> Letter {
  parts = split_paragraphs(text.trim_prefix("\u{feff}").trim_end())
  Letter(braille, PageSetup {}, [], parts.map(items => Draft { items }))
}

// An accent is joined to its letter, as a table lists it. A terminal pastes a line's end as CR.
fn split_paragraphs(text: Str) -> List<List<Item>> {
  joined = unicode.nfc(text).replace("\r\n", "\n").replace("\r", "\n")
  joined.split('\n').map(line => print.items_of(line))
}

// All of the letter's lines of braille, in order.
pub spec fn Letter.lines(self) -> [Line] { @paragraphs.flat_map(each => each.lines) }

// The cells of a page's lines of text.
pub spec fn Letter.cells_on(self, page: Page) -> Int {
  if not (page.from <= page.to <= @lines().size) { return 0 }
  @lines()[page.from..page.to].sum(line => line.width())
}

pub fn Letter.items(self, paragraph: Size) -> [Item] { @paragraphs[paragraph].items }

pub fn Letter.format(self, paragraph: Size) -> Format { @paragraphs[paragraph].format }

// Whether any paragraph has a style other than plain, or a mark.
pub fn Letter.has_formats(self) -> Bool { @paragraphs.any(each => each.format != (Format {})) }

fn Letter.typeset(self, take items: List<Item>, format: Format) -> Frozen<Paragraph> {
  claim result.items == old items and result.format == format
  claim result.value.marks_missing(@braille.value)
  claim every line in result.lines { line.width() <= @setup.cells }

  Frozen.of(typesetting.typeset(items, format, @braille.value, @forbidden, @setup.cells))
}

fn Letter.set_paragraph(edit self, paragraph: Size, take items: List<Item>, format: Format) {
  proved require bans.are_on_letters(@braille.value, items)

  @paragraphs[paragraph] = @typeset(items, format)
  @pages = paginate(@paragraphs, @setup)
}

// The first part carries on from the position, and the rest of that paragraph follows the last.
spec fn with_parts(all: [List<Item>], position: Position, parts: [List<Item>]) -> [List<Item>] {
  items = all.get(position.paragraph) else return []
  if position.at > items.size or parts.is_empty() { return [] }

  started = parts.with_item_at(0, items[..position.at] + parts[0])
  last = parts.size - 1
  all[..position.paragraph]
    + started.with_item_at(last, started[last] + items[position.at..])
    + all[position.paragraph + 1..]
}

// The format of the paragraphs that are split off at this position.
fn Letter.format_after(self, position: Position) -> Format {
  style = @format(position.paragraph).style
  ends_heading = style is :heading and position.at == @items(position.paragraph).size
  Format { style: if ends_heading { :plain } else { style } }
}

// Returns the position after the text.
pub fn Letter.insert(edit self, position: Position, text: Str) -> Position {
  claim @has_settings_of(old self)
  claim @print() == with_parts((old self).print(), position, split_paragraphs(text))

  // The added paragraphs are unmarked, and have the style of the one that they come from, unless
  // they're added at a heading's very end.
  spec before = (old self).formats()
  spec style = before[position.paragraph].style
  spec is_at_end = position.at == (old self).items(position.paragraph).size
  spec added = Format {
    style: if style is :heading and is_at_end { :plain } else { style },
    is_marked: false,
  }

  claim @paragraphs.size >= before.size and every at, paragraph in @paragraphs {
    paragraph.format
      == if at <= position.paragraph {
        before[at]
      } else if at <= position.paragraph + @paragraphs.size - before.size {
        added
      } else {
        before[at - (@paragraphs.size - before.size)]
      }
  }

  items = @items(position.paragraph)
  var parts = split_paragraphs(text)
  first = items[..position.at] + parts.remove(0)
  parts.insert(0, first)
  last = parts.size - 1
  end = Position { paragraph: position.paragraph + last, at: parts[last].size }
  parts[last].extend(items[position.at..])

  (format, later) = (@format(position.paragraph), @format_after(position))
  typed =
    List.filled_by(parts.size, at => @typeset(parts[at], if at == 0 { format } else { later }))
  @paragraphs = @paragraphs[..position.paragraph] + typed + @paragraphs[position.paragraph + 1..]
  @pages = paginate(@paragraphs, @setup)
  end
}

pub fn Letter.insert_boundary(edit self, position: Position) {
  spec before = (old self).items(position.paragraph)
  claim @has_settings_of(old self) and @formats() == (old self).formats()
  claim @print() == (old self).print()
    .with_item_at(position.paragraph, before[..position.at] + [:boundary] + before[position.at..])

  var items = copy @items(position.paragraph)
  items.insert(position.at, :boundary)
  @set_paragraph(position.paragraph, items, @format(position.paragraph))
}

// Removes the item after the position, or at a paragraph's end joins the next one to it. If two
// words have only just been joined, `seam` is the index in that paragraph where they meet, and no
// ban passes across it.
pub fn Letter.remove(edit self, position: Position, seam: Size? = none) {
  spec before = (old self).print()
  spec at = position.paragraph
  claim @has_settings_of(old self)
  claim @print()
    == if position.at < before[at].size {
      before.with_item_at(at, bans.after_deleting(@braille.value, before[at], position.at, seam))
    } else {
      before.without(at + 1).with_item_at(at, before[at] + before[at + 1])
    }

  // A join keeps the first paragraph's format. If that paragraph is empty, the result has the
  // second's style, and is marked if either was.
  spec formats = (old self).formats()
  claim @formats()
    == if position.at < before[at].size {
      formats
    } else if before[at].is_empty() {
      formats.without(at + 1).with_item_at(at, Format {
        style: formats[at + 1].style,
        is_marked: formats[at].is_marked or formats[at + 1].is_marked,
      })
    } else {
      formats.without(at + 1)
    }

  var items = copy @items(position.paragraph), format = @format(position.paragraph)
  if position.at < items.size {
    items = bans.after_deleting(@braille.value, items, position.at, seam)
    return @set_paragraph(position.paragraph, items, format)
  }

  if items.is_empty() {
    second = @format(position.paragraph + 1)
    format = Format { ..second, is_marked: format.is_marked or second.is_marked }
  }

  items.extend(@items(position.paragraph + 1))
  @paragraphs[position.paragraph] = @typeset(items, format)
  _ = @paragraphs.remove(position.paragraph + 1)
  @pages = paginate(@paragraphs, @setup)
}

pub fn Letter.set_format(edit self, paragraph: Size, format: Format) {
  claim @has_settings_of(old self) and @print() == (old self).print()
  claim @formats() == (old self).formats().with_item_at(paragraph, format)

  @set_paragraph(paragraph, @items(paragraph), format)
}

pub fn Letter.make_plain_body(edit self) {
  claim @has_settings_of(old self) and @print() == (old self).print()
  claim @formats() == (old self).formats()
    .map(each => if each.style is :plain { Format { ..each, style: :body } } else { each })

  var drafts = @drafts()
  for edit draft in drafts {
    if draft.format.style is :plain { draft.format.style = :body }
  }

  self = Letter(@braille, @setup, @forbidden, drafts)
}

// The position one step back, or none at the start of the letter.
pub fn Letter.before(self, position: Position) -> Position? {
  if position.at > 0 { return Position { ..position, at: position.at - 1 } }
  if position.paragraph == 0 { return none }
  Position { paragraph: position.paragraph - 1, at: @items(position.paragraph - 1).size }
}

// The position one step on, or none at the end of the letter.
pub fn Letter.after(self, position: Position) -> Position? {
  if position.at < @items(position.paragraph).size {
    return Position { ..position, at: position.at + 1 }
  }

  if position.paragraph + 1 == @paragraphs.size { return none }
  Position { paragraph: position.paragraph + 1 }
}

pub fn Letter.end(self) -> Position {
  Position { paragraph: @paragraphs.size - 1, at: @items(@paragraphs.size - 1).size }
}

pub fn Letter.set_up_pages(edit self, setup: PageSetup) {
  claim identical(@braille, old @braille) and @formats() == (old self).formats()
  claim @setup == setup and @forbidden == old @forbidden and @print() == (old self).print()

  // A title never moves a line of the text, or changes a page's number.
  claim if setup == (PageSetup { ..old @setup, title: setup.title }) {
    @lines() == (old self).lines()
      and @pages == old @pages
      and every at in 0..@pages.size { @setup.page_number(at) == (old @setup).page_number(at) }
  }

  self = Letter(@braille, setup, @forbidden, @drafts())
}

pub fn Letter.forbid_everywhere(edit self, name: Str, is_forbidden: Bool) {
  claim identical(@braille, old @braille) and @formats() == (old self).formats()
  claim @setup == old @setup and @print() == (old self).print()
  claim every other: Text {
    bans.is_banned(@forbidden, other)
      == if code.are_alike(name, other) {
        is_forbidden
      } else {
        bans.is_banned(old @forbidden, other)
      }
  }

  var forbidden = @forbidden.filter(each => code.name_key(each) != code.name_key(name))
  if is_forbidden { forbidden.push(name) }
  self = Letter(@braille, @setup, forbidden, @drafts())
}

pub fn Letter.forbid_in_word(
  edit self,
  paragraph: Size,
  word: Span,
  name: Str,
  is_forbidden: Bool,
) {
  spec before = (old self).items(paragraph)
  claim @has_settings_of(old self) and @formats() == (old self).formats()
  claim @print() == (old self).print().with_item_at(paragraph, @items(paragraph))
  claim @items(paragraph).size == before.size and every at, item in @items(paragraph) {
    if word.from <= at < word.to and bans.can_hold_ban(@braille.value, before[at]) {
      bans.has_ban_set(before[at], item, name, is_forbidden)
    } else {
      item == before[at]
    }
  }

  var items = copy @items(paragraph)
  if is_forbidden {
    bans.forbid(@braille.value, edit items[word.from..word.to], name)
  } else {
    bans.allow(edit items[word.from..word.to], name)
  }

  @set_paragraph(paragraph, items, @format(paragraph))
}

spec fn are_widths_of(widths: [i128], lines: [Line]) -> Bool {
  widths.size == lines.size and every at, line in lines { widths[at] == line.width() }
}

// The cells of every line that's on a page, with the blank ones before and between words. A page's
// number fills its line, so on very wide pages there can be more than an Int holds.
pub fn Letter.cell_count(self) -> i128 {
  claim result
    == @pages.sum(page => @cells_on(page)) + @pages.size * @setup.number_lines() * @setup.cells

  var widths = List<i128>()
  for done, paragraph in @paragraphs {
    spec earlier = @paragraphs[..done].flat_map(each => each.lines)

    invariant are_widths_of(widths, earlier)

    for line in paragraph.lines { widths.push(line.width()) }
  }

  @pages.sum(page => widths[page.from..page.to].sum())
    + i128(@pages.size) * @setup.number_lines() * @setup.cells
}

// How many lines of braille come before a paragraph.
pub fn Letter.lines_before(self, paragraph: Size) -> Int {
  claim result == @paragraphs[..paragraph].flat_map(each => each.lines).size

  @paragraphs[..paragraph].sum(each => each.lines.size)
}

pub fn Letter.page_count(self) -> Int { @pages.size }

pub spec fn Letter.has_unwritable_number(self) -> Bool {
  @setup.first_number is some(first) and any number in first..first + @pages.size {
    not numbering.is_writable(@braille.value, number, @setup.cells, @title_cells.size)
  }
}

// What's wrong with the first of the pages' numbers that can't be written beside the title.
pub fn Letter.number_problem(self) -> numbering.Problem? {
  claim (result is not none) == @has_unwritable_number()

  first = try @setup.first_number
  for number in first..first + @pages.size {
    _ = numbering.cells(@braille.value, number, @setup.cells, @title_cells.size) catch problem {
      return problem
    }
  }

  none
}

// Whether the pages' running title has a character that the table lacks.
pub fn Letter.has_missing_in_title(self) -> Bool {
  claim result == any item in @setup.title_items() { print.is_missing(@braille.value, item) }

  @title_cells.any(cell => cell.origin is :missing)
}

// Whether the letter's text or its pages' title has this character, and the table doesn't.
pub spec fn Letter.lacks(self, char: Char) -> Bool {
  @braille.character(char) is none
    and (@setup.title_items().any(item => item.char() == char) or any paragraph in @paragraphs {
      any item in paragraph.items { item.char() == char }
    })
}

// Each character that the table lacks, with how often it's used, in order of first use. The running
// title counts once, after the text.
pub fn Letter.missing(self) -> Map<Char, Int> {
  claim every char: Char { result.has(char) == @lacks(char) }

  var counts = Map<Char, Int>()
  for done, paragraph in @paragraphs {
    invariant every char, _ in counts { @lacks(char) }

    for seen, at in paragraph.missing {
      invariant every char, _ in counts { @lacks(char) }
      invariant every earlier in @paragraphs[..done] {
        every each in earlier.missing {
          earlier.items.get(each) is some(:typed(char, _)) and counts.has(char)
        }
      }

      invariant every each in paragraph.missing[..seen] {
        paragraph.items.get(each) is some(:typed(char, _)) and counts.has(char)
      }

      counts.increment(paragraph.items[at].char() else panic("only a character can be missing"))
    }
  }

  title = @setup.title_items()
  for done, item in title {
    invariant every char, _ in counts { @lacks(char) }
    invariant every paragraph in @paragraphs {
      every at in paragraph.missing {
        paragraph.items.get(at) is some(:typed(char, _)) and counts.has(char)
      }
    }

    invariant every earlier in title[..done] {
      if earlier is :typed(char, _) and @braille.character(char) is none { counts.has(char) }
    }

    if item.char() is some(char) and @braille.character(char) is none { counts.increment(char) }
  }

  counts
}
