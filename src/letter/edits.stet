// The changes that can be made to a letter. Each leaves its braille and its pages current.
part of letter

fn Letter.drafts(self) -> List<Draft> {
  @paragraphs.map(each => Draft { items: each.items, format: each.format })
}

spec fn Letter.has_settings_of(self, other: Letter) -> Bool {
  identical(@braille, other.braille) and @setup == other.setup and @forbidden == other.forbidden
}

fn Letter.typeset(self, take items: List<Item>, format: Format) -> Frozen<Paragraph> {
  claim result.items == old items and result.format == format
  claim result.value.marks_missing(@braille.value)
  claim every line in result.lines { line.width() <= @setup.cells }

  Frozen.of(typesetting.typeset(items, format, @braille.value, @forbidden, @setup.cells))
}

fn Letter.set_paragraph(edit self, paragraph: Size, take items: List<Item>, format: Format) {
  proved require bans.are_on_letters(@braille.value, items)

  @paragraphs[paragraph] = @typeset(items, format)
  @pages = paginate(@paragraphs, @setup)
}

// The first part carries on from the position, and the rest of that paragraph follows the last.
spec fn with_parts(all: [List<Item>], position: Position, parts: [List<Item>]) -> [List<Item>] {
  items = all.get(position.paragraph) else return []
  if position.at > items.size or parts.is_empty() { return [] }

  started = parts.with_item_at(0, items[..position.at] + parts[0])
  last = parts.size - 1
  all[..position.paragraph]
    + started.with_item_at(last, started[last] + items[position.at..])
    + all[position.paragraph + 1..]
}

// The format of the paragraphs that are split off at this position.
fn Letter.format_after(self, position: Position) -> Format {
  style = @format(position.paragraph).style
  ends_heading = style is :heading and position.at == @items(position.paragraph).size
  Format { style: if ends_heading { :plain } else { style } }
}

// Returns the position after the text.
pub fn Letter.insert(edit self, position: Position, text: Str) -> Position {
  claim @has_settings_of(old self)
  claim @print() == with_parts((old self).print(), position, split_paragraphs(text))

  // The added paragraphs are unmarked, and have the style of the one that they come from, unless
  // they're added at a heading's very end.
  spec before = (old self).formats()
  spec style = before[position.paragraph].style
  spec is_at_end = position.at == (old self).items(position.paragraph).size
  spec added = Format {
    style: if style is :heading and is_at_end { :plain } else { style },
    is_marked: false,
  }

  claim @paragraphs.size >= before.size and every at, paragraph in @paragraphs {
    paragraph.format
      == if at <= position.paragraph {
        before[at]
      } else if at <= position.paragraph + @paragraphs.size - before.size {
        added
      } else {
        before[at - (@paragraphs.size - before.size)]
      }
  }

  items = @items(position.paragraph)
  var parts = split_paragraphs(text)
  first = items[..position.at] + parts.remove(0)
  parts.insert(0, first)
  last = parts.size - 1
  end = Position { paragraph: position.paragraph + last, at: parts[last].size }
  parts[last].extend(items[position.at..])

  (format, later) = (@format(position.paragraph), @format_after(position))
  typed =
    List.filled_by(parts.size, at => @typeset(parts[at], if at == 0 { format } else { later }))
  @paragraphs = @paragraphs[..position.paragraph] + typed + @paragraphs[position.paragraph + 1..]
  @pages = paginate(@paragraphs, @setup)
  end
}

pub fn Letter.insert_boundary(edit self, position: Position) {
  spec before = (old self).items(position.paragraph)
  claim @has_settings_of(old self) and @formats() == (old self).formats()
  claim @print() == (old self).print()
    .with_item_at(position.paragraph, before[..position.at] + [:boundary] + before[position.at..])

  var items = copy @items(position.paragraph)
  items.insert(position.at, :boundary)
  @set_paragraph(position.paragraph, items, @format(position.paragraph))
}

// Removes the item after the position, or at a paragraph's end joins the next one to it. If two
// words have only just been joined, `seam` is the index in that paragraph where they meet, and no
// ban passes across it.
pub fn Letter.remove(edit self, position: Position, seam: Size? = none) {
  spec before = (old self).print()
  spec at = position.paragraph
  claim @has_settings_of(old self)
  claim @print()
    == if position.at < before[at].size {
      before.with_item_at(at, bans.after_deleting(@braille.value, before[at], position.at, seam))
    } else {
      before.without(at + 1).with_item_at(at, before[at] + before[at + 1])
    }

  // A join keeps the first paragraph's format. If that paragraph is empty, the result has the
  // second's style, and is marked if either was.
  spec formats = (old self).formats()
  claim @formats()
    == if position.at < before[at].size {
      formats
    } else if before[at].is_empty() {
      formats.without(at + 1).with_item_at(at, Format {
        style: formats[at + 1].style,
        is_marked: formats[at].is_marked or formats[at + 1].is_marked,
      })
    } else {
      formats.without(at + 1)
    }

  var items = copy @items(position.paragraph), format = @format(position.paragraph)
  if position.at < items.size {
    items = bans.after_deleting(@braille.value, items, position.at, seam)
    return @set_paragraph(position.paragraph, items, format)
  }

  if items.is_empty() {
    second = @format(position.paragraph + 1)
    format = Format { ..second, is_marked: format.is_marked or second.is_marked }
  }

  items.extend(@items(position.paragraph + 1))
  @paragraphs[position.paragraph] = @typeset(items, format)
  _ = @paragraphs.remove(position.paragraph + 1)
  @pages = paginate(@paragraphs, @setup)
}

pub fn Letter.set_format(edit self, paragraph: Size, format: Format) {
  claim @has_settings_of(old self) and @print() == (old self).print()
  claim @formats() == (old self).formats().with_item_at(paragraph, format)

  @set_paragraph(paragraph, @items(paragraph), format)
}

pub fn Letter.make_plain_body(edit self) {
  claim @has_settings_of(old self) and @print() == (old self).print()
  claim @formats() == (old self).formats()
    .map(each => if each.style is :plain { Format { ..each, style: :body } } else { each })

  var drafts = @drafts()
  for edit draft in drafts {
    if draft.format.style is :plain { draft.format.style = :body }
  }

  self = Letter(@braille, @setup, @forbidden, drafts)
}

pub fn Letter.set_up_pages(edit self, setup: PageSetup) {
  claim identical(@braille, old @braille) and @formats() == (old self).formats()
  claim @setup == setup and @forbidden == old @forbidden and @print() == (old self).print()

  // A title never moves a line of the text, or changes a page's number.
  claim if setup == (PageSetup { ..old @setup, title: setup.title }) {
    @lines() == (old self).lines()
      and @pages == old @pages
      and every at in 0..@pages.size { @setup.page_number(at) == (old @setup).page_number(at) }
  }

  self = Letter(@braille, setup, @forbidden, @drafts())
}

pub fn Letter.forbid_everywhere(edit self, name: Str, is_forbidden: Bool) {
  claim identical(@braille, old @braille) and @formats() == (old self).formats()
  claim @setup == old @setup and @print() == (old self).print()
  claim every other: Text {
    bans.is_banned(@forbidden, other)
      == if code.are_alike(name, other) {
        is_forbidden
      } else {
        bans.is_banned(old @forbidden, other)
      }
  }

  var forbidden = @forbidden.filter(each => code.name_key(each) != code.name_key(name))
  if is_forbidden { forbidden.push(name) }
  self = Letter(@braille, @setup, forbidden, @drafts())
}

pub fn Letter.forbid_in_word(
  edit self,
  paragraph: Size,
  word: Span,
  name: Str,
  is_forbidden: Bool,
) {
  spec before = (old self).items(paragraph)
  claim @has_settings_of(old self) and @formats() == (old self).formats()
  claim @print() == (old self).print().with_item_at(paragraph, @items(paragraph))
  claim @items(paragraph).size == before.size and every at, item in @items(paragraph) {
    if word.from <= at < word.to and bans.can_hold_ban(@braille.value, before[at]) {
      bans.has_ban_set(before[at], item, name, is_forbidden)
    } else {
      item == before[at]
    }
  }

  var items = copy @items(paragraph)
  if is_forbidden {
    bans.forbid(@braille.value, edit items[word.from..word.to], name)
  } else {
    bans.allow(edit items[word.from..word.to], name)
  }

  @set_paragraph(paragraph, items, @format(paragraph))
}
