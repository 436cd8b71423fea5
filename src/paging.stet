// Breaks a letter's lines into pages.
part proofs/paging

import ./styles { Line }
import ./typesetting { Paragraph }
import ./wrap { Width }

// A page has the lines `from..to`, which are counted through the whole letter. The lines `to..next`
// are blank ones that don't fit it, and are left out.
pub data Page { from: Size, to: Size, next: Size }

pub fn Page.size(self) -> Int { @to - @from }

// Whether the pages account for each of `count` lines once and in order, and none is empty or
// overfull. Only a full one leaves any out.
pub spec fn are_pages(all: [Page], count: Int, room: Int) -> Bool {
  (if all.last() is some(last) { last.next } else { 0 }) == count and every at, page in all {
    page.from == (if at == 0 { 0 } else { all[at - 1].next })
      and page.from < page.to <= page.from + room
      and page.to <= page.next <= count
      and (page.to == page.next or page.to == page.from + room)
  }
}

// The number of a paragraph's first line.
spec fn first_line(paragraphs: [Frozen<Paragraph>], paragraph: Int) -> Int {
  paragraphs.first_items(paragraph).flat_map(each => each.lines).size
}

spec fn is_heading(paragraph: Paragraph, width: Int) -> Bool {
  styles.acts_as(paragraph.format.style, width) is :heading and not paragraph.is_blank
}

// What a line has to do with page breaks. Only a paragraph's first line is marked or opens a
// heading. Every line of a heading or a blank paragraph leads on to the next. A gap is a line of
// an unmarked blank paragraph.
data Slot { is_marked: Bool, opens_heading: Bool, leads_on: Bool, is_gap: Bool }
  where not (is_gap and (is_marked or opens_heading))

spec fn are_gaps_blank(slots: [Slot], lines: [Line]) -> Bool {
  slots.size == lines.size and every at, slot in slots {
    if slot.is_gap { typesetting.is_blank_line(lines[at]) }
  }
}

// Whether the slots from `from` on are those of a paragraph's first `count` lines.
spec fn are_slots_of(
  slots: [Slot],
  from: Int,
  count: Int,
  paragraph: Paragraph,
  width: Int,
) -> Bool {
  0 <= from <= from + count <= slots.size and every at in from..from + count {
    slots[at].is_marked == (at == from and paragraph.format.is_marked)
      and slots[at].opens_heading == (at == from and is_heading(paragraph, width))
      and slots[at].leads_on == (is_heading(paragraph, width) or paragraph.is_blank)
      and slots[at].is_gap == (paragraph.is_blank and not paragraph.format.is_marked)
  }
}

spec fn are_slots(slots: [Slot], paragraphs: [Frozen<Paragraph>], count: Int, width: Int) -> Bool {
  count <= paragraphs.size and every at in 0..count {
    are_slots_of(
      slots,
      first_line(paragraphs, at),
      paragraphs[at].lines.size,
      paragraphs[at].value,
      width,
    )
  }
}

fn slots_of(paragraphs: [Frozen<Paragraph>], width: Width) -> List<Slot> {
  claim result.size == paragraphs.flat_map(each => each.lines).size
  claim are_slots(result, paragraphs, paragraphs.size, width)
  claim are_gaps_blank(result, paragraphs.flat_map(each => each.lines))

  var slots = List<Slot>()
  for done, paragraph in paragraphs {
    invariant slots.size == first_line(paragraphs, done)
      and are_slots(slots, paragraphs, done, width)
    invariant are_gaps_blank(slots, paragraphs[..done].flat_map(each => each.lines))

    acts_as_heading = paragraph.format.style.at_width(width) is :heading and not paragraph.is_blank
    for at in 0..paragraph.lines.size {
      slots.push(Slot {
        is_marked: at == 0 and paragraph.format.is_marked,
        opens_heading: at == 0 and acts_as_heading,
        leads_on: acts_as_heading or paragraph.is_blank,
        is_gap: paragraph.is_blank and not paragraph.format.is_marked,
      })
    }
  }

  slots
}

spec fn is_joined(slots: [Slot], at: Int) -> Bool {
  0 <= at < slots.size - 1 and slots[at].leads_on and not slots[at + 1].is_marked
}

// Whether the lines `from..to` are one line and all that it leads on to. A mark stops them.
spec fn is_group(slots: [Slot], from: Int, to: Int) -> Bool {
  from < to <= slots.size
    and not is_joined(slots, to - 1)
    and every at in from..to - 1 { is_joined(slots, at) }
}

spec fn are_group_ends(ends: [Size], slots: [Slot]) -> Bool {
  ends.size == slots.size and every at, end in ends { is_group(slots, at, end) }
}

// The end of the group that starts with each line.
fn group_ends(slots: [Slot]) -> List<Size> {
  claim are_group_ends(result, slots)

  var ends = List<Size>.filled(slots.size, 0)
  for at in reverse 0..slots.size {
    goes_on = slots[at].leads_on and at + 1 < slots.size and not slots[at + 1].is_marked
    ends[at] = if goes_on { ends[at + 1] } else { at + 1 }
  }

  ends
}

// Whether the line `at` has to leave the page that starts with the line `from`.
spec fn must_turn(slots: [Slot], ends: [Size], from: Int, at: Int, room: Int) -> Bool {
  slot = slots.get(at) else return true
  end = ends.get(at) else return true
  (rest, needed) = (room - (at - from), end - at)
  rest == 0 or slot.is_marked or (slot.opens_heading and needed > rest and needed <= room)
}

// Whether a page ends just where it first has to.
spec fn is_filled(slots: [Slot], ends: [Size], from: Int, to: Int, room: Int) -> Bool {
  must_turn(slots, ends, from, to, room)
    and every at in from + 1..to { not must_turn(slots, ends, from, at, room) }
}

// The end of the page that starts with the line `from`.
fn page_end(slots: [Slot], ends: [Size], from: Size, room: Size) -> Size {
  require from < slots.size and ends.size == slots.size and room >= 1
  claim from < result <= min(from + room, slots.size) and is_filled(slots, ends, from, result, room)

  limit = min(from + room, slots.size)
  for at in from + 1..limit {
    needs_fresh_page = slots[at].opens_heading and from + room < ends[at] <= at + room
    if slots[at].is_marked or needs_fresh_page { return at }
  }

  limit
}

// Whether the lines `from..to` are gaps that end at a mark, or at the letter's end.
spec fn are_spare(slots: [Slot], from: Int, to: Int) -> Bool {
  0 <= from <= to <= slots.size
    and (to == slots.size or slots[to].is_marked)
    and every at in from..to { slots[at].is_gap }
}

// Whether only spare lines lie between `to` and `next`, and the line `next` isn't one.
spec fn skips_spare_lines(slots: [Slot], to: Int, next: Int) -> Bool {
  (to == next or are_spare(slots, to, next))
    and every end in next + 1..slots.size + 1 { not are_spare(slots, next, end) }
}

// For each place where a page could end, the line that the next would start with.
fn page_starts(slots: [Slot]) -> List<Size> {
  claim result.size == slots.size + 1
    and every to, next in result { skips_spare_lines(slots, to, next) }

  var starts = List<Size>.filled(slots.size + 1, slots.size)
  for at in reverse 0..slots.size {
    next = starts[at + 1]
    is_spare = slots[at].is_gap and (next == slots.size or slots[next].is_marked)
    starts[at] = if is_spare { next } else { at }
  }

  starts
}

// Whether only blank paragraphs and headings, and no mark, lie between a heading and its text.
spec fn is_text_of(paragraphs: [Frozen<Paragraph>], heading: Int, text: Int, width: Int) -> Bool {
  0 <= heading < text < paragraphs.size
    and is_heading(paragraphs[heading].value, width)
    and not (paragraphs[text].is_blank or is_heading(paragraphs[text].value, width))
    and every at in heading..text {
      (paragraphs[at].is_blank or is_heading(paragraphs[at].value, width))
        and not paragraphs[at + 1].format.is_marked
    }
}

spec fn are_on_one_page(all: [Page], first: Int, last: Int) -> Bool {
  any page in all { page.from <= first and last < page.to }
}

// Whether none of the `count` lines from `first` on is left out.
spec fn are_kept(all: [Page], first: Int, count: Int) -> Bool {
  every page in all { max(page.to, first) >= min(page.next, first + count) }
}

// Whether every line that's left out has no dot and no missing character.
pub spec fn leave_out_only_blanks(all: [Page], lines: [Line]) -> Bool {
  every page in all {
    every at in page.to..page.next {
      lines.get(at) is some(line) and typesetting.is_blank_line(line)
    }
  }
}

// A page has `room` for that many lines of text.
pub fn pages(paragraphs: [Frozen<Paragraph>], width: Width, room: Size) -> List<Page> {
  require room >= 1
  claim are_pages(result, paragraphs.flat_map(each => each.lines).size, room)
  claim every page in result {
    is_filled(
      slots_of(paragraphs, width),
      group_ends(slots_of(paragraphs, width)),
      page.from,
      page.to,
      room,
    )
  }

  // Just the spare lines that would start a page are left out.
  claim every page in result {
    skips_spare_lines(slots_of(paragraphs, width), page.to, page.next)
  }

  // No line of text is left out, nor any of a marked paragraph.
  claim every at, paragraph in paragraphs {
    if paragraph.format.is_marked or not paragraph.is_blank {
      are_kept(result, first_line(paragraphs, at), paragraph.lines.size)
    }
  }

  // Whatever a paragraph is taken for, the reader misses nothing in a line that's left out.
  claim leave_out_only_blanks(result, paragraphs.flat_map(each => each.lines))

  // A marked paragraph is first on its page.
  claim every at, paragraph in paragraphs {
    if paragraph.format.is_marked {
      any page in result { page.from == first_line(paragraphs, at) }
    }
  }

  // A heading is never parted from the start of its text when one page could hold both.
  claim every heading: Size, text: Size {
    if is_text_of(paragraphs, heading, text, width)
        and first_line(paragraphs, text) - first_line(paragraphs, heading) < room {
      are_on_one_page(result, first_line(paragraphs, heading), first_line(paragraphs, text))
    }
  }

  slots = slots_of(paragraphs, width)
  ends = group_ends(slots)
  starts = page_starts(slots)
  var done = List<Page>(), from: Size = 0
  while from < slots.size {
    // The pages so far account for every line before `from`.
    invariant are_pages(done, from, room) and from <= slots.size
    invariant every page in done { is_filled(slots, ends, page.from, page.to, room) }

    to = page_end(slots, ends, from, room)
    done.push(Page { from, to, next: starts[to] })
    from = starts[to]
  }

  prove every at, paragraph in paragraphs {
    if paragraph.format.is_marked or not paragraph.is_blank {
      are_kept(done, first_line(paragraphs, at), paragraph.lines.size)
    }
  }

  prove every at, paragraph in paragraphs {
    if paragraph.format.is_marked {
      any page in done { page.from == first_line(paragraphs, at) }
    }
  } by {
    prove slots[first_line(paragraphs, at)].is_marked
    line_is_on_a_page(done, slots.size, room, first_line(paragraphs, at))
  }

  prove every heading: Size, text: Size {
    if is_text_of(paragraphs, heading, text, width)
        and first_line(paragraphs, text) - first_line(paragraphs, heading) < room {
      are_on_one_page(done, first_line(paragraphs, heading), first_line(paragraphs, text))
    }
  } by {
    heading_leads_to_text(slots, paragraphs, heading, text, width, text)
    group_is_on_one_page(
      done,
      slots,
      ends,
      room,
      first_line(paragraphs, heading),
      first_line(paragraphs, text),
    )
  }

  done
}
