// Breaks a letter's lines into pages.
import ./letter { Paragraph }
import ./wrap { Width }

// A page has the lines `from..to`, which are counted through the whole letter.
pub data Page { from: Size, to: Size }

pub fn Page.size(self) -> Int { @to - @from }

// What a line has to do with page breaks. Only a paragraph's first line is marked or opens a
// heading. Every line of a heading or a blank paragraph leads on to the next.
data Slot { is_marked: Bool, opens_heading: Bool, leads_on: Bool }

fn slots_of(paragraphs: [Frozen<Paragraph>], width: Width) -> List<Slot> {
  var slots = List<Slot>()
  for paragraph in paragraphs {
    is_heading = paragraph.format.style.at_width(width) is :heading and not paragraph.is_blank
    for at in 0..paragraph.lines.size {
      slots.push(Slot {
        is_marked: at == 0 and paragraph.format.is_marked,
        opens_heading: at == 0 and is_heading,
        leads_on: is_heading or paragraph.is_blank,
      })
    }
  }

  slots
}

// For each line, the end of the lines that it leads on to. A mark stops them.
fn group_ends(slots: [Slot]) -> List<Size> {
  var ends = List<Size>.filled(slots.size, 0)
  for at in reverse 0..slots.size {
    is_joined = slots[at].leads_on and at + 1 < slots.size and not slots[at + 1].is_marked
    ends[at] = if is_joined { ends[at + 1] } else { at + 1 }
  }

  ends
}

// The end of the page that starts with the line `from`.
fn page_end(slots: [Slot], ends: [Size], from: Size, room: Size) -> Size {
  limit = min(from + room, slots.size)
  for at in from + 1..limit {
    needs_fresh_page = slots[at].opens_heading and from + room < ends[at] <= at + room
    if slots[at].is_marked or needs_fresh_page { return at }
  }

  limit
}

// A page has `room` for that many lines of text.
pub fn pages(paragraphs: [Frozen<Paragraph>], width: Width, room: Size) -> List<Page> {
  require room >= 1

  slots = slots_of(paragraphs, width)
  ends = group_ends(slots)
  var done = List<Page>(), from: Size = 0
  while from < slots.size {
    to = page_end(slots, ends, from, room)
    done.push(Page { from, to })
    from = to
  }

  done
}
