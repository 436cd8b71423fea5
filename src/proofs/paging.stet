// Lemmas for the claims about page breaks.
part of paging

proof fn line_is_on_a_page(all: [Page], count: Int, room: Int, line: Int) {
  require are_pages(all, count, room) and 0 <= line < count
  claim any page in all { page.from <= line < page.next }

  if all.last() is some(last) and line < last.from {
    line_is_on_a_page(all[..all.size - 1], last.from, room, line)
  }
}

proof fn heading_leads_to_text(
  slots: [Slot],
  paragraphs: [Frozen<Paragraph>],
  heading: Int,
  text: Int,
  width: Int,
  reached: Int,
) {
  require are_slots(slots, paragraphs, paragraphs.size, width)
    and is_text_of(paragraphs, heading, text, width)
  require heading <= reached <= text
  claim first_line(paragraphs, heading) <= first_line(paragraphs, reached)
  claim every at in first_line(paragraphs, heading)..first_line(paragraphs, reached) {
    is_joined(slots, at)
  }

  decreases reached - heading

  if heading < reached {
    heading_leads_to_text(slots, paragraphs, heading, text, width, reached - 1)
    prove first_line(paragraphs, reached)
      == first_line(paragraphs, reached - 1) + paragraphs[reached - 1].lines.size
  }
}

proof fn group_is_on_one_page(
  all: [Page],
  slots: [Slot],
  ends: [Size],
  room: Int,
  first: Int,
  last: Int,
) {
  require are_pages(all, slots.size, room) and are_group_ends(ends, slots)
  require every page in all { is_filled(slots, ends, page.from, page.to, room) }
  require are_kept(all, first, 1)
  require 0 <= first
    and is_group(slots, first, last + 1)
    and slots[first].opens_heading
    and last - first < room
  claim are_on_one_page(all, first, last)

  // The heading was only left on its page because its group fits there. No later line of the group
  // is marked, and any heading among them has a group that ends in the same place.
  prove every page in all {
    if page.from <= first < page.next { last < page.to }
  }
}
