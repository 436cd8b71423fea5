import ./page_setup { PageSetup }
import ./samples { letter_of }

fn narrow(text: Str) -> Letter {
  var letter = letter_of(text)
  letter.set_up_pages(PageSetup { cells: 5 })
  letter
}

test "every letter of a contraction links to its first cell" {
  letter = narrow("a Day")
  position = Position { at: each(2..5) }
  expect spot_for(letter, position) == Spot { cell: 2 }
  expect span_for(letter, position) == Span { from: 2, to: 5 }
  expect cells_for(letter, position).size == 3
}

test "a dropped space and the paragraph's end link to the end of a line" {
  letter = narrow("aaaa  aa")
  expect spot_for(letter, Position { at: each(4, 5) }) == Spot { cell: 4 }
  expect spot_for(letter, Position { at: 6 }) == Spot { line: 1 }
  expect spot_for(letter, Position { at: 8 }) == Spot { line: 1, cell: 2 }
  expect position_for(letter, Spot { cell: 4 }) == Position { at: 4 }
}

test "lines are numbered through the whole letter" {
  letter = narrow("aaaa aaaa\n\naa")
  expect line_start(letter, 3) == Spot { paragraph: 2 }
    and line_number(letter, Spot { paragraph: 2 }) == 3
  expect line_start(letter, each(-1, 4)) is none
}

test "every cell links to print that links back to it" (keys: List<u8>) {
  letter = narrow(keys.map(key => ["a", "B", "7", " ", "\n", "day", "é", "☃"][key % 8]).join(""))
  for number in 0..letter.lines_before(letter.paragraphs.size) {
    start = line_start(letter, number) else panic("the line was counted")
    for at, cell in line_at(letter, start).cells {
      position = position_for(letter, Spot { ..start, cell: at })
      expect cells_for(letter, position).has(cell)

      back = spot_for(letter, position)
      expect line_at(letter, back).cells[back.cell].from == cell.from
    }
  }
}
