// Lays out made-up letters by hand, from the rules' words, and compares the saved pages.
import ./emboss
import ./letter { Letter }
import ./link
import ./page_setup { PageSetup }
import ./print
import ./samples { any_letter, saved_pages }
import ./styles { Style }

// Goes word by word. Each character of the print is one cell, and is its own BRF byte.
fn model_lines(text: Str, chosen: Style, width: Int) -> List<Text> {
  style: Style = if width < 10 { :plain } else { chosen }
  var rest = Text(if style is :plain { text } else { text.trim() }), lines = List<Text>()
  if rest.is_empty() { return [""] }

  while not rest.is_empty() {
    indent = match style {
      :body if lines.is_empty() => 2
      :list_item if not lines.is_empty() => 2
      else => 0
    }

    room = width - if style is :heading { 6 } else { indent }
    var size = min(room, rest.size)
    while 0 < size < rest.size and rest[size] != ' ' { size -= 1 }

    var line = Text(rest[..size])
    if size == 0 and rest[0] != ' ' {
      (line, rest) = (rest[..room - 1] + "\"", Text(rest[room - 1..]))
    } else if size == rest.size {
      rest = ""
    } else {
      (line, rest) = (Text(line.trim_end()), Text(rest[size..].trim_start()))
    }

    if not line.is_empty() {
      lines.push(
        " ".repeat(if style is :heading { (width - line.size) / 2 } else { indent }) + line
      )
    }
  }

  if lines.is_empty() { [""] } else { lines }
}

data Block { lines: List<Text>, is_blank: Bool, is_heading: Bool, is_marked: Bool }

fn blocks_of(letter: Letter) -> List<Block> {
  letter.paragraphs.map(paragraph => {
    (text, format) = (print.text_of(paragraph.items).upper_ascii(), paragraph.format)
    Block {
      lines: model_lines(text, format.style, letter.setup.cells),
      is_blank: text.is_blank(),
      is_heading: format.style is :heading and letter.setup.cells >= 10 and not text.is_blank(),
      is_marked: format.is_marked,
    }
  })
}

// How many lines stay with the heading that these blocks start with.
fn kept_lines(blocks: [Block]) -> Int {
  var count = blocks[0].lines.size
  for block in blocks[1..] {
    if block.is_marked { break }
    if not (block.is_blank or block.is_heading) { return count + 1 }
    count += block.lines.size
  }

  count
}

fn model_pages(blocks: [Block], room: Int) -> List<List<Text>> {
  var pages = List<List<Text>>(), page = List<Text>()
  for at, block in blocks {
    is_moved = block.is_heading and room - page.size < kept_lines(blocks[at..]) <= room
    if (block.is_marked or is_moved) and not page.is_empty() { pages.push(replace(edit page, [])) }

    is_spare = not block.is_marked
      and (blocks[at..].first_where(each => each.is_marked or not each.is_blank)?.is_marked
        else true)
    for line in block.lines {
      if page.size == room and is_spare { break }
      if page.size == room { pages.push(replace(edit page, [])) }
      page.push(line)
    }
  }

  pages + [page]
}

// Returns none if the pages are refused.
fn model_file(letter: Letter) -> Text? {
  PageSetup { cells, lines, first_number, title } = letter.setup
  var file = ""
  for at, page in model_pages(
    blocks_of(letter),
    if first_number is none { lines } else { lines - 1 },
  ) {
    if first_number is some(first) {
      number = "#" + "{first + at}".bytes.map(digit => "JABCDEFGHI"[digit - '0']).utf8_lossy()
      start = if title.is_empty() { "" } else { title.upper_ascii() + " " }
      if start.size + number.size > cells { return none }
      file.add(start + number.pad_start(cells - start.size) + "\r\n")
    }

    file.add(page.join("\r\n") + "\r\n\x0c")
  }

  file
}

test "the saved pages and their counts are the model's" (seed: u64) {
  for more in 0..10 { check(any_letter(seed +% u64(more))) }
}

fn check(letter: Letter) {
  expected = model_file(letter) else {
    expect emboss.brf(letter) fails _
    expect letter.number_problem() is not none
    return
  }

  expect emboss.brf(letter).utf8_lossy() == expected and letter.number_problem() is none
  expect letter.page_count() == expected.count("\x0c")
  expect letter.cell_count() == expected.bytes.count(byte => byte >= ' ')
}

test "a sheet is only blank if it's the first, or she marked it, or text follows it" (seed: u64) {
  for more in 0..10 {
    var letter = any_letter(seed +% u64(more))
    letter.set_up_pages(PageSetup { cells: letter.setup.cells, lines: min(letter.setup.lines, 3) })

    sheets = saved_pages(letter)

    // Each mark begins a section, and only a section's first sheet may be both blank and its last.
    var starts = List<Int>()
    for paragraph, each in letter.paragraphs {
      if paragraph == 0 or each.format.is_marked {
        starts.push(link.page_line(letter, link.Spot { paragraph }).page)
      }
    }

    for at, sheet in sheets {
      is_last = at + 1 == sheets.size or starts.has(at + 1)
      expect not (sheet.all(line => line.is_blank()) and is_last) or starts.has(at)
    }
  }
}
