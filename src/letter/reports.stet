// A letter's counts of cells, lines and pages, and what would stop its pages from being saved.
part of letter

// The cells of a page's lines of text.
pub spec fn Letter.cells_on(self, page: Page) -> Int {
  if not (page.from <= page.to <= @lines().size) { return 0 }
  @lines()[page.from..page.to].sum(line => line.width())
}

spec fn are_widths_of(widths: [i128], lines: [Line]) -> Bool {
  widths.size == lines.size and every at, line in lines { widths[at] == line.width() }
}

// The cells of every line that's on a page, with the blank ones before and between words. A page's
// number fills its line, so on very wide pages there can be more than an Int holds.
pub fn Letter.cell_count(self) -> i128 {
  claim result
    == @pages.sum(page => @cells_on(page)) + @pages.size * @setup.number_lines() * @setup.cells

  var widths = List<i128>()
  for done, paragraph in @paragraphs {
    spec earlier = @paragraphs[..done].flat_map(each => each.lines)

    invariant are_widths_of(widths, earlier)

    for line in paragraph.lines { widths.push(line.width()) }
  }

  @pages.sum(page => widths[page.from..page.to].sum())
    + i128(@pages.size) * @setup.number_lines() * @setup.cells
}

// How many lines of braille come before a paragraph.
pub fn Letter.lines_before(self, paragraph: Size) -> Int {
  claim result == @paragraphs[..paragraph].flat_map(each => each.lines).size

  @paragraphs[..paragraph].sum(each => each.lines.size)
}

pub fn Letter.page_count(self) -> Int { @pages.size }

pub spec fn Letter.has_unwritable_number(self) -> Bool {
  @setup.first_number is some(first) and any number in first..first + @pages.size {
    not numbering.is_writable(@braille.value, number, @setup.cells, @title_cells.size)
  }
}

// What's wrong with the first of the pages' numbers that can't be written beside the title.
pub fn Letter.number_problem(self) -> numbering.Problem? {
  claim (result is not none) == @has_unwritable_number()

  first = try @setup.first_number
  for number in first..first + @pages.size {
    _ = numbering.cells(@braille.value, number, @setup.cells, @title_cells.size) catch problem {
      return problem
    }
  }

  none
}

// Whether the pages' running title has a character that the table lacks.
pub fn Letter.has_missing_in_title(self) -> Bool {
  claim result == any item in @setup.title_items() { print.is_missing(@braille.value, item) }

  @title_cells.any(cell => cell.origin is :missing)
}

// Whether the letter's text or its pages' title has this character, and the table doesn't.
pub spec fn Letter.lacks(self, char: Char) -> Bool {
  @braille.character(char) is none
    and (@setup.title_items().any(item => item.char() == char) or any paragraph in @paragraphs {
      any item in paragraph.items { item.char() == char }
    })
}

// Each character that the table lacks, with how often it's used, in order of first use. The running
// title counts once, after the text.
pub fn Letter.missing(self) -> Map<Char, Int> {
  claim every char: Char { result.has(char) == @lacks(char) }

  var counts = Map<Char, Int>()
  for done, paragraph in @paragraphs {
    invariant every char, _ in counts { @lacks(char) }

    for at in paragraph.missing {
      invariant every char, _ in counts { @lacks(char) }
      invariant every earlier in @paragraphs[..done] {
        every each in earlier.missing {
          earlier.items.get(each) is some(:typed(char, _)) and counts.has(char)
        }
      }

      counts.increment(paragraph.items[at].char() else panic("only a character can be missing"))
    }
  }

  title = @setup.title_items()
  for done, item in title {
    invariant every char, _ in counts { @lacks(char) }
    invariant every paragraph in @paragraphs {
      every at in paragraph.missing {
        paragraph.items.get(at) is some(:typed(char, _)) and counts.has(char)
      }
    }

    invariant every earlier in title[..done] {
      if earlier is :typed(char, _) and @braille.character(char) is none { counts.has(char) }
    }

    if item.char() is some(char) and @braille.character(char) is none { counts.increment(char) }
  }

  counts
}
