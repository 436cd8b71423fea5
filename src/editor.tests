import ./samples { any_letter, letter_of, lines_of, print_of, styled }
import ./typesetting { Draft }

fn editor_after(text: Str, moves: [Move]) -> Editor {
  var editor = Editor(letter_of(text))
  for move in moves { editor.move(move, 10) }
  editor
}

test "typing and deleting happen at the caret" {
  var editor = editor_after("misap", [:left, :left])
  editor.mark_boundary()
  editor.insert("h")
  expect print_of(editor.letter) == "mis|hap" and lines_of(editor.letter) == ["mishap"]

  editor.insert("\n")
  editor.delete_backward()
  editor.delete_forward()
  expect print_of(editor.letter) == "mis|hp" and editor.revision == 5
}

test "there's nothing to delete beyond the ends" {
  var editor = editor_after("", [])
  editor.delete_backward()
  editor.delete_forward()
  expect editor.revision == 0
}

test "up and down keep their column past a short row" {
  // The first paragraph's rows are "abcdef " and "gh ijklm".
  expect editor_after("abcdef gh ijklm\n\nabc", [:up, :up]).caret == Position { at: 10 }
  expect editor_after("abcdef gh ijklm\n\nabc", [:up, :up, :up]).caret == Position { at: 3 }
}

test "in the braille, the caret stops at each cell and the print follows" {
  var editor = editor_after("The day\nis", [:first])
  editor.switch_side()
  var stops = List<(Int, Int)>()
  for _ in 0..6 {
    editor.move(:right, 10)
    stops.push((editor.spot().cell, editor.caret.at))
  }

  expect stops == [(1, 0), (2, 3), (3, 4), (4, 4), (5, 7), (0, 0)]
  editor.move(:left, 10)
  expect editor.spot() == Spot { cell: 5 }

  editor.insert("!")
  expect print_of(editor.letter) == "The day!\nis" and not editor.is_in_braille()
}

test "in the braille, the caret skips an indent, and keeps its column on the page" {
  var editor = Editor(styled(["aaaaaaaaa", "h: aaaaaa", "b:aaaaaaaa"]))
  editor.switch_side()
  editor.move(:home, 10)
  editor.move(:left, 10)
  expect editor.caret == Position { paragraph: 1, at: 7 }

  editor.move(:home, 10)
  expect editor.caret == Position { paragraph: 1, at: 1 }

  editor.move(:down, 10)
  expect editor.caret == Position { paragraph: 2, at: 5 }

  editor.move(:home, 10)
  editor.move(:up, 10)
  expect editor.caret == Position { paragraph: 1, at: 1 }

  editor.move(:up, 10)
  expect editor.caret == Position { at: 2 }
}

test "page up and down go by pages of braille" {
  var editor = editor_after("a\na\na\na\na\na", [:first])
  editor.set_up_pages(PageSetup { lines: 3 })
  editor.move(:page_down, 10)
  expect editor.caret == Position { paragraph: 3 }

  editor.move(:page_down, 10)
  expect editor.caret == editor.letter.end()
}

test "Page Up and Page Down go to the adjacent page's same line, or its nearest" {
  var editor = Editor(styled(["one", "two", "six", "h:Club news", "", "ten", "n:aa", "n:a", "a"]))
  if each(false, true) {
    editor.set_up_pages(PageSetup { cells: 20, lines: 6, first_number: 1 })
  }

  for move in [Move.first, :down, :page_down] { editor.move(move, 10) }
  expect editor.caret == Position { paragraph: 4 }

  editor.move(:page_down, 10)
  expect editor.caret == Position { paragraph: 6 }

  for move in [Move.last, :page_up] { editor.move(move, 10) }
  expect editor.caret == Position { paragraph: 6, at: 1 }

  editor.move(:page_up, 10)
  expect editor.caret == Position { paragraph: 3 }
}

test "Page Up stays on a line that ends inside a word, when the caret's column is past its end" {
  word = "a".repeat(20)
  var editor = Editor(styled(["h:{word}", "n:{word}"]))
  editor.move(:page_up, 10)
  expect editor.spot().line == 0 and editor.caret == Position { at: 12 }
}

test "anywhere in either pane, Page Up and Page Down reach the adjacent page's nearest line" (
  seed: u64,
  steps_back: u8,
  is_in_braille: Bool,
  is_up: Bool,
) {
  var editor = Editor(any_letter(seed))
  if is_in_braille { editor.switch_side() }
  for _ in 0..steps_back { editor.move(:left, 10) }
  letter = editor.letter
  from = link.page_line(letter, editor.spot())
  editor.move(if is_up { :page_up } else { :page_down }, 10)

  page = from.page + if is_up { -1 } else { 1 }
  if letter.pages.get(page) is some(lines) {
    line = min(from.line, letter.setup.number_lines() + lines.size() - 1)
    expect link.page_line(letter, editor.spot()) == PageLine { page, line }
  } else {
    expect editor.caret == if is_up { Position {} } else { letter.end() }
  }
}

test "the caret goes through left-out paragraphs in the print, and past them in the braille" {
  var editor = Editor(styled(["aa", "", "", "n:ii", ""], PageSetup { cells: 20, lines: 1 }))
  for _ in 0..2 { editor.move(:up, 10) }
  expect editor.caret == Position { paragraph: 2 } and editor.spot() == Spot { cell: 2 }

  editor.switch_side()
  editor.move(each(:down, :right, :page_down), 10)
  expect editor.caret.paragraph == 3

  editor.move(:down, 10)
  expect editor.caret.paragraph == 3

  editor.move(:home, 10)
  editor.move(each(:up, :left, :page_up), 10)
  expect editor.caret.paragraph == 0
}

test "in the braille, Up and Down go through each line of the pages in turn" (
  seed: u64,
  is_up: Bool,
) {
  var editor = Editor(any_letter(seed))
  editor.switch_side()
  editor.move(if is_up { :last } else { :first }, 10)

  var numbers =
    editor.letter.pages.flat_map(page => List.filled_by(page.size(), at => page.from + at))
  if is_up { numbers.reverse() }
  for number in numbers {
    expect link.line_number(editor.letter, editor.spot()) == number
    editor.move(if is_up { :up } else { :down }, 10)
  }

  expect link.line_number(editor.letter, editor.spot()) == numbers.last()
}

test "the missing characters are visited in turn" {
  var editor = editor_after("a☃\n€", [])
  expect editor.find_missing() and editor.caret == Position { at: 1 }
  expect editor.find_missing() and editor.caret == Position { paragraph: 1 }

  var complete = editor_after("a", [])
  expect not complete.find_missing()
}

test "undo takes back a word or a mark at a time, and redo puts it back" {
  var editor = editor_after("", [])
  for char in "an the".chars { editor.insert("{char}") }
  editor.set_forbidden("the", :word, true)
  editor.undo()
  expect lines_of(editor.letter) == ["an !"]

  editor.undo()
  expect print_of(editor.letter) == "an " and editor.caret == Position { at: 3 }

  editor.redo()
  editor.redo()
  editor.redo()
  expect lines_of(editor.letter) == ["an ?e"]

  editor.undo()
  editor.insert("n")
  editor.redo()
  expect lines_of(editor.letter) == ["an !n"]
}

test "undo goes back only 200 steps" {
  var editor = editor_after("", [])
  for char in "a ".repeat(105).chars { editor.insert("{char}") }
  for _ in 0..210 { editor.undo() }
  expect print_of(editor.letter) == "a a a a a "
}

test "a change of format is one undo step, and a choice that changes nothing is none" {
  var editor = editor_after("a\ni", [])
  for _ in 0..2 { editor.set_format(Format { style: :heading }) }
  for _ in 0..2 { editor.make_plain_body() }
  expect editor.revision == 2 and lines_of(editor.letter).map(line => line.size) == [3, 20]

  editor.undo()
  expect lines_of(editor.letter).map(line => line.size) == [1, 20]

  editor.undo()
  expect lines_of(editor.letter) == ["a", "i"]
}

type Key = u8 where it < 8

type Extra = u8 where it < 16

const typed: List<Text> = ["t", "he", "A", "1", " ", "\n", "the end", "☃"]

type Step =
  | type_in(Key)
  | move(Move)
  | switch
  | boundary
  | backward
  | forward
  | forbid(Scope, Bool)
  | page(Extra, Key)
  | number(Key)
  | title(Key)
  | format(Format)
  | all_body
  | undo
  | redo

fn Editor.take_step(edit self, step: Step) {
  match step {
    :type_in(key) => @insert(typed[key])
    :move(move) => @move(move, 7)
    :switch => @switch_side()
    :boundary => @mark_boundary()
    :backward => @delete_backward()
    :forward => @delete_forward()
    :forbid(scope, is_forbidden) => @set_forbidden("the", scope, is_forbidden)
    :page(cells, lines) => @set_up_pages(PageSetup { cells: cells + 2, lines: lines + 1 })
    :number(first) =>
      @set_up_pages(PageSetup { cells: @letter.setup.cells, lines: 3, first_number: first + 1 })
    :title(key) => @set_up_pages(PageSetup { ..@letter.setup, title: typed[key].trim() })
    :format(format) => @set_format(format)
    :all_body => @make_plain_body()
    :undo => @undo()
    :redo => @redo()
  }
}

// The print as one list, with | for a boundary.
fn flat_print(editor: Editor) -> List<Char> { print_of(editor.letter).char_list() }

fn flat_caret(editor: Editor) -> Int {
  editor.letter.paragraphs[..editor.caret.paragraph].sum(each => each.items.size + 1)
    + editor.caret.at
}

test "each step changes the print as it would a plain list, and is seen as a change to save" (
  steps: List<Step>,
) {
  var editor = editor_after("The other\n\n12 theatres", [])
  var seen: List<Letter> = [editor.letter]
  for step in steps {
    (letter, revision, at) = (editor.letter, editor.revision, flat_caret(editor))
    var model = flat_print(editor), caret = at
    match step {
      :type_in(key) => {
        model = model[..at] + typed[key].char_list() + model[at..]
        caret += typed[key].char_count()
      }
      :boundary => {
        model.insert(at, '|')
        caret += 1
      }
      :backward if at > 0 => {
        caret -= 1
        _ = model.remove(caret)
      }
      :forward if at < model.size => _ = model.remove(at)
      else => {}
    }

    editor.take_step(step)
    if step is :undo | :redo {
      expect seen.any(earlier => is_same(earlier, editor.letter))
    } else {
      expect flat_print(editor) == model
      expect step is :move(_) or flat_caret(editor) == caret
    }

    expect is_same(letter, editor.letter) or editor.revision > revision
    seen.push(editor.letter)
  }
}

fn is_same(first: Letter, second: Letter) -> Bool {
  first.paragraphs == second.paragraphs
    and first.setup == second.setup
    and first.forbidden == second.forbidden
}

test "after any steps the braille is current and the carets are in it, and all can be undone" (
  steps: List<Step>,
) {
  var editor = editor_after("The other\n\n12 theatres", [])
  original = editor.letter.paragraphs
  for step in steps.first_items(undo_steps) {
    editor.take_step(step)
    letter = editor.letter
    drafts = letter.paragraphs.map(each => Draft { items: each.items, format: each.format })
    fresh = Letter(letter.braille, letter.setup, letter.forbidden, drafts)
    expect letter.paragraphs == fresh.paragraphs and letter.pages == fresh.pages
    expect letter.title_cells == fresh.title_cells
    expect editor.caret.at <= letter.items(editor.caret.paragraph).size
    expect editor.spot().cell <= link.line_at(letter, editor.spot()).cells.size
  }

  for _ in steps { editor.undo() }
  expect editor.letter.paragraphs == original
}
