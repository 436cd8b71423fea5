// A letter with a caret in it. This module knows nothing about keys or drawing.
import ./bans { Scope }
import ./choices
import ./letter { Letter, Position }
import ./link { PageLine, Spot }
import ./page_setup { PageSetup }
import ./print
import ./print_rows
import ./typesetting { Format }

pub type Move = left | right | up | down | home | end | page_up | page_down | first | last

const undo_steps = 200

type Version { letter: Letter, caret: Position, joining_at: Position? }

pub type Editor {
  pub readonly letter: Letter,
  pub readonly caret: Position = Position {},
  // This goes up at each change to the letter.
  pub readonly revision: Int = 0,
  // This is set while the caret moves through the braille, where several cells may share a
  // position.
  braille_caret: Spot? = none,
  // The column to return to, as the caret goes up or down past shorter rows.
  goal_column: Int? = none,
  past: Deque<Frozen<Version>> = Deque(),
  undone: List<Frozen<Version>> = [],
  // Where the last change left the caret, if it was a typed letter. More letters there join its
  // undo step.
  typing_at: Position? = none,
  // Where the last change left the caret, if it was one of a run of deletions that joined two
  // words. Deleting the rest of either from there mustn't leave its bans to the other.
  joining_at: Position? = none,
}

pub fn Editor.new(take letter: Letter) -> Editor { Editor { letter, caret: letter.end() } }

pub fn Editor.is_in_braille(self) -> Bool { @braille_caret is not none }

// Where the caret is in the braille, which is always on a page.
pub fn Editor.spot(self) -> Spot { @braille_caret else @linked_spot() }

fn Editor.linked_spot(self) -> Spot { link.on_page(@letter, link.spot_for(@letter, @caret)) }

pub fn Editor.switch_side(edit self) {
  @braille_caret = if @is_in_braille() { none } else { @spot() }
  @goal_column = none
}

fn Editor.go_to(edit self, position: Position) {
  @caret = position
  @goal_column = none
  if @is_in_braille() { @braille_caret = @linked_spot() }
}

fn Editor.go_to_spot(edit self, spot: Spot) {
  @caret = link.position_for(@letter, spot)
  if @is_in_braille() { @braille_caret = spot }
}

// `columns` is the width at which the print is wrapped. Page up and down go by pages of braille.
pub fn Editor.move(edit self, move: Move, columns: Int) {
  if move is not :up | :down { @goal_column = none }
  match move {
    :first => @go_to(Position {})
    :last => @go_to(@letter.end())
    :page_up => if not @move_pages(-1) { @go_to(Position {}) }
    :page_down => if not @move_pages(1) { @go_to(@letter.end()) }
    _ if @is_in_braille() => @move_in_braille(move)
    _ => @move_in_print(move, columns)
  }
}

fn Editor.move_in_print(edit self, move: Move, columns: Int) {
  window = print_rows.around(@letter, @caret, columns, 1)
  row = window.rows[window.current]
  match move {
    :left => @go_to(@letter.before(@caret) else return)
    :right => @go_to(@letter.after(@caret) else return)
    :home => @go_to(row.position_at(@letter, 0))
    :end => @go_to(row.position_at(@letter, columns))
    else => {
      target = window.rows.get(window.current + if move is :up { -1 } else { 1 }) else return
      column = @goal_column else row.column_of(@letter, @caret)
      @go_to(target.position_at(@letter, column))
      @goal_column = column
    }
  }
}

fn Editor.move_in_braille(edit self, move: Move) {
  spot = @spot()
  size = link.line_at(@letter, spot).cells.size
  match move {
    :left if spot.cell > 0 => @go_to_spot(Spot { ..spot, cell: spot.cell - 1 })
    :left => if @move_line(is_up: true) { @move_in_braille(:end) }
    :right if spot.cell < size => @go_to_spot(Spot { ..spot, cell: spot.cell + 1 })
    :right => if @move_line(is_up: false) { @move_in_braille(:home) }
    :home => @go_to_spot(Spot { ..spot, cell: 0 })
    :end => @go_to_spot(Spot { ..spot, cell: size })
    else => {
      @goal_column = @goal_column else link.column_of(@letter, spot)
      _ = @move_line(is_up: move is :up)
    }
  }
}

// Goes up or down a line of braille. Returns false if there's no such line.
fn Editor.move_line(edit self, is_up: Bool) -> Bool {
  spot = @spot()
  start = link.adjacent_line(@letter, spot, is_up) else return false
  @go_to_spot(link.nearest_to(@letter, start, @goal_column else link.column_of(@letter, spot)))
  true
}

// Goes to the same line of a later or earlier page, or to its last if it's shorter. Returns false
// if there's no such page.
fn Editor.move_pages(edit self, count: Int) -> Bool {
  spot = @spot()
  place = link.page_line(@letter, spot)
  start =
    link.nearest_line(@letter, PageLine { ..place, page: place.page + count }) else return false
  target = link.nearest_to(@letter, start, link.column_of(@letter, spot))
  @go_to_spot(target)

  // In the print, the end of a divided word's line is the start of the next one.
  if @spot().line > target.line { @go_to_spot(Spot { ..target, cell: target.cell - 1 }) }
  true
}

// Goes to the next character that the table lacks, starting again from the top if need be.
pub fn Editor.find_missing(edit self) -> Bool {
  var all = List<Position>()
  for paragraph, each in @letter.paragraphs {
    for at in each.missing { all.push(Position { paragraph, at }) }
  }

  here = (@caret.paragraph, @caret.at)
  @go_to(
    all.first_where(each => (each.paragraph, each.at) > here) else all.first() else return false
  )
  true
}

fn Editor.version(self) -> Frozen<Version> {
  Frozen.of(Version { letter: @letter, caret: @caret, joining_at: @joining_at })
}

// Every new change to the letter goes through here. `change` returns where the caret is to be.
fn Editor.apply(edit self, is_typing: Bool = false, change: fn(edit Letter) -> Position) {
  if not (is_typing and @typing_at == @caret) { @past.push_back(@version()) }
  if @past.size > undo_steps { _ = @past.pop_front() }
  @undone.clear()

  caret = change(edit @letter)
  @revision += 1
  @typing_at = if is_typing { caret } else { none }
  @joining_at = none
  @go_to(caret)
}

fn Editor.restore(edit self, version: Version) {
  @letter = version.letter
  @revision += 1
  @typing_at = none
  @joining_at = version.joining_at
  @go_to(version.caret)
}

pub fn Editor.undo(edit self) {
  version = @past.pop_back() else return
  @undone.push(@version())
  @restore(version.value)
}

pub fn Editor.redo(edit self) {
  version = @undone.pop() else return
  @past.push_back(@version())
  @restore(version.value)
}

pub fn Editor.insert(edit self, text: Str) {
  caret = @caret
  @braille_caret = none
  is_typing = text.char_list() is [char] and not char.is_space()
  @apply(is_typing, (edit letter) => letter.insert(caret, text))
}

pub fn Editor.mark_boundary(edit self) {
  caret = @caret
  @apply((edit letter) => {
    letter.insert_boundary(caret)
    Position { ..caret, at: caret.at + 1 }
  })
}

pub fn Editor.delete_backward(edit self) { @remove(@letter.before(@caret) else return) }

pub fn Editor.delete_forward(edit self) {
  if @caret != @letter.end() { @remove(@caret) }
}

fn Editor.remove(edit self, position: Position) {
  @braille_caret = none
  seam = if @joining_at == @caret { @caret.at } else { none }
  items = @letter.items(position.paragraph)
  joins_words =
    position.at == items.size or print.role(@letter.braille.value, items[position.at]) is :separator
  @apply((edit letter) => {
    letter.remove(position, seam)
    position
  })

  if joins_words or seam is not none { @joining_at = position }
}

pub fn Editor.set_up_pages(edit self, setup: PageSetup) {
  caret = @caret
  @apply((edit letter) => {
    letter.set_up_pages(setup)
    caret
  })
}

// Sets the format of the caret's paragraph.
pub fn Editor.set_format(edit self, format: Format) {
  caret = @caret
  if format == @letter.format(caret.paragraph) { return }

  @apply((edit letter) => {
    letter.set_format(caret.paragraph, format)
    caret
  })
}

pub fn Editor.make_plain_body(edit self) {
  caret = @caret
  if not @letter.paragraphs.any(each => each.format.style is :plain) { return }

  @apply((edit letter) => {
    letter.make_plain_body()
    caret
  })
}

pub fn Editor.set_forbidden(edit self, name: Str, scope: Scope, is_forbidden: Bool) {
  match scope {
    :word => @forbid_in_word(name, is_forbidden)
    :everywhere => @forbid_everywhere(name, is_forbidden)
  }
}

// Does nothing unless the caret is at a word that has letters.
fn Editor.forbid_in_word(edit self, name: Str, is_forbidden: Bool) {
  caret = @caret
  word = choices.word_at(@letter, caret) else return
  items = @letter.items(caret.paragraph)[word.from..word.to]
  if not items.any(item => bans.can_hold_ban(@letter.braille.value, item)) { return }

  @apply((edit letter) => {
    letter.forbid_in_word(caret.paragraph, word, name, is_forbidden)
    caret
  })
}

fn Editor.forbid_everywhere(edit self, name: Str, is_forbidden: Bool) {
  caret = @caret
  @apply((edit letter) => {
    letter.forbid_everywhere(name, is_forbidden)
    caret
  })
}
