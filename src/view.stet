// What the screen shows, and what each key does.
import extra/term_ui as ui
import extra/tui { Key, Mods, Style }
import ./app { App }
import ./clip
import ./dialogs
import ./editor { Editor, Move }
import ./emboss
import ./inspector
import ./letter { Letter }
import ./link { PageLine }
import ./panes

// With less room than this beside the braille, the print goes above it.
const min_print_columns = 30

// This runs again after every key or timer, so change the state only inside a handler.
pub fn show(edit app: App) {
  ui.intercept_keys(event => is_rest_of_enter(edit app, event))
  ui.with_size((columns, _) => {
    width = app.editor.letter.setup.cells
    braille_columns = width + "│{width}".char_count() + 2  // with its counts and its border
    is_beside = columns - braille_columns >= min_print_columns
    if is_beside {
      ui.row(height: :fill, () => {
        print_pane(app.editor)
        braille_pane(app.editor, :fixed(braille_columns))
      })
    } else {
      print_pane(app.editor)
      braille_pane(app.editor, :fill)
    }

    print_columns = columns
      - 2
      - panes.print_margin(app.editor.letter)
      - if is_beside { braille_columns } else { 0 }
    ui.on_event(event => handle(edit app, event, print_columns))
  })

  ui.canvas(
    height: :fixed(inspector.height),
    (edit frame) => inspector.draw(edit frame, app.editor),
  )
  status(app)
  ui.label(
    "Tab other pane   ^B boundary   ^F forbid   ^N next missing   ^T style",
    style: panes.muted,
  )
  ui.label("^P page size   ^S save pages   ^Z undo   ^Y redo   ^Q quit", style: panes.muted)
  dialogs.show(edit app)
  if is_pressed_anywhere('q') {
    app.dialog = :closed
    ui.quit()
  }
}

// Handles Ctrl-S, and returns whether to save the pages. A dialog has to be accepted first.
pub fn is_save_requested(edit app: App) -> Bool {
  if not is_pressed_anywhere('s') { return false }

  app.notice = ""
  dialogs.accept(edit app)
  app.dialog is :closed
}

// Whether this letter is pressed with Ctrl. An open dialog would keep it from `ui.is_pressed`.
fn is_pressed_anywhere(char: Char) -> Bool {
  var is_pressed = false
  ui.intercept_keys(event => {
    is_pressed = event == :key(:char(char), :ctrl)
    is_pressed
  })

  is_pressed
}

fn border(has_caret: Bool) -> Style {
  if has_caret { ui.theme().focus } else { panes.muted }
}

// This spells out the tag of the caret's paragraph.
fn print_title(editor: Editor) -> Text {
  format = editor.letter.format(editor.caret.paragraph)
  var title = "Print"
  if format.style is not :plain { title.add(" · {format.style.title}") }
  if format.is_marked { title.add(" · new page") }
  title
}

fn print_pane(editor: Editor) {
  ui.panel(
    print_title(editor),
    width: :fill,
    height: :fill,
    border_style: border(not editor.is_in_braille()),
    () => {
      ui.canvas((edit frame) => panes.draw_print(edit frame, editor))
    },
  )
}

fn braille_pane(editor: Editor, width: ui.Length) {
  ui.panel(
    "Braille",
    width: width,
    height: :fill,
    border_style: border(editor.is_in_braille()),
    () => {
      ui.canvas((edit frame) => panes.draw_braille(edit frame, editor))
    },
  )
}

fn pages_status(app: App) -> Str {
  saved = app.pages_revision else return "pages not saved yet"
  if saved == app.editor.revision { "pages saved" } else { "saved pages are old" }
}

fn counts(letter: Letter, place: PageLine) -> Text {
  // The totals are those of the file that Ctrl-S would save.
  claim if emboss.brf(letter) returns file {
    result
      == "Page {place.page + 1} of {emboss.pages_in(file)}, "
        + "line {place.line + 1} of {letter.setup.lines} · "
        + "{emboss.cells_in(file).with_noun("cell", "cells")} in all"
  }

  total = letter.cell_count()
  cells = if Int.of(total) is some(count) {
    count.with_noun("cell", "cells")
  } else {
    "{total} cells"
  }

  "Page {place.page + 1} of {letter.page_count()}, "
    + "line {place.line + 1} of {letter.setup.lines} · "
    + "{cells} in all"
}

fn label_with_numbers(text: Str, style: Style) {
  ui.with_size(height: :auto, (columns, _) => ui.label(clip.shorten(text, columns), style: style))
}

fn status(app: App) {
  letter = app.editor.letter
  place = link.page_line(letter, app.editor.spot())
  label_with_numbers("{counts(letter, place)} · {pages_status(app)}", Style { bold: true })

  if app.save_failure is some(reason) {
    ui.text("The letter isn't saved: {reason}", style: panes.alarm)
  }

  if letter.number_problem() is some(problem) {
    ui.text("The pages can't be saved: {problem.describe()}.", style: panes.alarm)
  }

  missing = letter.missing().map((char, count) => "{inspector.describe(char)} ×{count}").join(", ")
  if not app.notice.is_empty() {
    ui.text(app.notice, style: Style { color: :yellow })
  } else {
    label_with_numbers(
      if missing.is_empty() { "" } else { "Not in the table: {missing}" },
      panes.alarm,
    )
  }
}

table move_for(key: Key, mods: Mods) -> Move? {
  :left      | :plain => :left
  :right     | :plain => :right
  :up        | :plain => :up
  :down      | :plain => :down
  :home      | :plain => :home
  :end       | :plain => :end
  :page_up   | :plain => :page_up
  :page_down | :plain => :page_down
  :home      | :ctrl  => :first
  :end       | :ctrl  => :last
  _          | _      => none
}

// Enter may arrive as CR LF, whose line feed reads as Ctrl-J. This has to see every key, since the
// CR may go to a dialog.
fn is_rest_of_enter(edit app: App, event: tui.Event) -> Bool {
  follows_enter = replace(edit app.was_last_key_enter, event is :key(:enter, _))
  follows_enter and event is :key(:char('j'), :ctrl)
}

// Returns false for an event that means nothing here.
fn handle(edit app: App, event: tui.Event, print_columns: Int) -> Bool {
  app.notice = ""
  match event {
    :paste(text) => app.editor.insert(text)
    :key(:char(char), :plain) => app.editor.insert("{char}")
    :key(:enter, _) | :key(:char('j'), :ctrl) => app.editor.insert("\n")
    :key(:backspace, _) | :key(:char('h'), :ctrl) => app.editor.delete_backward()
    :key(:delete, _) => app.editor.delete_forward()
    :key(:tab, _) => app.editor.switch_side()
    :key(:char('b'), :ctrl) => app.editor.mark_boundary()
    :key(:char('f'), :ctrl) => app.dialog = :forbidding(0)
    :key(:char('n'), :ctrl) => if not app.editor.find_missing() {
      app.notice = if app.editor.letter.has_missing_in_title() {
        "The running title has a character that isn't in the table. ^P changes it."
      } else {
        "Every character is in the table."
      }
    }
    :key(:char('p'), :ctrl) => dialogs.open_page_size(edit app)
    :key(:char('t'), :ctrl) => app.dialog = :style
    :key(:char('z'), :ctrl) => app.editor.undo()
    :key(:char('y'), :ctrl) => app.editor.redo()
    :key(key, mods) => app.editor.move(move_for(key, mods) else return false, print_columns)
    else => return false
  }

  true
}
