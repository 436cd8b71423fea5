// The dialogs that open over the editor.
import unicode
import extra/term_ui as ui
import ./app { App, PageForm }
import ./bans { Scope }
import ./choices { Choice }
import ./dots
import ./numbering { FirstNumber }
import ./page_setup { Height, PageSetup }
import ./panes
import ./print
import ./styles { Style }
import ./typesetting { Format }
import ./wrap { Width }

pub fn show(edit app: App) {
  match app.dialog {
    :closed => {}
    :forbidding(selected) => forbidding(edit app, selected)
    :page_size(form) => page_size(edit app, form)
    :style => style(edit app)
  }
}

// Closes any dialog, but first accepts a page size as Enter does. One that's refused stays open.
pub fn accept(edit app: App) {
  match app.dialog {
    :closed | :forbidding(_) | :style => app.dialog = :closed
    :page_size(form) => accept_setup(edit app, form)
  }
}

fn forbidding(edit app: App, selected: Size) {
  (letter, caret) = (app.editor.letter, app.editor.caret)
  listed = choices.at_caret(letter, caret)
  title = match choices.word_at(letter, caret) {
    some(word) =>
      "Contractions in “{print.text_of(letter.items(caret.paragraph)[word.from..word.to])}”"
    none => "Forbidden contractions"
  }

  ui.dialog("forbidding", title, width: :fixed(64), gap: 1, () => {
    if listed.is_empty() {
      ui.label("There are none here.")
    } else {
      height: ui.Length = :fixed(min(listed.size, 10))
      row = ui.list(
        "choices",
        listed.size,
        selected,
        height: height,
        at => ui.label(describe(listed[at])),
      )
      app.dialog = :forbidding(row)
      if ui.is_pressed(:char('w')) { toggle(edit app, listed[row], :word) }
      if ui.is_pressed(:char('e')) { toggle(edit app, listed[row], :everywhere) }
    }

    ui.label("Forbid or allow:  w in this word  e everywhere    Esc close", style: panes.muted)
    if ui.is_pressed(:escape) or ui.is_pressed(:enter) { app.dialog = :closed }
    if ui.is_pressed(:char('z'), mods: :ctrl) { app.editor.undo() }
    if ui.is_pressed(:char('y'), mods: :ctrl) { app.editor.redo() }
  })
}

fn toggle(edit app: App, choice: Choice, scope: Scope) {
  app.editor.set_forbidden(choice.name, scope, not choice.forbidden.has(scope))
}

fn describe(choice: Choice) -> Text {
  patterns = choice.cells.map(cell => "{dots.pattern(cell)}").join("")
  state = if not choice.forbidden.is_empty() {
    "forbidden " + choice.forbidden.map(scope => scope.title).join(" and ")
  } else if choice.is_used {
    "used"
  } else {
    "not used"
  }

  "{choice.name.pad_end(12)} {patterns.pad_end(5)} {state}"
}

// There's nothing to undo in this dialog, but a Ctrl-Z that isn't taken would suspend the program.
fn ignore_undo() { _ = ui.is_pressed(:char('z'), mods: :ctrl) }

// Lists a key of the styles' dialog. Returns true if it's pressed, which closes the dialog.
fn is_chosen(edit app: App, key: Char, title: Str) -> Bool {
  ui.label("{key}  {title}")
  is_pressed = ui.is_pressed(:char(key))
  if is_pressed { app.dialog = :closed }
  is_pressed
}

fn style(edit app: App) {
  format = app.editor.letter.format(app.editor.caret.paragraph)
  ui.dialog("style", "Style of this paragraph", () => {
    for each in Style.all {
      title = each.title + if each == format.style { " (as it is now)" } else { "" }
      if is_chosen(edit app, each.key, title) {
        app.editor.set_format(Format { ..format, style: each })
      }
    }

    if is_chosen(edit app, 'a', "make all plain paragraphs body") { app.editor.make_plain_body() }
    if is_chosen(
      edit app,
      'n',
      if format.is_marked { "don't start a new page" } else { "start a new page" },
    ) {
      app.editor.set_format(Format { ..format, is_marked: not format.is_marked })
    }

    ui.label("Esc cancel", style: panes.muted)
    if ui.is_pressed(:escape) { app.dialog = :closed }
    ignore_undo()
  })
}

pub fn open_page_size(edit app: App) {
  setup = app.editor.letter.setup
  first_number = if setup.first_number is some(number) { "{number}" } else { "" }
  app.dialog = :page_size(PageForm {
    cells: "{setup.cells}",
    lines: "{setup.lines}",
    first_number,
    title: setup.title,
  })
}

table Refusal        | message: Str {
  too_small          | "A page needs at least 2 cells and 1 line."
  bad_number         | "The number has to be 1 to 9999, or empty."
  no_room_for_number | "A numbered page needs at least 2 lines."
}

fn parse_setup(form: PageForm) -> PageSetup {
  cells =
    Width.of(form.cells.trim().to_int() else fail Refusal.too_small) else fail Refusal.too_small
  lines =
    Height.of(form.lines.trim().to_int() else fail Refusal.too_small) else fail Refusal.too_small

  // An accent is joined to its letter, as it is in a paragraph.
  title = unicode.nfc(form.title).trim_chars(" ")
  if form.first_number.is_blank() { return PageSetup { cells, lines, title } }

  number = form.first_number.trim().to_int() else fail Refusal.bad_number
  first_number = FirstNumber.of(number) else fail Refusal.bad_number
  if lines < 2 { fail Refusal.no_room_for_number }
  PageSetup { cells, lines, first_number, title }
}

// Returns true at Enter.
fn field(title: Str, edit value: Text) -> Bool {
  var is_entered = false
  ui.row(() => {
    ui.label(title, width: :fixed(19))
    is_entered = ui.text_input(title, edit value)
  })

  is_entered
}

fn page_size(edit app: App, take form: PageForm) {
  ui.dialog("page size", "Page size", () => {
    cells_entered = field("Cells in a line", edit form.cells)
    lines_entered = field("Lines on a page", edit form.lines)
    number_entered = field("First page number", edit form.first_number)
    title_entered = field("Running title", edit form.title)
    ui.label(form.complaint, style: panes.alarm)
    ui.label("Tab next  Enter accept  Esc cancel", style: panes.muted)
    app.dialog = :page_size(form)
    if ui.is_pressed(:escape) { app.dialog = :closed }
    if cells_entered or lines_entered or number_entered or title_entered {
      accept_setup(edit app, form)
    }

    ignore_undo()
  })
}

fn accept_setup(edit app: App, form: PageForm) {
  setup = parse_setup(form) catch refusal {
    app.dialog = :page_size(PageForm { ..form, complaint: refusal.message })
    return
  }

  app.editor.set_up_pages(setup)
  app.dialog = :closed
}
