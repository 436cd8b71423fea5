// The dialogs that open over the editor.
import extra/term_ui as ui
import ./app { App }
import ./choices { Choice, Scope }
import ./dots
import ./panes
import ./print

pub fn show(edit app: App) {
  match app.dialog {
    :closed => {}
    :forbidding(selected) => forbidding(edit app, selected)
  }
}

fn forbidding(edit app: App, selected: Size) {
  (letter, caret) = (app.editor.letter, app.editor.caret)
  listed = choices.at_caret(letter, caret)
  title = match choices.word_at(letter, caret) {
    some(word) =>
      "Contractions in “{print.text_of(letter.items(caret.paragraph)[word.from..word.to])}”"
    none => "Forbidden contractions"
  }

  ui.dialog("forbidding", title, width: :fixed(64), gap: 1, () => {
    if listed.is_empty() {
      ui.label("There are none here.")
    } else {
      height: ui.Length = :fixed(min(listed.size, 10))
      row = ui.list(
        "choices",
        listed.size,
        selected,
        height: height,
        at => ui.label(describe(listed[at])),
      )
      app.dialog = :forbidding(row)
      if ui.is_pressed(:char('w')) { toggle(edit app, listed[row], :word) }
      if ui.is_pressed(:char('e')) { toggle(edit app, listed[row], :everywhere) }
    }

    ui.label("Forbid or allow:  w in this word  e everywhere    Esc close", style: panes.muted)
    if ui.is_pressed(:escape) or ui.is_pressed(:enter) { app.dialog = :closed }
  })
}

fn toggle(edit app: App, choice: Choice, scope: Scope) {
  app.editor.set_forbidden(choice.name, scope, not choice.forbidden.has(scope))
}

fn describe(choice: Choice) -> Text {
  patterns = choice.cells.map(cell => "{dots.pattern(cell)}").join("")
  state = if not choice.forbidden.is_empty() {
    "forbidden " + choice.forbidden.map(scope => scope.title).join(" and ")
  } else if choice.is_used {
    "used"
  } else {
    "not used"
  }

  "{choice.name.pad_end(12)} {patterns.pad_end(5)} {state}"
}
