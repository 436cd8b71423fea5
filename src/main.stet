// braille LETTER --table FILE --pages FILE
//
// Prepares a print letter for embossing, on the terminal.
import cli
import io
import screen_io { ScreenIo }
import system
import terminal
import extra/term_ui as ui
import ./app { App }
import ./letter_file
import ./storage { Failure, Files, Storage }
import ./view

// Prepares a print letter for embossing.
data Options {
  letter: cli.File,      // where the letter and its marks are kept, as you type
  table_file: cli.File,  // the transcriber's contraction table
  pages: cli.File,       // where Ctrl-S saves the pages, as BRF
  from: cli.File?,       // plain text to start a new letter from
}

Options is cli.Cli {
  letter as "LETTER", table_file as "--table FILE", pages as "--pages FILE", from as "--from FILE"
}

// The letter and the pages are each written in one place, and nothing else changes a file.
claim never uses files except [files.read, Storage.save_letter, Storage.save_pages]

// How long the program has to finish after a signal such as SIGTERM.
const time_to_stop = 5s
const save_interval = 1s

type State { app: App, storage: Storage }

// Editing goes on after a failure, under a warning, and the save is tried again.
fn State.save_letter(edit self) {
  @app.save_failure = none
  @storage.save_letter(@app.editor.letter, @app.editor.revision) catch failure {
    @app.save_failure = failure.message
  }
}

fn State.save_pages(edit self) {
  claim before Storage.save_pages(_, letter) { identical(letter, old @app.editor.letter) }

  // The screen only says that the pages are saved if they were.
  claim Storage.save_pages returned _ or @app.pages_revision == old @app.pages_revision

  // A new letter's file has to exist before the pages' file can be told apart from it.
  @save_letter()
  @storage.save_pages(@app.editor.letter) catch failure {
    @app.notice = "The pages weren't saved: {failure.message}."
    return
  }

  @app.pages_revision = @app.editor.revision
}

fn show(edit state: State) {
  view.show(edit state.app)
  if view.is_save_requested(edit state.app) { state.save_pages() }

  is_unsaved =
    state.storage.saved_revision != state.app.editor.revision or state.app.save_failure is not none
  if is_unsaved and ui.every("save", save_interval) { state.save_letter() }
}

fn run(take files: Files) {
  // Nothing takes the place of a failure's exit code.
  claim if fails { Signals.exit_with_signal never called }

  (opened, letter) = storage.open(files)
  var state = State { app: App(letter), storage: opened }

  // Without the mouse, the terminal's own selecting and copying still work.
  options = ui.Options { uses_mouse: false }
  (_, received) = terminal.full_screen(time_to_stop, screen => with ScreenIo = screen.io() {
    ui.run(edit state, options, (edit draft, edit provider) => with ui.View = edit provider {
      show(edit draft)
    })
  }) catch e {
    fail Failure { message: "can't use the terminal: {e}" }
  }

  state.save_letter()
  if state.app.save_failure is some(reason) {
    Console.print(letter_file.encode(state.app.editor.letter))
    fail Failure {
      message: "can't save the letter, so its file's contents are printed above: {reason}",
    }
  }

  // This takes effect when main returns.
  if received is some(signal) { Signals.exit_with_signal(signal) }
}

fn main() -> u8 {
  options = cli.read<Options>("braille") catch e { return cli.report(e) }
  files = Files {
    letter: options.letter.path(),
    pages: options.pages.path(),
    table_file: options.table_file.path(),
    source: options.from?.path(),
  }

  run(files) catch failure {
    return io.report(1, "braille: {system.unquoted_line(failure.message)}")
  }

  0
}
