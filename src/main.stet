// braille
//
// Prepares a print letter for embossing, on the terminal.
import cli
import io
import screen_io { ScreenIo }
import system
import terminal
import extra/term_ui as ui
import ./app { App }
import ./code { Code }
import ./letter { Letter }
import ./table_file
import ./view

// Prepares a print letter for embossing.
data Options {
  table_file: cli.File,  // the transcriber's contraction table
}

Options is cli.Cli { table_file as "--table FILE" }

// How long the program has to finish after a signal such as SIGTERM.
const time_to_stop = 5s

type Failure { message: Text }

fn read_table(path: Path) -> Code {
  text = io.read_text(path) catch e { fail Failure { message: "can't read the table: {e}" } }
  table_file.parse(text) catch e {
    fail Failure { message: "the table has a mistake: {e.describe()}" }
  }
}

fn run(options: Options) {
  braille = Frozen.of(read_table(options.table_file.path()))
  var app = App(Letter.of_text(braille, ""))

  // Without the mouse, the terminal's own selecting and copying still work.
  screen_options = ui.Options { uses_mouse: false }
  (_, received) = terminal.full_screen(time_to_stop, screen => with ScreenIo = screen.io() {
    ui.run(edit app, screen_options, (edit draft, edit provider) => with ui.View = edit provider {
      view.show(edit draft)
    })
  }) catch e {
    fail Failure { message: "can't use the terminal: {e}" }
  }

  // This takes effect when main returns.
  if received is some(signal) { Signals.exit_with_signal(signal) }
}

fn main() -> u8 {
  options = cli.read<Options>("braille") catch e { return cli.report(e) }
  run(options) catch failure {
    return io.report(1, "braille: {system.unquoted_line(failure.message)}")
  }

  0
}
