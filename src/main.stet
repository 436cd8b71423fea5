// braille
//
// Prepares a print letter for embossing, on the terminal.
import cli
import io
import screen_io { ScreenIo }
import terminal
import extra/term_ui as ui
import ./view

// Prepares a print letter for embossing.
data Options is cli.Cli {}

// How long the program has to finish after a signal such as SIGTERM.
const time_to_stop = 5s

fn main() -> u8 {
  _ = cli.read<Options>("braille") catch e { return cli.report(e) }
  (_, received) = terminal.full_screen(time_to_stop, screen => with ScreenIo = screen.io() {
    ui.run_without_undo((edit provider) => with ui.View = edit provider { view.show() })
  }) catch e {
    return io.report(1, "braille: can't use the terminal: {e}")
  }

  if received is some(signal) { Signals.exit_with_signal(signal) }
  0
}
