// These tests run the real main on a simulated machine, with a terminal.
import extra/tui
import server/scenarios { HostProcess, becomes_true, run_command, start_command, write_file }
import ./samples { english_table }

const arguments = "--table t"
const quit = "\x11"

fn with_machine(story: fn()) {
  scenarios.run(main, autostart: false, files: [("t", english_table)], story)
}

fn screen(app: HostProcess) -> Text {
  var pane = tui.Pane.new(80, 24, 0)
  _ = pane.push(app.terminal_output().bytes)
  pane.frame(0).text()
}

// Types the keys, and waits for the screen to show the text.
fn press(app: HostProcess, keys: Str, expected: Str) {
  app.type_text(keys)
  expect becomes_true(5s, () => screen(app).contains(expected))
}

fn start(command: Str = arguments) -> HostProcess {
  app = start_command(command, has_terminal: true)
  press(app, "", "Print")
  app
}

fn finish(app: HostProcess) {
  app.type_text(quit)
  expect app.wait_for_exit(5s) == 0
}

// Returns what the program says as it refuses to start.
fn refusal(command: Str = arguments) -> Text {
  outcome = run_command(command)
  expect outcome.exit_code == 1
  outcome.stderr
}

test "it translates by the table that it's given" with scenarios {
  with_machine(() => {
    write_file("t", english_table + "contraction zebra 1356-12 word\n")
    app = start()
    press(app, "zebra", "│⠵⠃ ")
    finish(app)
  })
}

test "a table that can't be used is reported" with scenarios {
  with_machine(() => {
    expect refusal(arguments.replace("--table t", "--table none")).contains("can't read the table")
    write_file("t", "\nletter a 7")
    expect refusal().contains("the table has a mistake: line 2: \"7\" isn't dot numbers")
  })
}

test "it says so if there's no terminal" with scenarios {
  with_machine(() => expect refusal().contains("can't use the terminal"))
}
