// These tests run the real main on a simulated machine, with a terminal.
import file_details
import extra/tui
import server/scenarios {
  HostProcess, becomes_true, main_host, read_file, read_file_bytes, run_command, start_command,
  wait, write_file,
}
import ./emboss
import ./keyboard {
  backspace, clear_field, ctrl_c, delete, enter_setup, escape, fill_page_dialog, mark_boundary,
  next_missing, open_contractions, open_page_dialog, open_styles, quit, redo, save_pages, undo,
}
import ./samples { english, english_table, letter_of }

const arguments = "letter --table t --pages out"

fn with_machine(story: fn()) {
  scenarios.run(main, autostart: false, files: [("t", english_table)], story)
}

fn screen(app: HostProcess) -> Text {
  var pane = tui.Pane.new(80, 24, 0)
  _ = pane.push(app.terminal_output().bytes)
  pane.frame(0).text()
}

// Types the keys, and waits for the screen to show the text.
fn press(app: HostProcess, keys: Str, expected: Str) {
  app.type_text(keys)
  expect becomes_true(5s, () => screen(app).contains(expected))
}

fn start(command: Str = arguments) -> HostProcess {
  app = start_command(command, has_terminal: true)
  press(app, "", "Print")
  app
}

fn finish(app: HostProcess) {
  app.type_text(quit)
  expect app.wait_for_exit(5s) == 0
}

// Returns what the program says as it refuses to start.
fn refusal(command: Str = arguments) -> Text {
  outcome = run_command(command)
  expect outcome.exit_code == 1
  outcome.stderr
}

test "the program translates by the table that it's given" with scenarios {
  with_machine(() => {
    write_file("t", english_table + "contraction zebra 1356-12 word\n")
    app = start()
    press(app, "zebra", "│⠵⠃ ")
    finish(app)
  })
}

test "a table that can't be used is reported" with scenarios {
  with_machine(() => {
    expect refusal(arguments.replace("--table t", "--table none")).contains("can't read the table")
    write_file("t", "\nletter a 7")
    expect refusal().contains("the table has a mistake: line 2: \"7\" isn't dot numbers")
  })
}

test "the program says so if there's no terminal" with scenarios {
  with_machine(() => expect refusal().contains("can't use the terminal"))
}

test "a letter is kept with its marks, however the program is left" with scenarios {
  with_machine(() => {
    first = start()
    press(first, "mis{mark_boundary}hap other{open_contractions}e\r", "mis¦hap other")
    match each(0..4) {
      0 => first.type_text(quit)
      1 => first.type_text(ctrl_c)
      2 => first.signal(:term)
      else => {
        wait(2s)
        first.signal(:kill)
      }
    }

    wait(1s)
    expect first.exit_code() is not none
    second = start()
    press(second, "", "⠍⠊⠎⠓⠁⠏\u{2800}⠕⠹⠻")
    finish(second)
  })
}

test "a new letter can start from plain text, and an old one can't" with scenarios {
  with_machine(() => {
    write_file("text", "Dear Ann\n")
    finish(start(arguments + " --from text"))
    expect read_file("letter") is some(saved) and saved.contains(`[[{"text":"Dear Ann"}]]`)
    expect refusal(arguments + " --from text").contains("already exists")
  })
}

test "a file that isn't a letter is left alone" with scenarios {
  with_machine(() => {
    write_file("letter", "Dear Ann")
    expect refusal().contains("isn't a saved letter") and read_file("letter") == "Dear Ann"
  })
}

test "two copies on one letter don't overwrite each other" with scenarios {
  with_machine(() => {
    (first, second) = (start(), start())
    first.type_text("one")
    wait(2s)
    press(second, "two", "isn't saved: another program")
    finish(first)

    second.type_text(quit)
    expect second.wait_for_exit(5s) == 1 and second.terminal_output().contains(`{"text":"two"}`)
    expect read_file("letter") is some(saved) and saved.contains("one")
  })
}

const changed_warning = "another program has changed its file"

test "a file that's emptied after the last edit is reported, and the letter is printed"
    with scenarios {
  with_machine(() => {
    app = start()
    app.type_text("my whole letter")
    wait(2s)
    write_file("letter", "")
    if each(false, true) {
      press(app, save_pages, changed_warning)
      expect read_file("out") == "MY :OLE LR\r\n\x0c"
    }

    app.type_text(quit)
    expect app.wait_for_exit(5s) == 1 and read_file("letter") == ""
    expect app.terminal_output().contains(`{"text":"my whole letter"}`)
  })
}

test "Ctrl-S in a copy with no edits says that another copy has changed the letter" with scenarios {
  with_machine(() => {
    write_file("letter", letter_file.encode(letter_of("Meet on 3 July")))
    (first, second) = (start(), start())
    press(first, backspace.repeat(6) + "4 July", "Meet on 4 July")
    finish(first)

    press(second, save_pages, changed_warning)
    expect read_file("letter") is some(saved) and saved.contains("Meet on 4 July")
  })
}

type FileEvent = typing | saving | emptied | replaced | written_again | deleted

test "Ctrl-S and leaving warn just when the file isn't as the program left it" with scenarios {
  with_machine(() => {
    // A letter may be spelled otherwise than the program would write it.
    var own = letter_file.encode(letter_of("Ann")) + "\n"
    write_file("letter", own)
    app = start()
    var foreign: Text? = none
    for event in [each(FileEvent.all), each(FileEvent.all), each(FileEvent.all)] {
      match event {
        :typing => app.type_text("a")
        :saving => app.type_text(save_pages)
        :emptied => foreign = ""
        :replaced => foreign = own.replace("Ann", "Tom")
        :written_again | :deleted => foreign = none
      }

      if event is :emptied | :replaced | :written_again { write_file("letter", foreign else own) }
      if event is :deleted {
        main_host().edit_disk(disk => _ = disk.files.swap_remove("letter"))
      }

      wait(1500ms)

      is_warned = screen(app).contains(changed_warning)
      if foreign is none {
        expect not is_warned
        own = read_file("letter") else own
      } else if event is :typing | :saving {
        expect is_warned
      }
    }

    if foreign is some(contents) {
      if each(false, true) { app.signal(:term) } else { app.type_text(quit) }
      expect app.wait_for_exit(5s) == 1 and app.terminal_output().contains(`{"text":"Ann`)
      expect read_file("letter") == contents
    } else {
      finish(app)
      expect read_file("letter") == own or read_file("letter") == own.trim_end()
    }
  })
}

test "a letter whose file has gone is saved again, and the pages don't take its name"
    with scenarios {
  with_machine(() => {
    app = start("letter --table t --pages letter")
    press(app, "Ann", "Ann")
    wait(2s)
    main_host().edit_disk(disk => _ = disk.files.swap_remove("letter"))
    expect read_file("letter") is none
    if each(false, true) { press(app, save_pages, "--pages names the letter") }
    finish(app)
    expect read_file("letter") is some(saved) and saved.contains("Ann")
  })
}

test "if the last save fails, the letter is printed and the exit code is 1" with scenarios {
  with_machine(() => {
    app = start()
    main_host().edit_disk(disk => disk.free_bytes = 0)
    press(app, "one", "The letter isn't saved")
    match each(0..3) {
      0 => app.type_text(quit)
      1 => app.type_text(ctrl_c)
      else => app.signal(each(:term, :hup, :int))
    }

    expect app.wait_for_exit(5s) == 1 and app.terminal_output().contains(`{"text":"one"}`)
  })
}

test "a full disk is reported, and saving resumes when there's room" with scenarios {
  with_machine(() => {
    app = start()
    main_host().edit_disk(disk => disk.free_bytes = 0)
    press(app, "one", "The letter isn't saved")
    main_host().edit_disk(disk => disk.free_bytes = 1 << 20)
    wait(2s)
    expect not screen(app).contains("isn't saved")
    expect read_file("letter") is some(saved) and saved.contains("one")
    finish(app)
  })
}

test "Ctrl-S saves the pages that are on the screen" with scenarios {
  with_machine(() => {
    app = start()
    press(app, "Dear Ann\r2 days", "pages not saved yet")
    press(app, save_pages, "15 cells in all · pages saved")
    expect read_file("out") == ",DE> ,ANN\r\n#B \"DS\r\n\x0c"
    press(app, "!", "saved pages are old")
    finish(app)
  })
}

test "pages aren't saved while a character is missing" with scenarios {
  with_machine(() => {
    app = start()
    press(app, "5€" + save_pages, "The pages weren't saved: some characters aren't in the table")
    expect read_file("out") is none
    press(app, next_missing, "€ (U+20AC) isn't in the table")
    press(app, delete + save_pages, "· pages saved")
    finish(app)
  })
}

test "pages never replace the letter, the table or the text" with scenarios {
  with_machine(() => {
    write_file("text", "Ann")
    app = start("letter --table t --from text --pages ./{each("letter", "t", "text")}")
    press(app, save_pages, "--pages names the letter")
    finish(app)
    expect read_file("t") == english_table and read_file("text") == "Ann"
    expect read_file("letter") is some(saved) and saved.contains("Ann")
  })
}

test "pages don't replace a file that holds anything else" with scenarios {
  with_machine(() => {
    another_letter = letter_file.encode(letter_of("Dear Ann"))
    contents: Str = each("Dear Miriam,\n", another_letter, "NOTICE\r\n")
    write_file("out", contents)
    app = start()
    press(app, "hi" + save_pages, "The pages weren't saved: that file isn't braille pages")
    expect screen(app).contains("pages not saved yet") and read_file("out") == contents
    finish(app)
  })
}

test "pages don't replace a folder, and the letter is still saved" with scenarios {
  with_machine(() => {
    main_host().run_function(() => io.make_folders("out") catch _ { panic("there's room") })
    app = start()
    press(
      app,
      "hi" + save_pages,
      "The pages weren't saved: that file isn't braille pages. Check --pages.",
    )
    finish(app)
    expect read_file("letter") is some(saved) and saved.contains(`{"text":"hi"}`)
  })
}

test "pages replace an empty file, or those of an earlier run" with scenarios {
  with_machine(() => {
    write_file("out", "")
    if each(false, true) {
      earlier = start("earlier --table t --pages out")
      press(earlier, "Dear Ann" + save_pages, "· pages saved")
      finish(earlier)
    }

    app = start()
    press(app, "hi" + save_pages, "· pages saved")
    expect read_file("out") == "HI\r\n\x0c"
    finish(app)
  })
}

test "all of a long file is looked at before it's replaced" with scenarios {
  with_machine(() => {
    many_pages = " !09AZ[_\r\n\x0c".repeat(20_000)
    (end, is_replaced) = each(("", true), ("A", false), ("`\x0c", false), ("\t\x0c", false))
    write_file("out", many_pages + end)
    app = start()
    press(app, "hi" + save_pages, if is_replaced { "· pages saved" } else { "isn't braille pages" })
    expect read_file("out") == if is_replaced { "HI\r\n\x0c" } else { many_pages + end }
    finish(app)
  })
}

test "pages don't replace a file that can't be read" with scenarios {
  with_machine(() => {
    write_file("out", "A\r\n\x0c")
    main_host().run_function(() => file_details.chmod("out", 0o200) catch _ { panic("it exists") })
    app = start()
    press(app, "hi" + save_pages, "The pages weren't saved")
    expect read_file("out") == "A\r\n\x0c"
    finish(app)
  })
}

test "pages don't take the name of a new letter that couldn't be saved yet" with scenarios {
  with_machine(() => {
    main_host().edit_disk(disk => disk.free_bytes = 20)  // That's room for the pages alone.
    app = start("letter --table t --pages letter")
    press(app, "Ann" + save_pages, "The pages weren't saved")
    main_host().edit_disk(disk => disk.free_bytes = 1 << 20)
    finish(app)
    expect read_file("letter") is some(saved) and saved.contains("Ann")
  })
}

test "the letter is saved during steady typing, and while a dialog is open" with scenarios {
  with_machine(() => {
    app = start()
    for _ in 0..10 {
      app.type_text("a")
      wait(300ms)
    }

    expect read_file("letter") is some(typed) and typed.contains("aaaaaa")
    press(app, " other{open_contractions}e", "forbidden everywhere")
    wait(1500ms)
    expect read_file("letter") is some(saved) and saved.contains(`"forbidden_everywhere":["the"]`)
  })
}

test "Ctrl-Z takes back a choice while its dialog is open, and Ctrl-Y makes it again"
    with scenarios {
  with_machine(() => {
    app = start()
    press(app, "other{open_contractions}w", "forbidden in this word")
    press(app, undo, "the          ⠮     used")
    press(app, redo, "forbidden in this word")
  })
}

test "Ctrl-S closes the list of contractions, and saves what was chosen there" with scenarios {
  with_machine(() => {
    app = start()
    press(app, "dish{open_contractions}w", "forbidden in this word")
    press(app, save_pages, "· pages saved")
    expect read_file("out") == "DI%\r\n\x0c" and not screen(app).contains("Contractions in")
    finish(app)
  })
}

test "a style makes the saved pages old, and Ctrl-S and Ctrl-Q work in its dialog" with scenarios {
  with_machine(() => {
    first = start()
    press(first, "hi\rho" + save_pages, "· pages saved")
    press(first, open_styles + each("b", "l", "h", "a", "n"), "saved pages are old")
    press(first, open_styles + save_pages, "· pages saved")
    expect not screen(first).contains("Style of")
    pages = read_file("out")
    first.type_text(open_styles)
    finish(first)

    write_file("out", "")
    second = start()
    press(second, save_pages, "· pages saved")
    expect read_file("out") == pages
    finish(second)
  })
}

test "Ctrl-S accepts a page size first, and saves nothing if that's refused" with scenarios {
  with_machine(() => {
    app = start()
    press(
      app,
      "a".repeat(35) + fill_page_dialog(cells: "1") + save_pages,
      "A page needs at least 2 cells",
    )
    expect read_file("out") is none and screen(app).contains("Page size")

    press(app, "{clear_field}32" + save_pages, "· pages saved")
    expect read_file("out") == "A".repeat(31) + "\"\r\nAAAA\r\n\x0c"
    expect not screen(app).contains("Page size")
    finish(app)
  })
}

test "pages aren't saved while a number can't be written" with scenarios {
  with_machine(() => {
    (first, eight, reason) = each(
      ("99", "digit 8", "page number 100 is wider than the page"),
      ("98", "#", "page number 98 needs the digit 8"),
    )
    write_file("t", english_table.replace("digit 8", eight))
    app = start()
    press(app, "one\rtwo" + enter_setup("3", "2", first), "can't be saved: {reason}")
    press(app, save_pages, "weren't saved: {reason}")
    expect read_file("out") is none

    press(app, fill_page_dialog(first_number: "96") + save_pages, "· pages saved")
    expect read_file("out") == "#IF\r\n\"O\r\n\x0c#IG\r\nTWO\r\n\x0c"
    finish(app)
  })
}

// These keys type three paragraphs, on pages of 20 cells by 3 lines with numbers and a title.
const club_news: Text = "one\rtwo\rsix" + enter_setup("20", "3", "9", "Club news")

const club_news_pages =
  ",CLUB NEWS        #I\r\n\"O\r\nTWO\r\n\x0c,CLUB NEWS       #AJ\r\nSIX\r\n\x0c"

test "a running title is on the saved pages, and is kept with the letter" with scenarios {
  with_machine(() => {
    first = start()
    press(first, club_news + save_pages, "48 cells in all · pages saved")
    expect read_file("out") == club_news_pages
    finish(first)

    write_file("out", "")
    second = start()
    press(second, open_page_dialog, "Running title      Club news")
    press(second, save_pages, "48 cells in all · pages saved")
    expect read_file("out") == club_news_pages
    finish(second)
  })
}

test "a title is remembered while the pages have no numbers" with scenarios {
  with_machine(() => {
    first = start()
    press(
      first,
      club_news + enter_setup(first_number: "") + save_pages,
      " 8 cells in all · pages saved",
    )
    expect read_file("out") == "\"O\r\nTWO\r\nSIX\r\n\x0c"
    finish(first)

    second = start()
    press(second, enter_setup(first_number: "9") + save_pages, "48 cells in all · pages saved")
    expect read_file("out") == club_news_pages
    finish(second)
  })
}

test "a new title makes the saved pages old and can be undone, and Esc drops one" with scenarios {
  with_machine(() => {
    (club, plan) = ("⠠⠉⠇⠥⠃\u{2800}⠝⠑⠺⠎", "⠠⠏⠇⠁⠝\u{2800}⠰⠠⠃")
    app = start()
    press(app, club_news + save_pages, "· pages saved")
    press(app, enter_setup(title: "Plan B"), "saved pages are old")
    press(app, undo, club)
    expect screen(app).count(club) == 2

    press(app, redo, plan)
    expect screen(app).count(plan) == 2

    press(app, save_pages, "· pages saved")
    before = screen(app)
    press(app, fill_page_dialog(title: "Another"), "Another")
    app.type_text(escape)
    expect becomes_true(5s, () => screen(app) == before)
    finish(app)
  })
}

test "pages aren't saved while their title can't be written" with scenarios {
  with_machine(() => {
    (title, reason) = each(
      ("a".repeat(17), "the running title is 1 cell too long"),
      ("5€", "some characters aren't in the table"),
    )
    app = start()
    press(app, club_news + save_pages, "· pages saved")
    press(app, fill_page_dialog(title: title) + save_pages, "weren't saved: {reason}")
    expect read_file("out") == club_news_pages and screen(app).contains("saved pages are old")
    finish(app)
    expect read_file("letter") is some(saved) and saved.contains(title)
  })
}

test "Ctrl-Q in a dialog saves the letter, without a size that wasn't accepted" with scenarios {
  with_machine(() => {
    app = start()
    app.type_text(
      "dish{open_contractions}e" + each("", "\r" + fill_page_dialog(cells: each("32", "1")))
    )
    finish(app)
    expect read_file("letter") is some(saved)
      and saved.contains(`"cells_per_line":40`)
      and saved.contains(`["dis"],"paragraphs":[[{"text":"dish"}]]`)
  })
}

// Ctrl with each letter, apart from the two that end the program.
fn staying_keys() -> List<Text> {
  List.filled_by(26, at => "{Char(u8(at + 1))}").filter(key => key != ctrl_c and key != quit)
}

test "wherever a key leads, Ctrl-S saves the letter's pages and Ctrl-Q quits" with scenarios {
  with_machine(() => {
    app = start()
    key = each(staying_keys())
    press(app, "other" + key + save_pages, "· pages saved")
    saved = read_file_bytes("letter") else panic("it's saved before the pages")
    expect read_file_bytes("out") == emboss.brf(letter_file.decode(Frozen.of(english), saved))

    app.type_text(key)
    finish(app)
  })
}

const leave_full_screen = "\x1b[?1049l"

test "no two keys but Ctrl-C and Ctrl-Q lead out of the editor" with scenarios {
  with_machine(() => {
    keys = staying_keys()
    app = start()
    first = each(keys)
    for second in keys {
      app.type_text("other" + first + second + escape)
      wait(100ms)
      expect not app.terminal_output().contains(leave_full_screen)
    }

    finish(app)
    expect app.terminal_output().contains(leave_full_screen)
  })
}

test "whatever fails, each file is left whole, old or new" with scenarios {
  with_machine(() => {
    before = start()
    press(before, "a" + save_pages, "· pages saved")
    finish(before)
    old_letter = read_file("letter") else panic("it was saved")

    simulate(() => {
      app = start_command(arguments, has_terminal: true)
      app.type_text("a" + save_pages + quit)
      _ = app.wait_for_exit(1m)
    })

    expect read_file("letter") is some(saved)
      and [old_letter, old_letter.replace(`"a"`, `"aa"`)].has(saved)
    expect read_file("out") is some("A\r\n\x0c" | "AA\r\n\x0c")
  })
}
