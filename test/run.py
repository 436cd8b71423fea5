#!/usr/bin/env python3
"""Types into the built program, $PROGRAM, on a pseudo-terminal, and checks the pages it saves.

Each test_ function is a case that stands alone, with files of its own.
"""
import fcntl
import functools
import os
import pty
import select
import struct
import subprocess
import termios
import time
from pathlib import Path

EXAMPLES = Path(__file__).resolve().parent.parent / "examples"
NEWSLETTER = (EXAMPLES / "newsletter.txt").read_text(encoding="utf-8")

SAVE_PAGES, QUIT = b"\x13", b"\x11"
BOUNDARY, FORBID_HERE = b"\x02", b"\x06w\r"
PAGE_DIALOG, CLEAR_FIELD = b"\x10", b"\x15"
HEADING, ALL_BODY = b"\x14h", b"\x14a"
HOME, END, CTRL_HOME = b"\x1b[H", b"\x1b[F", b"\x1b[1;5H"
BACKSPACE, DELETE = b"\x7f", b"\x1b[3~"


def paste(text):
    return b"\x1b[200~" + text + b"\x1b[201~"


def numbering(first, title=b""):
    """The keys that give a new letter its first page number and its running title."""
    return PAGE_DIALOG + b"\t\t%d\t%s\r" % (first, title)


def run(name, text, keys, meanwhile=lambda: None, exit_code=0):
    """Starts a letter from the text, types the keys at its end, saves the pages and quits."""
    Path(f"{name}.txt").write_text(text, encoding="utf-8")
    keyboard, terminal = pty.openpty()
    fcntl.ioctl(terminal, termios.TIOCSWINSZ, struct.pack("4H", 24, 80, 0, 0))
    arguments = [f"{name}.json", "--table", EXAMPLES / "english.table"]
    arguments += ["--from", f"{name}.txt", "--pages", f"{name}.brf"]
    started = time.monotonic()
    program = subprocess.Popen([os.environ["PROGRAM"], *arguments], stdin=terminal, stdout=terminal)
    os.close(terminal)

    def read():
        assert select.select([keyboard], [], [], 50)[0], f"{name}: the program is stuck"
        try:
            return os.read(keyboard, 65536)
        except OSError:
            return b""  # On Linux, this is how a read says that the terminal was closed.

    try:
        screen = b""
        while b"cells in all" not in screen:
            output = read()
            assert output, f"{name}: it ended with {screen}"
            screen += output

        opened = time.monotonic()
        meanwhile()
        os.write(keyboard, keys + SAVE_PAGES + QUIT)
        while read():
            pass
        assert program.wait() == exit_code
    finally:
        program.kill()

    finished = time.monotonic()
    print(f"{name}: opened in {opened - started:.2f}s, finished in {finished - opened:.2f}s")


def prepare(name, text, keys, short_pages=0):
    """Returns the lines of each page that a run saves."""
    run(name, text, keys)
    brf = Path(f"{name}.brf").read_bytes().decode("ascii")
    assert brf.endswith("\r\n\f")
    pages = [page.split("\r\n")[:-1] for page in brf.split("\f")[:-1]]
    assert sum(len(page) < 25 for page in pages[:-1]) == short_pages
    assert all(len(page) <= 25 for page in pages)
    assert all(len(line) <= 40 for page in pages for line in page)
    return pages


def words(pages):
    return [word for page in pages for line in page for word in line.split()]


def undivided(pages):
    """The cells of one long word, without its continuation signs."""
    return "".join(words(pages)).replace('"', "")


@functools.cache
def newsletter_words():
    return tuple(words(prepare("newsletter", NEWSLETTER, b"")))


def book_words(copies):
    """The words of that many newsletters, and then of "the end"."""
    return [*newsletter_words() * copies, "!", "5D"]


def numbered_book(name, title=b""):
    return prepare(name, NEWSLETTER * 2500, ALL_BODY + numbering(9999, title) + b" the end")


def assert_only_the_letter_is_saved(name, text):
    assert not Path(f"{name}.brf").exists() and f'"{text}"' in Path(f"{name}.json").read_text()


def test_short_letter():
    pages = prepare("short", NEWSLETTER, b"\rP.S. mis" + BOUNDARY + b"hap")
    assert pages[0][2] == ",DE> ,MIRIAM1" and pages[0][-1] == ",P4,S4 MISHAP", pages
    assert tuple(words(pages)[:-2]) == newsletter_words()


def test_book():
    """A megabyte is over a thousand pages."""
    assert words(prepare("book", NEWSLETTER * 2500, b" the end")) == book_words(2500)


def test_numbers_go_on_past_9999():
    pages = numbered_book("numbered")
    assert words(page[1:] for page in pages) == book_words(2500)
    assert pages[0][1].startswith("  ,,G>D5")
    for number, page in enumerate(pages, 9999):
        digits = "".join("JABCDEFGHI"[int(digit)] for digit in str(number))
        assert page[0] == f"#{digits}".rjust(40)


def test_title_that_only_just_fits():
    """A running title changes nothing but the start of each top line."""
    untitled = numbered_book("untitled")
    titled = numbered_book("titled", b"Club news Club news aaaaaaaaaaa")
    start = ",CLUB NEWS " * 2 + "A" * 11
    assert titled == [[start + page[0][len(start) :], *page[1:]] for page in untitled]


def test_book_pasted_into_the_title():
    run("pasted", "hi", numbering(1, paste(NEWSLETTER.encode() * 500)) + b"gh")
    assert_only_the_letter_is_saved("pasted", "high")


def test_very_many_headings():
    """Each looks ahead for its text, which mustn't mean going through all the others again."""
    # Pasting splits one heading into very many, of which the last 24 go with the text.
    keys = HEADING + HOME + paste(b"a\r" * 100_000) + END + b"\ri"
    pages = prepare("headings", "aa", keys, short_pages=1)
    assert pages[-1][-2:] == [" " * 19 + "AA", "I"] and len(words(pages)) == 100_002


def test_very_many_blank_lines():
    """Looking ahead for a mark mustn't mean going through the rest of them for each page."""
    text = "a" + "\n" * 100_000 + "i"
    assert len(prepare("blanks", text, b"")) == 4001

    # They're left out once no text follows.
    assert prepare("spare", text, BACKSPACE) == [["A"] + [""] * 24]


def test_huge_paragraph():
    """Each key translates its whole paragraph again, so this is the slowest case."""
    text = NEWSLETTER.replace("\n", " ") * 250
    assert words(prepare("paragraph", text, b" the end")) == book_words(250)


def test_very_long_word():
    assert undivided(prepare("word", "the" * 30000, b"the")) == "!" * 30001


def test_ban_passed_on_through_a_very_long_word():
    keys = FORBID_HERE + paste(b"the" * 30000) + CTRL_HOME + DELETE * 6
    assert undivided(prepare("banned", "thethe", keys)) == "?E" * 30000


def test_very_long_word_of_punctuation():
    """Checking each mark against the contractions mustn't mean going through its word again."""
    pages = prepare("marks", ",;" * 50000 + "s,t" * 10000, b"s,t")
    assert undivided(pages) == "12" * 50000 + "S;1T" * 10001


def test_pages_too_wide_to_make():
    width = PAGE_DIALOG + CLEAR_FIELD + b"%d\r" % (1 << 56)
    run("wide", "hi", width + HEADING + SAVE_PAGES + b"gh")
    assert_only_the_letter_is_saved("wide", "high")


def test_pipe_named_for_the_pages():
    """It doesn't hold the editor up, and is left as it was."""
    os.mkfifo("pipe.brf")
    run("pipe", "hi", b"")
    assert Path("pipe.brf").is_fifo()


def test_huge_file_named_for_the_pages():
    """It doesn't hold the editor up, and is left as it was."""
    with open("huge.brf", "wb") as huge:
        huge.truncate(1 << 33)
    run("huge", "hi", b"")
    assert Path("huge.brf").stat().st_size == 1 << 33
    Path("huge.brf").unlink()


def test_pipe_in_place_of_the_letter():
    """A pipe that replaces the letter's file after its last save doesn't hold the editor up."""
    letter = Path("piped.json")

    def replace_with_pipe():
        deadline = time.monotonic() + 50
        while not letter.exists():
            assert time.monotonic() < deadline, "the letter wasn't saved"
            time.sleep(0.1)
        os.mkfifo("new_pipe")
        os.replace("new_pipe", letter)

    run("piped", "hi", b"", replace_with_pipe, exit_code=1)
    assert letter.is_fifo()


if __name__ == "__main__":
    for test in [value for name, value in globals().items() if name.startswith("test_")]:
        test()
