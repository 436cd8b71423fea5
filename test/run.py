#!/usr/bin/env python3
"""Types into the built program, $PROGRAM, on a pseudo-terminal, and checks the pages it saves."""
import fcntl
import os
import pty
import select
import struct
import subprocess
import termios
import time
from pathlib import Path

examples = Path(__file__).resolve().parent.parent / "examples"
SAVE_PAGES, QUIT = b"\x13", b"\x11"


def run(name, text, keys, meanwhile=lambda: None, exit_code=0):
    """Starts a letter from the text, types the keys at its end, saves the pages and quits."""
    Path(f"{name}.txt").write_text(text, encoding="utf-8")
    keyboard, terminal = pty.openpty()
    fcntl.ioctl(terminal, termios.TIOCSWINSZ, struct.pack("4H", 24, 80, 0, 0))
    arguments = [f"{name}.json", "--table", examples / "english.table"]
    arguments += ["--from", f"{name}.txt", "--pages", f"{name}.brf"]
    started = time.monotonic()
    program = subprocess.Popen([os.environ["PROGRAM"], *arguments], stdin=terminal, stdout=terminal)
    os.close(terminal)

    def read():
        assert select.select([keyboard], [], [], 50)[0], f"{name}: the program is stuck"
        try:
            return os.read(keyboard, 65536)
        except OSError:
            return b""  # On Linux, this is how a read says that the terminal was closed.

    try:
        screen = b""
        while b"cells in all" not in screen:
            output = read()
            assert output, f"{name}: it ended with {screen}"
            screen += output

        opened = time.monotonic()
        meanwhile()
        os.write(keyboard, keys + SAVE_PAGES + QUIT)
        while read():
            pass
        assert program.wait() == exit_code
    finally:
        program.kill()

    print(f"{name}: opened in {opened - started:.2f}s, finished in {time.monotonic() - opened:.2f}s")


def prepare(name, text, keys, short_pages=0):
    """Returns the lines of each page that a run saves."""
    run(name, text, keys)
    brf = Path(f"{name}.brf").read_bytes().decode("ascii")
    assert brf.endswith("\r\n\f")
    pages = [page.split("\r\n")[:-1] for page in brf.split("\f")[:-1]]
    assert sum(len(page) < 25 for page in pages[:-1]) == short_pages
    assert all(len(page) <= 25 for page in pages)
    assert all(len(line) <= 40 for page in pages for line in page)
    return pages


def words(pages):
    return [word for page in pages for line in page for word in line.split()]


newsletter = (examples / "newsletter.txt").read_text(encoding="utf-8")
pages = prepare("short", newsletter, b"\rP.S. mis\x02hap")
assert pages[0][2] == ",DE> ,MIRIAM1" and pages[0][-1] == ",P4,S4 MISHAP", pages
once = words(pages)[:-2]

# A megabyte, which is over a thousand pages.
assert words(prepare("book", newsletter * 2500, b" the end")) == once * 2500 + ["!", "5D"]

# The same as body, with numbers that go on past 9999.
pages = prepare("numbered", newsletter * 2500, b"\x14a\x10\t\t9999\r the end")
assert words(page[1:] for page in pages) == once * 2500 + ["!", "5D"]
assert pages[0][1].startswith("  ,,G>D5")
for number, page in enumerate(pages, 9999):
    assert page[0] == ("#" + "".join("JABCDEFGHI"[int(digit)] for digit in str(number))).rjust(40)

# A running title changes nothing but the start of each top line, even where it only just fits.
title = b"Club news Club news aaaaaaaaaaa"
titled = prepare("titled", newsletter * 2500, b"\x14a\x10\t\t9999\t%s\r the end" % title)
start = ",CLUB NEWS " * 2 + "A" * 11
assert titled == [[start + page[0][len(start) :], *page[1:]] for page in pages]

# A whole book that's pasted into the title by mistake stops the pages, and the letter is kept.
paste = b"\x1b[200~" + newsletter.encode() * 500 + b"\x1b[201~"
run("pasted", "hi", b"\x10\t\t1\t" + paste + b"\rgh")
assert not Path("pasted.brf").exists() and '"high"' in Path("pasted.json").read_text()

# Each heading looks ahead for its text, which mustn't mean going through all the others again.
# Here, pasting splits one heading into very many, of which the last 24 go with the text.
paste = b"\x1b[200~" + b"a\r" * 100_000 + b"\x1b[201~"
pages = prepare("headings", "aa", b"\x14h\x1b[H" + paste + b"\x1b[F\ri", short_pages=1)
assert pages[-1][-2:] == [" " * 19 + "AA", "I"] and len(words(pages)) == 100_002

# A page that ends among blank lines looks ahead for a mark, which mustn't mean going through the
# rest of them again. They're left out once no text follows.
blanks = "a" + "\n" * 100_000 + "i"
assert len(prepare("blanks", blanks, b"")) == 4001
assert prepare("spare", blanks, b"\x7f") == [["A"] + [""] * 24]

# Each key translates its whole paragraph again, so one huge paragraph is the slowest case.
flat = newsletter.replace("\n", " ")
assert words(prepare("paragraph", flat * 250, b" the end")) == once * 250 + ["!", "5D"]

divided = words(prepare("word", "the" * 30000, b"the"))
assert "".join(divided).replace('"', "") == "!" * 30001

# A ban is passed on through a very long word.
paste = b"\x1b[200~" + b"the" * 30000 + b"\x1b[201~"
divided = words(prepare("banned", "thethe", b"\x06w\r" + paste + b"\x1b[1;5H" + b"\x1b[3~" * 6))
assert "".join(divided).replace('"', "") == "?E" * 30000

# Each mark is checked against the contractions, which mustn't mean going through its word again.
divided = words(prepare("marks", ",;" * 50000 + "s,t" * 10000, b"s,t"))
assert "".join(divided).replace('"', "") == "12" * 50000 + "S;1T" * 10001

# Pages that are too wide to make aren't saved, and the letter still is.
run("wide", "hi", b"\x10\x15%d\r\x14h" % (1 << 56) + SAVE_PAGES + b"gh")
assert not Path("wide.brf").exists() and '"high"' in Path("wide.json").read_text()

# Neither a pipe nor a huge file holds the editor up, and both are left as they were.
os.mkfifo("pipe.brf")
run("pipe", "hi", b"")
assert Path("pipe.brf").is_fifo()

with open("huge.brf", "wb") as huge:
    huge.truncate(1 << 33)
run("huge", "hi", b"")
assert Path("huge.brf").stat().st_size == 1 << 33
Path("huge.brf").unlink()


def replace_with_pipe():
    letter, deadline = Path("piped.json"), time.monotonic() + 50
    while not letter.exists():
        assert time.monotonic() < deadline, "the letter wasn't saved"
        time.sleep(0.1)
    os.mkfifo("new_pipe")
    os.replace("new_pipe", letter)


# Nor does a pipe that takes the place of the letter's file after its last save.
run("piped", "hi", b"", replace_with_pipe, exit_code=1)
assert Path("piped.json").is_fifo()
