// The files that the editor reads and saves.
import io
import sha256 { sha256 }
import system
import tasks
import ./code { Code }
import ./emboss
import ./letter { Letter }
import ./letter_file
import ./numbering
import ./table_file

pub data Failure { message: Text }

// `source` is plain text to start a new letter from.
pub data Files { letter: Path, pages: Path, table_file: Path, source: Path? }

pub type Storage {
  files: Files,
  // The hashes of what the letter's file may hold, if nothing else has changed it. There can be
  // several, since a save that fails may still have taken effect.
  expected: List<[u8; 32]>,
  // The editor's revision that the file holds. It's none while the letter has no file.
  pub readonly saved_revision: Int?,
}

fn read_table(path: Path) -> Code {
  text = io.read_text(path) catch e { fail Failure { message: "can't read the table: {e}" } }
  table_file.parse(text) catch e {
    fail Failure { message: "the table has a mistake: {e.describe()}" }
  }
}

fn read_if_present(path: Path) -> List<u8>? {
  io.read(path) catch e {
    if e.reason is :missing { return none }
    fail Failure { message: "can't read the letter: {e}" }
  }
}

fn read_source(source: Path?) -> Text {
  io.read_text(source else return "") catch e {
    fail Failure { message: "can't read the text: {e}" }
  }
}

pub fn open(take files: Files) -> (Storage, Letter) {
  braille = Frozen.of(read_table(files.table_file))
  contents = read_if_present(files.letter) else {
    letter = Letter.of_text(braille, read_source(files.source))
    return (Storage { files, expected: [], saved_revision: none }, letter)
  }

  letter = letter_file.decode(braille, contents) catch e {
    fail Failure {
      message: "that isn't a saved letter ({e}). To start one from plain text, use --from",
    }
  }

  if files.source is not none {
    fail Failure { message: "the letter already exists, so leave out --from" }
  }

  (Storage { files, expected: [sha256(contents)], saved_revision: 0 }, letter)
}

fn Storage.check_unchanged(self, contents: [u8]) {
  if not @expected.has(sha256(contents)) {
    fail Failure { message: "another program has changed its file" }
  }
}

// Fails if another program, or another copy of this one, has changed the file, even when there's
// nothing new to save. A changed file is never replaced.
pub fn Storage.save_letter(edit self, letter: Letter, revision: Int) {
  claim before io.update(path) { path == old @files.letter }
  claim never uses files except [io.stat, io.read, io.update]

  // It never takes for granted that the file still holds the letter.
  claim if succeeds {
    io.update returned _ or any io.read(path, _) returned contents {
      path == @files.letter and @expected.has(sha256(contents))
    }
  }

  // A save that failed is tried again.
  claim @saved_revision == old @saved_revision
    or @saved_revision is none
    or (io.update returned _ and @saved_revision == revision)

  found = io.stat(@files.letter) catch e { fail Failure { message: "{e}" } }
  if found is none { @saved_revision = none }

  // Reading a pipe could take forever, so anything but a file is left for `update` to refuse.
  if @saved_revision == revision and found?.kind == :file {
    return @check_unchanged(io.read(@files.letter) catch e { fail Failure { message: "{e}" } })
  }

  contents = letter_file.encode(letter)
  hash = sha256(contents)
  @expected.push_unique(hash)
  io.update(@files.letter, wait: 2s, current => {
    if current is some(bytes) { @check_unchanged(bytes) }
    copy contents.bytes
  }) catch io.Error(e) {
    fail Failure { message: "{e}" }
  }

  @expected = [hash]
  @saved_revision = revision
}

fn Files.are_pages_an_input(self) -> Bool {
  io.is_same_file(@pages, @letter)
    or io.is_same_file(@pages, @table_file)
    or (@source is some(source) and io.is_same_file(@pages, source))
}

// Stops at the first sign of anything else, since a slip could name a file of any size.
fn may_be_replaced(path: Path) -> Bool {
  claim never uses files except [files.read]
  claim every contents: List<u8> {
    if succeeds and result and io.holds(path.display(), contents) {
      io.stat(path) returned none or emboss.has_only_pages(contents)
    }
  }

  found = io.stat(path) else return true

  // Reading a pipe or a device could take forever.
  if found.kind is not :file { return false }

  var input = io.reader(path), ends_a_page = true
  while input.fill(1) > 0 {
    invariant input.name == path.display() and input.end == system.no_limit
    invariant every contents: List<u8> {
      if io.holds(path.display(), contents) {
        input.position() <= contents.size
          and every at in 0..input.position() { emboss.is_brf_byte(contents[at]) }
          and ends_a_page
            == (input.position() == 0 or contents[input.position() - 1] == emboss.form_feed)
      }
    }

    if not input.buffered().all(emboss.is_brf_byte) { return false }
    ends_a_page = input.buffered().last() == emboss.form_feed
    input.skip(input.buffered().size)
  }

  ends_a_page
}

pub fn Storage.save_pages(self, letter: Letter) {
  claim before io.save(path, bytes) {
    path == @files.pages and bytes == emboss.brf(letter) and Files.are_pages_an_input returned false
  }

  // Nothing but braille pages is ever replaced, unless the file changes after it has been read.
  claim io.save.calls.size <= 1
  claim before io.save(path, _) {
    io.stat(path) returned none or every contents: List<u8> {
      if io.holds(path.display(), contents) { emboss.has_only_pages(contents) }
    }
  }

  claim if @saved_revision is none { io.save never called }
  claim if succeeds { io.save returned _ }
  claim never uses files except [files.read, io.save]

  // On a page of a mistyped width, one centred line may not fit in memory. If that stopped the
  // whole event, it would also undo the record of the letter's save, and later saves would be
  // refused.
  pages = tasks.isolated(() => emboss.brf(letter)) catch e {
    fail Failure {
      message: match e {
        emboss.MissingCharacters(_) => "some characters aren't in the table. ^N finds them"
        numbering.Problem(problem) => problem.describe()
        tasks.StopReport(_) => "they couldn't be made. Check the page size"
      },
    }
  }

  // Until the letter's file exists, the pages' file can't be told apart from it.
  if @saved_revision is none { fail Failure { message: "the letter has to be saved first" } }

  {
    if @files.are_pages_an_input() {
      fail Failure { message: "--pages names the letter, its table or its text" }
    }

    if not may_be_replaced(@files.pages) {
      fail Failure { message: "that file isn't braille pages. Check --pages" }
    }

    io.save(@files.pages, pages)
  } catch io.Error(e) {
    fail Failure { message: "{e}" }
  }
}
