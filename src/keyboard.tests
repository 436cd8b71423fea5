// What a terminal sends for each key. The tests write Enter as "\r" and Tab as "\t".

pub const up = "\x1b[A"
pub const down = "\x1b[B"
pub const right = "\x1b[C"
pub const left = "\x1b[D"
pub const home = "\x1b[H"
pub const end = "\x1b[F"
pub const ctrl_home = "\x1b[1;5H"
pub const page_up = "\x1b[5~"
pub const page_down = "\x1b[6~"
pub const delete = "\x1b[3~"
pub const backspace = "\x7f"
pub const escape = "\x1b"
pub const ctrl_c = "\x03"
pub const ctrl_h = "\x08"

pub const mark_boundary = "\x02"      // Ctrl-B
pub const open_contractions = "\x06"  // Ctrl-F
pub const next_missing = "\x0e"       // Ctrl-N
pub const open_page_dialog = "\x10"   // Ctrl-P
pub const quit = "\x11"               // Ctrl-Q
pub const save_pages = "\x13"         // Ctrl-S
pub const open_styles = "\x14"        // Ctrl-T
pub const clear_field = "\x15"        // Ctrl-U
pub const redo = "\x19"               // Ctrl-Y
pub const undo = "\x1a"               // Ctrl-Z

// These keys forbid the first contraction that's listed, in the caret's word.
pub const forbid_here: Text = "{open_contractions}w\r"

pub fn paste(text: Str) -> Text { "\x1b[200~{text}\x1b[201~" }

// The keys that open the page's dialog and replace the fields that are given. They leave it open,
// in the last of those.
pub fn fill_page_dialog(
  cells: Str? = none,
  lines: Str? = none,
  first_number: Str? = none,
  title: Str? = none,
) -> Text {
  var fields = [cells, lines, first_number, title].map(field => if field is some(text) {
    "{clear_field}{text}"
  } else {
    ""
  })

  while fields.last() == "" { _ = fields.pop() }
  "{open_page_dialog}{fields.join("\t")}"
}

// The keys that fill in the page's dialog and accept it.
pub fn enter_setup(
  cells: Str? = none,
  lines: Str? = none,
  first_number: Str? = none,
  title: Str? = none,
) -> Text {
  fill_page_dialog(cells, lines, first_number, title) + "\r"
}
