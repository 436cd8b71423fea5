// All that the screen shows.
import ./editor { Editor }
import ./letter { Letter }

pub data PageForm {
  cells: Text,
  lines: Text,
  first_number: Text,
  title: Text,
  complaint: Text = "",
}

// `forbidding` holds the selected row.
pub type Dialog = closed | forbidding(Size) | page_size(PageForm) | style

pub data App {
  editor: Editor,
  dialog: Dialog = :closed,
  was_last_key_enter: Bool = false,
  // This is shown until the next key.
  notice: Text = "",
  // Why the letter's last save failed, if it did.
  save_failure: Text? = none,
  // The editor's revision when the pages were last saved.
  pages_revision: Int? = none,
}

pub fn App.new(take letter: Letter) -> App { App { editor: Editor(letter) } }
