// All that the screen shows.
import ./editor { Editor }
import ./letter { Letter }

pub data PageForm { cells: Text, lines: Text, complaint: Text = "" }

// `forbidding` holds the selected row.
pub type Dialog = closed | forbidding(Size) | page_size(PageForm)

// `notice` is shown until the next key.
pub data App { editor: Editor, dialog: Dialog = :closed, notice: Text = "" }

pub fn App.new(take letter: Letter) -> App { App { editor: Editor(letter) } }
