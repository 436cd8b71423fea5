// All that the screen shows.
import ./editor { Editor }
import ./letter { Letter }

// `forbidding` holds the selected row.
pub type Dialog = closed | forbidding(Size)

// `notice` is shown until the next key.
pub data App { editor: Editor, dialog: Dialog = :closed, notice: Text = "" }

pub fn App.new(take letter: Letter) -> App { App { editor: Editor(letter) } }
