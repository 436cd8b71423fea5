// All that the screen shows.
import ./editor { Editor }
import ./letter { Letter }

// `notice` is shown until the next key.
pub data App { editor: Editor, notice: Text = "" }

pub fn App.new(take letter: Letter) -> App { App { editor: Editor(letter) } }
