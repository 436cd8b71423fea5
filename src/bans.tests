// Edits a letter a word at a time, as its writer thinks of it, and checks which words have a ban.
import random { Rng }
import ./choices
import ./editor { Editor }
import ./letter_file
import ./samples { letter_of, print_of }

data Word { text: Text, is_banned: Bool = false }

fn Word.has_letters(self) -> Bool { @text.chars.any(char => char is 'a' | 'B') }

// The editor's print is the words, with a separator between each two.
type Writer { editor: Editor, words: List<Word>, separator: Text, rng: Rng }

type Step =
  | forbid
  | allow
  | add_character
  | delete_character
  | type_word_before
  | type_word_after
  | run_word_on
  | delete_word_backward
  | delete_word_forward
  | join_and_part
  | open_again

fn Writer.some_text(edit self, size: Int) -> Text {
  List.filled_by(size, _ => ["a", "B", ".", "'", "2"][@rng.below(5)]).join("")
}

fn Writer.go_to(edit self, word: Int, at: Int) {
  @editor.move(:first, 80)
  for _ in 0..@words[..word].sum(each => each.text.size + 1) + at { @editor.move(:right, 80) }
}

fn Writer.type_at(edit self, word: Int, at: Int, text: Str) {
  @go_to(word, at)
  if @rng.below(4) == 0 { return @editor.insert(text) }
  for char in text.chars { @editor.insert("{char}") }
}

fn Writer.take_step(edit self, step: Step) {
  word = @rng.below(@words.size)
  text = copy @words[word].text
  (at, added) = (@rng.below(text.size), @some_text(3))
  match step {
    :forbid | :allow => {
      @go_to(word, at)
      @editor.set_forbidden("dis", :word, step is :forbid)
      @words[word].is_banned = step is :forbid and @words[word].has_letters()
    }
    :add_character => {
      gap = @rng.below(text.size + 1)
      @type_at(word, gap, added[..1])
      @words[word].text.insert(gap, added[..1])
    }
    :delete_character if text.size > 1 => {
      @go_to(word, at)
      @editor.delete_forward()
      @words[word].text = text[..at] + text[at + 1..]
      if not @words[word].has_letters() { @words[word].is_banned = false }
    }
    :type_word_before => {
      @type_at(word, 0, added + @separator)
      @words.insert(word, Word { text: added })
    }
    :type_word_after => {
      // It goes before any punctuation or digits at the end, which then belong to it.
      end = max(text.trim_end_chars(ascii_set(".'2")).size, 1)
      @type_at(word, end, @separator + added)
      @words[word].text = text[..end]
      @words.insert(word + 1, Word { text: added + text[end..] })
    }
    :run_word_on => {
      @type_at(word, text.size, added)
      @type_at(word, text.size, @separator)
      @words.insert(word + 1, Word { text: added })
    }
    :delete_word_backward if word + 1 < @words.size => {
      @go_to(word + 1, 0)
      for _ in 0..=text.size { @editor.delete_backward() }
      _ = @words.remove(word)
    }
    :delete_word_forward if word > 0 => {
      @go_to(word, -1)
      for _ in 0..=text.size { @editor.delete_forward() }
      _ = @words.remove(word)
    }
    :join_and_part if word > 0 => {
      @go_to(word, 0)
      @editor.delete_backward()
      @editor.insert(@separator)
    }
    :open_again => @editor =
      Editor(letter_file.decode(@editor.letter.braille, letter_file.encode(@editor.letter)))
    else => {}
  }
}

test "whatever is typed or deleted, a ban stays with its word and reaches no other" (seed: u64) {
  var rng = random.new(seed)
  separator = [" ", "-", "\n"][rng.below(3)]
  var writer = Writer {
    editor: Editor(letter_of("aB.")),
    words: [Word { text: "aB." }],
    separator,
    rng,
  }

  for _ in 0..40 {
    writer.take_step(Step.all[writer.rng.below(Step.all.size)])
    expect print_of(writer.editor.letter)
      == writer.words.map(word => copy word.text).join(separator)

    var editor = copy writer.editor
    editor.move(:first, 80)
    for word in writer.words {
      listed = choices.at_caret(editor.letter, editor.caret)
      expect listed.any(choice => choice.forbidden.has(:word)) == word.is_banned
      for _ in 0..=word.text.size { editor.move(:right, 80) }
    }
  }
}
