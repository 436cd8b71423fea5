import ./print
import ./samples { letter_of }

fn shown(text: Str, columns: Int) -> List<Text> {
  letter = letter_of(text)
  around(letter, Position {}, columns, 99).rows
    .map(row => { print.text_of(letter.items(row.paragraph)[row.from..row.to]) })
}

test "rows end after spaces, and a long word is cut" {
  expect shown("one two three\n\nabcdefghijk", 9) == ["one two ", "three", "", "abcdefgh", "ijk"]
}

test "a wide character takes two columns" { expect shown("日本語", 5) == ["日本", "語"] }

test "every row holds something, however narrow the screen" {
  expect shown("a 日", each(0, 1)) == ["a", " ", "日"]
}

test "what can't be seen gets a stand-in" {
  expect print.items_of("a\t\x1b\u{200b}\u{301}").map(item => glyph(item)) == "a□□□□".char_list()
}

test "a window reaches into the paragraphs around its position" {
  letter = letter_of("a\nb\none two\nc\nd")
  window = around(letter, Position { paragraph: 2, at: 4 }, 5, 2)
  expect window.rows.map(row => row.paragraph) == [1, 2, 2, 3, 4] and window.current == 2
  expect window.rows[1].position_at(letter, 99) == Position { paragraph: 2, at: 3 }
  expect window.rows[2].position_at(letter, 99) == Position { paragraph: 2, at: 7 }
}
