test "every cell reads back from its dot numbers" {
  cell = Dots(each(0..64))
  expect parse(numbers(cell)) == [cell]
}

test "hyphens join cells" {
  cells = parse("5-145-0") else panic("it's valid")
  expect cells.map(cell => pattern(cell)) == ['⠐', '⠙', '\u{2800}']
}

test "anything but the dots 1 to 6, once each, is refused" {
  expect parse(each("", "7", "11", "10", "1-", "-1", "1--2", "a", "1 2")) is none
}

test "Braille ASCII matches the published chart" {
  // The chart's order is ASCII's, from the space to the underscore.
  chart = "\u{2800}⠮⠐⠼⠫⠩⠯⠄⠷⠾⠡⠬⠠⠤⠨⠌⠴⠂⠆⠒⠲⠢⠖⠶⠦⠔⠱⠰⠣⠿⠜⠹⠈⠁⠃⠉⠙⠑⠋⠛⠓⠊⠚⠅⠇⠍⠝⠕⠏⠟⠗⠎⠞⠥⠧⠺⠭⠽⠵⠪⠳⠻⠘⠸".char_list()
  cell = Dots(each(0..64))
  expect chart[ascii(cell) - ' '] == pattern(cell)
}
