import ./samples { english, english_table }
import ./table_file

fn shown(braille: Code, number: Int, width: Width) -> Text {
  cells(braille, number, width).map(cell => dots.ascii(cell)).utf8_lossy()
}

test "a number is the number sign and its digits, if they fit" {
  expect shown(english, 98, 3) == "#IH" and shown(english, 10203, 6) == "#AJBJC"
  expect shown(english, 100, 3) fails :too_wide(100)
}

test "a page's number has the table's own sign and digits, however long" {
  braille = table_file.parse(
    english_table
      .replace("3456\nindicator", "4-3456\nindicator")
      .replace("digit 8  125", "digit 8 6-1256")
  )
  expect shown(braille, 98, 5) == `@#I,\`
  expect shown(braille, 98, 4) fails :too_wide(98)
}

test "a digit has to be in the table, as a digit" {
  braille = table_file.parse(english_table.replace("digit 8  125", each("", "sign 8 125")))
  expect shown(braille, 97, 3) == "#IG"
  expect shown(braille, 98, 3) fails :missing_digit(98, '8')
}
