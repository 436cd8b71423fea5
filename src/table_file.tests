// Eight lines, so that a test's own begin at line 9.
const base = """
  indicator capital 6
  indicator capital-word 6-6
  indicator capital-end 6-3
  indicator number 3456
  indicator letter 56
  indicator continuation 5
  letter a 1
  letter b 12

  """

fn mistake_in(text: Str) -> Text {
  _ = parse(text) catch mistake { return mistake.describe() }
  "none"
}

test "each kind of entry is read" {
  read = parse(base + "# A comment\r\n\r\n  sign # 456-1456\nseparator U+00A0 0\ndigit 1 1\n")
  expect read.character('#') == Character { kind: :sign, cells: [56, 57] }
  expect read.character('\u{a0}') == Character { kind: :separator, cells: [0] }
  expect read.character('1')?.kind == :digit
  expect read.character('B')?.cells == [3]
  expect read.character('c') is none
  expect read.indicator(:capital_end) == [32, 4]
}

test "the same letters may have a contraction for each place" {
  read =
    parse(base + "contraction ab 2 start middle\ncontraction ab 3 end\ncontraction ba 4 anywhere")
  expect read.contractions.map(each => each.places) == [[:start, :middle], [:end], Place.all]
  expect read.starting_with('A') == [0, 1] and read.starting_with('c').is_empty()
}

test "a byte-order mark is skipped" { expect mistake_in("\u{feff}" + base) == "none" }

test "a capital that would lose its dot isn't taken for its small letter" {
  expect parse(base + "letter i 24").character('İ') is none
}

test "a mistake is reported with its line" {
  (entry, expected) = each(
    ("letter c", "expected a kind of entry"),
    ("letter c 17", "isn't dot numbers"),
    ("letter c 14 start", "nothing after the dots"),
    ("leter c 14", "isn't a kind of entry"),
    ("letter ch 16", "isn't one character"),
    ("sign U+D800 16", "isn't one character"),
    ("letter C 14", "in lower case"),
    ("letter a 14", "already in the table"),
    ("sign c 14", "has to be a letter"),
    ("indicator italic 46", "isn't one of the indicators"),
    ("indicator number 46", "already in the table"),
    ("contraction ab 2", "say where it's allowed"),
    ("contraction ab 2 begin", "say where it's allowed"),
    ("contraction ac 2 word", "\"c\" isn't a small letter"),
    ("contraction Ab 2 word", "\"A\" isn't a small letter"),
    ("contraction ab. 2 word\nsign . 256", "made of letters"),
    ("contraction a-b 2 word\nseparator - 36", "made of letters"),
    ("contraction ab 2-3 word", "no shorter"),
    ("letter c 14-0", "a blank cell"),
    ("digit 0 0", "a blank cell"),
    ("indicator capital 0", "a blank cell"),
    ("contraction ab 0 word", "a blank cell"),
  )
  message = mistake_in(base + entry)
  expect message.starts_with("line 9: ") and message.contains(expected)
}

test "two contractions can't compete for the same letters and place" {
  text = base + "contraction ab 2 start end\ncontraction ab 3 end"
  expect mistake_in(text) == "line 10: line 9 already contracts \"ab\" there"
}

test "every indicator is needed, and the continuation sign is one cell" {
  expect mistake_in("") == "it needs a line \"indicator capital DOTS\""
  expect mistake_in(base.replace("continuation 5", "continuation 5-5")).contains("one cell")
}

test "no entry makes reading a table panic" (keyword: Kind?, name: Text, rest: Text) {
  _ = mistake_in(base + "{keyword?.name else "contraction"} {name} 2 {rest}")
}
