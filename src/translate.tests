import ./samples { ascii, english, marked }

fn braille_of(text: Str) -> Text { ascii(paragraph(english, marked(text))) }

test "capitals get their signs" {
  expect braille_of("Tom") == ",tom"
  expect braille_of("I saw UK TV") == ",i saw ,,uk ,,tv"
  expect braille_of("DVDs") == ",,dvd,'s"
  expect braille_of("McKAY") == ",mc,,kay"
  expect braille_of("U.S.A.") == ",u4,s4,a4"
  expect braille_of("TOM'S") == ",,tom',s"
  expect braille_of("É") == ",^/e"
}

test "numbers get their signs" {
  expect braille_of("2027") == "#bjbg"
  expect braille_of("£1,000.50") == "@l#a1jjj4ej"
  expect braille_of("9-10 7:30") == "#i-#aj #g3#cj"
  expect braille_of("a1") == "a#a"
}

test "a letter after a number isn't left to read as a digit" {
  expect braille_of("3a 31") == "#c;a #ca"
  expect braille_of("3.b") == "#c4;b"
  expect braille_of("3A 3k 3ka") == "#c,a #ck #cka"
}

test "a boundary changes no indicator" { expect braille_of("U|K 1|2 3|a |") == ",,uk #ab #c;a " }

test "each cell says which print it's for" {
  expect paragraph(english, marked("a|É☃")) == [
    Cell { dots: 1, origin: :character, from: 0, to: 1 },
    Cell { dots: 32, origin: :indicator(:capital), from: 2, to: 3 },
    Cell { dots: 24, origin: :character, from: 2, to: 3 },
    Cell { dots: 12, origin: :character, from: 2, to: 3 },
    Cell { dots: 17, origin: :character, from: 2, to: 3 },
    Cell { dots: 0, origin: :missing, from: 3, to: 4 },
  ]
}
