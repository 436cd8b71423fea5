import ./bans
import ./samples { ascii, english, english_table, marked }
import ./table_file

fn braille_of(text: Str) -> Text { ascii(paragraph(english, marked(text), [])) }

test "capitals get their signs" {
  expect braille_of("Tom") == ",tom"
  expect braille_of("I saw UK TV") == ",i saw ,,uk ,,tv"
  expect braille_of("DVDs") == ",,dvd,'s"
  expect braille_of("McKAY") == ",mc,,kay"
  expect braille_of("U.S.A.") == ",u4,s4,a4"
  expect braille_of("TOM'S") == ",,tom',s"
  expect braille_of("É") == ",^/e"
}

test "numbers get their signs" {
  expect braille_of("2027") == "#bjbg"
  expect braille_of("£1,000.50") == "@l#a1jjj4ej"
  expect braille_of("9-10 7:30") == "#i-#aj #g3#cj"
  expect braille_of("a1") == "a#a"
}

test "a letter after a number isn't left to read as a digit" {
  expect braille_of("3a 31") == "#c;a #ca"
  expect braille_of("3.b") == "#c4;b"
  expect braille_of("3A 3k 3ka") == "#c,a #ck #cka"
}

test "a number isn't left to carry on through a sign that looks like a decimal point" {
  expect braille_of("5…a 5...a") == "#e;444a #e444;a"

  own = english_table.replace("sign …", "separator …") + "numeric U+202F 0\n"
  expect ascii(paragraph(table_file.parse(own), marked("5…a 5 a"), [])) == "#e;444a #e a"
}

test "a boundary changes no indicator" { expect braille_of("U|K 1|2 3|a |") == ",,uk #ab #c;a " }

test "each cell says which print it's for" {
  expect paragraph(english, marked("a|É☃"), []) == [
    Cell { dots: 1, origin: :character, from: 0, to: 1 },
    Cell { dots: 32, origin: :indicator(:capital), from: 2, to: 3 },
    Cell { dots: 24, origin: :character, from: 2, to: 3 },
    Cell { dots: 12, origin: :character, from: 2, to: 3 },
    Cell { dots: 17, origin: :character, from: 2, to: 3 },
    Cell { dots: 0, origin: :missing, from: 3, to: 4 },
  ]
}

test "a contraction is used only in the places that the table gives" {
  expect braille_of("can cans scan") == "c cans scan"               // whole word
  expect braille_of("concert bacon second") == "3c]t bacon second"  // start
  expect braille_of("eat seat sea") == "eat s1t sea"                // middle
  expect braille_of("ingot singer sing") == "9got s+] s+"           // middle or end
  expect braille_of("the then other bathe") == "! !n o!r ba!"       // anywhere
}

test "a whole word may have punctuation around it, but nothing attached by it" {
  expect braille_of("“Go!” so-so") == "8,g60 s-s"
  expect braille_of("go.com it/you and/or") == "go4com it_/y\\ &_/or"
  expect braille_of("sea's it's") == "sea's x's"
}

test "punctuation inside a word doesn't give it another start or end" {
  expect braille_of("O'Connor www.disney.com") == ",o',connor www4disney4com"
  expect braille_of("(contact) re-connect") == `"<3tact"> re-3nect`

  // Only what's also allowed in the middle may go there.
  expect braille_of("O'Shea and/each") == ",o',%ea &_/ea*"

  own = table_file.parse(english_table + "contraction ly 1246 end\n")
  expect ascii(paragraph(own, marked("family.org family."), [])) == "family4org fami$4"
}

test "a word doesn't end before its 's" {
  own = table_file.parse(english_table + "contraction ly 1246 end\n")
  expect ascii(paragraph(own, marked("Emily Emily's"), [])) == ",emi$ ,emily's"
}

test "a word is written in the fewest cells, and earlier entries settle a tie" {
  expect braille_of("thence") == "?;e"    // not the-n-c-e
  expect braille_of("dear") == "de>"      // not d-ea-r
  expect braille_of("coffee") == "c(fee"  // not c-o-ff-e-e
  expect braille_of("fenced") == "f;ed"   // not f-en-c-ed
}

test "a contraction may follow an indicator, but not hide one" {
  expect braille_of("The THE tHe THe") == ",! ,,! t,he ,,?,'e"
}

test "nothing is contracted after a digit" { expect braille_of("1st 3ed st1") == "#ast #c;ed st#a" }

test "a contraction doesn't cross a boundary" {
  expect braille_of("mishap mis|hap") == "mi%ap mishap"
  expect braille_of("sweetheart sweet|heart") == "swee!>t sweethe>t"
  expect braille_of("b|ut |but|") == "but b"
}

test "a boundary doesn't start or end a word" {
  expect braille_of("can|not s|ing se|a ba|con") == "cannot s+ sea bacon"
}

test "a contraction's cells stand for all of its letters" {
  cells = paragraph(english, marked("a Day"), [])[2..]
  expect cells.map(cell => (cell.from, cell.to)) == [(2, 5), (2, 5), (2, 5)]
  expect cells[0].origin is :indicator(:capital)
  expect cells[2].origin is :contraction(id) and english.contractions[id].name() == "day"
}

test "letters that would be read as another word get the letter sign" {
  expect braille_of("Plan B.") == ",plan ;,b4"
  expect braille_of("(x) x-ray CD cd") == `"<;x"> ;x-ray ;,,cd ;cd`
  expect braille_of("a I O but could") == "a ,i ,o b cd"
  expect braille_of("e.g. 4k don't") == "e4g4 #dk don't"
  expect braille_of("p's Q’s x's it's I'm") == ";p's ;,q's ;x's x's ,i'm"
}

test "punctuation that would be read as a contraction gets the letter sign" {
  expect braille_of("s,t seat") == "s;1t s1t"
  expect braille_of(".com discom") == ";4com 4com"
  expect braille_of("tea,cake yes!no") == "tea;1cake yes;6no"
  expect braille_of("Note:bring A,B") == ",note;3br+ ,a;1,b"
}

test "the reader can't see bans or boundaries, so they don't spare punctuation its letter sign" {
  expect ascii(paragraph(english, marked("s,t seat"), ["ea"])) == "s;1t seat"
  expect braille_of("s|,t s,|t") == "s;1t s;1t"
}

test "punctuation gets no letter sign where the contraction couldn't be, or after itself" {
  expect braille_of("Yes, at 10:30.") == ",yes1 at #aj3#cj4"
  expect braille_of("www.disney.com ...and .|.and") == "www4disney4com 444& 44&"
  expect braille_of("4b,c b/c") == "#d;b1c b_/c"
}

// Translates by the sample table, but with these words allowed in another place too.
fn also_allowed(place: Str, words: [Str], text: Str, forbidden: [Text] = []) -> Text {
  lines = english_table.lines().map(line => {
    if line.words().get(1) is some(word) and words.has(word) { "{line} {place}" } else { "{line}" }
  })

  ascii(paragraph(table_file.parse(lines.join("\n")), marked(text), forbidden))
}

fn with_joined(text: Str, forbidden: [Text] = []) -> Text {
  also_allowed("joined", ["but", "can", "it", "you"], text, forbidden)
}

test "joined letters that would be read as a contraction get the letter sign" {
  expect with_joined("b/c but/can B/C b2 2b/c") == ";b_/;c b_/c ;,b_/;,c ;b#b #b;b_/c"
  expect with_joined("b|/|c but/c", ["but", "can"]) == ";b_/;c but_/;c"
}

test "only a whole run of letters gets the letter sign, and never twice" {
  expect with_joined("ab/cb b|a/d") == "ab_/cb ba_/d"
  expect with_joined("b's b'c") == ";b's ;b';c"
}

test "a word that begins with a joined contraction keeps its own" {
  apostrophe: Str = each("'", "’")
  expect with_joined("I can{apostrophe}t come") == ",i c't come"
  expect with_joined("it{apostrophe}s you{apostrophe}ll") == "x's y'll"
  expect with_joined("I c't come") == ",i ;c't come" and with_joined("can/can you'd") == "c_/c y'd"
}

test "a word that begins with a joined contraction is spelled out if it can't have its own" {
  expect with_joined("I can't come", [each("can't", "can’t")]) == ",i can't come"
  expect with_joined("can|'t CAN'T") == "can't ,,can',t"
}

test "a word whose start could be contracted keeps its own contraction, or has neither" {
  expect also_allowed("start", ["friend"], "friends frs friendly") == "frs ;frs frly"
  expect also_allowed("start", ["friend"], "friends", ["friends"]) == "fri5ds"
  expect also_allowed("start", ["friend"], "friend|s") == "fri5ds"
}

test "a letter group may follow the letter sign" { expect braille_of("chn shd") == ";*n ;%d" }

test "a sign with a blank cell ends a word, as it does for the reader" {
  own = table_file.parse(english_table + "{each("sign", "numeric", "separator")} U+00A0 0\n")
  text = each("10 m", "Plan B", "you can", "1 234")
  expect ascii(paragraph(own, marked(text.replace(" ", "\u{a0}")), [])) == braille_of(text)

  spaced = table_file.parse(english_table + "sign ≡ 0-2356-0\n")
  expect ascii(paragraph(spaced, marked("x≡y"), [])) == ";x 7 ;y"
}

test "a contraction can be forbidden everywhere, and shorter ones take over" {
  expect ascii(paragraph(english, marked("The other day"), ["the", "day"])) == ",?e o?] day"
}

test "a contraction can be forbidden in one word, and allowed again" {
  var items = marked("cone cone")
  bans.forbid(english, edit items[..4], "con")
  bans.forbid(english, edit items[..4], "one")
  expect ascii(paragraph(english, items, [])) == "cone 3e"

  bans.allow(edit items[..4], "one")
  expect ascii(paragraph(english, items, [])) == `c"o 3e`
}

test "a ban in one word covers letters that are typed into it later" {
  var items = marked("s")
  bans.forbid(english, edit items, "ing")
  expect ascii(paragraph(english, items + marked("ing sing"), [])) == "s9g s+"
}
