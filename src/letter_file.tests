import ./emboss
import ./letter { Position }
import ./samples { english, lines_of }

const sample =
  `{"cells_per_line":8,"lines_per_page":3,"forbidden_everywhere":["the"],"paragraphs":[`
    + `[{"text":"mis"},"boundary",{"text":"hap "},{"forbidding":["dish",["dis"]]}],[],[{"text":"the"}]]}`

test "a saved letter is read with its marks and page size, and written as it was" {
  letter = decode(Frozen.of(english), sample)
  expect lines_of(letter) == ["mishap", "di%", "", "?e"]
  expect encode(letter) == sample
}

const laid_out = `{"cells_per_line":10,"lines_per_page":3,"forbidden_everywhere":[],`
  + `"paragraphs":[[{"text":"a"}],[{"text":"i"}]],`
  + `"formats":[{"style":"heading","is_marked":false},{"style":"body","is_marked":true}],`
  + `"first_page_number":7}`

test "a letter with styles, a new page and numbers is read, and written as it was" {
  letter = decode(Frozen.of(english), laid_out)
  expect lines_of(letter) == ["    a", "  i"] and letter.page_count() == 2
  expect encode(letter) == laid_out
}

test "a letter with a running title is read, and written as it was, with or without numbers" {
  contents = each(sample, laid_out).trim_suffix("}") + `,"running_title":"Club news"}`
  letter = decode(Frozen.of(english), contents)
  expect letter.setup.title == "Club news" and encode(letter) == contents
  expect decode(Frozen.of(english), contents.replace("Club", " Club")) fails json.Error { .. }
}

test "a layout that can't be is refused" {
  (right, wrong) = each((":3", ":1"), (":7", ":0"), ("body", "verse"), (`,[{"text":"i"}]`, ""))
  expect decode(Frozen.of(english), laid_out.replace(right, wrong)) fails json.Error { .. }
}

test "the bans in a saved letter cover both apostrophes" {
  var letter = decode(
    Frozen.of(english),
    `{"cells_per_line":40,"lines_per_page":25,"forbidden_everywhere":["it’s","can't","can’t"],`
      + `"paragraphs":[[{"text":"it's can't "},{"forbidding":["that’s",["that's"]]}]]}`,
  )
  expect lines_of(letter) == ["it's can't ?at's"]

  letter.forbid_everywhere("can’t", false)
  expect lines_of(letter) == ["it's c't ?at's"]
}

test "a ban that was saved on punctuation goes to its word's letters, if it has any" {
  var letter = decode(
    Frozen.of(english),
    `{"cells_per_line":40,"lines_per_page":25,"forbidden_everywhere":[],"paragraphs":[`
      + `[{"forbidding":["dish.",["dis"]]}],[{"text":"Dish"},{"forbidding":[".",["dis"]]}],`
      + `[{"text":"dish "},{"forbidding":[".",["dis"]]}]]}`,
  )
  expect lines_of(letter) == ["di%4", ",di%4", "4h 4"]

  for paragraph in 0..3 {
    _ = letter.insert(Position { paragraph, at: letter.items(paragraph).size - 1 }, " display")
  }

  expect lines_of(letter) == ["di% 4play4", ",di% 4play4", "4h  4play4"]
}

test "a letter with a ban on punctuation keeps its print and all of its settings" {
  letter = decode(
    Frozen.of(english),
    `{"cells_per_line":20,"lines_per_page":3,"forbidden_everywhere":["the"],`
      + `"paragraphs":[[{"text":"the Dish"},{"forbidding":[".",["dis"]]}]],`
      + `"formats":[{"style":"body","is_marked":false}],`
      + `"first_page_number":7,"running_title":"Club news"}`,
  )
  expect emboss.brf(letter) == ",CLUB NEWS        #G\r\n  ?E ,DI%4\r\n\x0c"
  expect letter.cell_count() == 30
}

test "any letter reads back the same" (
  setup: PageSetup,
  forbidden: List<Text>,
  drafts: List<Draft>,
) {
  letter = Letter(Frozen.of(english), setup, forbidden, drafts)
  read = decode(letter.braille, encode(letter))
  expect read.paragraphs == letter.paragraphs
    and read.setup == setup
    and read.forbidden == forbidden
}

test "a file that isn't a letter of this version is refused" {
  too_narrow = sample.replace(":8", ":1")
  from_a_later_version = sample.replace(`"lines_per_page"`, `"margin":2,"lines_per_page"`)
  contents: Str = each("", "Dear Ann", `{}`, too_narrow, from_a_later_version)
  expect decode(Frozen.of(english), contents) fails json.Error { .. }
}
