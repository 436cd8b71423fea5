// What all of a letter's pages share: their size, their numbering and their running title.
import ./numbering { FirstNumber }
import ./print { Item }
import ./wrap { Width }

pub type Height = Size where it >= 1

// The print of a running title, which is empty if there's none.
pub type Title = Text where not it.starts_with(" ") and not it.ends_with(" ")

// The usual size is that of 11 by 11½ inch braille paper. Without a first number, the pages have
// no numbers.
pub data PageSetup {
  cells: Width = 40,
  lines: Height = 25,
  first_number: FirstNumber? = none,
  title: Title = "",
} where first_number is none or lines >= 2

// How many of a page's lines its number takes, at the top.
pub fn PageSetup.number_lines(self) -> Size {
  if @first_number is none { 0 } else { 1 }
}

// The number of a page, which is counted from 0.
pub fn PageSetup.page_number(self, page: Size) -> Int? { (try @first_number) + page }

// The print that goes beside each page's number. Pages without numbers have none.
pub fn PageSetup.title_items(self) -> List<Item> {
  if @first_number is none { [] } else { print.items_of(@title) }
}
