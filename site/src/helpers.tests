// Ways for page tests to read the shelf and to work on it.
import test_tabs { BrowserTab, css, open_tab }

pub fn book_at(place: Int, part: Str) -> Text { css(".shelf > li:nth-child({place + 1}) {part}") }

pub fn shelf(tab: BrowserTab) -> List<Text> {
  List.filled_by(tab.count(css(".shelf > li")), place => tab.name_of(book_at(place, ".spine")))
}

pub fn move_book(tab: BrowserTab, from: Int, to: Int) {
  tab.press_in(book_at(from, "button"), "space")
  carry_by_arrows(tab, from, to)
  tab.press("space")
}

pub fn carry_by_arrows(tab: BrowserTab, from: Int, to: Int) {
  for _ in 0..(to - from).abs() {
    tab.press(if to > from { "right" } else { "left" })
  }
}

pub fn reordered(books: [Text], places: [Int]) -> List<Text> { places.map(place => books[place]) }

// Presses Copy link, and opens that link in someone else's browser.
pub fn open_copied_link(tab: BrowserTab) -> BrowserTab {
  tab.click("Copy link")
  link = tab.copied() else ""
  expect link.starts_with("http")
  open_tab("/?{link.cut('?').1 else ""}", browser: "friend")
}

// Books 1 and 6 are misplaced.
pub const two_strays = "/?shelf=QA100,QA9,QA76 .P2 1999,QA76 .P9,QA76 .P95,QA76 .P73,QA76.5"

// Book 1 belongs fourth, and books 5 and 6 are swapped.
pub const to_inspect = "/?exercise=inspect&shelf=Q40,Q5,Q6,Q7,R1 .B9,R1 .B73,S1"

// Opens that shelf, flags the books at these places, and checks it.
pub fn inspected(places: [Int]) -> BrowserTab {
  tab = open_tab(to_inspect)
  for place in places { tab.click(book_at(place, "button")) }
  tab.click("Check the shelf")
  tab
}

// Returns each rule's record, as in "+-" for one right and one wrong.
pub fn tallies(tab: BrowserTab) -> List<Text> {
  List.filled_by(9, at => {
    card = ".rules > li:nth-child({at + 1})"
    "+".repeat(tab.count(css("{card} .right"))) + "-".repeat(tab.count(css("{card} .wrong")))
  })
}

// This queues the drills on first Cutter digits and on a missing year.
pub fn after_two_mistakes() -> BrowserTab {
  tab = open_tab("/?shelf=Q1 .B9,Q1 .B73,R1 1999,R1")
  tab.click("Check the shelf")
  tab
}
