// Ways for page tests to read the shelf and to work on it.
import test_tabs { BrowserTab, css }

pub fn book_at(place: Int, part: Str) -> Text { css(".shelf > li:nth-child({place + 1}) {part}") }

pub fn shelf(tab: BrowserTab) -> List<Text> {
  List.filled_by(tab.count(css(".shelf > li")), place => tab.name_of(book_at(place, ".spine")))
}

pub fn move_book(tab: BrowserTab, from: Int, to: Int) {
  tab.press_in(book_at(from, "button"), "space")
  for _ in 0..(to - from).abs() {
    tab.press(if to > from { "right" } else { "left" })
  }

  tab.press("space")
}
