// Saves that this page didn't write: those of older pages, and those that make no sense.
import test_tabs { css, open_tab }
import ./helpers { after_two_mistakes, book_at, shelf, tallies, to_inspect }

with test_tabs

// These are as the page saved them before there were extras.
const old_progress = `{"to_drill":[{"segment":"volume","rule":"volume"}],"attempts":[{"rule":"volume","outcome":"wrong"}]}`
const old_shelf = `{"exercise":"arrange","books":[{"id":0,"label":{"marks":["Q","1","","A","1","B","2","1999","10"]}},{"id":2,"label":{"marks":["Q","1","","A","1","","","",""]}},{"id":1,"label":{"marks":["Q","1","","A","1","B","2","1999","2"]}}],"flagged":[],"is_checked":false}`
const old_inspection = `{"exercise":"inspect","focus":{"segment":"year","rule":"nothing_first"},"books":[{"id":0,"label":{"marks":["Q","1","5","","","","","1999",""]}},{"id":1,"label":{"marks":["Q","1","5","","","","","","3"]}}],"flagged":[1],"is_checked":false}`

test "the record, the queue and the shelves that were saved before there were extras come back" {
  tab = open_tab("/")
  tab.store(:local, "progress", old_progress)
  tab.store(:session, "shelf", old_shelf, is_heard: false)
  tab.store(:session, "set_aside", old_inspection, is_heard: false)

  // The second reload reads what this page saved in their place.
  for _ in 0..2 {
    tab.reload()
    expect tallies(tab) == ["", "", "", "", "", "", "-", "", ""]
    expect tab.texts(css(".queue button")) == ["volume"]
    expect shelf(tab) == ["Q1 .A1 B2 1999 v.10", "Q1 .A1", "Q1 .A1 B2 1999 v.2"]
    tab.click("Inspect")
    expect shelf(tab) == ["Q1.5 1999", "Q1.5 v.3"]
      and tab.has_text(css(".focus"), "up to the year.")
    expect tab.attribute("Flag Q1.5 v.3", "aria-pressed") == "true"
    tab.click("Arrange")
  }
}

test "a saved shelf comes back with its flags, unless they make no sense" {
  (flags, is_kept) = each(("[2]", true), ("[2,2]", false), ("[7]", false), ("[-1]", false))
  tab = open_tab(to_inspect)
  tab.click(book_at(2, "button"))
  saved = tab.stored(:session, "shelf") else ""
  expect saved.contains("[2]")
  tab.store(:session, "shelf", saved.replace("[2]", flags))
  tab.reload()
  expect (shelf(tab).size, tab.count(css(".slip"))) == if is_kept { (7, 1) } else { (8, 0) }
}

test "a saved drill that makes no sense is ignored" {
  tab = after_two_mistakes()
  saved = tab.stored(:local, "progress") else ""
  expect saved.contains("first_digits")
  tab.store(:local, "progress", saved.replace("first_digits", "volume"))
  later = open_tab("/")
  expect shelf(later).size == 8 and later.count(css(".focus")) == 0
}
