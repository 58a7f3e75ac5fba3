import test_tabs { css, open_tab }
import ../helpers { move_book, shelf, tallies }

with test_tabs

test "each rule keeps a record, to which two tabs both add" {
  tab = open_tab("/?shelf=Q10,Q9,R1 2001,R1 1999")
  other = open_tab("/?shelf=Q10,Q9")
  move_book(tab, 2, 3)
  move_book(other, 0, 1)
  tab.double_click("Check the shelf")
  other.click("Check the shelf")
  expect tallies(tab) == ["+", "+-", "", "", "", "+", "", "", ""]
  expect tab.name_of(css(".rules > li:nth-child(2) .outcomes"))
    == "Your latest shelves: wrong, right"
  expect tab.count(css(".rules > li:nth-child(2) .wrong + .right")) == 1
}

test "a misplaced range is corrected, recorded and queued as any volume is" {
  tab = open_tab("/?shelf=Q1 v.10-12,Q1 v.4-6,Q1 v.7-9")
  tab.click("Check the shelf")
  expect tab.texts(css(".report h3")) == ["Book 1 belongs at the end, after book 3"]
  expect tab.texts(css(".report dt")) == ["Book 2", "Book 1"]
  expect tab.texts(css(".report mark")) == ["4-6", "10-12"]
  expect tab.texts(css(".report .reason")) == [
    "They first differ at the volume. A range files by its first number. As whole numbers, 4 is less than 10. Don’t go digit by digit here.",
  ]
  tab.reload()
  expect tallies(tab) == ["", "", "", "", "", "", "-", "", ""]
  expect tab.texts(css(".queue button")) == ["volume"]
  expect shelf(tab) == ["Q1 v.10-12", "Q1 v.4-6", "Q1 v.7-9"]
}

test "the record is cleared only after a yes" {
  tab = open_tab("/?shelf=Q10,Q9")
  expect tab.is_disabled("Clear my record")
  tab.click("Check the shelf")
  tab.click("Clear my record")
  tab.press("escape")
  expect tallies(tab).join("") == "-" and tab.count(css(".queue")) == 1
  tab.click("Clear my record")
  tab.click("Clear")
  expect tallies(tab).join("") == "" and tab.count(css(".queue")) == 0
  expect tab.is_visible("Next shelf")
}

test "volumes are ticked only if reading them digit by digit would have swapped two" {
  (labels, tally) = each(("Q1 v.3,Q1 v.2", ""), ("Q1 v.10,Q1 v.2", "+"))
  tab = open_tab("/?shelf={labels}")
  move_book(tab, 0, 1)
  tab.click("Check the shelf")
  expect tab.is_visible("Every book is in its place")
  expect tallies(tab) == ["", "", "", "", "", "", tally, "", ""]
}

test "an untouched shelf earns a cross if it's wrong, and no tick if it's right" {
  (labels, verdict, tally, queue) = each(
    ("Q1 v.10,Q1 v.2", "1 book needs moving", "-", "volume"),
    ("Q1 v.2,Q1 v.10", "Every book is in its place", "", ""),
  )
  tab = open_tab("/?shelf={labels}")
  tab.click("Check the shelf")
  expect tab.is_visible(verdict) and tallies(tab) == ["", "", "", "", "", "", tally, "", ""]
  expect tab.texts(css(".queue button")).join("") == queue
}

test "the record and the queue outlast Show the right order, a bad link and a reload" {
  is_reloaded = each(false, true)
  tab = open_tab("/?shelf=Q1 v.10,Q1 v.2")
  for step in ["Check the shelf", "Show the right order", "/?shelf=QA9,oops"] {
    if step.starts_with("/") { tab.visit(step) } else { tab.click(step) }
    if is_reloaded { tab.reload() }
    expect tallies(tab) == ["", "", "", "", "", "", "-", "", ""]
    expect tab.texts(css(".queue button")) == ["volume"]
  }
}

test "an inspector's tick needs a pair that stays, and that a misreader would swap" {
  (labels, stray, tally) = each(
    ("Q1 v.10,Q1 v.1,Q1 v.2", "Q1 v.10", ""),
    ("Q1 v.2,Q1 v.10,Q1 v.1", "Q1 v.1", "+"),
    ("Q1 pt.2,Q1 pt.10,Q1 pt.1", "Q1 pt.1", "+"),
  )
  tab = open_tab("/?shelf={labels}&exercise=inspect")
  for step in ["Flag {stray}", "Check the shelf"] { tab.click(step) }
  expect tab.is_visible("You found the misplaced book")
  expect tallies(tab) == ["", "", "", "", "", "", tally, "", ""]
}

test "that pair may be copies, though the stray is a volume" {
  (copies, tally) = each(("Q1 c.9,Q1 c.10", "+"), ("Q1 c.8,Q1 c.9", ""))
  tab = open_tab("/?shelf={copies},Q1 v.4,Q1 v.2,Q1 v.3&exercise=inspect")
  for step in ["Flag Q1 v.4", "Check the shelf"] { tab.click(step) }
  expect tab.texts(css("#heading")) == ["You found the misplaced book"]
  expect tallies(tab) == ["", "", "", "", "", "", tally, "", ""]
}

test "work letters are rule 9's, which has its own record" {
  link = "/?shelf=PZ7 .R7 Hb,PZ7 .R7 Ha,PZ7 .R7 Har"
  tab = open_tab(link)
  tab.click("Check the shelf")
  expect tab.texts(css(".report :is(h3, dt, code, mark, .reason, .citation)")) == [
    "Book 1 belongs at the end, after book 3",
    "Book 2",
    "PZ7 .R7 Ha",
    "Ha",
    "Book 1",
    "PZ7 .R7 Hb",
    "Hb",
    "They first differ at the first work letters. Alphabetically, Ha comes before Hb.",
    "Rule 9: Work letters and year letters are alphabetical",
  ]
  expect tab.texts(css(".queue button")) == ["first work letters"]
  tab.visit(link)
  move_book(tab, 0, 2)
  tab.click("Check the shelf")
  expect tallies(tab) == ["", "", "", "", "", "", "", "", "+-"]
}
