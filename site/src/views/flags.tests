// Flagging books on a shelf to inspect, and the verdict on those flags.
import test_tabs { css, open_tab }
import ../helpers { book_at, inspected, to_inspect }

with test_tabs

test "a slip stands in the book that was flagged, before and after the check" {
  tab = open_tab(to_inspect)
  for step in [book_at(2, "button"), "Check the shelf"] {
    tab.click(step)
    expect tab.count(css(".slip")) == 1 and tab.count(book_at(2, ".slip")) == 1
  }
}

test "a second tap takes a flag off" {
  tab = inspected([0, 6, 0])
  expect tab.is_visible("You found 0 of the 2 misplaced books, with 1 needless flag")
  expect tab.texts(css(".alert")) == ["You flagged book 7, but it can stay where it is."]
}

test "nothing gives the answer away before the shelf is checked" {
  tab = open_tab(to_inspect)
  for place in [0, 4] { tab.click(book_at(place, "button")) }
  signs = css("#heading.success, .misplaced, .corrections li")
  expect tab.texts(css("#heading")) == ["Find the misplaced books"] and tab.count(signs) == 0
  tab.click("Check the shelf")
  expect tab.count(signs) == 5
}

test "a lone stray is either found or missed" {
  (flag, verdict) = each(
    ("Flag Q3", "You found the misplaced book"),
    ("Flag Q2", "You missed the misplaced book, with 1 needless flag"),
  )
  tab = open_tab("/?exercise=inspect&shelf=Q3,Q1,Q2")
  tab.click(flag)
  tab.click("Check the shelf")
  expect tab.texts(css("#heading")) == [verdict]
}

test "either of two swapped books may be flagged" {
  choice = each(4, 5)
  tab = inspected([0, choice])
  expect tab.is_visible("You found 2 of the 2 misplaced books")
  expect tab.texts(css(".misplaced .place")) == ["1", "{choice + 1}"]
  expect tab.count(css(".slip")) == 2 and tab.count(css(".alert")) == 0
}

test "flagging the books that a stray has shifted misses just that one" {
  tab = inspected([3, 1, 2, 4])
  expect tab.is_visible("You found 1 of the 2 misplaced books, with 3 needless flags")
  expect tab.texts(css(".corrections .badge")) == ["Missed", "Found"]
  expect tab.texts(css(".queue button")) == ["class number"]
  expect tab.texts(css(".alert"))
    == ["You flagged books 2, 3 and 4, but they can stay where they are."]
}

test "a needless flag costs the praise and the credit, but isn't an error" {
  is_careful = each(true, false)

  // The added books stay, and misreading either rule would swap two of them.
  tab = open_tab("{to_inspect},S9,S10 .B73,S10 .B9")
  for place in [0, 4] { tab.click(book_at(place, "button")) }
  if not is_careful { tab.click(book_at(6, "button")) }
  tab.click("Check the shelf")
  expect tab.count(css("#heading.success")) == Int(is_careful)
  expect tab.count(css(".outcomes .right")) == 2 * Int(is_careful)
  expect tab.count(css(".outcomes .wrong, .queue")) == 0
}
