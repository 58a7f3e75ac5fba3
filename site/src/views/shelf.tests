import test_tabs { css, open_blank_tab, open_tab, wait }
import ../helpers { book_at, move_book, reordered, shelf, two_strays }

with test_tabs

test "the keys move a book, and Escape puts it back" {
  tab = open_tab("/")
  dealt = shelf(tab)
  tab.press_in(book_at(5, "button"), "space")
  tab.press("left")
  tab.press("escape")
  expect shelf(tab) == dealt
  move_book(tab, 5, 2)
  expect shelf(tab) == reordered(dealt, [0, 1, 5, 2, 3, 4, 6, 7])
}

test "a book can be dragged, or clicked and then given a place" {
  tab = open_tab("/")
  tab.resize(1280, 800)
  dealt = shelf(tab)
  tab.point_at(book_at(2, "button"), 50.0, 200.0)
  tab.pointer_down()
  for x in [300.0, 450.0, 570.0] {
    tab.point_at(css(".shelf"), x, 240.0)
    wait(300ms)
  }

  tab.pointer_up()
  wait(1s)
  expect shelf(tab) == reordered(dealt, [0, 1, 3, 4, 5, 2, 6, 7])
  tab.click(book_at(7, "button"))
  tab.click(book_at(0, "button"))
  expect shelf(tab) == reordered(dealt, [7, 0, 1, 3, 4, 5, 2, 6])
}

test "on a phone, two taps move a book to another row" {
  tab = open_blank_tab()
  tab.add_touch_screen()
  tab.resize(390, 900)
  tab.visit("/?shelf=Q2,Q3,Q4,Q5,Q6,Q1")
  tab.tap("Move Q1")
  tab.tap("Move Q2")
  expect shelf(tab) == ["Q1", "Q2", "Q3", "Q4", "Q5", "Q6"]
}

test "identical labels may change places" {
  tab = open_tab("/?shelf=Q2,Q2,Q1")
  move_book(tab, 2, 0)
  move_book(tab, 1, 2)
  tab.click("Check the shelf")
  expect tab.is_visible("Every book is in its place") and tab.count(css(".misplaced")) == 0
}

test "the right order can be shown, without changing the marking" {
  tab = open_tab(two_strays)
  dealt = shelf(tab)
  tab.click("Check the shelf")
  tab.click("Show the right order")
  expect shelf(tab)
    == ["QA9", "QA76 .P2 1999", "QA76 .P73", "QA76 .P9", "QA76 .P95", "QA76.5", "QA100"]
  expect tab.texts(css(".place")) == ["2", "3", "6", "4", "5", "7", "1"]
  expect tab.texts(css(".misplaced .place")) == ["6", "1"]
  expect tab.texts(css(".deciding")) == ["76", "73", "9", "95", ".5", "100"]
  expect tab.is_visible("2 books need moving")
  expect tab.has_text(css("#heading + p"), "puts it after the one before")
  tab.click("Show the right order")
  expect shelf(tab) == dealt and tab.has_text(css("#heading + p"), "the fewest that have to move")
  tab.click("Show the right order")
  tab.click("New mixed shelf")
  expect tab.count(css(".deciding")) == 0 and tab.is_visible("Check the shelf")
  tab.click("Check the shelf")
  expect not tab.is_checked("Show the right order")
}

test "a shelf that's right shows what put each book after the one before" {
  tab = open_tab("/?shelf=Q9,Q10,Q10 1999")
  tab.click("Check the shelf")
  expect tab.texts(css(".deciding")) == ["10", "1999"]
}
