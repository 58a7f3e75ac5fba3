import test_tabs { css, open_blank_tab, open_tab, wait }
import ./helpers { book_at, move_book, reordered, shelf }

with test_tabs

test "the page opens on eight books, whose stickers spell their call numbers" {
  tab = open_tab("/")
  expect shelf(tab).size == 8
  expect tab.texts(css(".sticker")).map(it => it.replace(" ", ""))
    == shelf(tab).map(it => it.replace(" ", ""))
}

test "the keys move a book, and Escape puts it back" {
  tab = open_tab("/")
  dealt = shelf(tab)
  tab.press_in(book_at(5, "button"), "space")
  tab.press("left")
  tab.press("escape")
  expect shelf(tab) == dealt
  move_book(tab, 5, 2)
  expect shelf(tab) == reordered(dealt, [0, 1, 5, 2, 3, 4, 6, 7])
}

test "a book can be dragged, or clicked and then given a place" {
  tab = open_tab("/")
  tab.resize(1280, 800)
  dealt = shelf(tab)
  tab.point_at(book_at(2, "button"), 50.0, 200.0)
  tab.pointer_down()
  for x in [300.0, 450.0, 570.0] {
    tab.point_at(css(".shelf"), x, 240.0)
    wait(300ms)
  }

  tab.pointer_up()
  wait(1s)
  expect shelf(tab) == reordered(dealt, [0, 1, 3, 4, 5, 2, 6, 7])
  tab.click(book_at(7, "button"))
  tab.click(book_at(0, "button"))
  expect shelf(tab) == reordered(dealt, [7, 0, 1, 3, 4, 5, 2, 6])
}

test "the page fits a phone or a tablet, and no sticker is cut off" {
  set_time_limit(120s)
  tab = open_tab("/")
  tab.resize(each(340, 700, 980), 800)
  for step in ["Check the shelf", "Inspect", "Check the shelf"] {
    tab.click(step)
    expect not tab.overflows_horizontally(css("html"))
    for place in 0..8 {
      expect not tab.overflows_horizontally(book_at(place, ".sticker"))
    }
  }
}

test "on a phone, two taps move a book to another row" {
  tab = open_blank_tab()
  tab.add_touch_screen()
  tab.resize(390, 900)
  tab.visit("/?shelf=Q2,Q3,Q4,Q5,Q6,Q1")
  tab.tap("Move Q1")
  tab.tap("Move Q2")
  expect shelf(tab) == ["Q1", "Q2", "Q3", "Q4", "Q5", "Q6"]
}

test "random use never makes the page panic" {
  set_time_limit(120s)
  open_tab("/").run_random_steps(60)
}
