import test_tabs { css, open_tab }
import ./helpers { book_at, shelf }

with test_tabs

test "the page opens on eight books, whose stickers spell their call numbers" {
  tab = open_tab("/")
  expect shelf(tab).size == 8
  expect tab.texts(css(".sticker")).map(it => it.replace(" ", ""))
    == shelf(tab).map(it => it.replace(" ", ""))
}

test "the page fits a phone or a tablet, and no sticker is cut off" {
  set_time_limit(120s)
  tab = open_tab("/")
  tab.resize(each(340, 700, 980), 800)
  for step in ["Check the shelf", "Inspect", "Check the shelf"] {
    tab.click(step)
    expect not tab.overflows_horizontally(css("html"))
    for place in 0..8 {
      expect not tab.overflows_horizontally(book_at(place, ".sticker"))
    }
  }
}

test "random use never makes the page panic" {
  set_time_limit(120s)
  open_tab("/").run_random_steps(60)
}
