import test_tabs { css, open_tab }
import ./helpers { book_at, shelf }

with test_tabs

test "the page opens on eight books, whose stickers spell their call numbers" {
  tab = open_tab("/")
  expect shelf(tab).size == 8
  expect tab.texts(css(".sticker")).map(it => it.replace(" ", ""))
    == shelf(tab).map(it => it.replace(" ", ""))
}

test "the example in README.md runs as it's shown" {
  tab = open_tab("/?shelf=QA100,QA9,QA76.9,QA76.73")
  for step in ["Move QA100", "Move QA76.73"] { tab.click(step) }
  expect shelf(tab) == ["QA9", "QA76.9", "QA76.73", "QA100"]
  tab.click("Check the shelf")
  expect tab.texts(css("#heading, .report :is(h3, .reason, .citation)")) == [
    "1 book needs moving",
    "Book 3 belongs between books 1 and 2",
    "They first differ at the class decimal. As decimals, .73 is less than .90. It doesn’t matter that 73 is more than 9.",
    "Rule 3: After the point, it’s a decimal",
  ]
  tab.click("Drill the class decimal")
  expect shelf(tab).size == 8 and tab.has_text(css(".focus"), "agree up to the class decimal")
}

test "the page fits a phone or a tablet, and no sticker is cut off" {
  set_time_limit(120s)
  tab = open_tab("/")
  tab.resize(each(340, 700, 980), 800)
  for step in ["Check the shelf", "Inspect", "Check the shelf"] {
    tab.click(step)
    expect not tab.overflows_horizontally(css("html"))
    for place in 0..8 {
      expect not tab.overflows_horizontally(book_at(place, ".sticker"))
    }
  }
}

test "random use never makes the page panic" {
  set_time_limit(120s)
  open_tab("/").run_random_steps(60)
}
