import test_tabs { css, open_tab, wait }
import ../helpers { move_book, shelf }

with test_tabs

test "a copied link gives the shelf as it was dealt" {
  tab = open_tab("/")
  dealt = shelf(tab)
  move_book(tab, 0, 3)
  tab.click("Copy link")
  link = tab.copied() else ""
  expect link.starts_with("http")
  expect shelf(open_tab("/?{link.cut('?').1 else ""}", browser: "friend")) == dealt
}

test "a reload doesn't bring back a linked shelf that's been left" {
  tab = open_tab("/?shelf=q2,q1")
  expect shelf(tab) == ["Q2", "Q1"]
  tab.click("New mixed shelf")
  expect shelf(tab).size == 8
  tab.reload()
  expect shelf(tab).size == 8
}

test "a broken link says so, and deals a shelf anyway" {
  tab = open_tab("/?shelf=Q2,what")
  expect tab.is_visible("That link’s shelf couldn’t be read, so here’s another.")
  expect shelf(tab).size == 8
}

test "a bad link's warning says what's wrong, and stays until it's dismissed" {
  (link, fault) = each(
    ("/?shelf=QA9,QA76.50,QA76%20.P", "Label 2 is “QA76.50”. The class decimal can't end in 0."),
    ("/?shelf=QA9", "A shelf takes 2 to 12 labels, and this has 1."),
    ("/?shelf=Q1,Q2&exercise=sort", "There’s no exercise called “sort”. Use arrange or inspect."),
  )
  tab = open_tab(link)
  wait(1m)
  expect tab.texts(css(".toast[data-kind=warning]"))
    == ["That link’s shelf couldn’t be read, so here’s another. {fault}"]
  expect tab.address() == link
  tab.click("Dismiss")
  wait(1s)
  expect tab.count(css(".toast")) == 0
}

test "a link with a slip in it stays in the address, where it can be mended" {
  link = "/?shelf=QA9,QA76.50,QA100"
  expect open_tab(link).address() == link
}

test "a link leaves the address just if its shelf is on show" {
  set_time_limit(120s)
  labels = each("Q2,Q1", "Q2,Q1,", "Q2", "Q2" + ",Q1".repeat(12))
  link = "/?shelf={labels}&exercise={each("inspect", "inspct")}"
  tab = open_tab(link)
  shown = shelf(tab)
  expect tab.address() == if shown.join(",") == labels { "/" } else { link }
  tab.reload()
  expect shelf(tab) == shown
}

test "a link wins over the shelf that the tab was keeping" {
  tab = open_tab("/?shelf=Q2,Q1")
  tab.visit("/?shelf=R3,R1,R2")
  expect shelf(tab) == ["R3", "R1", "R2"]
}
