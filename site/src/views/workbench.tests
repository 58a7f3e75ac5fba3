import random
import test_tabs { BrowserTab, css, open_blank_tab, open_tab, wait }
import ../helpers { move_book, open_copied_link, shelf, to_inspect }

with test_tabs

test "a copied link gives the shelf as it was dealt" {
  tab = open_tab("/")
  dealt = shelf(tab)
  move_book(tab, 0, 3)
  expect shelf(open_copied_link(tab)) == dealt
}

test "a reload doesn't bring back a linked shelf that's been left" {
  tab = open_tab("/?shelf=q2,q1")
  expect shelf(tab) == ["Q2", "Q1"]
  tab.click("New mixed shelf")
  expect shelf(tab).size == 8
  tab.reload()
  expect shelf(tab).size == 8
}

test "a broken link says so, and deals a shelf anyway" {
  tab = open_tab("/?shelf=Q2,what")
  expect warning_on(tab).starts_with("That link’s shelf couldn’t be read, so here’s another.")
  expect shelf(tab).size == 8
}

fn warning_on(tab: BrowserTab) -> Text {
  tab.texts(css(".toast[data-kind=warning]")).join("").replace(" ×", "")
}

test "a bad link's warning says what's wrong, and stays until it's dismissed" {
  (link, fault) = each(
    ("/?shelf=QA9,QA76.50,QA76%20.P", "Label 2 is “QA76.50”. The class decimal can't end in 0."),
    ("/?shelf=QA9", "A shelf takes 2 to 12 labels, and this has 1."),
    ("/?shelf=Q1,Q2&exercise=sort", "There’s no exercise called “sort”. Use arrange or inspect."),
  )
  tab = open_tab(link)
  wait(1m)
  expect warning_on(tab) == "That link’s shelf couldn’t be read, so here’s another. {fault}"
  expect tab.address() == link
  tab.click("Dismiss")
  wait(1s)
  expect tab.count(css(".toast")) == 0
}

test "a link is refused for each label that typing would refuse" {
  set_time_limit(120s)
  tab = open_blank_tab()
  for slip in [
    "QA76 Ha", "QA76 .P98 H 1920", "QA76 .P98 Harr", "QA76 .P98 1920 b", "QA76 .P98 1920ab",
    "QA76 .P98 c.02", "QA76 .P98 c2", "G1019 1970 .T5", "QA76 .P98 c.2 v.1",
  ] {
    tab.visit("/?shelf=Q1,{slip}")
    tab.type("Book A", slip)
    advice = tab.texts(css(".compare small"))[0]
    expect tab.is_visible("Waiting for two call numbers") and shelf(tab).size == 8
    expect warning_on(tab).ends_with("Label 2 is “{slip}”. {advice}")
  }
}

test "a link with a slip in it stays in the address, where it can be mended" {
  link = "/?shelf=QA9,QA76.50,QA100"
  expect open_tab(link).address() == link
}

test "a link leaves the address just if its shelf is on show" {
  set_time_limit(120s)
  labels = each("Q2,Q1", "Q2,Q1,", "Q2", "Q2" + ",Q1".repeat(12))
  link = "/?shelf={labels}&exercise={each("inspect", "inspct")}"
  tab = open_tab(link)
  shown = shelf(tab)
  expect tab.address() == if shown.join(",") == labels { "/" } else { link }
  tab.reload()
  expect shelf(tab) == shown
}

test "an exercise with no shelf isn't a link, and is left in the address" {
  tab = open_tab("/?exercise=inspect")
  expect tab.texts(css("#heading")) == ["Put these books in order"] and shelf(tab).size == 8
  expect tab.count(css(".toast")) == 0 and tab.address() == "/?exercise=inspect"
}

test "a link wins over the shelf that the tab was keeping" {
  tab = open_tab("/?shelf=Q2,Q1")
  tab.visit("/?shelf=R3,R1,R2")
  expect shelf(tab) == ["R3", "R1", "R2"]
}

const slips: List<Text> = ["oops", "QA", "QA076", "QA76.50", "QA76 .P", "QA76 v2", "Q1 c.2 v.1"]

test "a warning names the first bad label, or else the count, or else the exercise" {
  set_time_limit(120s)
  var rng = random.new(each(0..2))
  tab = open_blank_tab()
  for size in [1, 2, 12, 13] {
    for slip_count in 0..3 {
      var labels = List.filled(size, "Q1")
      for _ in 0..slip_count { labels[rng.below(size)] = slips[rng.below(slips.size)] }
      exercise = if rng.chance(0.5) { "inspect" } else { "sort" }
      tab.visit("/?exercise={exercise}&shelf={labels.join(", ")}")
      warning = warning_on(tab)
      if labels.find_where(it => it != "Q1") is some(at) {
        tab.type("Book A", labels[at])
        advice = tab.texts(css(".compare small"))[0]
        expect warning.ends_with("another. Label {at + 1} is “{labels[at]}”. {advice}")
      } else if size is 1 | 13 {
        expect warning.ends_with("another. A shelf takes 2 to 12 labels, and this has {size}.")
      } else {
        expect if exercise == "sort" { warning.contains("“sort”") } else { warning == "" }
      }
    }
  }
}

test "a warning can be dismissed on a phone, however long the text that it quotes" {
  tab = open_tab("/?shelf={"QA76;".repeat(400)}")
  tab.resize(340, 600)
  wait(1s)
  box = tab.bounding_box("Dismiss")
  expect 0.0 < box.x < 340.0 - box.width and 0.0 < box.y < 600.0 - box.height
}

test "a link to an inspection opens as one" {
  expect open_copied_link(open_tab(to_inspect)).is_visible("Find the misplaced books")
}
