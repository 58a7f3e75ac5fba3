import test_tabs { BrowserTab, css, open_tab, wait }
import ../helpers { after_two_mistakes, book_at, move_book, shelf }
import ../rules/corrections { corrections_for }
import ../rules/label { Segment }
import ../rules/parse { parse }

with test_tabs

fn marks_on_shelf(tab: BrowserTab) -> List<List<Text>> { shelf(tab).map(text => parse(text).marks) }

// Sorts a drill by the value of its digits, without the page's own rules.
fn sort_by_value(tab: BrowserTab, segment: Segment) {
  // Zeros bring a Cutter's digits to one length, which makes them count as whole numbers do.
  width = if segment == :first_digits { 3 } else { 0 }
  for place in 0..8 {
    values =
      marks_on_shelf(tab).map(marks => marks[Int(segment)].pad_end(width, '0').to_int() else 0)
    move_book(tab, values.find(values.sorted()[place]) else place, place)
  }
}

test "a mistake leads to a drill on its segment, and a perfect drill clears it" {
  set_time_limit(120s)
  tab = after_two_mistakes()
  expect tab.texts(css(".queue button")) == ["first Cutter digits", "missing year"]
  tab.click("Drill the first Cutter digits")
  expect tab.texts(css(".focus"))
    == ["These labels agree up to the first Cutter digits. Rule 5: Cutter digits are decimals"]
  labels = marks_on_shelf(tab)
  digits = Int(Segment.first_digits)
  expect labels.all(marks => marks[..digits] == labels[0][..digits])
  expect Set.of(labels.map(marks => marks[digits])).size == 8

  sort_by_value(tab, :first_digits)
  tab.click("Check the shelf")
  expect tab.is_visible("Every book is in its place")
  expect tab.texts(css(".queue button")) == ["missing year"]
  expect tab.is_visible("Drill the missing year")
}

test "each correction starts its own drill, which carries over to inspecting" {
  tab = after_two_mistakes()
  tab.click("Drill this: missing year")
  tab.click("Inspect")
  year = Int(Segment.year)
  labels = marks_on_shelf(tab)
  expect labels.all(marks => marks[..year] == labels[0][..year])
  expect labels.count(marks => marks[year] == "") == 6
}

test "the queue is there at the next visit, which opens on its first drill" {
  after_two_mistakes().close()
  tab = open_tab("/")
  expect tab.texts(css(".queue button")) == ["first Cutter digits", "missing year"]
  expect tab.has_text(css(".focus"), "first Cutter digits")
}

test "a double click checks the shelf, and doesn't skip the corrections" {
  tab = open_tab("/?shelf=Q2,Q1")
  tab.double_click("Check the shelf")
  expect tab.is_visible("1 book needs moving") and shelf(tab) == ["Q2", "Q1"]
}

test "a queued drill can be taken out of turn, and left for a mixed shelf" {
  tab = after_two_mistakes()
  tab.click("missing year")
  expect tab.texts(css(".focus"))
    == ["These labels agree up to the year. Rule 8: Nothing before something"]
  tab.click("New mixed shelf")
  expect tab.count(css(".focus")) == 0 and tab.count(css(".queue button")) == 2
}

test "a drill stays queued if it's left, put aside, reloaded or got wrong" {
  tab = after_two_mistakes()
  for step in ["missing year", "Inspect", "first Cutter digits", "Check the shelf", "Arrange"] {
    tab.click(step)
    tab.reload()
    expect tab.texts(css(".queue button")) == ["first Cutter digits", "missing year"]
  }
}

fn flag_the_strays(tab: BrowserTab) {
  for stray in corrections_for(shelf(tab).map(text => parse(text))) {
    tab.click(book_at(stray.place, "button"))
  }
}

test "a perfect inspection clears its drill, and keeps one that another tab queued meanwhile" {
  tab = after_two_mistakes()
  tab.click("Inspect")
  tab.click("missing year")
  flag_the_strays(tab)
  other = open_tab("/?shelf=Q10,Q9")
  other.click("Check the shelf")
  tab.click("Check the shelf")
  expect tab.count(css("#heading.success")) == 1 and other.count(css("#heading.success")) == 0
  expect tab.texts(css(".queue button")) == ["class number", "first Cutter digits"]
  expect other.texts(css(".queue button")) == ["class number", "first Cutter digits"]
}

test "a mistake on copies is rule 7's, but only a drill on copies clears it" {
  set_time_limit(120s)
  tab = open_tab("/?shelf=Q1 .A1 c.10,Q1 .A1 c.2,Q1 .A1 c.3")
  tab.click("Check the shelf")
  expect tab.texts(css(".report h3")) == ["Book 1 belongs at the end, after book 3"]
  expect tab.texts(css(".report :is(dt, .reason strong, .citation)"))
    == ["Book 2", "Book 1", "copy", "Rule 7: Volumes, issues, parts and copies are whole numbers"]
  expect tab.name_of(css(".rules > li:nth-child(7) .outcomes")) == "Your latest shelves: wrong"
  expect tab.texts(css(".queue button")) == ["copy"]

  tab.type("Book A", "Q1 v.2")
  tab.type("Book B", "Q1 v.10")
  tab.click("Drill this: volume")
  sort_by_value(tab, :volume)
  tab.click("Check the shelf")
  expect tab.is_visible("Every book is in its place")
    and tab.texts(css(".queue button")) == ["copy"]

  tab.click("Drill the copy")
  expect Set.of(shelf(tab).map(text => copy text.cut_text(" c.").0)).size == 1
  sort_by_value(tab, :copy_number)
  tab.click("Check the shelf")
  expect tab.is_visible("Every book is in its place") and tab.count(css(".queue")) == 0
}

test "each rule's card starts a drill on that rule" {
  tab = open_tab("/")
  for number in 1..=9 {
    tab.click("Drill rule {number}")
    expect tab.has_text(css(".focus"), "Rule {number}:") and tab.is_focused(css("#heading"))
  }
}

test "a rule that has several segments is drilled on each of them" {
  set_time_limit(120s)
  tab = open_tab("/")
  var drills = Set<Text>()
  for _ in 0..30 {
    if drills.size == 2 { break }
    tab.click("Drill rule 5")
    drills.add(tab.texts(css(".focus"))[0])
  }

  expect drills.size == 2
}

test "a drill that's started from far down the page scrolls into view" {
  tab = open_tab("/")
  tab.resize(1280, 700)
  tab.click("Drill rule 7")
  wait(1s)
  bookcase = tab.bounding_box(css(".bookcase"))
  expect bookcase.y > 0.0 and bookcase.y + bookcase.height < 700.0
}
