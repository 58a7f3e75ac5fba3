import random
import test_tabs { BrowserTab, css, open_blank_tab, open_tab }
import ../helpers { book_at, move_book, shelf, two_strays }

with test_tabs

test "each correction names its books, its segment and its rule" {
  tab = open_tab(two_strays)
  expect tab.count(css(".corrections li")) == 0
  tab.click("Check the shelf")
  expect tab.is_visible("2 books need moving") and tab.is_focused(css("#heading"))
  expect tab.texts(css(".misplaced .place")) == ["1", "6"]
  expect tab.texts(css(".deciding")) == ["100", "73"]
  expect tab.texts(css(".corrections h3"))
    == ["Book 1 belongs at the end, after book 7", "Book 6 belongs between books 3 and 4"]
  expect tab.texts(css(".corrections dt")) == ["Book 2", "Book 1", "Book 6", "Book 5"]
  expect tab.texts(css(".corrections code")) == ["QA9", "QA100", "QA76 .P73", "QA76 .P95"]
  expect tab.texts(css(".corrections mark")) == ["9", "100", "73", "95"]
  expect tab.texts(css(".corrections .reason")) == [
    "They first differ at the class number. As whole numbers, 9 is less than 100. Don’t go digit by digit here.",
    "They first differ at the first Cutter digits. As decimals, .73 is less than .95.",
  ]
  expect tab.texts(css(".corrections .citation"))
    == ["Rule 2: The class number is whole", "Rule 5: Cutter digits are decimals"]
}

test "one book at the wrong end is one error" {
  tab = open_tab("/?shelf=Q2,Q3,Q4,Q5,Q6,Q1")
  tab.click("Check the shelf")
  expect tab.is_visible("1 book needs moving") and tab.count(css(".corrections li")) == 1
}

test "identical labels may change places" {
  tab = open_tab("/?shelf=Q2,Q2,Q1")
  move_book(tab, 2, 0)
  move_book(tab, 1, 2)
  tab.click("Check the shelf")
  expect tab.is_visible("Every book is in its place") and tab.count(css(".misplaced")) == 0
}

test "a book that's still in the hand is checked where it's shown, unless Escape has put it back" {
  (labels, keys, marked, verdict, errors) = each(
    ("Q2,Q1,Q3", "right", "Q1,Q2,Q3", "Every book is in its place", 0),
    ("Q1,Q2,Q3", "right", "Q2,Q1,Q3", "1 book needs moving", 1),
    ("Q1,Q2,Q3", "right escape", "Q1,Q2,Q3", "Every book is in its place", 0),
  )
  tab = open_tab("/?shelf={labels}")
  tab.press_in(book_at(0, "button"), "space")
  for key in keys.split(' ') { tab.press(key) }
  tab.click("Check the shelf")
  expect shelf(tab).join(",") == marked and tab.texts(css("#heading")) == [verdict]
  for sign in [".corrections li", ".outcomes .wrong", ".queue button"] {
    expect tab.count(css(sign)) == errors
  }
}

test "the right order can be shown, without changing the marking" {
  tab = open_tab(two_strays)
  dealt = shelf(tab)
  tab.click("Check the shelf")
  tab.click("Show the right order")
  expect shelf(tab)
    == ["QA9", "QA76 .P2 1999", "QA76 .P73", "QA76 .P9", "QA76 .P95", "QA76.5", "QA100"]
  expect tab.texts(css(".place")) == ["2", "3", "6", "4", "5", "7", "1"]
  expect tab.texts(css(".misplaced .place")) == ["6", "1"]
  expect tab.texts(css(".deciding")) == ["76", "73", "9", "95", ".5", "100"]
  expect tab.is_visible("2 books need moving")
  expect tab.has_text(css("#heading + p"), "puts it after the one before")
  tab.click("Show the right order")
  expect shelf(tab) == dealt and tab.has_text(css("#heading + p"), "the fewest that have to move")
  tab.click("Show the right order")
  tab.click("New mixed shelf")
  expect tab.count(css(".deciding")) == 0 and tab.is_visible("Check the shelf")
  tab.click("Check the shelf")
  expect not tab.is_checked("Show the right order")
}

test "a shelf that's right shows what put each book after the one before" {
  tab = open_tab("/?shelf=Q9,Q10,Q10 1999")
  tab.click("Check the shelf")
  expect tab.texts(css(".deciding")) == ["10", "1999"]
}

test "a card names the staying books on each side of its gap" {
  (labels, heading, compared) = each(
    ("Q5,Q1,Q2,Q3,Q4,Q6", "Book 1 belongs between books 5 and 6", "Book 2, Book 1"),
    ("Q2,Q3,Q1", "Book 3 belongs at the start, before book 1", "Book 3, Book 2"),
  )
  tab = open_tab("/?shelf={labels}")
  tab.click("Check the shelf")
  expect tab.texts(css(".corrections h3")) == [heading] and tab.count(css(".sharing")) == 0
  expect tab.texts(css(".corrections dt")).join(", ") == compared
  expect tab.texts(css(".corrections .reason strong")) == ["class number"]
}

test "the cards of books that share a gap give their order" {
  tab = open_tab("/?shelf=Q6,Q5,Q1,Q2,Q3")
  tab.click("Check the shelf")
  expect tab.texts(css(".corrections h3"))
    == ["Book 1 belongs at the end, after book 5", "Book 2 belongs at the end, after book 5"]
  expect tab.texts(css(".sharing")) == List.filled(2, "Books 2 and 1 go there, in that order.")
}

// Book 4 is leaving, so the arrows on its two sides lead to the same place.
test "books share a gap when they come to it from both sides, and identical ones keep their order" {
  tab = open_tab("/?shelf=Q6,Q1,Q2,Q99,Q7,Q8,Q9,Q6,Q5")
  tab.click("Check the shelf")
  expect tab.texts(css(".corrections h3")) == [
    "Book 1 belongs between books 3 and 5",
    "Book 4 belongs at the end, after book 7",
    "Book 8 belongs between books 3 and 5",
    "Book 9 belongs between books 3 and 5",
  ]
  expect tab.texts(css(".sharing")) == List.filled(3, "Books 9, 1 and 8 go there, in that order.")
}

test "ranges that start alike can share a gap, and each card gives its own reason" {
  tab = open_tab("/?shelf=Q1 v.1-12,Q1 v.1-3 no.2,Q1 v.1 no.9")
  tab.click("Check the shelf")
  expect tab.texts(css(".corrections h3"))
    == ["Book 2 belongs at the start, before book 1", "Book 3 belongs at the start, before book 1"]
  expect tab.texts(css(".sharing")) == List.filled(2, "Books 3 and 2 go there, in that order.")
  expect tab.texts(css(".corrections .reason")) == [
    "They first differ at the volume. Both start at 1, so the range that ends sooner comes first. As whole numbers, 3 is less than 12. Don’t go digit by digit here.",
    "They first differ at the volume. Both start at 1, and a single number comes before a range.",
  ]
}

fn numbers_in(text: Str) -> List<Int> {
  text.replace(",", "").words().list().filter_map(it => it.to_int())
}

// Returns the books' numbers as they'd stand after each card was obeyed, going by its words alone.
// A card that names two books can be obeyed by going up to either one.
fn obey_cards(tab: BrowserTab, size: Int, keeps_left: Bool) -> List<Int> {
  var books = List.filled_by(size, place => place + 1)
  for at, heading in tab.texts(css(".corrections h3")) {
    named = numbers_in(heading)
    sharing = numbers_in(tab.texts(css(".corrections li:nth-child({at + 1}) .sharing")).join(""))
    moving: List<Int> = if sharing.is_empty() { [named[0]] } else { sharing }
    books.retain(it => not moving.has(it))
    goes_after = if heading.contains("between") { keeps_left } else { heading.contains("after") }
    neighbor = named[if goes_after { 1 } else { named.size - 1 }]
    gap = (books.find(neighbor) else panic("there's no such book")) + Int(goes_after)
    books = books[..gap] + moving + books[gap..]
  }

  books
}

test "doing just what the cards say puts the shelf in order" {
  set_time_limit(120s)
  var rng = random.new(each(0..3))
  tab = open_blank_tab()
  for size in 2..=12 {
    numbers = List.filled_by(size, _ => rng.between(5, 14))
    tab.visit("/?shelf={numbers.map(number => "Q{number}").join(",")}")
    tab.click("Check the shelf")
    for keeps_left in [true, false] {
      expect obey_cards(tab, size, keeps_left).map(book => numbers[book - 1]) == numbers.sorted()
    }
  }
}

test "a flag on a shelf that's in order gets its card, and nothing else" {
  tab = open_tab("/?shelf=Q1,Q2,Q3&exercise=inspect")
  for step in ["Flag Q2", "Check the shelf"] { tab.click(step) }
  expect tab.texts(css("#heading")) == ["Every book is in its place, with 1 needless flag"]
  expect tab.texts(css(".report h3")) == ["Book 2 can stay"]
  expect tab.count(css(".outcomes .right, .outcomes .wrong, .queue")) == 0
  expect not tab.is_visible("Show the right order")
}
