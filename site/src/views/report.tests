import random
import test_tabs { BrowserTab, css, open_blank_tab, open_tab }
import ../helpers { book_at, two_strays }

with test_tabs

fn numbers_in(text: Str) -> List<Int> {
  text.replace(",", "").words().list().filter_map(it => it.to_int())
}

// Returns the books' numbers as they'd stand after each card was obeyed, going by its words alone.
// A card that names two books can be obeyed by going up to either one.
fn obey_cards(tab: BrowserTab, size: Int, keeps_left: Bool) -> List<Int> {
  var books = List.filled_by(size, place => place + 1)
  for at, heading in tab.texts(css(".corrections h3")) {
    named = numbers_in(heading)
    sharing = numbers_in(tab.texts(css(".corrections li:nth-child({at + 1}) .sharing")).join(""))
    moving: List<Int> = if sharing.is_empty() { [named[0]] } else { sharing }
    books.retain(it => not moving.has(it))
    goes_after = if heading.contains("between") { keeps_left } else { heading.contains("after") }
    neighbor = named[if goes_after { 1 } else { named.size - 1 }]
    gap = (books.find(neighbor) else panic("there's no such book")) + Int(goes_after)
    books = books[..gap] + moving + books[gap..]
  }

  books
}

fn with_needless_flag(place: Int) -> BrowserTab {
  tab = open_tab("/?shelf=QA76 .P125,QA76 .P2,QA76 .P98,QA9&exercise=inspect")
  for step in [book_at(3, "button"), book_at(place, "button"), "Check the shelf"] {
    tab.click(step)
  }

  tab
}

// Returns the lines that the cards of the needless flags should have, on a shelf in class Q.
fn expected_cards(numbers: [Int], staying: [Int], flags: [Int]) -> List<Text> {
  var lines = List<Text>()
  for at, place in staying {
    if not flags.has(place) { continue }
    lines.push("Book {place + 1} can stay")
    for next in max(at, 1)..min(at + 2, staying.size) {
      (left, right) = (staying[next - 1], staying[next])
      if numbers[left] == numbers[right] {
        lines.push("Books {left + 1} and {right + 1} are identical, so either may come first.")
      } else {
        lines.extend([
          "Book {left + 1}",
          "Q{numbers[left]}",
          "Book {right + 1}",
          "Q{numbers[right]}",
        ])
        lines.extend(["Rule 2: The class number is whole", "Drill this"])
      }
    }
  }

  lines
}

test "each correction names its books, its segment and its rule" {
  tab = open_tab(two_strays)
  expect tab.count(css(".corrections li")) == 0
  tab.click("Check the shelf")
  expect tab.is_visible("2 books need moving") and tab.is_focused(css("#heading"))
  expect tab.texts(css(".misplaced .place")) == ["1", "6"]
  expect tab.texts(css(".deciding")) == ["100", "73"]
  expect tab.texts(css(".corrections h3"))
    == ["Book 1 belongs at the end, after book 7", "Book 6 belongs between books 3 and 4"]
  expect tab.texts(css(".corrections dt")) == ["Book 2", "Book 1", "Book 6", "Book 5"]
  expect tab.texts(css(".corrections code")) == ["QA9", "QA100", "QA76 .P73", "QA76 .P95"]
  expect tab.texts(css(".corrections mark")) == ["9", "100", "73", "95"]
  expect tab.texts(css(".corrections .reason")) == [
    "They first differ at the class number. As whole numbers, 9 is less than 100. Don’t go digit by digit here.",
    "They first differ at the first Cutter digits. As decimals, .73 is less than .95.",
  ]
  expect tab.texts(css(".corrections .citation"))
    == ["Rule 2: The class number is whole", "Rule 5: Cutter digits are decimals"]
}

test "one book at the wrong end is one error" {
  tab = open_tab("/?shelf=Q2,Q3,Q4,Q5,Q6,Q1")
  tab.click("Check the shelf")
  expect tab.is_visible("1 book needs moving") and tab.count(css(".corrections li")) == 1
}

test "a card names the staying books on each side of its gap" {
  (labels, heading, compared) = each(
    ("Q5,Q1,Q2,Q3,Q4,Q6", "Book 1 belongs between books 5 and 6", "Book 2, Book 1"),
    ("Q2,Q3,Q1", "Book 3 belongs at the start, before book 1", "Book 3, Book 2"),
  )
  tab = open_tab("/?shelf={labels}")
  tab.click("Check the shelf")
  expect tab.texts(css(".corrections h3")) == [heading] and tab.count(css(".sharing")) == 0
  expect tab.texts(css(".corrections dt")).join(", ") == compared
  expect tab.texts(css(".corrections .reason strong")) == ["class number"]
}

test "the cards of books that share a gap give their order" {
  tab = open_tab("/?shelf=Q6,Q5,Q1,Q2,Q3")
  tab.click("Check the shelf")
  expect tab.texts(css(".corrections h3"))
    == ["Book 1 belongs at the end, after book 5", "Book 2 belongs at the end, after book 5"]
  expect tab.texts(css(".sharing")) == List.filled(2, "Books 2 and 1 go there, in that order.")
}

// Book 4 is leaving, so the arrows on its two sides lead to the same place.
test "books share a gap when they come to it from both sides, and identical ones keep their order" {
  tab = open_tab("/?shelf=Q6,Q1,Q2,Q99,Q7,Q8,Q9,Q6,Q5")
  tab.click("Check the shelf")
  expect tab.texts(css(".corrections h3")) == [
    "Book 1 belongs between books 3 and 5",
    "Book 4 belongs at the end, after book 7",
    "Book 8 belongs between books 3 and 5",
    "Book 9 belongs between books 3 and 5",
  ]
  expect tab.texts(css(".sharing")) == List.filled(3, "Books 9, 1 and 8 go there, in that order.")
}

test "ranges that start alike can share a gap, and each card gives its own reason" {
  tab = open_tab("/?shelf=Q1 v.1-12,Q1 v.1-3 no.2,Q1 v.1 no.9")
  tab.click("Check the shelf")
  expect tab.texts(css(".corrections h3"))
    == ["Book 2 belongs at the start, before book 1", "Book 3 belongs at the start, before book 1"]
  expect tab.texts(css(".sharing")) == List.filled(2, "Books 3 and 2 go there, in that order.")
  expect tab.texts(css(".corrections .reason")) == [
    "They first differ at the volume. Both start at 1, so the range that ends sooner comes first. As whole numbers, 3 is less than 12. Don’t go digit by digit here.",
    "They first differ at the volume. Both start at 1, and a single number comes before a range.",
  ]
}

test "doing just what the cards say puts the shelf in order" {
  set_time_limit(120s)
  var rng = random.new(each(0..3))
  tab = open_blank_tab()
  for size in 2..=12 {
    numbers = List.filled_by(size, _ => rng.between(5, 14))
    tab.visit("/?shelf={numbers.map(number => "Q{number}").join(",")}")
    tab.click("Check the shelf")
    for keeps_left in [true, false] {
      expect obey_cards(tab, size, keeps_left).map(book => numbers[book - 1]) == numbers.sorted()
    }
  }
}

test "a needless flag gets a card after the corrections, which says why the book can stay" {
  tab = with_needless_flag(0)
  expect tab.texts(css(".workbench h3 > *"))
    == ["Book 4 belongs at the start, before book 1", "Found", "Book 1 can stay"]
  expect tab.texts(css(".needless dt")) == ["Book 1", "Book 2"]
  expect tab.texts(css(".needless .reason")) == [
    "They first differ at the first Cutter digits. As decimals, .125 is less than .200. It doesn’t matter that 125 is more than 2.",
  ]
  expect tab.texts(css(".needless .citation")) == ["Rule 5: Cutter digits are decimals"]
  expect tab.count(css(".outcomes .right, .outcomes .wrong, .queue")) == 0
  tab.click(css(".needless button"))
  expect tab.has_text(css(".focus"), "first Cutter digits") and tab.count(css(".needless")) == 0
}

test "that card follows the corrections in the same row, or goes under them on a phone" {
  tab = with_needless_flag(1)
  tab.resize(1280, 800)
  [correction, staying] = tab.bounding_boxes(css(".report li")) else panic("a card is missing")
  expect staying.y == correction.y and staying.x > correction.x + correction.width
  tab.resize(390, 800)
  [above, below] = tab.bounding_boxes(css(".report li")) else panic("a card is missing")
  expect below.x == above.x and below.y > above.y + above.height
}

test "a book that can stay is compared with a staying book on each side" {
  tab = with_needless_flag(1)
  expect tab.texts(css(".needless h3")) == ["Book 2 can stay"]
  expect tab.texts(css(".needless dt")) == ["Book 1", "Book 2", "Book 2", "Book 3"]
  expect tab.texts(css(".needless mark")) == ["125", "2", "2", "98"]
}

test "the only book that stays has none to be compared with, and its card says so" {
  (labels, is_alone) = each(("Q2,Q1", true), ("Q2,Q1,Q3", false))
  tab = open_tab("/?exercise=inspect&shelf={labels}")
  for step in ["Flag Q2", "Flag Q1", "Check the shelf"] { tab.click(step) }
  expect tab.count(css(".needless li")) == 1 and tab.count(css(".needless dl")) == Int(not is_alone)
  expect tab.is_visible("No other book stays, so the rest are placed around this one.") == is_alone
}

test "a flag on a shelf that's in order gets its card, and nothing else" {
  tab = open_tab("/?shelf=Q1,Q2,Q3&exercise=inspect")
  for step in ["Flag Q2", "Check the shelf"] { tab.click(step) }
  expect tab.texts(css("#heading")) == ["Every book is in its place, with 1 needless flag"]
  expect tab.texts(css(".report h3")) == ["Book 2 can stay"]
  expect tab.count(css(".outcomes .right, .outcomes .wrong, .queue")) == 0
  expect not tab.is_visible("Show the right order")
}

test "each needless flag, in shelf order, is compared with the nearest books that stay" {
  set_time_limit(120s)
  var rng = random.new(each(0..3))
  tab = open_blank_tab()
  for size in 2..=8 {
    numbers = List.filled_by(size, _ => rng.between(8, 12))
    places = List.filled_by(size, place => place)
    flags = rng.sample(places, rng.between(1, size))
    tab.visit("/?exercise=inspect&shelf={numbers.map(number => "Q{number}").join(",")}")
    for place in flags { tab.click(book_at(place, "button")) }
    tab.click("Check the shelf")
    misplaced = tab.texts(css(".misplaced .place"))
    staying = places.filter(place => not misplaced.has("{place + 1}"))
    expect tab.texts(css(".needless :is(h3, dt, code, .citation, button, .identical)"))
      == expected_cards(numbers, staying, flags)
  }
}
