import random
import test_tabs { BrowserTab, css, open_blank_tab, open_tab, wait }
import ../helpers { book_at, carry_by_arrows, inspected, move_book, reordered, shelf, to_inspect }

with test_tabs

test "either of two swapped books may be flagged" {
  choice = each(4, 5)
  tab = inspected([0, choice])
  expect tab.is_visible("You found 2 of the 2 misplaced books")
  expect tab.texts(css(".misplaced .place")) == ["1", "{choice + 1}"]
  expect tab.count(css(".slip")) == 2 and tab.count(css(".alert")) == 0
}

test "flagging the books that a stray has shifted misses just that one" {
  tab = inspected([3, 1, 2, 4])
  expect tab.is_visible("You found 1 of the 2 misplaced books, with 3 needless flags")
  expect tab.texts(css(".corrections .badge")) == ["Missed", "Found"]
  expect tab.texts(css(".queue button")) == ["class number"]
  expect tab.texts(css(".alert"))
    == ["You flagged books 2, 3 and 4, but they can stay where they are."]
}

test "a slip stands in the book that was flagged, before and after the check" {
  tab = open_tab(to_inspect)
  for step in [book_at(2, "button"), "Check the shelf"] {
    tab.click(step)
    expect tab.count(css(".slip")) == 1 and tab.count(book_at(2, ".slip")) == 1
  }
}

test "a second tap takes a flag off" {
  tab = inspected([0, 6, 0])
  expect tab.is_visible("You found 0 of the 2 misplaced books, with 1 needless flag")
  expect tab.texts(css(".alert")) == ["You flagged book 7, but it can stay where it is."]
}

test "nothing gives the answer away before the shelf is checked" {
  tab = open_tab(to_inspect)
  for place in [0, 4] { tab.click(book_at(place, "button")) }
  signs = css("#heading.success, .misplaced, .corrections li")
  expect tab.texts(css("#heading")) == ["Find the misplaced books"] and tab.count(signs) == 0
  tab.click("Check the shelf")
  expect tab.count(signs) == 5
}

test "a needless flag costs the praise and the credit, but isn't an error" {
  is_careful = each(true, false)

  // The added books stay, and misreading either rule would swap two of them.
  tab = open_tab("{to_inspect},S9,S10 .B73,S10 .B9")
  for place in [0, 4] { tab.click(book_at(place, "button")) }
  if not is_careful { tab.click(book_at(6, "button")) }
  tab.click("Check the shelf")
  expect tab.count(css("#heading.success")) == Int(is_careful)
  expect tab.count(css(".outcomes .right")) == 2 * Int(is_careful)
  expect tab.count(css(".outcomes .wrong, .queue")) == 0
}

test "a lone stray is either found or missed" {
  (flag, verdict) = each(
    ("Flag Q3", "You found the misplaced book"),
    ("Flag Q2", "You missed the misplaced book, with 1 needless flag"),
  )
  tab = open_tab("/?exercise=inspect&shelf=Q3,Q1,Q2")
  tab.click(flag)
  tab.click("Check the shelf")
  expect tab.texts(css("#heading")) == [verdict]
}

test "a book in the hand isn't carried over to a new shelf" {
  tab = open_tab("/")
  tab.click(book_at(2, "button"))
  expect books_in_hand(tab) == 1
  tab.click("New mixed shelf")
  expect books_in_hand(tab) == 0
}

// A click elsewhere puts a book down anyway, so it takes a key to deal in the middle of a drag.
test "a drag that began on one shelf moves nothing on the next" {
  is_lifted = each(false, true)
  tab = open_tab("/")
  tab.resize(1280, 800)
  first = shelf(tab)
  tab.point_at(book_at(2, "button"), 50.0, 200.0)
  tab.pointer_down()
  if is_lifted { drag_along(tab, 450.0) }
  tab.press_in("New mixed shelf", "enter")
  second = shelf(tab)
  drag_along(tab, 500.0)
  drag_along(tab, 570.0)
  tab.pointer_up()
  wait(1s)
  expect second != first and shelf(tab) == second
}

fn drag_along(tab: BrowserTab, x: F64) {
  tab.point_at(css(".shelf"), x, 240.0)
  wait(300ms)
}

test "a screen reader hears nothing more of a book whose shelf has gone" {
  tab = open_tab("/?shelf=ZZ3,ZZ2,ZZ1")
  tab.click("Move ZZ2")
  expect announcements(tab).contains("ZZ2")
  tab.click(each("New mixed shelf", "Drill rule 2"))
  expect not announcements(tab).contains("ZZ2")
}

fn announcements(tab: BrowserTab) -> Text { tab.texts(css("[aria-live], [role=status]")).join(" ") }

fn with_needless_flag(place: Int) -> BrowserTab {
  tab = open_tab("/?shelf=QA76 .P125,QA76 .P2,QA76 .P98,QA9&exercise=inspect")
  for step in [book_at(3, "button"), book_at(place, "button"), "Check the shelf"] {
    tab.click(step)
  }

  tab
}

test "a needless flag gets a card after the corrections, which says why the book can stay" {
  tab = with_needless_flag(0)
  expect tab.texts(css(".workbench h3 > *"))
    == ["Book 4 belongs at the start, before book 1", "Found", "Book 1 can stay"]
  expect tab.texts(css(".needless dt")) == ["Book 1", "Book 2"]
  expect tab.texts(css(".needless .reason")) == [
    "They first differ at the first Cutter digits. As decimals, .125 is less than .200. It doesn’t matter that 125 is more than 2.",
  ]
  expect tab.texts(css(".needless .citation")) == ["Rule 5: Cutter digits are decimals"]
  expect tab.count(css(".outcomes .right, .outcomes .wrong, .queue")) == 0
  tab.click(css(".needless button"))
  expect tab.has_text(css(".focus"), "first Cutter digits") and tab.count(css(".needless")) == 0
}

test "that card follows the corrections in the same row, or goes under them on a phone" {
  tab = with_needless_flag(1)
  tab.resize(1280, 800)
  [correction, staying] = tab.bounding_boxes(css(".report li")) else panic("a card is missing")
  expect staying.y == correction.y and staying.x > correction.x + correction.width
  tab.resize(390, 800)
  [above, below] = tab.bounding_boxes(css(".report li")) else panic("a card is missing")
  expect below.x == above.x and below.y > above.y + above.height
}

test "a book that can stay is compared with a staying book on each side" {
  tab = with_needless_flag(1)
  expect tab.texts(css(".needless h3")) == ["Book 2 can stay"]
  expect tab.texts(css(".needless dt")) == ["Book 1", "Book 2", "Book 2", "Book 3"]
  expect tab.texts(css(".needless mark")) == ["125", "2", "2", "98"]
}

test "the only book that stays has none to be compared with, and its card says so" {
  (labels, is_alone) = each(("Q2,Q1", true), ("Q2,Q1,Q3", false))
  tab = open_tab("/?exercise=inspect&shelf={labels}")
  for step in ["Flag Q2", "Flag Q1", "Check the shelf"] { tab.click(step) }
  expect tab.count(css(".needless li")) == 1 and tab.count(css(".needless dl")) == Int(not is_alone)
  expect tab.is_visible("No other book stays, so the rest are placed around this one.") == is_alone
}

// Returns the lines that the cards of the needless flags should have, on a shelf in class Q.
fn expected_cards(numbers: [Int], staying: [Int], flags: [Int]) -> List<Text> {
  var lines = List<Text>()
  for at, place in staying {
    if not flags.has(place) { continue }
    lines.push("Book {place + 1} can stay")
    for next in max(at, 1)..min(at + 2, staying.size) {
      (left, right) = (staying[next - 1], staying[next])
      if numbers[left] == numbers[right] {
        lines.push("Books {left + 1} and {right + 1} are identical, so either may come first.")
      } else {
        lines.extend([
          "Book {left + 1}",
          "Q{numbers[left]}",
          "Book {right + 1}",
          "Q{numbers[right]}",
        ])
        lines.extend(["Rule 2: The class number is whole", "Drill this"])
      }
    }
  }

  lines
}

test "each needless flag, in shelf order, is compared with the nearest books that stay" {
  set_time_limit(120s)
  var rng = random.new(each(0..3))
  tab = open_blank_tab()
  for size in 2..=8 {
    numbers = List.filled_by(size, _ => rng.between(8, 12))
    places = List.filled_by(size, place => place)
    flags = rng.sample(places, rng.between(1, size))
    tab.visit("/?exercise=inspect&shelf={numbers.map(number => "Q{number}").join(",")}")
    for place in flags { tab.click(book_at(place, "button")) }
    tab.click("Check the shelf")
    misplaced = tab.texts(css(".misplaced .place"))
    staying = places.filter(place => not misplaced.has("{place + 1}"))
    expect tab.texts(css(".needless :is(h3, dt, code, .citation, button, .identical)"))
      == expected_cards(numbers, staying, flags)
  }
}

const eight_books = "/?shelf=Q1,Q2,Q3,Q4,Q5,Q6,Q7,Q8"

fn opened(address: Str, width: Int, height: Int, has_touch: Bool = false) -> BrowserTab {
  tab = open_blank_tab()
  if has_touch { tab.add_touch_screen() }
  tab.resize(width, height)
  tab.visit(address)
  tab
}

// This outlasts any slide or lift.
fn settle() { wait(400ms) }

fn scrolled_by(tab: BrowserTab) -> F64 { -tab.bounding_box(css("html")).y }

fn scroll_to(tab: BrowserTab, top: F64) {
  tab.scroll_by(css("main"), 0.0, top - scrolled_by(tab))
  settle()
  expect scrolled_by(tab) == top
}

// Returns a point on each book's label, from the corner of the page.
fn spots(tab: BrowserTab) -> List<(F64, F64)> {
  corner = tab.bounding_box(css("html"))
  tab.bounding_boxes(css(".shelf .sticker"))
    .map(box => ((box.x - corner.x + 30.0).round(), (box.y - corner.y + 40.0).round()))
}

// This touches whatever is drawn there, and unlike `tap` it doesn't scroll the page first.
fn tap_at(tab: BrowserTab, spot: (F64, F64)) {
  tab.finger_down(css("html"), spot.0, spot.1)
  tab.finger_up()
  settle()
}

const lift = 24.0

test "on a phone that's scrolled, a book lifts in its own row, and goes where the next tap is" {
  set_time_limit(120s)
  tab = opened(eight_books, 390, 664, has_touch: true)
  top = each(125.0, 275.0, 325.0)
  scroll_to(tab, top)
  standing = spots(tab)
  tap_at(tab, standing[5])
  expect scrolled_by(tab) == top
  expect spots(tab)[5] == (standing[5].0, standing[5].1 - lift)
  spines = tab.bounding_boxes(css(".spine"))
  expect not spines[5].overlaps(spines[1])
  tap_at(tab, standing[1])
  expect shelf(tab) == ["Q1", "Q6", "Q2", "Q3", "Q4", "Q5", "Q7", "Q8"]
}

test "two taps move a book straight after New mixed shelf, which scrolls a phone's page" {
  tab = opened("/", 390, 844, has_touch: true)
  tab.tap("New mixed shelf")
  settle()
  expect scrolled_by(tab) > 100.0
  (dealt, standing) = (shelf(tab), spots(tab))
  for place in [5, 1] { tap_at(tab, standing[place]) }
  expect shelf(tab) == reordered(dealt, [0, 5, 1, 2, 3, 4, 6, 7])
}

test "Space raises a book by as much on a scrolled page" {
  tab = opened(eight_books, 1366, 650)
  scroll_to(tab, each(0.0, 200.0))
  standing = spots(tab)[2]
  tab.press_in("Move Q3", "space")
  settle()
  expect spots(tab)[2] == (standing.0, standing.1 - lift)
}

type Grip = keys | clicks | drag

// The screens have three rows of books, two and one.
test "wherever the page is scrolled, a book is drawn where it's held, and lands where it's put" {
  set_time_limit(120s)
  (seed, width, height) = each((1, 390, 800), (2, 800, 900), (3, 1366, 650))
  var rng = random.new(seed)
  tab = opened("{eight_books},Q9,Q10,Q11,Q12", width, height)
  for grip in Grip.all[..] + Grip.all {
    // A book rises a little under the pointer, so that goes to the margin.
    tab.point_at(css("html"), 2.0, scrolled_by(tab) + 2.0)
    settle()
    (before, standing) = (shelf(tab), spots(tab))
    from = rng.below(12)
    to = rng.sample(List.filled_by(12, it => it).filter(it => 0 < (it - from).abs() <= 4), 1)[0]
    (start, end) = (standing[from], standing[to])

    // Both places stay clear of the window's edges, where a drag would scroll the page.
    lowest = max(0.0, max(start.1, end.1) + 150.0 - F64(height))
    highest = min(start.1, end.1) - 200.0
    scroll_to(tab, (lowest + rng.float() * (highest - lowest)).round())
    if grip == :keys {
      tab.press_in(book_at(from, "button"), "space")
    } else {
      press_at(tab, start)
    }

    if grip == :clicks { tab.pointer_up() }
    if grip == :drag { tab.point_at(css("html"), end.0, end.1) }
    settle()
    held = if grip == :drag { end } else { start }
    expect (grip, spots(tab)[from]) == (grip, (held.0, held.1 - lift))
    if grip != :drag {
      scroll_to(tab, (lowest + rng.float() * (highest - lowest)).round())
      expect (grip, spots(tab)[from]) == (grip, (held.0, held.1 - lift))
    }

    if grip == :keys {
      carry_by_arrows(tab, from, to)
      tab.press("space")
    } else {
      if grip == :clicks { press_at(tab, end) }
      tab.pointer_up()
    }

    settle()
    var expected = copy before
    book = expected.remove(from)
    expected.insert(to, book)
    expect (grip, shelf(tab)) == (grip, expected)
  }
}

fn press_at(tab: BrowserTab, spot: (F64, F64)) {
  tab.point_at(css("html"), spot.0, spot.1)
  tab.pointer_down()
}

// This goes by where the books are drawn, since the one in the hand keeps its place in the markup.
fn order_on_screen(tab: BrowserTab) -> List<Text> {
  (numbers, standing) = (tab.texts(css(".sticker > :last-child")), spots(tab))
  List
    .filled_by(standing.size, it => it)
    .sorted_by(it => standing[it].0)
    .map(it => "Q{numbers[it]}")
}

fn marking(tab: BrowserTab) -> (List<Text>, Text?) {
  (tab.texts(css("#heading, .report li")), tab.stored(:local, "progress"))
}

test "whatever is in the hand, a shelf is marked as if it stood in the order on the screen" {
  set_time_limit(120s)
  grip = each(Grip.all)
  var rng = random.new(Int(grip))
  tab = opened("/", 1280, 800)
  plain = open_blank_tab(browser: "plain")
  for press in ["click", "tap", "enter", "space"] {
    // No one move sorts these, so there are no ticks, which would depend on how they were dealt.
    labels = rng.sample(["Q1", "Q2", "Q3"], 3) + ["Q6", "Q5", "Q4"]
    tab.visit("/?shelf={labels.join(",")}")
    [from, to] = rng.sample([0, 1, 2, 3, 4, 5], 2) else panic("two places were asked for")
    standing = spots(tab)
    if grip == :keys {
      tab.press_in(book_at(from, "button"), "space")
    } else {
      press_at(tab, standing[from])
      if grip == :clicks { tab.pointer_up() }
    }

    if grip == :drag {
      tab.point_at(css("html"), standing[to].0, standing[to].1)
    } else {
      carry_by_arrows(tab, from, to)
    }

    settle()
    seen = order_on_screen(tab)
    expect seen[to] == labels[from]
    match press {
      "click" => {
        if grip == :drag { tab.pointer_up() }
        tab.click("Check the shelf")
      }
      "tap" => tab.tap("Check the shelf")
      else => tab.press_in("Check the shelf", press)
    }

    if grip == :drag and press != "click" { tab.pointer_up() }
    expect (press, shelf(tab)) == (press, seen)
    plain.visit("/?shelf={seen.join(",")}")
    plain.click("Check the shelf")
    expect marking(tab) == marking(plain)
  }
}

fn books_in_hand(tab: BrowserTab) -> Int { tab.count(css(".shelf [aria-pressed=true]")) }

test "a click in a field puts the book back, and leaves the typing and the page there" {
  field = each("Book A", "Book B")
  tab = opened("/?shelf=Q3,Q2,Q1", 1280, 800)
  tab.click("Move Q2")
  tab.scroll_by(css("main"), 0.0, 5000.0)
  settle()
  (top, typed) = (scrolled_by(tab), tab.value(field))
  expect top > 800.0 and books_in_hand(tab) == 1
  tab.click(field)
  settle()
  expect tab.is_focused(field) and scrolled_by(tab) == top
  tab.press("space")
  expect tab.value(field) == "{typed} "
  expect books_in_hand(tab) == 0 and shelf(tab) == ["Q3", "Q2", "Q1"]
}

// Returns how far the page is scrolled, what has the focus, and what the shelf and its heading say.
fn after_click(tab: BrowserTab, target: Str) -> (F64, List<Text>) {
  // In a field's label, this corner has its name.
  tab.point_at(target, 10.0, 10.0)
  tab.click(target)
  settle()
  focus = if tab.count(css(":focus")) == 0 { "" } else { tab.name_of(css(":focus")) }
  (scrolled_by(tab), [focus] + tab.texts(css("#heading, .sticker")))
}

test "a click away from the bookcase puts the book back, and does what it would with an empty hand" {
  set_time_limit(120s)
  target = each(
    "Book A",
    css(".compare label:last-child"),
    css(".compare h3"),
    css("h1"),
    "Copy link",
    "Read the filing rules",
    "Arrange",
  )
  tab = opened("/?shelf=Q3,Q2,Q1", 1280, 800)
  expected = after_click(tab, target)
  tab.visit("/?shelf=Q3,Q2,Q1")
  scroll_to(tab, 0.0)
  tab.click("Move Q2")
  tab.press("right")
  expect books_in_hand(tab) == 1
  expect after_click(tab, target) == expected and books_in_hand(tab) == 0

  // The shelf can be worked on as before.
  move_book(tab, 0, 2)
  expect shelf(tab) == ["Q2", "Q1", "Q3"]
}

test "Tab, a reload or a look at the other exercise puts back the book in the hand" {
  way = each("tab", "reload", "switch")
  tab = open_tab("/?shelf=Q2,Q1,Q3")
  tab.press_in("Move Q2", "space")
  tab.press("right")
  expect books_in_hand(tab) == 1
  match way {
    "tab" => tab.press("tab")
    "reload" => tab.reload()
    else => for exercise in ["Inspect", "Arrange"] { tab.click(exercise) }
  }

  expect books_in_hand(tab) == 0 and shelf(tab) == ["Q2", "Q1", "Q3"]
  tab.click("Check the shelf")
  expect shelf(tab) == ["Q2", "Q1", "Q3"] and tab.texts(css("#heading")) == ["1 book needs moving"]
}
