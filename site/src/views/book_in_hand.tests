// A book that has been picked up: where it's drawn, and what puts it down or back.
import random
import test_tabs { BrowserTab, css, open_blank_tab, open_tab, wait }
import ../helpers { book_at, carry_by_arrows, move_book, reordered, shelf }

with test_tabs

const eight_books = "/?shelf=Q1,Q2,Q3,Q4,Q5,Q6,Q7,Q8"

const lift = 24.0

type Grip = keys | clicks | drag

fn opened(address: Str, width: Int, height: Int, has_touch: Bool = false) -> BrowserTab {
  tab = open_blank_tab()
  if has_touch { tab.add_touch_screen() }
  tab.resize(width, height)
  tab.visit(address)
  tab
}

// This outlasts any slide or lift.
fn settle() { wait(400ms) }

fn scrolled_by(tab: BrowserTab) -> F64 { -tab.bounding_box(css("html")).y }

fn scroll_to(tab: BrowserTab, top: F64) {
  tab.scroll_by(css("main"), 0.0, top - scrolled_by(tab))
  settle()
  expect scrolled_by(tab) == top
}

// Returns a point on each book's label, from the corner of the page.
fn spots(tab: BrowserTab) -> List<(F64, F64)> {
  corner = tab.bounding_box(css("html"))
  tab.bounding_boxes(css(".shelf .sticker"))
    .map(box => ((box.x - corner.x + 30.0).round(), (box.y - corner.y + 40.0).round()))
}

// This touches whatever is drawn there, and unlike `tap` it doesn't scroll the page first.
fn tap_at(tab: BrowserTab, spot: (F64, F64)) {
  tab.finger_down(css("html"), spot.0, spot.1)
  tab.finger_up()
  settle()
}

fn press_at(tab: BrowserTab, spot: (F64, F64)) {
  tab.point_at(css("html"), spot.0, spot.1)
  tab.pointer_down()
}

fn drag_along(tab: BrowserTab, x: F64) {
  tab.point_at(css(".shelf"), x, 240.0)
  wait(300ms)
}

fn books_in_hand(tab: BrowserTab) -> Int { tab.count(css(".shelf [aria-pressed=true]")) }

// This goes by where the books are drawn, since the one in the hand keeps its place in the markup.
fn order_on_screen(tab: BrowserTab) -> List<Text> {
  (numbers, standing) = (tab.texts(css(".sticker > :last-child")), spots(tab))
  List
    .filled_by(standing.size, it => it)
    .sorted_by(it => standing[it].0)
    .map(it => "Q{numbers[it]}")
}

fn marking(tab: BrowserTab) -> (List<Text>, Text?) {
  (tab.texts(css("#heading, .report li")), tab.stored(:local, "progress"))
}

fn announcements(tab: BrowserTab) -> Text { tab.texts(css("[aria-live], [role=status]")).join(" ") }

// Returns how far the page is scrolled, what has the focus, and what the shelf and its heading say.
fn after_click(tab: BrowserTab, target: Str) -> (F64, List<Text>) {
  // In a field's label, this corner has its name.
  tab.point_at(target, 10.0, 10.0)
  tab.click(target)
  settle()
  focus = if tab.count(css(":focus")) == 0 { "" } else { tab.name_of(css(":focus")) }
  (scrolled_by(tab), [focus] + tab.texts(css("#heading, .sticker")))
}

test "on a phone that's scrolled, a book lifts in its own row, and goes where the next tap is" {
  set_time_limit(120s)
  tab = opened(eight_books, 390, 664, has_touch: true)
  top = each(125.0, 275.0, 325.0)
  scroll_to(tab, top)
  standing = spots(tab)
  tap_at(tab, standing[5])
  expect scrolled_by(tab) == top
  expect spots(tab)[5] == (standing[5].0, standing[5].1 - lift)
  spines = tab.bounding_boxes(css(".spine"))
  expect not spines[5].overlaps(spines[1])
  tap_at(tab, standing[1])
  expect shelf(tab) == ["Q1", "Q6", "Q2", "Q3", "Q4", "Q5", "Q7", "Q8"]
}

test "two taps move a book straight after New mixed shelf, which scrolls a phone's page" {
  tab = opened("/", 390, 844, has_touch: true)
  tab.tap("New mixed shelf")
  settle()
  expect scrolled_by(tab) > 100.0
  (dealt, standing) = (shelf(tab), spots(tab))
  for place in [5, 1] { tap_at(tab, standing[place]) }
  expect shelf(tab) == reordered(dealt, [0, 5, 1, 2, 3, 4, 6, 7])
}

test "Space raises a book by as much on a scrolled page" {
  tab = opened(eight_books, 1366, 650)
  scroll_to(tab, each(0.0, 200.0))
  standing = spots(tab)[2]
  tab.press_in("Move Q3", "space")
  settle()
  expect spots(tab)[2] == (standing.0, standing.1 - lift)
}

// The screens have three rows of books, two and one.
test "wherever the page is scrolled, a book is drawn where it's held, and lands where it's put" {
  set_time_limit(120s)
  (seed, width, height) = each((1, 390, 800), (2, 800, 900), (3, 1366, 650))
  var rng = random.new(seed)
  tab = opened("{eight_books},Q9,Q10,Q11,Q12", width, height)
  for grip in Grip.all[..] + Grip.all {
    // A book rises a little under the pointer, so that goes to the margin.
    tab.point_at(css("html"), 2.0, scrolled_by(tab) + 2.0)
    settle()
    (before, standing) = (shelf(tab), spots(tab))
    from = rng.below(12)
    to = rng.sample(List.filled_by(12, it => it).filter(it => 0 < (it - from).abs() <= 4), 1)[0]
    (start, end) = (standing[from], standing[to])

    // Both places stay clear of the window's edges, where a drag would scroll the page.
    lowest = max(0.0, max(start.1, end.1) + 150.0 - F64(height))
    highest = min(start.1, end.1) - 200.0
    scroll_to(tab, (lowest + rng.float() * (highest - lowest)).round())
    if grip == :keys {
      tab.press_in(book_at(from, "button"), "space")
    } else {
      press_at(tab, start)
    }

    if grip == :clicks { tab.pointer_up() }
    if grip == :drag { tab.point_at(css("html"), end.0, end.1) }
    settle()
    held = if grip == :drag { end } else { start }
    expect (grip, spots(tab)[from]) == (grip, (held.0, held.1 - lift))
    if grip != :drag {
      scroll_to(tab, (lowest + rng.float() * (highest - lowest)).round())
      expect (grip, spots(tab)[from]) == (grip, (held.0, held.1 - lift))
    }

    if grip == :keys {
      carry_by_arrows(tab, from, to)
      tab.press("space")
    } else {
      if grip == :clicks { press_at(tab, end) }
      tab.pointer_up()
    }

    settle()
    var expected = copy before
    book = expected.remove(from)
    expected.insert(to, book)
    expect (grip, shelf(tab)) == (grip, expected)
  }
}

test "a book that's still in the hand is checked where it's shown, unless Escape has put it back" {
  (labels, keys, marked, verdict, errors) = each(
    ("Q2,Q1,Q3", "right", "Q1,Q2,Q3", "Every book is in its place", 0),
    ("Q1,Q2,Q3", "right", "Q2,Q1,Q3", "1 book needs moving", 1),
    ("Q1,Q2,Q3", "right escape", "Q1,Q2,Q3", "Every book is in its place", 0),
  )
  tab = open_tab("/?shelf={labels}")
  tab.press_in(book_at(0, "button"), "space")
  for key in keys.split(' ') { tab.press(key) }
  tab.click("Check the shelf")
  expect shelf(tab).join(",") == marked and tab.texts(css("#heading")) == [verdict]
  for sign in [".corrections li", ".outcomes .wrong", ".queue button"] {
    expect tab.count(css(sign)) == errors
  }
}

test "whatever is in the hand, a shelf is marked as if it stood in the order on the screen" {
  set_time_limit(120s)
  grip = each(Grip.all)
  var rng = random.new(Int(grip))
  tab = opened("/", 1280, 800)
  plain = open_blank_tab(browser: "plain")
  for press in ["click", "tap", "enter", "space"] {
    // No one move sorts these, so there are no ticks, which would depend on how they were dealt.
    labels = rng.sample(["Q1", "Q2", "Q3"], 3) + ["Q6", "Q5", "Q4"]
    tab.visit("/?shelf={labels.join(",")}")
    [from, to] = rng.sample([0, 1, 2, 3, 4, 5], 2) else panic("two places were asked for")
    standing = spots(tab)
    if grip == :keys {
      tab.press_in(book_at(from, "button"), "space")
    } else {
      press_at(tab, standing[from])
      if grip == :clicks { tab.pointer_up() }
    }

    if grip == :drag {
      tab.point_at(css("html"), standing[to].0, standing[to].1)
    } else {
      carry_by_arrows(tab, from, to)
    }

    settle()
    seen = order_on_screen(tab)
    expect seen[to] == labels[from]
    match press {
      "click" => {
        if grip == :drag { tab.pointer_up() }
        tab.click("Check the shelf")
      }
      "tap" => tab.tap("Check the shelf")
      else => tab.press_in("Check the shelf", press)
    }

    if grip == :drag and press != "click" { tab.pointer_up() }
    expect (press, shelf(tab)) == (press, seen)
    plain.visit("/?shelf={seen.join(",")}")
    plain.click("Check the shelf")
    expect marking(tab) == marking(plain)
  }
}

test "a click in a field puts the book back, and leaves the typing and the page there" {
  field = each("Book A", "Book B")
  tab = opened("/?shelf=Q3,Q2,Q1", 1280, 800)
  tab.click("Move Q2")
  tab.scroll_by(css("main"), 0.0, 5000.0)
  settle()
  (top, typed) = (scrolled_by(tab), tab.value(field))
  expect top > 800.0 and books_in_hand(tab) == 1
  tab.click(field)
  settle()
  expect tab.is_focused(field) and scrolled_by(tab) == top
  tab.press("space")
  expect tab.value(field) == "{typed} "
  expect books_in_hand(tab) == 0 and shelf(tab) == ["Q3", "Q2", "Q1"]
}

test "a click away from the bookcase puts the book back, and does what it would with an empty hand" {
  set_time_limit(120s)
  target = each(
    "Book A",
    css(".compare label:last-child"),
    css(".compare h3"),
    css("h1"),
    "Copy link",
    "Read the filing rules",
    "Arrange",
  )
  tab = opened("/?shelf=Q3,Q2,Q1", 1280, 800)
  expected = after_click(tab, target)
  tab.visit("/?shelf=Q3,Q2,Q1")
  scroll_to(tab, 0.0)
  tab.click("Move Q2")
  tab.press("right")
  expect books_in_hand(tab) == 1
  expect after_click(tab, target) == expected and books_in_hand(tab) == 0

  // The shelf can be worked on as before.
  move_book(tab, 0, 2)
  expect shelf(tab) == ["Q2", "Q1", "Q3"]
}

test "Tab, a reload or a look at the other exercise puts back the book in the hand" {
  way = each("tab", "reload", "switch")
  tab = open_tab("/?shelf=Q2,Q1,Q3")
  tab.press_in("Move Q2", "space")
  tab.press("right")
  expect books_in_hand(tab) == 1
  match way {
    "tab" => tab.press("tab")
    "reload" => tab.reload()
    else => for exercise in ["Inspect", "Arrange"] { tab.click(exercise) }
  }

  expect books_in_hand(tab) == 0 and shelf(tab) == ["Q2", "Q1", "Q3"]
  tab.click("Check the shelf")
  expect shelf(tab) == ["Q2", "Q1", "Q3"] and tab.texts(css("#heading")) == ["1 book needs moving"]
}

test "a book in the hand isn't carried over to a new shelf" {
  tab = open_tab("/")
  tab.click(book_at(2, "button"))
  expect books_in_hand(tab) == 1
  tab.click("New mixed shelf")
  expect books_in_hand(tab) == 0
}

// A click elsewhere puts a book down anyway, so it takes a key to deal in the middle of a drag.
test "a drag that began on one shelf moves nothing on the next" {
  is_lifted = each(false, true)
  tab = open_tab("/")
  tab.resize(1280, 800)
  first = shelf(tab)
  tab.point_at(book_at(2, "button"), 50.0, 200.0)
  tab.pointer_down()
  if is_lifted { drag_along(tab, 450.0) }
  tab.press_in("New mixed shelf", "enter")
  second = shelf(tab)
  drag_along(tab, 500.0)
  drag_along(tab, 570.0)
  tab.pointer_up()
  wait(1s)
  expect second != first and shelf(tab) == second
}

test "a screen reader hears nothing more of a book whose shelf has gone" {
  tab = open_tab("/?shelf=ZZ3,ZZ2,ZZ1")
  tab.click("Move ZZ2")
  expect announcements(tab).contains("ZZ2")
  tab.click(each("New mixed shelf", "Drill rule 2"))
  expect not announcements(tab).contains("ZZ2")
}
