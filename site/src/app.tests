import test_tabs { BrowserTab, css, open_blank_tab, open_tab, wait }
import ./helpers { book_at, move_book, open_copied_link, reordered, shelf }

with test_tabs

test "the page opens on eight books, whose stickers spell their call numbers" {
  tab = open_tab("/")
  expect shelf(tab).size == 8
  expect tab.texts(css(".sticker")).map(it => it.replace(" ", ""))
    == shelf(tab).map(it => it.replace(" ", ""))
}

test "the keys move a book, and Escape puts it back" {
  tab = open_tab("/")
  dealt = shelf(tab)
  tab.press_in(book_at(5, "button"), "space")
  tab.press("left")
  tab.press("escape")
  expect shelf(tab) == dealt
  move_book(tab, 5, 2)
  expect shelf(tab) == reordered(dealt, [0, 1, 5, 2, 3, 4, 6, 7])
}

test "a book can be dragged, or clicked and then given a place" {
  tab = open_tab("/")
  tab.resize(1280, 800)
  dealt = shelf(tab)
  tab.point_at(book_at(2, "button"), 50.0, 200.0)
  tab.pointer_down()
  for x in [300.0, 450.0, 570.0] {
    tab.point_at(css(".shelf"), x, 240.0)
    wait(300ms)
  }

  tab.pointer_up()
  wait(1s)
  expect shelf(tab) == reordered(dealt, [0, 1, 3, 4, 5, 2, 6, 7])
  tab.click(book_at(7, "button"))
  tab.click(book_at(0, "button"))
  expect shelf(tab) == reordered(dealt, [7, 0, 1, 3, 4, 5, 2, 6])
}

test "the page fits a phone or a tablet, and no sticker is cut off" {
  set_time_limit(120s)
  tab = open_tab("/")
  tab.resize(each(340, 700, 980), 800)
  for step in ["Check the shelf", "Inspect", "Check the shelf"] {
    tab.click(step)
    expect not tab.overflows_horizontally(css("html"))
    for place in 0..8 {
      expect not tab.overflows_horizontally(book_at(place, ".sticker"))
    }
  }
}

test "a drill that's started from far down the page scrolls into view" {
  tab = open_tab("/")
  tab.resize(1280, 700)
  tab.click("Drill rule 7")
  wait(1s)
  bookcase = tab.bounding_box(css(".bookcase"))
  expect bookcase.y > 0.0 and bookcase.y + bookcase.height < 700.0
}

test "on a phone, two taps move a book to another row" {
  tab = open_blank_tab()
  tab.add_touch_screen()
  tab.resize(390, 900)
  tab.visit("/?shelf=Q2,Q3,Q4,Q5,Q6,Q1")
  tab.tap("Move Q1")
  tab.tap("Move Q2")
  expect shelf(tab) == ["Q1", "Q2", "Q3", "Q4", "Q5", "Q6"]
}

test "random use never makes the page panic" {
  set_time_limit(120s)
  open_tab("/").run_random_steps(60)
}

test "a reload keeps half-done work" {
  tab = open_tab("/?shelf=Q3,Q2,Q1")
  move_book(tab, 0, 2)
  tab.reload()
  expect shelf(tab) == ["Q2", "Q1", "Q3"]
}

// If the page came back shorter, it would keep scrolling toward where it had been, and lose clicks.
test "a reload at the foot of the page keeps the corrections, and counts them once" {
  tab = open_tab("/?shelf=Q10,Q9")
  tab.resize(1280, 800)
  tab.click("Check the shelf")
  tab.click(css(".compare h3"))
  height = tab.bounding_box(css("main")).height
  tab.reload()
  expect tab.bounding_box(css("main")).height == height
  expect tab.count(css(".corrections li")) == 1 and tab.count(css(".outcomes .wrong")) == 1
  tab.click("New mixed shelf")
  expect shelf(tab).size == 8
}

test "the longest label that a link can hold fits its sticker" {
  tab = open_tab("/?shelf=KFN9999.123456 .A123456 B123456 1999 v.1234,Q1,Q2,Q3")
  tab.resize(340, 800)
  expect shelf(tab)[0].starts_with("KFN9999")
  expect not tab.overflows_horizontally(book_at(0, ".sticker"))
}

test "a volume of four digits fits its sticker" {
  tab = open_tab("/?shelf=Q1 v.1234,Q1 v.123")
  tab.resize(340, 800)
  expect not tab.overflows_horizontally(book_at(0, ".sticker"))
}

// Each of these windows is the narrowest that has so many books to a row.
test "a line of any length fits its sticker, where the books are thinnest" {
  set_time_limit(120s)
  tab = open_blank_tab()
  (width, size) = each((320, 12), (673, 8), (673, 12), (961, 12))
  tab.resize(width, 800)
  for (start, most_digits) in [
    ("Q", 4), ("Q1.", 6), ("Q1 .A", 6), ("Q1 .A1 B", 6), ("Q1 v.", 4), ("Q1 no.", 4),
    ("Q1 no.1-", 4),
  ] {
    labels = List.filled_by(size, at => start + "8".repeat(1 + at % most_digits))
    tab.visit("/?shelf={labels.join(",")}")
    for place in 0..most_digits {
      expect tab.name_of(book_at(place, ".spine")) == labels[place]
      expect not tab.overflows_horizontally(book_at(place, ".sticker"))
    }
  }
}

fn expect_whole_sticker(tab: BrowserTab, place: Int) {
  spine = tab.bounding_box(book_at(place, ".spine"))
  sticker = tab.bounding_box(book_at(place, ".sticker"))
  expect sticker.y > spine.y + 20.0 and sticker.y + sticker.height < spine.y + spine.height
  expect not tab.overflows_horizontally(book_at(place, ".sticker"))
  for line in tab.bounding_boxes(book_at(place, ".sticker > *")) {
    expect line.height > 16.0 and line.y + line.height < sticker.y + sticker.height
  }
}

test "a label with every segment can be read on its spine and its card, and can be shared" {
  set_time_limit(120s)
  start = "QA76.73 .P98 Ha L88x 2013b v.2 no.3 pt.1"
  labels: List<Text> = ["{start} c.10", "{start} c.2"]
  tab = open_tab("/?shelf={labels.join(",")}")
  tab.resize(each(390, 1280), 800)
  tab.click("Check the shelf")
  for place, copy_line in ["c.10", "c.2"] {
    expect tab.texts(book_at(place, ".sticker > *"))
      == ["QA", "76", ".73", ".P98", "Ha", "L88x", "2013b", "v.2", "no.3", "pt.1", copy_line]
    expect_whole_sticker(tab, place)
  }

  expect tab.texts(css(".corrections code")) == labels.reversed()
  expect not tab.overflows_horizontally(css(".corrections li"))
  expect not tab.overflows_horizontally(css("html"))
  expect shelf(open_copied_link(tab)) == labels
}

test "on a phone, a long range takes two lines of full-sized type, and can be shared" {
  labels: List<Text> = ["Q1 v.1001-1012 no.1001-1012", "Q1 v.9-10"]
  tab = open_tab("/?shelf={labels.join(",")}")
  tab.resize(390, 800)
  tab.click("Check the shelf")
  expect tab.texts(book_at(0, ".sticker > *")) == ["Q", "1", "v.1001-", "1012", "no.1001-", "1012"]
  expect tab.texts(book_at(1, ".sticker > *")) == ["Q", "1", "v.9-10"]
  for place in 0..2 {
    expect_whole_sticker(tab, place)

    // The first line is one character, which is 7 pixels wide in type of about 12.
    expect tab.bounding_boxes(book_at(place, ".sticker > * > *"))[0].width > 7.0
  }

  expect tab.texts(css(".corrections code")) == labels.reversed()
  expect not tab.overflows_horizontally(css(".corrections li"))
  expect not tab.overflows_horizontally(css("html"))
  tab.click("Show the right order")
  expect tab.texts(css(".deciding")) == ["v.1001-", "1012"]
  expect shelf(open_copied_link(tab)) == labels
}

test "the tallest and the widest stickers fit the narrowest phone" {
  set_time_limit(120s)
  number = each("1234", "1234-5678")
  numbers = "1999b v.{number} no.{number} pt.{number} c.1234"
  tallest = "KFN9999.123456 .A123456 Abc B123456 Abc {numbers}"
  tab = open_tab("/?shelf=Q1 .A123456m B123456m {numbers},{tallest},{tallest},A1")
  tab.resize(320, 800)
  for step in ["Check the shelf", "Show the right order"] {
    tab.click(step)
    wait(1s)
    for place in 0..4 { expect_whole_sticker(tab, place) }
    expect not tab.overflows_horizontally(css("html"))
  }
}

test "a sticker has room for the line that says what's missing, before it's needed" {
  start = "Q1.5 .A1 B2 1999"
  tab = open_tab("/?shelf={start}b v.1 c.2,{start}c v.1 c.2,{start} v.1 c.2")
  tab.resize(390, 800)
  height = tab.bounding_box(css(".bookcase")).height
  tab.click("Check the shelf")
  expect tab.texts(css(".deciding")) == ["none"]
  expect tab.bounding_box(css(".bookcase")).height == height
  expect_whole_sticker(tab, 2)
}
