import test_tabs { BrowserTab, css, open_blank_tab, open_tab, wait }
import ../helpers { book_at, open_copied_link, shelf }

with test_tabs

fn expect_whole_sticker(tab: BrowserTab, place: Int) {
  spine = tab.bounding_box(book_at(place, ".spine"))
  sticker = tab.bounding_box(book_at(place, ".sticker"))
  expect sticker.y > spine.y + 20.0 and sticker.y + sticker.height < spine.y + spine.height
  expect not tab.overflows_horizontally(book_at(place, ".sticker"))
  for line in tab.bounding_boxes(book_at(place, ".sticker > *")) {
    expect line.height > 16.0 and line.y + line.height < sticker.y + sticker.height
  }
}

test "a linked book's title comes from its label, and is about Things if its class has no subject" {
  tab = open_tab("/?shelf=ZZ1,QL737 .C25 1999 v.1,PZ7 .R7 Ha")
  expect tab.texts(css(".spine .title")) == ["Lesser Things", "Difficult Otters", "Things by Night"]
}

test "a sticker shows where its deciding segment is missing" {
  tab = open_tab("/?shelf=Q1.5 .A1,Q1.6 .A1,Q1 .B2")
  tab.click("Check the shelf")
  expect tab.texts(css(".misplaced .sticker > *")) == ["Q", "1", "none", ".B2"]
}

test "a single letter stays on its sticker's line, and the other extras get their own" {
  tab = open_tab("/?shelf=Q1 .A1x B2 Ha 1920b c.2,Q1 .A1x B2 Ha 1920 no.3,Q1 .A1x B2 Ha 1920a")
  tab.click("Check the shelf")
  expect tab.texts(book_at(0, ".sticker > *")) == ["Q", "1", ".A1x", "B2", "Ha", "1920b", "c.2"]
  expect tab.texts(css(".deciding")) == ["b"]
}

test "a sticker has room for the line that says what's missing, before it's needed" {
  start = "Q1.5 .A1 B2 1999"
  tab = open_tab("/?shelf={start}b v.1 c.2,{start}c v.1 c.2,{start} v.1 c.2")
  tab.resize(390, 800)
  height = tab.bounding_box(css(".bookcase")).height
  tab.click("Check the shelf")
  expect tab.texts(css(".deciding")) == ["none"]
  expect tab.bounding_box(css(".bookcase")).height == height
  expect_whole_sticker(tab, 2)
}

test "the longest label that a link can hold fits its sticker" {
  tab = open_tab("/?shelf=KFN9999.123456 .A123456 B123456 1999 v.1234,Q1,Q2,Q3")
  tab.resize(340, 800)
  expect shelf(tab)[0].starts_with("KFN9999")
  expect not tab.overflows_horizontally(book_at(0, ".sticker"))
}

test "a volume of four digits fits its sticker" {
  tab = open_tab("/?shelf=Q1 v.1234,Q1 v.123")
  tab.resize(340, 800)
  expect not tab.overflows_horizontally(book_at(0, ".sticker"))
}

// Each of these windows is the narrowest that has so many books to a row.
test "a line of any length fits its sticker, where the books are thinnest" {
  set_time_limit(120s)
  tab = open_blank_tab()
  (width, size) = each((320, 12), (673, 8), (673, 12), (961, 12))
  tab.resize(width, 800)
  for (start, most_digits) in [
    ("Q", 4), ("Q1.", 6), ("Q1 .A", 6), ("Q1 .A1 B", 6), ("Q1 v.", 4), ("Q1 no.", 4),
    ("Q1 no.1-", 4),
  ] {
    labels = List.filled_by(size, at => start + "8".repeat(1 + at % most_digits))
    tab.visit("/?shelf={labels.join(",")}")
    for place in 0..most_digits {
      expect tab.name_of(book_at(place, ".spine")) == labels[place]
      expect not tab.overflows_horizontally(book_at(place, ".sticker"))
    }
  }
}

test "a label with every segment can be read on its spine and its card, and can be shared" {
  set_time_limit(120s)
  start = "QA76.73 .P98 Ha L88x 2013b v.2 no.3 pt.1"
  labels: List<Text> = ["{start} c.10", "{start} c.2"]
  tab = open_tab("/?shelf={labels.join(",")}")
  tab.resize(each(390, 1280), 800)
  tab.click("Check the shelf")
  for place, copy_line in ["c.10", "c.2"] {
    expect tab.texts(book_at(place, ".sticker > *"))
      == ["QA", "76", ".73", ".P98", "Ha", "L88x", "2013b", "v.2", "no.3", "pt.1", copy_line]
    expect_whole_sticker(tab, place)
  }

  expect tab.texts(css(".corrections code")) == labels.reversed()
  expect not tab.overflows_horizontally(css(".corrections li"))
  expect not tab.overflows_horizontally(css("html"))
  expect shelf(open_copied_link(tab)) == labels
}

test "on a phone, a long range takes two lines of full-sized type, and can be shared" {
  labels: List<Text> = ["Q1 v.1001-1012 no.1001-1012", "Q1 v.9-10"]
  tab = open_tab("/?shelf={labels.join(",")}")
  tab.resize(390, 800)
  tab.click("Check the shelf")
  expect tab.texts(book_at(0, ".sticker > *")) == ["Q", "1", "v.1001-", "1012", "no.1001-", "1012"]
  expect tab.texts(book_at(1, ".sticker > *")) == ["Q", "1", "v.9-10"]
  for place in 0..2 {
    expect_whole_sticker(tab, place)

    // The first line is one character, which is 7 pixels wide in type of about 12.
    expect tab.bounding_boxes(book_at(place, ".sticker > * > *"))[0].width > 7.0
  }

  expect tab.texts(css(".corrections code")) == labels.reversed()
  expect not tab.overflows_horizontally(css(".corrections li"))
  expect not tab.overflows_horizontally(css("html"))
  tab.click("Show the right order")
  expect tab.texts(css(".deciding")) == ["v.1001-", "1012"]
  expect shelf(open_copied_link(tab)) == labels
}

test "the tallest and the widest stickers fit the narrowest phone" {
  set_time_limit(120s)
  number = each("1234", "1234-5678")
  numbers = "1999b v.{number} no.{number} pt.{number} c.1234"
  tallest = "KFN9999.123456 .A123456 Abc B123456 Abc {numbers}"
  tab = open_tab("/?shelf=Q1 .A123456m B123456m {numbers},{tallest},{tallest},A1")
  tab.resize(320, 800)
  for step in ["Check the shelf", "Show the right order"] {
    tab.click(step)
    wait(1s)
    for place in 0..4 { expect_whole_sticker(tab, place) }
    expect not tab.overflows_horizontally(css("html"))
  }
}
