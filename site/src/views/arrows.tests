import test_tabs { css, open_tab }
import ../helpers { two_strays }

with test_tabs

test "an arrow leads from each misplaced book to its gap" {
  tab = open_tab(two_strays)
  tab.resize(1280, 800)
  tab.click("Check the shelf")
  books = tab.bounding_boxes(css(".shelf > li"))
  spans = tab.bounding_boxes(css(".arrows .shaft")).map(arrow => {
    left = (arrow.x - books[0].x) / books[0].width
    "{left.to_fixed(1)} to {(left + arrow.width / books[0].width).to_fixed(1)}"
  })

  expect spans == ["0.5 to 7.0", "3.0 to 5.5"]
  expect tab.attribute(css(".arrows .head:last-child"), "d") == "M 300 58 l -7 -12 h 14 z"
}

// A head's box is the same whether or not it's cut off, but the pointer finds only what shows.
test "an arrow to either end of the shelf shows the half of its head that's past the books" {
  set_time_limit(120s)
  (labels, gap) = each(("Q2,Q3,Q4,Q1", 0), ("Q4,Q1,Q2,Q3", 4), ("Q2,Q2,Q2,Q2,Q2,Q2,Q2,Q1", 0))
  tab = open_tab("/?shelf={labels}")
  tab.resize(each(673, 1280), 800)
  tab.click("Check the shelf")
  bookcase = tab.bounding_box(css(".bookcase"))
  book = tab.bounding_boxes(css(".shelf > li"))[0]
  head = tab.bounding_box(css(".arrows .head"))
  expect (head.x + head.width / 2.0 - book.x - F64(gap) * book.width).abs() < 1.0
  outer_corner = head.x + head.width * (if gap == 0 { 0.2 } else { 0.8 })
  tab.point_at(css(".bookcase"), outer_corner - bookcase.x, head.y + 1.0 - bookcase.y)
  expect tab.count(css(".head:hover")) == 1
}
