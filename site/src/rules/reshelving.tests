import ./corrections { corrections_for }
import ./parse { parse }

test "the right order is the sorted one" (drawn: [u8; 8]) {
  numbers = drawn.map(it => 1 + Int(it) % 12)
  order = right_order(numbers.map(number => parse("Q{number}")))
  expect order == List.filled_by(8, place => place).sorted_by(place => numbers[place])
}

test "a book's gap is the nearest that suits it" {
  shelf = ["Q3", "Q1", "Q2", "Q3", "Q3", "Q4", "Q5", "Q3"].map(text => parse(text))
  found = corrections_for(shelf)
  expect List.filled_by(8, place => gap_for(shelf, place, found)) == [3, 1, 2, 3, 4, 5, 6, 5]
}

test "moving a book to its gap mends one error" (drawn: [u8; 8]) {
  shelf = drawn.map(it => parse("Q{1 + Int(it) % 12}"))
  found = corrections_for(shelf)
  for correction in found {
    gap = gap_for(shelf, correction.place, found)
    var moved = copy shelf
    book = moved.remove(correction.place)
    moved.insert(if gap > correction.place { gap - 1 } else { gap }, book)
    expect corrections_for(moved).size == found.size - 1
  }
}
