// What's proved about the filing order as a whole. Nothing here runs.
import ./filing { Difference, deciding_parts, files_before, is_first_difference, reads_lower }
import ./label { Label, Reading, Segment }

// Two labels have exactly one right order, unless they're identical, and then either will do.
pub proof fn one_right_order(a: Label, b: Label) {
  claim if a == b { not files_before(a, b) } else { files_before(a, b) != files_before(b, a) }
}

// The rules never go round in a circle, so every shelf can be put in order.
pub proof fn no_circles(a: Label, b: Label, c: Label) {
  claim if files_before(a, b) and files_before(b, c) { files_before(a, c) }
}

pub proof fn can_be_sorted(shelf: [Label]) { claim is_strict_weak_order(shelf, files_before) }

// The first segment that differs decides, by its rule, whatever comes after it.
pub proof fn first_difference_decides(a: Label, b: Label, difference: Difference) {
  require is_first_difference(a, b, difference)

  spec segment = difference.segment
  spec mine = a.marks[Int(segment)]
  spec theirs = b.marks[Int(segment)]
  claim files_before(a, b) == comes_first(segment.reading, mine, theirs)

  spec parts = deciding_parts(mine, theirs)
  prove files_before(a, b) == reads_lower(segment.reading, parts.0, parts.1)
  prove segment.allows(mine) and segment.allows(theirs)
  if segment.reading == :whole { ranges_go_by_value(segment, mine, theirs) }
  if segment.reading == :decimal { decimals_go_by_value(mine, theirs) }
}

spec fn comes_first(reading: Reading, a: [u8], b: [u8]) -> Bool {
  if a.is_empty() or b.is_empty() { return a.is_empty() }
  match reading {
    :letters => a < b
    :whole => start_of(a) < start_of(b) or (start_of(a) == start_of(b) and end_of(a) < end_of(b))
    :decimal => millionths(a) < millionths(b)
  }
}

// A single number starts and ends at itself.
spec fn start_of(mark: [u8]) -> Int { whole_value(mark.cut('-').0) }
spec fn end_of(mark: [u8]) -> Int { whole_value(mark.cut('-').1 else mark) }

// No label has a range that's open or doesn't rise, or one anywhere else, such as in its year.
pub proof fn ranges_make_sense(book: Label, segment: Segment) {
  spec mark = book.mark(segment)

  require mark.has('-')

  claim segment is :volume | :issue | :part
  claim 1 <= start_of(mark) < end_of(mark) <= 9999
}

pub proof fn ranges_go_by_value(segment: Segment, a: Str, b: Str) {
  require segment.reading == :whole, segment.allows(a), segment.allows(b), a != b

  spec parts = deciding_parts(a, b)
  claim reads_lower(:whole, parts.0, parts.1) == comes_first(:whole, a, b)

  whole_numbers_go_by_value(parts.0, parts.1)
}

spec fn digit(mark: [u8], at: Int) -> Int {
  if 0 <= at < mark.size { Int(mark[at]) - Int('0') } else { 0 }
}

spec fn whole_value(mark: [u8]) -> Int {
  units = mark.size - 1
  digit(mark, units)
    + 10 * digit(mark, units - 1)
    + 100 * digit(mark, units - 2)
    + 1000 * digit(mark, units - 3)
}

// Someone who goes through two ranges a digit at a time also stops at the numbers that decide.
pub proof fn same_parts_decide_digit_by_digit(segment: Segment, a: Str, b: Str) {
  require segment.reading == :whole, segment.allows(a), segment.allows(b), a != b

  spec parts = deciding_parts(a, b)
  claim parts.0 != parts.1
  claim (b < a) == (parts.1 < parts.0)

  cut_is(a, '-')
  cut_is(b, '-')
}

spec fn millionths(mark: [u8]) -> Int {
  100_000 * digit(mark, 0)
    + 10_000 * digit(mark, 1)
    + 1000 * digit(mark, 2)
    + 100 * digit(mark, 3)
    + 10 * digit(mark, 4)
    + digit(mark, 5)
}

// The code never works out a number, and yet it orders whole numbers by their value.
pub proof fn whole_numbers_go_by_value(a: [u8], b: [u8]) {
  require Reading.whole.allows(a), Reading.whole.allows(b), a.size <= 4, b.size <= 4
  claim reads_lower(:whole, a, b) == (whole_value(a) < whole_value(b))
  claim every mark in [a, b] { mark.is_empty() or parsed_int(mark) == whole_value(mark) }
}

// The same goes for decimals.
pub proof fn decimals_go_by_value(a: [u8], b: [u8]) {
  require Reading.decimal.allows(a), Reading.decimal.allows(b), a.size <= 6, b.size <= 6
  claim reads_lower(:decimal, a, b) == (millionths(a) < millionths(b))
}
