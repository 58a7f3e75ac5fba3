// What the claims mean by misreading, and why misreading.stet agrees. It's written apart from that
// code, so that one slip can't change both. Nothing here runs.
import ./filing { Difference, Rule, deciding_parts, files_before, first_difference, reads_lower }
import ./filing_laws
import ./label { Label, Segment }
import ./misreading { is_misread_pair_of_marks }

// The rule decides between these two, and someone who misreads its digits would put `a` first.
// They go through a whole number digit by digit, and take a decimal for a whole number.
pub spec fn is_misread_as_first(rule: Rule, a: Label, b: Label) -> Bool {
  difference = first_difference(a, b) else return false
  (mine, theirs) = (a.mark(difference.segment), b.mark(difference.segment))
  difference.rule == rule and match rule {
    :class_number | :volume => mine < theirs
    :class_decimal | :cutter_digits =>
      (parsed_int(mine), parsed_int(theirs)) is (some(low), some(high)) and low < high
    else => false
  }
}

// These labels are a misread pair, of which `a` files first. The claims about ticks use this.
pub spec fn misreader_swaps(rule: Rule, a: Label, b: Label) -> Bool {
  files_before(a, b) and is_misread_as_first(rule, b, a)
}

// This is what `Rule.can_be_misread` should come to, segment by segment. Every year has four
// digits, so both readings put years in the same order.
pub spec fn has_misreadable_digits(segment: Segment) -> Bool {
  segment.reading != :letters and segment != :year
}

// These marks are a misread pair: by counting `a` comes first, and digit by digit `b` does. The
// claims about drills use this, since a drill's marks are invented before its labels are.
pub spec fn readings_disagree(a: [u8], b: [u8]) -> Bool {
  (counted(a), counted(b)) is (some(low), some(high)) and low < high and b < a
}

// Returns the numbers where a mark starts and ends, which are the same unless it's a range.
spec fn counted(mark: [u8]) -> (Int, Int)? {
  (start, end) = mark.cut('-')
  (try parsed_int(start), try parsed_int(end else start))
}

// The code finds just the pairs that the claims mean, whatever ranges or leading zeros they have.
pub proof fn marks_are_judged_rightly(segment: Segment, a: Str, b: Str) {
  require segment.reading != :letters, segment.allows(a), segment.allows(b)
  claim is_misread_pair_of_marks(a, b) == (readings_disagree(a, b) or readings_disagree(b, a))

  if a == b { return }
  parts = deciding_parts(a, b)
  if segment.reading == :whole {
    // Both readings stop at the numbers that decide, so a range is judged as a single number is.
    filing_laws.same_parts_decide_digit_by_digit(segment, a, b)
    filing_laws.whole_numbers_go_by_value(parts.0, parts.1)
    prove deciding_parts(b, a) == (parts.1, parts.0)
    counting_files_whole_numbers(segment, a, b)
    counting_files_whole_numbers(segment, b, a)
  } else {
    // A decimal is never a range, and its six digits fit in an Int.
    prove parts == (a, b)
    prove a.to_int() == parsed_int(a) and b.to_int() == parsed_int(b)
  }
}

// Two labels are a misread pair just if the marks where they first differ are one.
pub proof fn labels_are_judged_by_their_marks(a: Label, b: Label, difference: Difference) {
  require first_difference(a, b) == difference

  spec segment = difference.segment
  spec rule = difference.rule
  claim first_difference(b, a) == difference
  claim if rule.can_be_misread() {
    is_misread_pair_of_marks(a.mark(segment), b.mark(segment))
      == (misreader_swaps(rule, a, b) or misreader_swaps(rule, b, a))
  }

  if not rule.can_be_misread() { return }
  marks_are_judged_rightly(segment, a.mark(segment), b.mark(segment))
  swap_goes_by_marks(a, b, difference)
  swap_goes_by_marks(b, a, difference)
}

// The two definitions agree. A whole number is filed by counting, and a decimal digit by digit.
proof fn swap_goes_by_marks(a: Label, b: Label, difference: Difference) {
  require first_difference(a, b) == difference, first_difference(b, a) == difference
  require difference.rule.can_be_misread()

  spec segment = difference.segment
  spec mine = a.mark(segment)
  spec theirs = b.mark(segment)
  claim misreader_swaps(difference.rule, a, b)
    == if segment.reading == :whole {
      readings_disagree(mine, theirs)
    } else {
      readings_disagree(theirs, mine)
    }

  if segment.reading == :whole { counting_files_whole_numbers(segment, mine, theirs) }
}

// The code compares whole numbers and ranges without working out their values.
proof fn counting_files_whole_numbers(segment: Segment, a: Str, b: Str) {
  require segment.reading == :whole, segment.allows(a), segment.allows(b), a != b

  spec parts = deciding_parts(a, b)
  claim readings_disagree(a, b) == (reads_lower(:whole, parts.0, parts.1) and b < a)

  (start_a, end_a) = a.cut('-')
  (start_b, end_b) = b.cut('-')
  filing_laws.whole_numbers_go_by_value(start_a, start_b)
  filing_laws.whole_numbers_go_by_value(end_a else start_a, end_b else start_b)
  filing_laws.ranges_go_by_value(segment, a, b)
}
