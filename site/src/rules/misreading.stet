// To misread digits is to go through a whole number digit by digit, which puts 10 before 9, or to
// take a decimal for a whole number, which puts .9 before .73. A misread pair is two labels, or two
// marks, that a misreader would swap.
import ./filing { Rule, deciding_parts, first_difference, reads_lower }
import ./label { Label }
import ./misreading_laws { misreader_swaps }

// Whether the rule decides between these two, and misreading its digits would swap them. Either
// may be given first.
pub fn is_misread_pair(a: Label, b: Label, rule: Rule) -> Bool {
  claim if rule.can_be_misread() {
    result == (misreader_swaps(rule, a, b) or misreader_swaps(rule, b, a))
  }

  difference = first_difference(a, b) else return false
  proof misreading_laws.labels_are_judged_by_their_marks(a, b, difference)
  difference.rule == rule
    and is_misread_pair_of_marks(a.mark(difference.segment), b.mark(difference.segment))
}

// This is for callers that already know the segment, or have no labels yet. A range goes by the
// numbers that decide, so 7-9 and 10-12 are such a pair, and 9 and 9-10 aren't. A misreader takes
// .05 for 5, so it makes no pair with .9, and none with .5, which only looks equal to it.
pub fn is_misread_pair_of_marks(a: Str, b: Str) -> Bool {
  (mine, theirs) = deciding_parts(a, b)
  (some(whole_a), some(whole_b)) = (mine.to_int(), theirs.to_int()) else return false
  whole_a != whole_b and (whole_a < whole_b) != reads_lower(:decimal, mine, theirs)
}
