// The filing rules, which say which of two labels comes first, and why.
import json { Json }
import ./label { Label, Reading, Segment }

pub type Rule =
  | class_letters
  | class_number
  | class_decimal
  | cutter_letter
  | cutter_digits
  | year
  | volume
  | nothing_first
  | work_letters

// Whether its digits could be misread, as misreading.stet defines that.
pub fn Rule.can_be_misread(self) -> Bool {
  self is :class_number | :class_decimal | :cutter_digits | :volume
}

// The rule that applies when both labels have a mark in this segment.
pub table rule_for(segment: Segment) -> Rule {
  :class_letters                              => :class_letters
  :class_number                               => :class_number
  :class_decimal                              => :class_decimal
  :first_letter or :second_letter             => :cutter_letter
  :first_digits or :second_digits             => :cutter_digits
  :year                                       => :year
  :volume or :issue or :part or :copy_number  => :volume
  :first_work or :second_work or :year_letter => :work_letters
}

// Where two labels first differ, and the rule that settles it.
pub data Difference { segment: Segment, rule: Rule } where can_decide(rule, segment)
pub Difference is Json
pub Rule is Json

fn can_decide(rule: Rule, segment: Segment) -> Bool {
  rule == rule_for(segment) or (rule == :nothing_first and segment.can_be_missing())
}

pub fn first_difference(a: Label, b: Label) -> Difference? {
  claim (result is none) == (a == b)
  claim if result is some(difference) { is_first_difference(a, b, difference) }
  claim never panics

  segment = try Segment.all.first_where(it => a.mark(it) != b.mark(it))
  is_missing = a.mark(segment).is_empty() or b.mark(segment).is_empty()
  Difference { segment, rule: if is_missing { :nothing_first } else { rule_for(segment) } }
}

pub spec fn is_first_difference(a: Label, b: Label, difference: Difference) -> Bool {
  at = Int(difference.segment)
  both_have_it = a.marks[at] != "" and b.marks[at] != ""
  (every earlier in 0..at { a.marks[earlier] == b.marks[earlier] })
    and a.marks[at] != b.marks[at]
    and difference.rule
      == (if both_have_it { rule_for(difference.segment) } else { Rule.nothing_first })
}

// Of two identical labels, neither files before the other.
pub fn files_before(a: Label, b: Label) -> Bool {
  claim terminates
  claim never panics

  segment = first_difference(a, b)?.segment else return false
  (mine, theirs) = deciding_parts(a.mark(segment), b.mark(segment))
  reads_lower(segment.reading, mine, theirs)
}

// Returns what's compared of two marks, which is all of them unless one is a range. Then it's their
// first numbers, or in a tie their second ones, which is empty for a single number.
pub fn deciding_parts(a: Str, b: Str) -> (Str, Str) {
  ((first_a, second_a), (first_b, second_b)) = (a.cut('-'), b.cut('-'))
  if first_a != first_b { (first_a, first_b) } else { (second_a else "", second_b else "") }
}

// Decimals are compared a place at a time from the left, just as words are. So are whole numbers,
// unless one has fewer digits. An empty mark is the lowest in every reading.
pub fn reads_lower(reading: Reading, a: [u8], b: [u8]) -> Bool {
  if reading == :whole and a.size != b.size { a.size < b.size } else { a < b }
}
