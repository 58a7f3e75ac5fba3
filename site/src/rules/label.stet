// A spine label in the style of the Library of Congress, such as QA76.73 .P98 Ha 2013b v.2 c.3.
import json { Json }

pub type Reading = letters | whole | decimal

// The segments are in the order in which they're compared. A label's mark is what it has in one
// segment, and `prefix` is printed before that.
pub table Segment | title: Str             | reading: Reading | prefix: Str | longest: Int {
  class_letters   | "class letters"        | :letters         | ""          | 3
  class_number    | "class number"         | :whole           | ""          | 4
  class_decimal   | "class decimal"        | :decimal         | "."         | 6
  first_letter    | "first Cutter letter"  | :letters         | " ."        | 1
  first_digits    | "first Cutter digits"  | :decimal         | ""          | 6
  first_work      | "first work letters"   | :letters         | " "         | 3
  second_letter   | "second Cutter letter" | :letters         | " "         | 1
  second_digits   | "second Cutter digits" | :decimal         | ""          | 6
  second_work     | "second work letters"  | :letters         | " "         | 3
  year            | "year"                 | :whole           | " "         | 4
  year_letter     | "year letter"          | :letters         | ""          | 1
  volume          | "volume"               | :whole           | " v."       | 4
  issue           | "issue"                | :whole           | " no."      | 4
  part            | "part"                 | :whole           | " pt."      | 4
  copy_number     | "copy"                 | :whole           | " c."       | 4
}

pub Segment is Json

pub const segment_count = Segment.all.size

// These are the rarer segments, of which a believable label has only a few.
pub fn Segment.is_extra(self) -> Bool {
  self is :first_work | :second_work | :year_letter | :issue | :part | :copy_number
}

pub fn Segment.is_work_letters(self) -> Bool { self is :first_work | :second_work }

// Several of these may be bound in one book, whose mark is then a range such as 1-3.
pub fn Segment.can_be_range(self) -> Bool { self is :volume | :issue | :part }

// Whether two labels can first differ in that one of them lacks it. Every label has its class, and
// one that lacks a Cutter's digits already differs at its letter.
pub fn Segment.can_be_missing(self) -> Bool {
  self is not :class_letters | :class_number | :first_digits | :second_digits
}

// There's a mark for every segment, which is empty where the label has nothing.
pub data Label { marks: List<Text> } where marks.size == segment_count and is_well_formed(marks)

pub Label is Json {
  version = 2
  fn upgrade(take old: LabelV1) -> Label { Label { marks: with_empty_extras(old.marks) } }
}

// This is a label as it was saved before there were extras.
data LabelV1 { marks: List<Text> }
  where marks.size == 9 and is_well_formed(with_empty_extras(marks))

pub LabelV1 is Json

// These are the segments that a LabelV1 has marks for, in its order.
const v1_segments: List<Segment> = [
  :class_letters, :class_number, :class_decimal, :first_letter, :first_digits, :second_letter,
  :second_digits, :year, :volume,
]

fn with_empty_extras(marks: [Text]) -> List<Text> {
  require marks.size == v1_segments.size

  Segment.all.map(segment => if v1_segments.find(segment) is some(at) {
    copy marks[at]
  } else {
    ""
  })
}

pub fn Label.mark(self, segment: Segment) -> Str { @marks[Int(segment)] }

// Marks are kept in capitals, so that they compare alike however they're printed: x, Ha or QA.
pub fn Label.spelled(self, segment: Segment) -> Text {
  mark = @mark(segment)
  if not segment.is_extra() { return mark }
  if mark.size <= 1 { mark.lower_ascii() } else { mark[..1] + mark[1..].lower_ascii() }
}

// A single work letter touches its Cutter.
pub fn Label.prefix(self, segment: Segment) -> Str {
  if segment.is_work_letters() and @mark(segment).size == 1 { "" } else { segment.prefix }
}

// Returns the mark with the spacing and punctuation that go before it.
pub fn Label.printed(self, segment: Segment) -> Text {
  if @mark(segment).is_empty() { "" } else { "{@prefix(segment)}{@spelled(segment)}" }
}

pub fn Label.text(self) -> Text { Segment.all.map(segment => @printed(segment)).join("") }

// A zero that adds nothing to a number isn't allowed, so each number has just one spelling.
pub fn Reading.allows(self, mark: [u8]) -> Bool {
  match self {
    :letters => mark.all(c => c is 'A'..='Z')
    :whole => mark.all(c => c.is_digit()) and mark.first() != '0'
    :decimal => mark.all(c => c.is_digit()) and mark.last() != '0'
  }
}

pub fn Segment.allows(self, mark: Str) -> Bool {
  @allows_single(mark) or (@can_be_range() and @allows_range(mark))
}

fn Segment.allows_single(self, mark: [u8]) -> Bool {
  mark.size <= @longest and @reading.allows(mark)
}

fn Segment.allows_range(self, mark: [u8]) -> Bool {
  (first, some(second)) = mark.cut('-') else return false
  not first.is_empty()
    and @allows_single(first)
    and @allows_single(second)
    and (first.size, first) < (second.size, second)
}

// Every label has a class. A Cutter has both its letter and its digits, and there's no second
// Cutter without a first. Work letters need their Cutter, and a year letter its year.
fn is_well_formed(marks: [Text]) -> Bool {
  require marks.size == segment_count

  Segment.all.all(segment => segment.allows(marks[Int(segment)]))
    and has(marks, :class_letters)
    and has(marks, :class_number)
    and has(marks, :first_letter) == has(marks, :first_digits)
    and has(marks, :second_letter) == has(marks, :second_digits)
    and (has(marks, :first_letter) or not has(marks, :second_letter))
    and (has(marks, :first_letter) or not has(marks, :first_work))
    and (has(marks, :second_letter) or not has(marks, :second_work))
    and (has(marks, :year) or not has(marks, :year_letter))
}

fn has(marks: [Text], segment: Segment) -> Bool { not marks[Int(segment)].is_empty() }
