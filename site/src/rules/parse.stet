// Reads a call number as someone would type it, in either case and with or without spaces.
import unicode
import ./label { Label, Segment }
import ./words { Abbreviation, Follows, Meaning, NumberWord, digits, letters, year_size }

pub type Unreadable =
  | missing(Segment)
  | too_long(Segment)
  | needless_zero(Segment)
  | open_range
  | range_not_rising
  | small_v
  | small_c
  | no_point(Abbreviation)
  | out_of_order
  | left_over(Text)
  | left_over_copy(Text)

pub fn Unreadable.advice(self) -> Text {
  match self {
    :missing(segment) => "This needs its {segment.title}."
    :too_long(segment) => "That's too long for the {segment.title}."
    :needless_zero(segment) if segment.reading == :whole =>
      "The {segment.title} can't start with 0."
    :needless_zero(segment) => "The {segment.title} can't end in 0."
    :open_range => "A range needs both of its numbers, as in v.1-3."
    :range_not_rising => "In a range, the second number must be greater than the first."
    :small_v => "A Cutter needs a capital there, and a volume is written v.2."
    :small_c => "A Cutter needs a capital there, and a copy is written c.2."
    :no_point(word) => "That word needs a point. {word.example}"
    :out_of_order => "The order is volume, issue, part, copy, as in v.2 no.3 pt.1 c.2."
    :left_over(rest) => "These rules don't cover “{rest}” there."
    :left_over_copy(rest) => "These rules don't cover “{rest}” there. A copy is written c.2."
  }
}

const dashes: List<Text> = ["-", "–"]

pub fn parse(text: Str) -> Label {
  var scanner = Scanner { rest: unicode.trim(text) }
  scanner.read_class()
  scanner.read_cutter(:first_letter, :first_digits, :first_work)
  scanner.read_cutter(:second_letter, :second_digits, :second_work)

  // This waits for the Cutters, whose faults are named first, and whose work letters may be a word
  // such as No. It comes before the year, so that a missing point is named ahead of any later
  // fault, and the word is never taken for a year letter.
  if words.first_lacking_point(scanner.rest) is some(word) { fail Unreadable.no_point(word) }

  scanner.read_year()
  scanner.read_numbers()
  scanner.read_end()
  Label { marks: scanner.marks }
}

type Scanner {
  rest: Str,
  is_after_space: Bool = false,
  marks: List<Text> = List.filled(label.segment_count, ""),
}

fn Scanner.read_class(edit self) {
  @read_mark(:class_letters)
  @read_mark(:class_number)
  if @rest.starts_with(".") and @rest.bytes.skip(1, digits) > 1 {
    @skip(1)
    @read_mark(:class_decimal)
  }
}

fn Scanner.read_cutter(edit self, letter: Segment, number: Segment, work: Segment) {
  if @meaning(:neither) != :cutter { return }
  has_point = @rest.starts_with(".")
  @skip(Int(has_point))
  touches_digits = @rest.bytes.skip(1, digits) > 1
  typed = @rest[0]
  @read_mark(letter)

  // With no point before them, these more likely mean a volume or a copy.
  if not has_point and typed == 'v' { fail Unreadable.small_v }
  if not has_point and typed == 'c' { fail Unreadable.small_c }
  if not touches_digits and @is_at_year() { fail Unreadable.missing(number) }
  @read_mark(number)
  if @meaning(:cutter) == :trailing_letters { @read_mark(work) }
}

fn Scanner.read_year(edit self) {
  if not @is_at_year() { return }
  @read_mark(:year)
  if @meaning(:year) == :trailing_letters { @read_mark(:year_letter) }
}

// Reads the volume, the issue, the part and the copy.
fn Scanner.read_numbers(edit self) {
  while words.number_word_at(@rest) is some(NumberWord { spelling, segment }) {
    if not @marks[Int(segment)].is_empty() { return }
    if @marks[Int(segment)..].any(mark => not mark.is_empty()) { fail Unreadable.out_of_order }
    @skip(spelling.size)
    if segment.can_be_range() { @read_number_or_range(segment) } else { @read_mark(segment) }
  }
}

fn Scanner.read_number_or_range(edit self, segment: Segment) {
  if @dash() is not none { fail Unreadable.open_range }
  @read_mark(segment)
  dash = @dash() else return
  @skip(dash.size)
  if not starts_with_digit(@rest) { fail Unreadable.open_range }

  // Each of the two is read as a mark, and so has a single number's limits.
  first = @marks[Int(segment)]
  @read_mark(segment)
  range = "{first}-{@marks[Int(segment)]}"
  if not segment.allows(range) { fail Unreadable.range_not_rising }
  @marks[Int(segment)] = range
}

fn Scanner.read_end(self) {
  if @rest.is_empty() { return }
  looks_like_copy = @rest.starts_with("c") and starts_with_digit(unicode.trim(@rest[1..]))
  if looks_like_copy { fail Unreadable.left_over_copy(@rest) }
  fail Unreadable.left_over(@rest)
}

fn Scanner.meaning(self, follows: Follows) -> Meaning {
  words.meaning_at(@rest, follows, @is_after_space)
}

fn Scanner.is_at_year(self) -> Bool { @rest.bytes.skip(0, digits) == year_size }

fn Scanner.dash(self) -> Text? { dashes.first_where(dash => @rest.starts_with(dash)) }

fn Scanner.read_mark(edit self, segment: Segment) {
  size = @rest.bytes.skip(0, if segment.reading == :letters { letters } else { digits })
  mark = @rest[..size].upper_ascii()
  if size == 0 { fail Unreadable.missing(segment) }
  if size > segment.longest { fail Unreadable.too_long(segment) }
  if not segment.allows(mark) { fail Unreadable.needless_zero(segment) }
  @marks[Int(segment)] = mark
  @skip(size)
}

fn Scanner.skip(edit self, size: Int) {
  after = @rest[size..]
  @rest = unicode.trim(after)
  @is_after_space = @rest.size < after.size
}

fn starts_with_digit(text: Str) -> Bool { text.bytes.skip(0, digits) > 0 }
