// Reads a call number as someone would type it, in either case and with or without spaces.
import unicode
import ./label { Label, Segment }

pub type Unreadable =
  | missing(Segment)
  | too_long(Segment)
  | needless_zero(Segment)
  | open_range
  | range_not_rising
  | small_v
  | small_c
  | no_point(Segment)
  | out_of_order
  | left_over(Text)

pub fn Unreadable.advice(self) -> Text {
  match self {
    :missing(segment) => "This needs its {segment.title}."
    :too_long(segment) => "That's too long for the {segment.title}."
    :needless_zero(segment) if segment.reading == :whole =>
      "The {segment.title} can't start with 0."
    :needless_zero(segment) => "The {segment.title} can't end in 0."
    :open_range => "A range needs both of its numbers, as in v.1-3."
    :range_not_rising => "In a range, the second number must be greater than the first."
    :small_v => "A Cutter needs a capital there, and a volume is written v.2."
    :small_c => "A Cutter needs a capital there, and a copy is written c.2."
    :no_point(:volume) => "That word needs a point. A volume is written v.2."
    :no_point(:issue) => "That word needs a point. An issue is written no.3."
    :no_point(_) => "That word needs a point. A part is written pt.1."
    :out_of_order => "The order is volume, issue, part, copy, as in v.2 no.3 pt.1 c.2."
    :left_over(rest) if rest.starts_with("c") and starts_with_digit(unicode.trim(rest[1..])) =>
      "These rules don't cover “{rest}” there. A copy is written c.2."
    :left_over(rest) => "These rules don't cover “{rest}” there."
  }
}

const letters = ascii_set_where(c => c is 'A'..='Z' | 'a'..='z')
const digits = ascii_set_where(c => c is '0'..='9')
const year_size = 4
const dashes: List<Text> = ["-", "–"]

// The point tells the volume "v.2" from the Cutter "V2".
const number_words: List<(Text, Segment)> = [
  ("v.", :volume), ("vol.", :volume), ("no.", :issue), ("pt.", :part), ("c.", :copy_number),
  ("copy", :copy_number),
]

fn starts_with_digit(text: Str) -> Bool { text.bytes.skip(0, digits) > 0 }

// Returns the segment that's meant, if the text starts as "vol 2" does, with no point after the
// word.
fn lacking_point(text: Str) -> Segment? {
  size = text.bytes.skip(0, letters)
  if not starts_with_digit(unicode.trim(text[size..])) { return none }
  match text[..size].lower_ascii() {
    "vol" => :volume
    "no" => :issue
    "pt" => :part
    else => none
  }
}

pub fn parse(text: Str) -> Label {
  var scanner = Scanner { rest: unicode.trim(text) }
  scanner.read_class()
  scanner.read_cutter(:first_letter, :first_digits, :first_work)
  scanner.read_cutter(:second_letter, :second_digits, :second_work)
  scanner.refuse_missing_points()
  scanner.read_year()
  scanner.read_numbers()
  if not scanner.rest.is_empty() { fail Unreadable.left_over(scanner.rest) }
  Label { marks: scanner.marks }
}

type Scanner {
  rest: Str,
  is_after_space: Bool = false,
  marks: List<Text> = List.filled(label.segment_count, ""),
}

fn Scanner.read_class(edit self) {
  @read_mark(:class_letters)
  @read_mark(:class_number)
  if @rest.starts_with(".") and @rest.bytes.skip(1, digits) > 1 {
    @skip(1)
    @read_mark(:class_decimal)
  }
}

fn Scanner.read_cutter(edit self, letter: Segment, number: Segment, work: Segment) {
  start = if @rest.starts_with(".") { 1 } else { 0 }
  if @number_word() is not none or @rest.bytes.skip(start, letters) == start { return }
  if lacking_point(@rest[start..]) is not none { return }
  @skip(start)
  touches_digits = @rest.bytes.skip(1, digits) > 1
  typed = @rest[0]
  @read_mark(letter)

  // With no point before them, these more likely mean a volume or a copy.
  if start == 0 and typed == 'v' { fail Unreadable.small_v }
  if start == 0 and typed == 'c' { fail Unreadable.small_c }
  if not touches_digits and @is_at_year() { fail Unreadable.missing(number) }
  @read_mark(number)
  if @is_at_work_letters() { @read_mark(work) }
}

// A word such as "no" that has a number next is work letters only as those are printed, with a
// capital and before a year.
fn Scanner.is_at_work_letters(self) -> Bool {
  if lacking_point(@rest) is none { return @is_at_trailing_letters() }
  number = unicode.trim(@rest[@rest.bytes.skip(0, letters)..])
  @rest[0] is 'A'..='Z' and number.bytes.skip(0, digits) == year_size
}

fn Scanner.refuse_missing_points(self) {
  var at = 0
  while @rest.bytes[at..].find_in(letters) is some(offset) {
    if lacking_point(@rest[at + offset..]) is some(segment) { fail Unreadable.no_point(segment) }
    at = @rest.bytes.skip(at + offset, letters)
  }
}

fn Scanner.read_year(edit self) {
  if not @is_at_year() { return }
  @read_mark(:year)
  if not @is_after_space and @is_at_trailing_letters() { @read_mark(:year_letter) }
}

// Whether the letters here belong to the digits before them, and don't start a segment such as
// "c.2" or "L88". Only a year's digits may come next, and a single letter mustn't touch those.
fn Scanner.is_at_trailing_letters(self) -> Bool {
  size = @rest.bytes.skip(0, letters)
  if size == 0 or @number_word() is not none { return false }
  touches_digits = starts_with_digit(@rest[size..])
  digits_next = unicode.trim(@rest[size..]).bytes.skip(0, digits)
  if size > 1 { return not touches_digits or digits_next == year_size }
  not @is_after_space and not touches_digits and (digits_next == 0 or digits_next == year_size)
}

fn Scanner.is_at_year(self) -> Bool { @rest.bytes.skip(0, digits) == year_size }

// Reads the volume, the issue, the part and the copy.
fn Scanner.read_numbers(edit self) {
  while @number_word() is some((word, segment)) {
    if not @marks[Int(segment)].is_empty() { return }
    if @marks[Int(segment)..].any(mark => not mark.is_empty()) { fail Unreadable.out_of_order }
    @skip(word.size)
    if segment.can_be_range() { @read_number_or_range(segment) } else { @read_mark(segment) }
  }
}

fn Scanner.read_number_or_range(edit self, segment: Segment) {
  if @dash() is not none { fail Unreadable.open_range }
  @read_mark(segment)
  dash = @dash() else return
  @skip(dash.size)
  if not starts_with_digit(@rest) { fail Unreadable.open_range }

  // Each of the two is read as a mark, and so has a single number's limits.
  first = @marks[Int(segment)]
  @read_mark(segment)
  range = "{first}-{@marks[Int(segment)]}"
  if not segment.allows(range) { fail Unreadable.range_not_rising }
  @marks[Int(segment)] = range
}

fn Scanner.dash(self) -> Text? { dashes.first_where(dash => @rest.starts_with(dash)) }

fn Scanner.number_word(self) -> (Text, Segment)? {
  number_words.first_where(((word, _)) => @rest.lower_ascii().starts_with(word))
}

fn Scanner.read_mark(edit self, segment: Segment) {
  size = @rest.bytes.skip(0, if segment.reading == :letters { letters } else { digits })
  mark = @rest[..size].upper_ascii()
  if size == 0 { fail Unreadable.missing(segment) }
  if size > segment.longest { fail Unreadable.too_long(segment) }
  if not segment.allows(mark) { fail Unreadable.needless_zero(segment) }
  @marks[Int(segment)] = mark
  @skip(size)
}

fn Scanner.skip(edit self, size: Int) {
  after = @rest[size..]
  @rest = unicode.trim(after)
  @is_after_space = @rest.size < after.size
}
