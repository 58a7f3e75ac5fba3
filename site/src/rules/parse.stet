// Reads a call number as someone would type it, in either case and with or without spaces.
import unicode
import ./label { Label, Segment }

pub type Unreadable =
  | missing(Segment)
  | too_long(Segment)
  | needless_zero(Segment)
  | small_v
  | small_c
  | left_over(Text)

pub fn Unreadable.advice(self) -> Text {
  match self {
    :missing(segment) => "This needs its {segment.title}."
    :too_long(segment) => "That's too long for the {segment.title}."
    :needless_zero(segment) if segment.reading == :whole =>
      "The {segment.title} can't start with 0."
    :needless_zero(segment) => "The {segment.title} can't end in 0."
    :small_v => "A Cutter needs a capital there, and a volume is written v.2."
    :small_c => "A Cutter needs a capital there."
    :left_over(rest) => "These rules don't cover “{rest}” there."
  }
}

const letters = ascii_set_where(c => c is 'A'..='Z' | 'a'..='z')
const digits = ascii_set_where(c => c is '0'..='9')
const year_size = 4

pub fn parse(text: Str) -> Label {
  var scanner = Scanner { rest: unicode.trim(text) }
  scanner.read_class()
  scanner.read_cutter(:first_letter, :first_digits)
  scanner.read_cutter(:second_letter, :second_digits)
  scanner.read_year()
  scanner.read_volume()
  if not scanner.rest.is_empty() { fail Unreadable.left_over(scanner.rest) }
  Label { marks: scanner.marks }
}

type Scanner { rest: Str, marks: List<Text> = List.filled(label.segment_count, "") }

fn Scanner.read_class(edit self) {
  @read_mark(:class_letters)
  @read_mark(:class_number)
  if @rest.starts_with(".") and @rest.bytes.skip(1, digits) > 1 {
    @skip(1)
    @read_mark(:class_decimal)
  }
}

fn Scanner.read_cutter(edit self, letter: Segment, number: Segment) {
  start = if @rest.starts_with(".") { 1 } else { 0 }
  if @is_at_volume() or @rest.bytes.skip(start, letters) == start { return }
  @skip(start)
  touches_digits = @rest.bytes.skip(1, digits) > 1
  typed = @rest[0]
  @read_mark(letter)

  // With no point before them, these more likely mean a volume or a copy.
  if start == 0 and typed == 'v' { fail Unreadable.small_v }
  if start == 0 and typed == 'c' { fail Unreadable.small_c }
  if not touches_digits and @is_at_year() { fail Unreadable.missing(number) }
  @read_mark(number)
}

fn Scanner.read_year(edit self) {
  if @is_at_year() { @read_mark(:year) }
}

fn Scanner.is_at_year(self) -> Bool { @rest.bytes.skip(0, digits) == year_size }

fn Scanner.read_volume(edit self) {
  if not @is_at_volume() { return }
  @skip("v.".size)
  @read_mark(:volume)
}

// The point tells the volume "v.2" from the Cutter "V2".
fn Scanner.is_at_volume(self) -> Bool { @rest.lower_ascii().starts_with("v.") }

fn Scanner.read_mark(edit self, segment: Segment) {
  size = @rest.bytes.skip(0, if segment.reading == :letters { letters } else { digits })
  mark = @rest[..size].upper_ascii()
  if size == 0 { fail Unreadable.missing(segment) }
  if size > segment.longest { fail Unreadable.too_long(segment) }
  if not segment.allows(mark) { fail Unreadable.needless_zero(segment) }
  @marks[Int(segment)] = mark
  @skip(size)
}

fn Scanner.skip(edit self, size: Int) { @rest = unicode.trim(@rest[size..]) }
