// What the letters after a call number's class mean, as someone would type them.
import unicode
import ./label { Segment }

pub const letters = ascii_set_where(c => c is 'A'..='Z' | 'a'..='z')
pub const digits = ascii_set_where(c => c is '0'..='9')
pub const year_size = 4

pub type Meaning =
  | no_letters
  | number_word       // v.2, no.3, copy 2
  | lacks_point       // vol 2
  | trailing_letters  // Work letters or a year letter, which belong to the digits before them.
  | cutter            // L88, .P98

// The digits that letters come straight after, if those could have letters of their own.
pub type Follows = cutter | year | neither

// Says what the letters at the start of the text are meant as. Whether they're well formed is left
// to the parser.
pub fn meaning_at(text: Str, follows: Follows, is_after_space: Bool) -> Meaning {
  if number_word_at(text) is not none { return :number_word }
  is_after_point = text.starts_with(".")
  word = word_at(text[Int(is_after_point)..])
  if word.letters.is_empty() { return :no_letters }
  is_before_year = word.digits_next == year_size

  // A year letter touches its year, and only a Cutter comes after a point.
  can_trail =
    not is_after_point and (follows == :cutter or (follows == :year and not is_after_space))

  // Work letters are printed with a capital, so "Q1 .N2 No 1998" has to read back as it is.
  if word.lacking_point() is not none {
    is_as_printed = follows == :cutter and word.letters[0] is 'A'..='Z' and is_before_year
    return if can_trail and is_as_printed { :trailing_letters } else { :lacks_point }
  }

  does_trail = if word.letters.size == 1 {
    // It trails in ".P98x" and ".P98x 1998", but not in ".P98 x", ".P98x1998" or ".P98x 88".
    not is_after_space and not word.touches_digits and (word.digits_next == 0 or is_before_year)
  } else {
    // They trail in ".P98 Ha" and ".P98ha1998", but not in ".P98 LB8".
    not word.touches_digits or is_before_year
  }

  if can_trail and does_trail { :trailing_letters } else { :cutter }
}

// Before a number, these are refused unless they have their point.
pub table Abbreviation | segment: Segment | example: Str {
  vol                  | :volume          | "A volume is written v.2."
  no                   | :issue           | "An issue is written no.3."
  pt                   | :part            | "A part is written pt.1."
}

// This starts a volume, an issue, a part or a copy.
pub data NumberWord { spelling: Text, segment: Segment }

// A lone v or c isn't an Abbreviation, since with no point it's a Cutter's letter, as in V2.
const number_words: List<NumberWord> = [
  NumberWord { spelling: "v.", segment: :volume },
  NumberWord { spelling: "c.", segment: :copy_number },
  NumberWord { spelling: "copy", segment: :copy_number },
] + Abbreviation.all.map(it => NumberWord { spelling: "{it.name}.", segment: it.segment })

pub fn number_word_at(text: Str) -> NumberWord? {
  number_words.first_where(
    it => text.first_bytes(it.spelling.size).equals_no_case_ascii(it.spelling)
  )
}

// Returns the first word anywhere in the text that lacks its point, as in "1998 vol 2".
pub fn first_lacking_point(text: Str) -> Abbreviation? {
  var at = 0
  while text.bytes[at..].find_in(letters) is some(offset) {
    word = word_at(text[at + offset..])
    if word.lacking_point() is some(found) { return found }
    at += offset + word.letters.size
  }

  none
}

// A run of letters, which may be empty, and how many digits come next, with or without a space.
data Word { letters: Str, digits_next: Int, touches_digits: Bool }

fn word_at(text: Str) -> Word {
  size = text.bytes.skip(0, letters)
  Word {
    letters: text[..size],
    digits_next: unicode.trim(text[size..]).bytes.skip(0, digits),
    touches_digits: text.bytes.skip(size, digits) > size,
  }
}

fn Word.lacking_point(self) -> Abbreviation? {
  if @digits_next == 0 { none } else { Abbreviation.from_name(@letters.lower_ascii()) }
}
