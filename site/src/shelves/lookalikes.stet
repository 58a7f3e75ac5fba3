// Invents marks that are easy to confuse with each other.
import random { Rng }
import ../rules/label { Segment }
import ../rules/misreading_laws { has_misreadable_digits, readings_disagree }
import ./subjects { subjects }

// The longest shelf needs this many different marks.
pub const lookalike_count = 12

pub fn lookalikes(segment: Segment, edit rng: Rng) -> List<Text> {
  claim every j in 0..result.size {
    result[j] != "" and every i in 0..j { result[i] != result[j] }
  }

  claim result.size >= lookalike_count and every mark in result { segment.allows(mark) }
  claim if has_misreadable_digits(segment) { readings_disagree(result[0], result[1]) }
  claim if segment.is_work_letters() { is_start_of(result[0], result[1]) }
  claim if segment == :class_letters {
    any mark in result { mark.size == 2 }
  }

  claim never panics

  drawn = candidates(segment, edit rng)
  var marks = List<Text>()
  for done, mark in drawn {
    invariant every earlier in drawn[..done] { marks.has(earlier) }
    invariant if drawn[0] != drawn[1] {
      every at in 0..min(done, 2) { marks.get(at) == drawn[at] }
    }

    if mark != "" and not marks.has(mark) { marks.push(mark) }
  }

  proof pigeonhole(drawn[drawn.size - lookalike_count..], mark => mark, marks)
  marks
}

// Returns classes that start with two such as Q and QA, so that the shortest shelf has both.
pub fn led_by_a_lone_letter(classes: [Text]) -> List<Text> {
  proved require are_distinct(classes), any mark in classes { mark.size == 2 }
  proved require every mark in classes { mark != "" and Segment.class_letters.allows(mark) }
  claim result.size >= classes.size and are_distinct(result)
  claim every mark in result { mark != "" and Segment.class_letters.allows(mark) }
  claim are_lone_letter_and_pair(result[0], result[1])
  claim never panics

  pair = classes.first_where(mark => mark.size == 2) else panic("every class is a lone letter")
  leaders: List<Text> = [pair[..1], pair]
  marks = leaders + classes.filter(mark => not leaders.has(mark))
  proof pigeonhole(classes, mark => mark, marks)
  marks
}

pub spec fn are_lone_letter_and_pair(lone: [u8], pair: [u8]) -> Bool {
  lone.size == 1 and pair.size == 2 and pair[0] == lone[0]
}

// As Ha is of Har.
pub spec fn is_start_of(short: [u8], long: [u8]) -> Bool {
  0 < short.size < long.size and long[..short.size] == short
}

spec fn are_distinct(marks: [Text]) -> Bool { marks.all_distinct(mark => mark) }

fn candidates(segment: Segment, edit rng: Rng) -> List<Text> {
  claim every mark in result { mark != "" and segment.allows(mark) }
  claim result.size >= lookalike_count and are_distinct(result[result.size - lookalike_count..])
  claim if has_misreadable_digits(segment) { readings_disagree(result[0], result[1]) }
  claim if segment.is_work_letters() { is_start_of(result[0], result[1]) }
  claim if segment == :class_letters {
    any mark in result { mark.size == 2 }
  }

  claim never panics

  prove are_distinct(years)
  match segment {
    :class_letters => {
      marks = neighbors(subjects.map(subject => subject.0), edit rng)

      // There are too few lone letters for every mark to be one.
      proof if not marks.any(mark => mark.size == 2) {
        pigeonhole(marks, mark => mark, lone_classes)
      }

      marks
    }
    :first_letter | :second_letter => neighbors(cutter_letters, edit rng)
    :class_number => digit_strings(rng.sample(digits, 3), 4, edit rng)
    :class_decimal | :first_digits | :second_digits =>
      digit_strings(rng.sample(digits, 3), 3, edit rng)
    :first_work | :second_work => {
      long = long_work_letters[rng.below(long_work_letters.size)]
      leaders: List<Text> = [long[..2], long]
      leaders + rng.sample(work_letters, lookalike_count)
    }
    :year_letter => rng.sample(year_letters, lookalike_count)
    :year => rng.sample(years, lookalike_count)
    :volume | :issue | :part | :copy_number =>
      digit_strings(digits[..2] + rng.sample(digits[2..5], 1), 2, edit rng)
  }
}

const lone_classes: List<Text> = subjects.map(subject => copy subject.0).filter(it => it.size != 2)

// I and O are left out, since they look like digits on a spine.
const cutter_letters: List<Text> = "ABCDEFGHJKLMNPQRSTUVWXYZ".bytes.map(letter => "{Char(letter)}")
const year_letters: List<Text> = "ABCDEFGHJKMN".bytes.map(letter => "{Char(letter)}")

// Most are the starts of titles. They have few initials, so that later letters often decide.
const work_letters: List<Text> = [
  "A", "AB", "AL", "ALI", "AN", "ANN", "H", "HA", "HAL", "HAR", "HE", "HEN", "HO", "HOU", "M", "MA",
  "MAG", "MAR", "MI", "MO", "MOO", "S", "SE", "SEA", "SEC", "ST", "STO", "X",
]

const long_work_letters: List<Text> = work_letters.filter(it => it.size == 3)
const years: List<Text> = List.filled_by(64, i => "{1961 + i}")
const digits: List<Text> = List.filled_by(9, i => "{1 + i}")

fn neighbors(in_order: [Text], edit rng: Rng) -> List<Text> {
  proved require in_order.size >= lookalike_count, are_distinct(in_order)
  claim result.size == lookalike_count and are_distinct(result)
  claim every mark in result { in_order.has(mark) }

  start = rng.between(0, in_order.size - lookalike_count)
  rng.sample(in_order[start..start + lookalike_count], lookalike_count)
}

// Returns numbers of every length up to `longest`, all spelled with the same three digits. The
// first two are like 7 and 25, which have one order as whole numbers and the other as decimals.
fn digit_strings(three_digits: [Text], longest: Int, edit rng: Rng) -> List<Text> {
  proved require three_digits.size == 3, are_distinct(three_digits), 2 <= longest <= 4
  proved require every digit in three_digits { is_number(digit) and digit.size == 1 }
  claim every mark in result { is_number(mark) and mark.size <= longest }
  claim result.size >= 2 + lookalike_count and are_distinct(result[2..])
  claim readings_disagree(result[0], result[1])

  few = three_digits.sorted()
  var same_length = copy few, strings = copy few
  for length in 1..longest {
    invariant strings.size == 9 * length - 6 and are_distinct(strings)

    same_length = lengthened(same_length, few)
    strings += rng.sample(same_length, 9)
  }

  rng.shuffle(edit strings)
  misread_pair: List<Text> = [few[2], few[0] + few[1]]

  // Counting puts one digit before two.
  prove every mark in misread_pair { mark.bytes.cut('-') == (mark.bytes, none) }
  prove (parsed_int(misread_pair[0]), parsed_int(misread_pair[1])) is (some(low), some(high))
    and low < 10 <= high

  misread_pair + strings
}

// With no zeros, it can be read as either a whole number or a decimal.
spec fn is_number(mark: [u8]) -> Bool {
  mark.size > 0 and every c in mark { c is '1'..='9' }
}

fn lengthened(starts: [Text], few: [Text]) -> List<Text> {
  proved require few.size == 3, are_distinct(few), are_distinct(starts)
  proved require every digit in few { is_number(digit) and digit.size == 1 }
  proved require every start in starts { is_number(start) and start.size == starts[0].size }
  claim result.size == 3 * starts.size and are_distinct(result)
  claim every mark in result { is_number(mark) and mark.size == starts[0].size + 1 }

  marks = starts.flat_map(start => few.map(digit => start + digit))
  prove every i in 0..marks.size { marks[i] == starts[i / 3] + few[i % 3] }

  marks
}
