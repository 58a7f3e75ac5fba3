// Invents marks that are easy to confuse with each other.
import random { Rng }
import ../rules/label { Segment }
import ./subjects { subjects }

// The longest shelf needs this many different marks.
pub const lookalike_count = 12

pub fn lookalikes(segment: Segment, edit rng: Rng) -> List<Text> {
  claim every j in 0..result.size {
    result[j] != "" and every i in 0..j { result[i] != result[j] }
  }

  var marks = List<Text>()
  for mark in candidates(segment, edit rng) {
    if mark != "" and not marks.has(mark) { marks.push(mark) }
  }

  marks
}

fn candidates(segment: Segment, edit rng: Rng) -> List<Text> {
  match segment {
    :class_letters => neighbors(subjects.map(subject => subject.0), edit rng)
    :first_letter | :second_letter => neighbors(cutter_letters, edit rng)
    :class_number => digit_strings(rng.sample(digits, 3), 4, edit rng)
    :class_decimal | :first_digits | :second_digits =>
      digit_strings(rng.sample(digits, 3), 3, edit rng)
    :year => rng.sample(years, lookalike_count)
    :volume => digit_strings(digits[..2] + rng.sample(digits[2..5], 1), 2, edit rng)
  }
}

// I and O are left out, since they look like digits on a spine.
const cutter_letters: List<Text> = "ABCDEFGHJKLMNPQRSTUVWXYZ".bytes.map(letter => "{Char(letter)}")
const years: List<Text> = List.filled_by(64, i => "{1961 + i}")
const digits: List<Text> = List.filled_by(9, i => "{1 + i}")

fn neighbors(in_order: [Text], edit rng: Rng) -> List<Text> {
  start = rng.between(0, in_order.size - lookalike_count)
  rng.sample(in_order[start..start + lookalike_count], lookalike_count)
}

// Returns numbers of every length up to `longest`, all spelled with the same three digits. The
// first two are like 7 and 25, which have one order as whole numbers and the other as decimals.
fn digit_strings(three_digits: [Text], longest: Int, edit rng: Rng) -> List<Text> {
  few = three_digits.sorted()
  var same_length = copy few, strings = copy few
  for _ in 1..longest {
    same_length = same_length.flat_map(start => few.map(digit => start + digit))
    strings += rng.sample(same_length, 9)
  }

  rng.shuffle(edit strings)
  trap: List<Text> = [few[2], few[0] + few[1]]
  trap + strings
}
