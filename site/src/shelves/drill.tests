import ../rules/filing { first_difference, rule_for }
import ../rules/misreading { is_misread_pair_of_marks }

fn ordinary_drill(segment: Segment, seed: Int) -> List<Label> {
  var rng = random.new(seed)
  drill_labels(Difference { segment, rule: rule_for(segment) }, 12, edit rng)
}

test "one segment decides between every two books of a drill" (segment: Segment, seed: Int) {
  labels = ordinary_drill(segment, seed)
  for j, b in labels {
    for a in labels[..j] { expect first_difference(a, b)?.segment == segment }
  }
}

test "a drill on digits can't be passed by misreading them" (seed: Int) {
  segment = each(
    Segment.class_number, :class_decimal, :first_digits, :second_digits, :volume, :issue, :part,
    :copy_number,
  )
  labels = ordinary_drill(segment, seed)
  expect is_misread_pair_of_marks(labels[0].mark(segment), labels[1].mark(segment))
}

test "half the books lack the segment in a drill on nothing before something" (seed: Int) {
  segment = each(
    Segment.class_decimal, :first_letter, :first_work, :second_work, :year_letter, :second_letter,
    :year, :volume, :issue, :part, :copy_number,
  )
  var rng = random.new(seed)
  labels = drill_labels(Difference { segment, rule: :nothing_first }, 12, edit rng)
  expect labels.count(it => it.mark(segment).is_empty()) == 6
  expect labels.all(it => it.marks[..Int(segment)] == labels[0].marks[..Int(segment)])
}

test "nothing before something decides every pair, where there's room for that" (seed: Int) {
  var rng = random.new(seed)
  labels = drill_labels(Difference { segment: :second_letter, rule: :nothing_first }, 8, edit rng)
  for j, b in labels {
    for a in labels[..j] { expect first_difference(a, b)?.rule == :nothing_first }
  }
}
