import ../rules/parse { parse }

test "a shelf that no shuffle has jumbled is put in reverse order" {
  var labels = ["Q9", "Q9", "Q10", "Q9", "Q8", "R1"].map(text => parse(text)), rng = random.new(0)
  jumble(edit labels, edit rng, most_shuffles: 0)
  expect labels.map(it => it.text()) == ["R1", "Q10", "Q9", "Q9", "Q9", "Q8"]
}

// Only 9 and 10 can be misread here, so chance alone would seldom swap them.
test "a stray is often where misreading its digits would put it" {
  texts = ["A1", "B1", "C1", "D1", "E1", "F1", "G1", "H1", "J1", "K1", "Q9", "Q10"]
  sorted = texts.map(text => parse(text))
  var misread = 0
  for seed in 0..40 {
    var labels = copy sorted, rng = random.new(seed)
    nearly_sort(edit labels, none, edit rng)
    if corrections_for(labels).any(it => it.difference.rule == :class_number) { misread += 1 }
  }

  expect 20 <= misread < 40
}
