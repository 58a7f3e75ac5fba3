import ../rules/parse { parse }

test "a shelf that no shuffle has jumbled is put in reverse order" {
  var labels = ["Q9", "Q9", "Q10", "Q9", "Q8", "R1"].map(text => parse(text)), rng = random.new(0)
  jumble(edit labels, edit rng, most_shuffles: 0)
  expect labels.map(it => it.text()) == ["R1", "Q10", "Q9", "Q9", "Q9", "Q8"]
}
