// Why a shelf always has enough different books to be put out of order. Nothing here runs.
import ../rules/filing { Difference, Rule, first_difference }
import ../rules/label { Label }
import ./drill { is_drill }

// Whichever book you take, at least three others have a different label.
pub spec fn is_varied(labels: [Label]) -> Bool {
  labels.size > 0 and every one in labels { labels.count(it => it == one) <= labels.size - 3 }
}

pub proof fn is_varied_in_any_order(labels: [Label], reordered: [Label]) {
  require is_varied(labels), is_permutation(reordered, labels)
  claim is_varied(reordered)
}

// At most half of a drill's labels are identical.
pub proof fn a_drill_is_varied(labels: [Label], focus: Difference) {
  require is_drill(labels, focus), labels.size >= 6
  claim is_varied(labels)
}

// The rule decides between some two of the books.
pub spec fn tries(labels: [Label], rule: Rule) -> Bool {
  any a in labels {
    any b in labels { first_difference(a, b)?.rule == rule }
  }
}

// Three different labels make only three pairs, which can't try four rules.
pub proof fn four_rules_take_variety(labels: [Label], rules: [Rule]) {
  require rules.size == 4, every rule in rules { tries(labels, rule) }
  require every j in 0..4 {
    every i in 0..j { rules[i] != rules[j] }
  }

  claim is_varied(labels)

  prove every one in labels { labels.count(it => it == one) <= labels.size - 3 } by {
    spec others = labels.filter(it => it != one)
    if others.size < 3 {
      spec second = others.first() else one
      spec third = others.last() else one
      three_labels_try_three_rules(labels, one, second, third, rules[0])
      three_labels_try_three_rules(labels, one, second, third, rules[1])
      three_labels_try_three_rules(labels, one, second, third, rules[2])
      three_labels_try_three_rules(labels, one, second, third, rules[3])
    }
  }
}

proof fn three_labels_try_three_rules(labels: [Label], a: Label, b: Label, c: Label, rule: Rule) {
  require every label in labels { label == a or label == b or label == c }
  require tries(labels, rule)
  claim first_difference(a, b)?.rule == rule
    or first_difference(a, c)?.rule == rule
    or first_difference(b, c)?.rule == rule

  // Each of the three pairs has one rule, whichever way round it's taken.
  prove every x in [a, b, c] {
    every y in [a, b, c] { first_difference(x, y) == first_difference(y, x) }
  }
}
