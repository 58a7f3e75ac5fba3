import ./parse { parse }

// These were put in order by hand.
const in_order: List<Text> = [
  "Q999 .Z9", "QA9", "QA76", "QA76 1999", "QA76 .B7", "QA76 .P125", "QA76 .P2", "QA76 .P2 v.3",
  "QA76 .P2 1999", "QA76 .P2 2013", "QA76 .P2 2013 v.2", "QA76 .P2 2013 v.10", "QA76 .P2 A9 1950",
  "QA76 .P2 L88", "QA76 .P2 L9", "QA76 .P21", "QA76.05", "QA76.73", "QA76.9", "QA100", "QB1", "R1",
]

test "labels file in the order that was worked out by hand" {
  labels = in_order.map(text => parse(text))
  for i, a in labels {
    for j, b in labels { expect files_before(a, b) == (i < j) }
  }
}

fn named(a: Str, b: Str) -> Text {
  found = first_difference(parse(a), parse(b)) else return "identical"
  "{found.segment.name} by {found.rule.name}"
}

test "the first segment that differs is named, with its rule" {
  expect named("Q9", "QA1") == "class_letters by class_letters"
  expect named("QA9 .Z9", "QA76 .A1") == "class_number by class_number"
  expect named("QA76.73 .Z9", "QA76.9") == "class_decimal by class_decimal"
  expect named("QA76 .B7", "QA76 .P2") == "first_letter by cutter_letter"
  expect named("QA76 .P125 2001", "QA76 .P2 1999") == "first_digits by cutter_digits"
  expect named("QA76 .P2 A9", "QA76 .P2 L8") == "second_letter by cutter_letter"
  expect named("QA76 .P2 L88", "QA76 .P2 L9") == "second_digits by cutter_digits"
  expect named("QA76 1999 v.9", "QA76 2013 v.1") == "year by year"
  expect named("QA76 v.2", "QA76 v.10") == "volume by volume"
  expect named("QA76 v.2 no.9 c.3", "QA76 v.2 no.10 c.1") == "issue by volume"
  expect named("QA76 pt.2", "QA76 pt.10") == "part by volume"
  expect named("QA76 c.2", "QA76 c.10") == "copy_number by volume"
  expect named("PZ7 .R7 Ha B9", "PZ7 .R7 Har A1") == "first_work by work_letters"
  expect named("PZ7 .R7 A1 Ha", "PZ7 .R7 A1x") == "second_work by work_letters"
  expect named("Q1 1920a c.2", "Q1 1920b") == "year_letter by work_letters"
  expect named("Q1 1920b", "Q1 1921") == "year by year"
  expect named("QA76 .P2 1999", "qa76p2 1999") == "identical"
}

test "a segment that one label lacks is settled by nothing before something" {
  expect named("QA76.1 .A1", "QA76 .Z9") == "class_decimal by nothing_first"
  expect named("QA76 .P2 2013", "QA76 .P2 A9 1950") == "second_letter by nothing_first"
  expect named("QA76 2013", "QA76 2013 v.1") == "volume by nothing_first"
  expect named("QA76 .B43 A1", "QA76 .B43 Ha") == "first_work by nothing_first"
  expect named("Q1 1920 v.2", "Q1 1920b") == "year_letter by nothing_first"
  expect named("QA76 pt.9", "QA76 no.1") == "issue by nothing_first"
  expect named("QA76", "QA76 c.1") == "copy_number by nothing_first"
}

fn ruling(a: Str, b: Str) -> Text {
  "{if files_before(parse(a), parse(b)) { "before" } else { "not before" }} at {named(a, b)}"
}

test "a range files by its first number, after the segments before it" {
  expect ruling("Q1 pt.1-9", "Q1 pt.2") == "before at part by volume"
  expect ruling("Q1 v.2", "Q1 v.2 no.1-6") == "before at issue by nothing_first"
  expect ruling("Q1 1998 v.7-9", "Q1 1999 v.1-3") == "before at year by year"
}

test "of two that start alike, the one that ends sooner is first, whatever follows" {
  expect ruling("Q1 v.1 no.9", "Q1 v.1-3 no.2") == "before at volume by volume"
  expect ruling("Q1 v.1-9 c.2", "Q1 v.1-10") == "before at volume by volume"
  expect ruling("Q1 v.1-3 no.9", "Q1 v.1-3 no.10") == "before at issue by volume"
}

test "single numbers and ranges file as their values do" {
  word = each("v.", "no.", "pt.")
  ends = [1, 2, 9, 10, 11, 100, 101, 9999]
  spans = ends.flat_map(first => ends.filter(last => last >= first).map(last => (first, last)))
  labels = spans.map(((first, last)) => {
    parse(if first == last { "Q1 {word}{first}" } else { "Q1 {word}{first}-{last}" })
  })

  for i, a in labels {
    for j, b in labels { expect files_before(a, b) == (spans[i] < spans[j]) }
  }
}
