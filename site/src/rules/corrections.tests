import ./parse { parse }

// Each correction reads "place/other segment rule".
fn marked(texts: [Str], suspects: [Int] = []) -> List<Text> {
  corrections_for(texts.map(text => parse(text)), suspects)
    .map(it => "{it.place}/{it.other} {it.difference.segment.name} {it.difference.rule.name}")
}

test "a book that shifts all the others is one error" {
  expect marked(["R1", "Q1", "Q2", "Q3", "Q4"]) == ["0/1 class_letters class_letters"]
  expect marked(["Q2", "Q3", "Q4", "Q5", "Q1"]) == ["4/3 class_number class_number"]
}

test "identical labels are in order, and still count one each when they stray" {
  expect marked([]) == [] and marked(["Q1", "Q2", "Q2", "Q3"]) == []
  expect marked(["Q9", "Q9", "Q1", "Q2", "Q3"])
    == ["0/2 class_number class_number", "1/2 class_number class_number"]
}

test "a book is compared with its neighbor where it stands, and not where it belongs" {
  expect marked(["Q9 .A1", "Q76", "Q800", "Q9 .B1"]) == ["3/2 class_number class_number"]
}

test "the nearest staying book picks the rule, on either side and past other strays" {
  expect marked(["R9", "Q1", "R1", "R2"]) == ["0/1 class_letters class_letters"]
  expect marked(["R9", "R8", "Q1", "R1", "R2"])
    == ["0/2 class_letters class_letters", "1/2 class_letters class_letters"]
  expect marked(["Q5", "Q6", "R1", "Q2", "Q1"])
    == ["3/2 class_letters class_letters", "4/2 class_letters class_letters"]
}

test "either of two swapped neighbors may be the one to move" {
  swapped = ["Q1", "Q1 .B9", "Q1 .B73", "Q2"]
  expect marked(swapped, [1]) == ["1/2 first_digits cutter_digits"]
  expect marked(swapped, [2]) == ["2/1 first_digits cutter_digits"]
}

test "on a shelf with extras, two swapped neighbors are one correction, at their first difference" {
  in_order = [
    "QA76 .B43", "QA76 .B43 c.2", "QA76 .B43 c.10", "QA76 .B43 pt.1", "QA76 .B43 no.3",
    "QA76 .B43 v.2", "QA76 .B43 1998 v.2", "QA76 .B43 1998b", "QA76 .B43 A1", "QA76 .B43 Ha",
    "QA76 .B43x", "QA76 .B432",
  ]
  differences = [
    "copy_number nothing_first", "copy_number volume", "part nothing_first", "issue nothing_first",
    "volume nothing_first", "year nothing_first", "year_letter nothing_first",
    "second_letter nothing_first", "first_work nothing_first", "first_work work_letters",
    "first_digits cutter_digits",
  ]
  expect marked(in_order) == []
  for at, difference in differences {
    var swapped = copy in_order
    swapped.swap(at, at + 1)
    expect marked(swapped, [at]) == ["{at}/{at + 1} {difference}"]
  }
}

test "so are two swapped neighbors on a shelf of bound volumes" {
  in_order = [
    "Q1 .N2", "Q1 .N2 v.1-2", "Q1 .N2 v.3", "Q1 .N2 v.9-10", "Q1 .N2 v.11", "Q1 .N2 v.12 no.1-6",
    "Q1 .N2 v.12 no.7-12", "Q1 .N2 v.100-101",
  ]
  differences = [
    "volume nothing_first",
    "volume volume",
    "volume volume",
    "volume volume",
    "volume volume",
    "issue volume",
    "volume volume",
  ]
  expect marked(in_order) == []
  for at, difference in differences {
    var swapped = copy in_order
    swapped.swap(at, at + 1)
    expect marked(swapped, [at]) == ["{at}/{at + 1} {difference}"]
  }
}

// Tries every set of books that could stay.
fn fewest_by_brute_force(numbers: [Int]) -> Int {
  var most = 0
  for choice in 0..(1 << numbers.size) {
    var kept = List<Int>()
    for i, number in numbers {
      if (choice >> i) % 2 == 1 { kept.push(number) }
    }

    if kept == kept.sorted() { most = max(most, kept.size) }
  }

  numbers.size - most
}

test "the count is the fewest that brute force finds" (drawn: [u8; 8], suspect: u8) {
  numbers = drawn.map(it => 1 + Int(it) % 12)
  found = corrections_for(numbers.map(number => parse("Q{number}")), [Int(suspect) % 8])
  expect found.size == fewest_by_brute_force(numbers)
  expect found.all(correction => not found.any(it => it.place == correction.other))
}
