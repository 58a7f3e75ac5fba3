import ./filing { files_before, first_difference }
import ./parse { parse }

test "each rule's examples are in order, by that rule" (rule: Rule) {
  examples = examples_of(rule).map(text => parse(text))
  for i in 1..examples.size {
    expect files_before(examples[i - 1], examples[i])
    expect first_difference(examples[i - 1], examples[i])?.rule == rule
  }
}

fn why(first: Str, second: Str) -> Text {
  (a, b) = (parse(first), parse(second))
  reason(a, b, first_difference(a, b) else panic("they're identical"))
}

test "a reason quotes the two marks" {
  expect why("Q9", "QA1") == "Alphabetically, Q comes before QA."
  expect why("Q1 .B2 HA", "Q1 .B2X") == "Alphabetically, Ha comes before x."
  expect why("Q7", "Q76") == "As whole numbers, 7 is less than 76."
  expect why("Q1.2", "Q1.735") == "As decimals, .200 is less than .735."
  expect why("Q1 1999", "Q1 2001") == "1999 is earlier than 2001."
  expect why("Q1 .B2 1999", "Q1 .B2 A1") == "The label with no second Cutter letter comes first."
}

test "a reason warns of misreading where that gives the other order" {
  expect why("Q1 v.9", "Q1 v.10")
    == "As whole numbers, 9 is less than 10. Don’t go digit by digit here."
  expect why("Q1 .B73", "Q1 .B9")
    == "As decimals, .73 is less than .90. It doesn’t matter that 73 is more than 9."
}

test "a reason on a range quotes the numbers that decide" {
  expect why("Q1 pt.1-9", "Q1 pt.2")
    == "A range files by its first number. As whole numbers, 1 is less than 2."
  expect why("Q1 v.9", "Q1 v.10-12")
    == "A range files by its first number. As whole numbers, 9 is less than 10. Don’t go digit by digit here."
  expect why("Q1 v.9", "Q1 v.9-10") == "Both start at 9, and a single number comes before a range."
  expect why("Q1 no.1-6", "Q1 no.1-12")
    == "Both start at 1, so the range that ends sooner comes first. As whole numbers, 6 is less than 12. Don’t go digit by digit here."
  expect why("Q1 v.2", "Q1 v.2 no.1-6") == "The label with no issue comes first."
}
