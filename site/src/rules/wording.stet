// The filing rules in words.
import ./filing { Difference, Rule, deciding_parts }
import ./label { Label }
import ./misreading { is_misread_pair_of_marks }

pub fn number_of(rule: Rule) -> Int { Int(rule) + 1 }

pub table title_of(rule: Rule) -> Str {
  :class_letters => "Class letters are alphabetical"
  :class_number  => "The class number is whole"
  :class_decimal => "After the point, it’s a decimal"
  :cutter_letter => "Cutter letters are alphabetical"
  :cutter_digits => "Cutter digits are decimals"
  :year          => "Earlier years come first"
  :volume        => "Volumes, issues, parts and copies are whole numbers"
  :nothing_first => "Nothing before something"
  :work_letters  => "Work letters and year letters are alphabetical"
}

pub fn citation(rule: Rule) -> Text { "Rule {number_of(rule)}: {title_of(rule)}" }

pub fn drill_name(focus: Difference) -> Text {
  if focus.rule == :nothing_first { "missing {focus.segment.title}" } else { focus.segment.title }
}

pub table statement_of(rule: Rule) -> Str {
  :class_letters => "Go letter by letter. A lone letter comes before the pairs that start with it."
  :class_number  => "Read it as you would count: nine, seventy-six, one hundred."
  :class_decimal => "Compare one digit at a time, from the left. Longer doesn’t mean larger."
  :cutter_letter => "A Cutter is a letter and some digits. Its letter counts first."
  :cutter_digits => "Imagine a point before the digits, in both Cutters: .125, .2, .98."
  :year          => "The editions of a book go from oldest to newest."
  :volume        => "Count them, as you do the class number. Volume 2 is before volume 10, and c.2 before c.10. A range files by its first number, and in a tie by where it ends: v.3, v.9, v.9-10, v.11."
  :nothing_first => "A label that lacks a segment goes before one that has it, whatever follows."
  :work_letters  => "After a Cutter or a year, go letter by letter: Ha, Har, Hb, and 1920a, 1920b."
}

// Each rule's examples are in order, and that rule decides between them.
pub table examples_of(rule: Rule) -> List<Text> {
  :class_letters => ["Q180", "QA76", "R11"]
  :class_number  => ["QA9", "QA76", "QA100"]
  :class_decimal => ["QA76.125", "QA76.73", "QA76.9"]
  :cutter_letter => ["QA76 .B9", "QA76 .P5", "QA76 .R2"]
  :cutter_digits => ["QA76 .P125", "QA76 .P2", "QA76 .P98"]
  :year          => ["QA76 .P2 1987", "QA76 .P2 2004", "QA76 .P2 2013"]
  :volume        => ["QA76 .P2 v.2", "QA76 .P2 v.9", "QA76 .P2 v.10"]
  :nothing_first => ["QA76 .P2 2013", "QA76 .P2 A1 1950"]
  :work_letters  => ["PZ7 .R7 Ha", "PZ7 .R7 Har", "PZ7 .R7 Hb"]
}

// Says why `first` files before `second`, given where they first differ.
pub fn reason(first: Label, second: Label, difference: Difference) -> Text {
  (low, high) = (first.spelled(difference.segment), second.spelled(difference.segment))
  match difference.rule {
    :class_letters | :cutter_letter | :work_letters => "Alphabetically, {low} comes before {high}."
    :volume if low.has('-') or high.has('-') => range_reason(low, high)
    :class_number | :volume => whole_reason(low, high)
    :class_decimal | :cutter_digits => decimal_reason(low, high)
    :year => "{low} is earlier than {high}."
    :nothing_first => "The label with no {difference.segment.title} comes first."
  }
}

fn whole_reason(low: Str, high: Str) -> Text {
  warning = if is_misread_pair_of_marks(low, high) { " Don’t go digit by digit here." } else { "" }
  "As whole numbers, {low} is less than {high}.{warning}"
}

fn range_reason(low: Str, high: Str) -> Text {
  start = low.cut('-').0
  (lower, higher) = deciding_parts(low, high)
  if start != high.cut('-').0 {
    "A range files by its first number. {whole_reason(lower, higher)}"
  } else if lower.is_empty() {
    "Both start at {start}, and a single number comes before a range."
  } else {
    "Both start at {start}, so the range that ends sooner comes first. {whole_reason(lower, higher)}"
  }
}

// Zeros bring the two to the same length, which makes their order plain.
fn decimal_reason(low: Str, high: Str) -> Text {
  places = max(low.size, high.size)
  warning = if is_misread_pair_of_marks(low, high) {
    " It doesn’t matter that {low} is more than {high}."
  } else {
    ""
  }

  "As decimals, .{low.pad_end(places, '0')} is less than .{high.pad_end(places, '0')}.{warning}"
}
