import ./parse { parse }

test is_misread_pair_of_marks {
  "9", "76"      => true
  "73", "9"      => true
  "7", "76"      => false
  "2", "73"      => false
  "QA", "R"      => false
  "", "5"        => false
  "05", "9"      => false
  "09", "5"      => true
  "05", "5"      => false
  "7-9", "10-12" => true
  "9", "9-10"    => false
}

test "two labels are a misread pair only for the rule that decides between them" {
  (a, b) = (parse("Q9 v.9"), parse("Q10 v.10"))
  expect is_misread_pair(a, b, :class_number) and is_misread_pair(b, a, :class_number)
  expect not is_misread_pair(a, b, :volume) and not is_misread_pair(a, a, :class_number)
}
