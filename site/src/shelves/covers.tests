import ../rules/parse { parse }

test "a title suits its class, and is shared by a book's editions and volumes" {
  first = cover_for(parse("QL737 .C25 1999 v.1"))
  expect first.title.contains("Otters")
  expect cover_for(parse("QL737 .C25 1999 v.2")) == first
  expect cover_for(parse("QL737 .C25 2020")).title == first.title
}

test "copies look alike, and a label with no extras has the cover that it had before them" {
  plain = cover_for(parse("QA76 .P125"))
  expect plain.title == "The Age of Primes"
  expect cover_for(parse("QA76 .P125 no.3 pt.1 c.2")) == plain
  expect cover_for(parse("QA76 .P125 1999b")).title == plain.title
}
