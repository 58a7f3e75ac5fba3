import ../rules/parse { parse }

test "a title suits its class, and is shared by a book's editions and volumes" {
  first = cover_for(parse("QL737 .C25 1999 v.1"))
  expect first.title.contains("Otters")
  expect cover_for(parse("QL737 .C25 1999 v.2")) == first
  expect cover_for(parse("QL737 .C25 2020")).title == first.title
}
