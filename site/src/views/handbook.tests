import test_tabs { css, open_tab }

test "the page states all nine rules, and highlights what decides each example" with test_tabs {
  tab = open_tab("/")
  expect tab.count(css(".rules h3")) == 9 and tab.is_visible("5. Cutter digits are decimals")
  expect tab.texts(css(".rules li:nth-child(5) code")) == ["QA76 .P125", "QA76 .P2", "QA76 .P98"]
  expect tab.texts(css(".rules li:nth-child(5) mark")) == ["125", "2", "98"]
  expect tab.texts(css(".rules li:nth-child(8) mark")) == ["none", "A"]
  expect tab.texts(css(".rules li:nth-child(9) mark")) == ["Ha", "Har", "Hb"]
  expect tab.texts(css(".read-letters b")) == ["QA", ".P", "Ha", "L", "x", "b"]
  expect tab.texts(css(".read-decimal b")) == [".73", "98", "88"]
  expect tab.texts(css(".read-whole b")) == ["76", "2013", "v.2", "no.3", "pt.1", "c.2"]
}

test "each rule's card says how its segment is read" with test_tabs {
  tab = open_tab("/")
  phrases = [
    ("alphabetical", "letter by letter"),
    ("is whole", "as you would count"),
    ("a decimal", "one digit at a time"),
    ("alphabetical", "letter counts first"),
    ("are decimals", "a point before the digits"),
    ("Earlier years", "oldest to newest"),
    ("Volumes, issues, parts and copies are whole numbers", "2 is before volume 10"),
    ("Nothing before", "lacks a segment goes before"),
    ("Work letters and year letters are alphabetical", "Ha, Har, Hb"),
  ]
  (titles, statements) = (tab.texts(css(".rules h3")), tab.texts(css(".rules p")))
  for at, (title, statement) in phrases {
    expect titles[at].contains(title) and statements[at].contains(statement)
  }

  expect statements[6].contains("A range files by its first number")
}
