import test_tabs { css, open_tab }

with test_tabs

test "a linked book's title comes from its label, and is about Things if its class has no subject" {
  tab = open_tab("/?shelf=ZZ1,QL737 .C25 1999 v.1,PZ7 .R7 Ha")
  expect tab.texts(css(".spine .title")) == ["Lesser Things", "Difficult Otters", "Things by Night"]
}
