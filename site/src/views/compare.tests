import test_tabs { css, open_tab }

with test_tabs

test "either book can come first, or neither" {
  tab = open_tab("/")
  expect tab.is_visible("Book B comes first") and tab.texts(css(".compare mark")) == ["158", "16"]
  expect tab.texts(css(".compare .ignored")).filter(it => it != "") == ["1994", "1920"]
  tab.type("Book B", "ps3545.1")
  expect tab.is_visible("Book A comes first") and tab.texts(css(".compare mark")) == ["none", "1"]
  expect tab.texts(css(".compare dt")) == ["Book A", "Book B"]
  tab.type("Book B", "ps 3545 h16 1920")
  expect tab.is_visible("Either may come first")
}

test "a half-typed call number gets advice, and no ruling" {
  tab = open_tab("/")
  tab.type("Book A", "PS3545 .H")
  tab.type("Book B", "")
  expect tab.is_visible("This needs its first Cutter digits.")
  expect tab.count(css("[aria-invalid=true]")) == 1
    and tab.is_visible("Waiting for two call numbers")
}

test "a ruling can be drilled" {
  tab = open_tab("/")
  tab.type("Book A", "PS3545")
  tab.click("Drill this: missing first Cutter letter")
  expect tab.texts(css(".focus"))
    == ["These labels agree up to the first Cutter letter. Rule 8: Nothing before something"]
}

test "a volume without its point gets advice, and isn't filed as a Cutter" {
  tab = open_tab("/")
  tab.type("Book A", "QA76 .P98 v12")
  tab.type("Book B", "QA76 .P98 v.2")
  expect tab.is_visible("A Cutter needs a capital there, and a volume is written v.2.")
  expect tab.is_visible("Waiting for two call numbers")
}

test "vol with no point gets advice, typed or linked, and isn't filed as work letters" {
  advice = "That word needs a point. A volume is written v.2."
  tab = open_tab("/?shelf=Q1 .N2 v.1999,Q1 .N2 vol 1998")
  expect tab.has_text(css(".toast"), "Label 2 is “Q1 .N2 vol 1998”. {advice}")
  tab.type("Book A", "Q1 .N2 vol 1998")
  tab.type("Book B", "Q1 .N2 v.1999")
  expect tab.texts(css(".compare small"))[0] == advice
  expect tab.is_visible("Waiting for two call numbers")
}

test "extras are shown as they're printed, however they were typed" {
  tab = open_tab("/")
  tab.type("Book A", "pz7.r79835 HA 1998")
  tab.type("Book B", "qa76.b43X 1998B vol. 2 no.3 pt.1 copy 2")
  expect tab.texts(css(".compare code"))
    == ["PZ7 .R79835 Ha 1998", "QA76 .B43x 1998b v.2 no.3 pt.1 c.2"]
  tab.type("Book A", "QA76 .P98 vol. 2")
  tab.type("Book B", "QA76 .P98 v.2")
  expect tab.is_visible("The two labels are identical.")
}

test "a range is shown as it's printed, and one that doesn't rise gets advice" {
  tab = open_tab("/")
  tab.type("Book A", "qa76.p98 VOL. 1 – 3")
  tab.type("Book B", "q1.n2v.12no.7-12c.2")
  expect tab.texts(css(".compare code")) == ["Q1 .N2 v.12 no.7-12 c.2", "QA76 .P98 v.1-3"]
  tab.type("Book A", each("Q1 v.3-3", "Q1 v.10-9"))
  expect tab.is_visible("In a range, the second number must be greater than the first.")
  expect tab.is_visible("Waiting for two call numbers")
}

test "the longest label can be typed in full" {
  longest = "KFN9999.123456 .A123456 Abc B123456 Abc 1999b vol. 1234 no. 1234 pt. 1234 copy 1234"
  tab = open_tab("/")
  tab.type("Book A", longest)
  expect tab.texts(css(".compare code"))[0].ends_with("1999b v.1234 no.1234 pt.1234 c.1234")
  tab.type("Book A", longest.replace(". 1234", ". 1234 – 5678"))
  expect tab.texts(css(".compare code"))[0]
    .ends_with("v.1234-5678 no.1234-5678 pt.1234-5678 c.1234")
}
