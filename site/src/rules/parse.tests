// Names each mark that the label has.
fn marks_in(typed: Str) -> Text {
  found = parse(typed)
  Segment.all.filter(it => found.mark(it) != "").map(it => "{it.name}={found.mark(it)}").join(" ")
}

fn printed_as(typed: Str) -> Text { parse(typed).text() }

// Returns none if the label can be read.
fn advice_for(typed: Str) -> Text? {
  _ = parse(typed) catch problem { return problem.advice() }
  none
}

// Returns every way to follow one of `starts` with one of `endings`.
fn joined(starts: [Text], endings: [Text]) -> List<Text> {
  starts.flat_map(start => endings.map(ending => start + ending))
}

const volume_advice = "That word needs a point. A volume is written v.2."
const issue_advice = "That word needs a point. An issue is written no.3."
const part_advice = "That word needs a point. A part is written pt.1."

test printed_as {
  // Work letters, year letters, issues, parts and copies.
  "pz7.r79835 HA 1998"                      => "PZ7 .R79835 Ha 1998"
  "pz7.r79835har1998"                       => "PZ7 .R79835 Har 1998"
  "qa76.b43X 1998B vol. 2 no.3 pt.1 copy 2" => "QA76 .B43x 1998b v.2 no.3 pt.1 c.2"
  "qa76.p98l 88"                            => "QA76 .P98 L88"
  "qa76.p98l1988"                           => "QA76 .P98 L1988"
  "qa76.p98l 1988"                          => "QA76 .P98l 1988"
  "PZ7 .R7 No 1998"                         => "PZ7 .R7 No 1998"
  "PZ7 .R7 No. 1998"                        => "PZ7 .R7 no.1998"
  "QA76 .P98v 1998c c.2"                    => "QA76 .P98v 1998c c.2"
  "QA76 .P98 vol. 2"                        => "QA76 .P98 v.2"
  "QA76 .P98 2013v.2"                       => "QA76 .P98 2013 v.2"
  "QA76 .P98c.2"                            => "QA76 .P98 c.2"
  "QA76 C.2"                                => "QA76 c.2"
  "qa76VOL.2NO.3PT.1COPY4"                  => "QA76 v.2 no.3 pt.1 c.4"
  "QA76 .P98 no. 1998 copy 1234"            => "QA76 .P98 no.1998 c.1234"

  // vol, no and pt.
  "Q1 .N2 No 1998"                          => "Q1 .N2 No 1998"
  "Q1 .N2 Vol 1998"                         => "Q1 .N2 Vol 1998"
  "Q1 .N2 no"                               => "Q1 .N2 No"
  "Q1 .N2 nov 1998"                         => "Q1 .N2 Nov 1998"
  "Q1 .N2 vol. 1998"                        => "Q1 .N2 v.1998"
  "pt 2603 .r397"                           => "PT2603 .R397"

  // Ranges.
  "qa76.p98 VOL. 1 – 3"                     => "QA76 .P98 v.1-3"
  "q1.n2v.12no.7-12c.2"                     => "Q1 .N2 v.12 no.7-12 c.2"
  "Q1 v.1-9999no.9998-9999pt.1-2"           => "Q1 v.1-9999 no.9998-9999 pt.1-2"
  "Q1 v.7- 2013"                            => "Q1 v.7-2013"
}

test advice_for {
  // Work letters, year letters, issues, parts and copies.
  "QA76 Ha"            => "That's too long for the first Cutter letter."
  "QA76 .P98 H 1920"   => "This needs its second Cutter digits."
  "QA76 .P98 L88 x"    => "These rules don't cover “x” there."
  "QA76 .P98 Harr"     => "That's too long for the first work letters."
  "QA76 .P98 LB8"      => "That's too long for the second Cutter letter."
  "QA76 .P98 sec.2"    => "These rules don't cover “.2” there."
  "QA76 .P98 1920 b"   => "These rules don't cover “b” there."
  "QA76 .P98 1920ab"   => "That's too long for the year letter."
  "QA76 .P98c2"        => "A Cutter needs a capital there, and a copy is written c.2."
  "QA76 .P98 1920c2"   => "These rules don't cover “c2” there. A copy is written c.2."
  "QA76 .P98 c.02"     => "The copy can't start with 0."
  "QA76 .P98 no.12345" => "That's too long for the issue."
  "QA76 .P98 pt."      => "This needs its part."
  "QA76 .P98 v.1 v.2"  => "These rules don't cover “v.2” there."

  // vol, no and pt.
  "Q1 .N2 vol 1998"    => volume_advice
  "Q1 .N2 vol1998"     => volume_advice
  "Q1 .N2 Vol 2"       => volume_advice
  "Q1 vol 2"           => volume_advice
  "Q1 .N2 1998 vol 2"  => volume_advice
  "Q1 .N2 no 1998"     => issue_advice
  "Q1 .N2 v.2 no 3"    => issue_advice
  "Q1 .N2 pt 2"        => part_advice
  "Q1 pt2"             => part_advice

  // Ranges.
  "Q1 v.3-3"           => "In a range, the second number must be greater than the first."
  "Q1 v.10-9"          => "In a range, the second number must be greater than the first."
  "Q1 v.3-"            => "A range needs both of its numbers, as in v.1-3."
  "Q1 v.-3"            => "A range needs both of its numbers, as in v.1-3."
  "Q1 v.3 – no.4"      => "A range needs both of its numbers, as in v.1-3."
  "Q1 v.1--3"          => "A range needs both of its numbers, as in v.1-3."
  "Q1 v.1-03"          => "The volume can't start with 0."
  "Q1 no.0-3"          => "The issue can't start with 0."
  "Q1 v.1-10000"       => "That's too long for the volume."
  "Q1 pt.10000-10001"  => "That's too long for the part."
  "Q1 v.1-2-3"         => "These rules don't cover “-3” there."
  "Q1 c.1-2"           => "These rules don't cover “-2” there."
  "Q1 1998-99"         => "These rules don't cover “-99” there."
  "Q1 1998-1999"       => "These rules don't cover “-1999” there."
  "Q1-2"               => "These rules don't cover “-2” there."
}

test "a full call number has a mark in every segment" {
  plain = "QA76.73 .P98 L88 2013 v.2"
  expect marks_in(plain)
    == "class_letters=QA class_number=76 class_decimal=73 first_letter=P first_digits=98 second_letter=L second_digits=88 year=2013 volume=2"
  expect printed_as(plain) == plain
  full = "QA76.73 .P98 Ha L88x 2013b v.2 no.3 pt.1 c.4"
  expect parse(full).marks.join(" ") == "QA 76 73 P 98 HA L 88 X 2013 B 2 3 1 4"
  expect printed_as(full) == full
}

test "a segment that's left out is empty" {
  expect marks_in("Q9") == "class_letters=Q class_number=9"
  expect marks_in("Q9 .B3 v.12")
    == "class_letters=Q class_number=9 first_letter=B first_digits=3 volume=12"
  expect printed_as("Q9 1999") == "Q9 1999"
}

test "case, spaces and a Cutter's point don't matter" {
  typed = each("qa76.73p98l88 2013V.2", "  QA 76 .73 .P98 .L88  2013 v. 2 ")
  expect printed_as(typed) == "QA76.73 .P98 L88 2013 v.2"
}

test "a space that's pasted from a catalog is a space" {
  pasted = " QA76 .P98 2013 ".replace(" ", each("\u{a0}", "\u{2009}", "\u{3000}"))
  expect printed_as(pasted) == "QA76 .P98 2013"
}

test "a Cutter that starts with V isn't a volume" {
  expect marks_in("Q9 V2 v.2")
    == "class_letters=Q class_number=9 first_letter=V first_digits=2 volume=2"
}

test "what can't be read gets advice" {
  expect advice_for("") == "This needs its class letters."
  expect advice_for("823.914") == "This needs its class letters."
  expect advice_for("QA") == "This needs its class number."
  expect advice_for("QA76 .P") == "This needs its first Cutter digits."
  expect advice_for("QA76543") == "That's too long for the class number."
  expect advice_for("QA076") == "The class number can't start with 0."
  expect advice_for("QA76.50") == "The class decimal can't end in 0."
  expect advice_for("QA76 .P9 201") == "These rules don't cover “201” there."
  expect advice_for("QA76 .P9 2013 suppl.2") == "These rules don't cover “suppl.2” there."
  expect advice_for("G1019 1970 .T5") == "These rules don't cover “.T5” there."
  expect advice_for("QA76é") == "These rules don't cover “é” there."
}

test "each segment can be as long as its limit, and no longer" {
  longest = "KFN9999.123456 .A123456 Abc B123456 Abc 1999b v.1234 no.1234 pt.1234 c.1234"
  expect printed_as(longest) == longest
  expect advice_for("KFNA1") == "That's too long for the class letters."
  expect advice_for("Q1.1234567") == "That's too long for the class decimal."
  expect advice_for("Q1 .AB1") == "That's too long for the first Cutter letter."
  expect advice_for("Q1 .A1 B1234567") == "That's too long for the second Cutter digits."
  expect advice_for("Q1 v.12345") == "That's too long for the volume."
}

test "a year isn't taken for the digits of a letter that has none" {
  expect advice_for("PZ7 .R79835 H 1998") == "This needs its second Cutter digits."
  expect advice_for("PS3545 .H 1920") == "This needs its first Cutter digits."
  expect printed_as("PS3545 .H 16 B1998 1998") == "PS3545 .H16 B1998 1998"
}

test "a small v or c isn't taken for a Cutter's letter" {
  for typed in ["QA76 .P98 v2", "QA76 .P98 v 12", "QA76 v2", "qa76p98v20"] {
    expect advice_for(typed) == "A Cutter needs a capital there, and a volume is written v.2."
  }

  expect advice_for("QA76 .P98 c2") == "A Cutter needs a capital there, and a copy is written c.2."
  expect advice_for("QA76 .P98 2013 c2")
    == "These rules don't cover “c2” there. A copy is written c.2."
}

test "a capital or a point makes it one, and other small letters need neither" {
  expect marks_in("QA76 .P98 V2")
    == "class_letters=QA class_number=76 first_letter=P first_digits=98 second_letter=V second_digits=2"
  expect marks_in("qa76 .v2") == "class_letters=QA class_number=76 first_letter=V first_digits=2"
  expect marks_in("qa76 .p98 l88")
    == "class_letters=QA class_number=76 first_letter=P first_digits=98 second_letter=L second_digits=88"
  expect marks_in("qa76 .p98 v.2")
    == "class_letters=QA class_number=76 first_letter=P first_digits=98 volume=2"
  expect printed_as("v2 .c3.c4") == "V2 .C3 C4"
}

test "a fault in an earlier Cutter is named before a missing point" {
  expect advice_for("Q1 .N vol 2") == "This needs its first Cutter digits."
  expect advice_for("Q1 .N20 vol 2") == "The first Cutter digits can't end in 0."
  expect advice_for("Q1 .N2 Harr vol 2") == "That's too long for the first work letters."
}

test "after the Cutters, the first missing point is named before any other fault" {
  expect advice_for("Q1 .N2 1998 c.02 vol 2") == volume_advice
  expect advice_for("Q1 .N2 c.2 v.1 pt 3") == part_advice
  expect advice_for("Q1 .N2 pt 1 vol 2") == part_advice
}

const ends_in_cutter: List<Text> = ["Q1 .N2", "q1n 2", "Q1.5 .N2 L88", "Q1 .N2 Ha L1988"]

const ends_otherwise: List<Text> = [
  "Q1",
  "Q1.5",
  "Q1 .",
  "Q1 .N2 .",
  "Q1 .N2x ",
  "Q1 .N2 Ha ",
  "Q1 .N2 L88 No ",
  "Q1 1998",
  "Q1 .N2 1998",
  "Q1 .N2 1998b ",
  "Q1 .N2 No 1998",
  "Q1 v.2",
  "Q1 .N2 v.1-3,",
  "Q1 no.3 pt.1 copy 2",
]

test "wherever it is, a word that lacks its point gets advice, unless it's as work letters are printed" {
  (word, advice) = each(("vol", volume_advice), ("no", issue_advice), ("pt", part_advice))
  capital = word[..1].upper_ascii() + word[1..]
  spellings: List<Text> = [word, word[..1] + word[1..].upper_ascii(), capital, word.upper_ascii()]
  spaces: List<Text> = ["", " ", "\u{a0} "]
  for start in ends_in_cutter + ends_otherwise {
    for spelling in joined(joined(spaces, spellings), spaces) {
      for number in ["2", "0", "199", "19985", "1-3", "2 c.2", "1998", "1998b", "1998 c.2"] {
        typed = "{start}{spelling}{number}"
        is_printed = ends_in_cutter.has(start)
          and spelling.contains(capital[..1])
          and number is "1998" | "1998b" | "1998 c.2"
        if is_printed {
          expect (typed, printed_as(typed)) == (typed, "{printed_as(start)} {capital} {number}")
        } else {
          expect (typed, advice_for(typed)) == (typed, some(advice))
        }
      }
    }
  }
}

test "any other two or three small letters between a Cutter and a year are work letters" {
  alphabet = List.filled_by(26, code => "{Char(u8('a' + code))}")
  for word in joined(joined(alphabet, alphabet), alphabet + [""]) {
    if word is "vol" | "no" | "pt" { continue }
    expect parse("Q1 .N2 {word} 1998").mark(:first_work) == word.upper_ascii()
  }
}

test "a range is printed with a hyphen, however it was typed" {
  (word, dash) = (each("v.", "no.", "pt."), each("-", "–", " -", "– ", " - ", "\u{a0}–\u{2009}"))
  expect printed_as("Q1 {word}9{dash}10 c.2") == "Q1 {word}9-10 c.2"
}

test "a range is taken just if its second number is greater" {
  ends = [1, 2, 9, 10, 11, 19, 20, 99, 100, 101, 999, 1000, 9999]
  for first in ends {
    for second in ends {
      typed = "Q1 v.{first}-{second}"
      if second > first {
        expect printed_as(typed) == typed
      } else {
        expect parse(typed) fails :range_not_rising
      }
    }
  }
}

test "a volume, an issue, a part and a copy are refused out of order, with the order" {
  numbers = ["v.1", "no.1", "pt.1", "c.2"]
  for at, later in numbers {
    for earlier in numbers[..at] {
      expect advice_for("QA76 .P98 {later} {earlier}")
        == "The order is volume, issue, part, copy, as in v.2 no.3 pt.1 c.2."
    }
  }
}

const pieces: List<Text> = [
  "Q", "a", "V", "v.", ".", " ", "0", "7", "25", "1999", "é", ".B3", "c", "no", "copy", "-", "–",
  "v.7-",
]

test "whatever is typed is refused, or reads back as it's printed" (choices: List<u8>) {
  typed = "Q7" + choices.map(choice => pieces[Int(choice) % pieces.size]).join("")
  found = parse(typed) catch _ { return }
  expect parse(found.text()) == found
}

// These are the marks that are likeliest to be taken for their neighbors. Commas part them here.
test "every label reads back as it's printed, even if its letters look like other segments" {
  set_time_limit(120s)
  work = joined(["V,2,", "C,1998,"], [",", "X,", "V,", "C,", "NO,", "PT,", "VOL,", "COP,"])
  cutters = joined(work, work + [",,,"]) + [",,,,,,"]
  years: List<Text> = [",,", "1998,,", "1998,B,", "1998,V,", "1998,C,"]
  numbers =
    each(",,,", "1998,,,", ",2,,", ",,2,", ",,,2", "1,2,3,4", "1998-1999,,,", ",1-1998,9-10,4")
  for written in joined(cutters, years) {
    printed = Label { marks: "Q,7,,{written}{numbers}".split(',').list().map(it => copy it) }
    expect parse(printed.text()) == printed
  }
}

// Each pair is a way that a segment could be typed before there were extras, and how it's printed.
test "a label with no extras is read as it was, however its parts are run together" {
  (first, second, year, volume) = (
    each((".b43", " .B43"), (" C 4", " .C4"), ("p1998", " .P1998")),
    each(
      ("", ""),
      ("x5", " X5"),
      ("l 88", " L88"),
      ("l1988", " L1988"),
      ("n 19885", " N19885"),
      ("C2", " C2"),
      ("V 2", " V2"),
      (".v2", " V2"),
      (" .c 2", " C2"),
    ),
    each("", " 2013"),
    each(("", ""), ("v.2", " v.2"), ("V. 1998", " v.1998")),
  )
  typed = "qa76{first.0}{second.0}{year}{volume.0}"
  found = parse(typed)
  expect Segment.all.all(it => not it.is_extra() or found.mark(it) == "")
  expect found.mark(:year) == year.trim()
  expect found.text() == "QA76{first.1}{second.1}{year}{volume.1}"
}

test "four digits that stand alone after the class are a year, unless they follow a word such as v. or a dash" (
  choices: [u8; 3],
) {
  start = "Q7" + choices.map(choice => pieces[Int(choice) % pieces.size]).join("")
  found = parse("{start} 2013") catch _ { return }
  if dashes.any(dash => start.trim().ends_with(dash)) {
    expect found.text().ends_with("-2013")
    return
  }

  words = [("v.", Segment.volume), ("no.", :issue), ("c.", :copy_number), ("copy", :copy_number)]
  word = words.first_where(it => start.trim().lower_ascii().ends_with(it.0))
  expect found.mark(word.map(it => it.1) else :year) == "2013"
}

test "of all the ways to type a Cutter, just those that look like a volume or a copy are refused" {
  (start, segment) =
    each(("Q7", Segment.first_letter), ("Q7.5", :first_letter), ("q7 .b3", :second_letter))
  (before, after) = (each("", " ", ".", " ."), each("2", " 12", "12 1999"))
  for code in 0..26 {
    capital = "{Char(u8('A' + code))}"
    for letter in [capital, capital.lower_ascii()] {
      typed = "{start}{before}{letter}{after}"
      if letter is "v" | "c" and not before.ends_with(".") {
        expect advice_for(typed) is some(advice)
          and advice.starts_with("A Cutter needs a capital there")
      } else {
        expect parse(typed).mark(segment) == capital
      }
    }
  }
}
