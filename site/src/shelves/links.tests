import ../rules/filing { Difference }
import ./deal { deal }

test "a dealt shelf comes back from its link" (focus: Difference?, seed: Int) {
  shelf = deal(:arrange, focus, seed)
  expect read_shelf(write_shelf(shelf)) == shelf
}

test "a link takes ranges, and names one that can't be read" {
  expect write_shelf(read_shelf("q1 vol. 1 – 3,Q1 no.7-12")) == "Q1 v.1-3,Q1 no.7-12"
  bad = each(
    "Q1 v.3-3",
    "Q1 v.10-9",
    "Q1 v.3-",
    "Q1 v.-3",
    "Q1 v.1-03",
    "Q1 v.1-10000",
    "Q1 v.1-2-3",
    "Q1 c.1-2",
    "Q1 1998-99",
  )
  expect read_shelf("Q1,{bad}") fails :bad_label(1, _, _)
}

test "a link needs two to twelve labels that can all be read" {
  expect read_shelf("Q1,Q2").size == 2 and read_shelf("Q1" + ",Q2".repeat(11)).size == 12
  expect read_shelf("Q1" + ",Q2".repeat(12)) fails :wrong_count(13)
  expect read_shelf("Q1") fails :wrong_count(1)
  expect read_shelf("") fails :bad_label(0, "", :missing(:class_letters))
  expect read_shelf("Q1,Q2,") fails :bad_label(2, "", :missing(:class_letters))
  expect read_shelf("Q1,7,Q2") fails :bad_label(1, "7", :missing(:class_letters))
}
