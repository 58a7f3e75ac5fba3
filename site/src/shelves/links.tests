import ../rules/filing { Difference }
import ./deal { deal }

test "a dealt shelf comes back from its link" (focus: Difference?, seed: Int) {
  shelf = deal(:arrange, focus, seed)
  expect read_shelf(write_shelf(shelf)) == shelf
}

test "a link needs two to twelve labels that can all be read" {
  expect read_shelf("Q1,Q2")?.size == 2 and read_shelf("Q1" + ",Q2".repeat(11))?.size == 12
  expect read_shelf("Q1" + ",Q2".repeat(12)) is none
  expect read_shelf(each("", "Q1", "Q1,Q2,", "Q1,7,Q2")) is none
}
