import ./parse { parse }

fn shelf_of(numbers: [Int]) -> List<Label> { numbers.map(number => parse("Q{number}")) }

test "the best run skips what's out of order" {
  expect best_run([], []) == []
  expect best_run(shelf_of([1, 9, 2, 3, 3, 8, 4, 5]), []) == [0, 2, 3, 4, 6, 7]
}

test "a suspicion settles a tie, but never shortens the run" {
  expect best_run(shelf_of([1, 3, 2, 4]), [1]) == [0, 2, 3]
  expect best_run(shelf_of([1, 3, 2, 4]), [2]) == [0, 1, 3]
  expect best_run(shelf_of([4, 1, 2, 3]), [1, 2, 3]) == [1, 2, 3]
}
