// Finds the fewest books that need moving, by finding the most that can stay. A run is a list of
// places on a shelf, not always side by side, whose books are already in order.
import ./filing { files_before }
import ./filing_laws
import ./label { Label }

pub spec fn is_run(shelf: [Label], run: [Int]) -> Bool {
  (every place in run { 0 <= place < shelf.size }) and every i in 1..run.size {
    run[i - 1] < run[i] and not files_before(shelf[run[i]], shelf[run[i - 1]])
  }
}

// Every two books of a run are in order, and not just those that follow each other.
pub proof fn run_is_in_order(shelf: [Label], run: [Int]) {
  require is_run(shelf, run)
  claim every j in 0..run.size {
    every i in 0..j {
      run[i] < run[j] and not files_before(shelf[run[j]], shelf[run[i]])
    }
  }

  filing_laws.can_be_sorted(shelf)
  if run.size > 0 { run_is_in_order(shelf, run[..run.size - 1]) }
}

// Several runs are often equally long. If two neighbors are swapped, say, either could be the one
// to move. Of those, the better run keeps fewer of the books that someone suspects.
pub spec fn is_as_good(run: [Int], other: [Int], suspects: [Int]) -> Bool {
  run.size > other.size
    or (run.size == other.size
      and run.count(place => suspects.has(place)) <= other.count(place => suspects.has(place)))
}

fn is_better(run: [Int], other: [Int], suspects: [Int]) -> Bool {
  if run.size != other.size { return run.size > other.size }
  run.count(place => suspects.has(place)) < other.count(place => suspects.has(place))
}

pub fn best_run(shelf: [Label], suspects: [Int]) -> List<Int> {
  claim is_run(shelf, result)
  claim every other: [Int] {
    if is_run(shelf, other) { is_as_good(result, other, suspects) }
  }

  // This gets the best run that ends at each place.
  var runs = List<List<Int>>()
  for place in 0..shelf.size { runs.push(best_ending_at(shelf, place, runs, suspects)) }

  var best = List<Int>()
  for run in runs {
    if is_better(run, best, suspects) { best = run }
  }

  best
}

spec fn is_best_ending_at(shelf: [Label], run: [Int], place: Int, suspects: [Int]) -> Bool {
  is_run(shelf, run) and run.last() == place and every other: [Int] {
    if is_run(shelf, other) and other.last() == place { is_as_good(run, other, suspects) }
  }
}

fn best_ending_at(
  shelf: [Label],
  place: Int,
  earlier_runs: [List<Int>],
  suspects: [Int],
) -> List<Int> {
  proved require earlier_runs.size == place and place < shelf.size
  proved require every earlier in 0..place {
    is_best_ending_at(shelf, earlier_runs[earlier], earlier, suspects)
  }

  claim is_best_ending_at(shelf, result, place, suspects)

  var lead = List<Int>()
  for earlier, run in earlier_runs {
    invariant is_run(shelf, lead + [place])
    invariant every done in 0..earlier {
      files_before(shelf[place], shelf[done]) or is_as_good(lead, earlier_runs[done], suspects)
    }

    if not files_before(shelf[place], shelf[earlier]) and is_better(run, lead, suspects) {
      lead = run
    }
  }

  // Without its last book, any rival is a run that ends earlier, and so is no better than `lead`.
  prove every other: [Int] {
    if is_run(shelf, other) and other.last() == place {
      is_as_good(lead + [place], other, suspects)
    }
  } by {
    spec rest = other[..other.size - 1]
    prove is_run(shelf, rest)
    prove is_as_good(lead, rest, suspects)
  }

  lead + [place]
}
