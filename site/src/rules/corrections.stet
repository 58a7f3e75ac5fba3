// Marks a shelf: which books need moving, and the rule behind each.
import ./filing { Difference, files_before, first_difference, is_first_difference }
import ./label { Label }
import ./runs { best_run, is_run }

// The book at `place` has to move. It's on the wrong side of the one at `other`, which can stay.
pub data Correction { key place: Int, other: Int, difference: Difference }

// Where there's a choice of which books to move, this moves as many of `suspects` as it can.
pub fn corrections_for(shelf: [Label], suspects: [Int] = []) -> List<Correction> {
  spec left = left_standing(shelf, result)

  // The books that get no correction are in order, and no larger set of books is.
  claim is_run(shelf, left) and result.size == shelf.size - left.size
  claim every run: [Int] {
    if is_run(shelf, run) { runs.is_as_good(left, run, suspects) }
  }

  // Each correction shows two books that really are the wrong way round, and where they first
  // differ.
  claim every correction in result { is_true_of(shelf, correction) }

  // The book that it's compared with is one that stays.
  claim every correction in result { left.has(correction.other) }
  claim never panics

  staying = best_run(shelf, suspects)
  var found = List<Correction>()
  for place in 0..shelf.size {
    invariant every at in 0..shelf.size {
      found.any(it => it.place == at) == (at < place and not staying.has(at))
    }

    invariant found.size == place - range_list(0, place).count(at => staying.has(at))
    invariant every correction in found {
      is_true_of(shelf, correction) and staying.has(correction.other)
    }

    if correction_for(shelf, place, staying) is some(correction) { found.push(correction) }
  }

  proof run_is_met_in_order(shelf, staying, shelf.size, staying.size)
  prove left_standing(shelf, found) == staying
  found
}

// The book is compared with the nearest one that it's on the wrong side of, since that's the
// comparison that went wrong when it was put there.
fn correction_for(shelf: [Label], place: Int, staying: [Int]) -> Correction? {
  proved require 0 <= place < shelf.size and is_run(shelf, staying)
  proved require every run: [Int] {
    if is_run(shelf, run) { run.size <= staying.size }
  }

  claim (result is none) == staying.has(place)
  claim if result is some(it) {
    it.place == place and staying.has(it.other) and is_true_of(shelf, it)
  }

  if staying.has(place) { return none }

  // There's always a clash, or the book would fit into the longest run and make it longer.
  spec gap = staying.find_where(other => other > place) else staying.size
  prove not is_run(shelf, staying[..gap] + [place] + staying[gap..])
  clashes = staying.filter(other => are_wrong_way_round(shelf, place, other))

  other = clashes.last_where(it => it < place) else try clashes.first()
  prove are_wrong_way_round(shelf, place, other)
  Correction { place, other, difference: try first_difference(shelf[place], shelf[other]) }
}

pub fn are_wrong_way_round(shelf: [Label], a: Int, b: Int) -> Bool {
  files_before(shelf[max(a, b)], shelf[min(a, b)])
}

pub spec fn left_standing(shelf: [Label], found: [Correction]) -> [Int] {
  range_list(0, shelf.size).filter(place => not found.any(it => it.place == place))
}

spec fn is_true_of(shelf: [Label], correction: Correction) -> Bool {
  (place, other) = (correction.place, correction.other)
  0 <= place < shelf.size
    and 0 <= other < shelf.size
    and (if place < other {
      files_before(shelf[other], shelf[place])
    } else {
      files_before(shelf[place], shelf[other])
    })
    and is_first_difference(shelf[place], shelf[other], correction.difference)
}

// Going along the shelf as far as `end` meets the first `count` places of a run, in order.
proof fn run_is_met_in_order(shelf: [Label], run: [Int], end: Size, count: Size) {
  require is_run(shelf, run), count <= run.size
  require every i in 0..run.size { (run[i] < end) == (i < count) }
  claim range_list(0, end).filter(place => run.has(place)) == run[..count]

  if end == 0 { return }
  run_is_met_in_order(shelf, run, end - 1, if run.has(end - 1) { count - 1 } else { count })
}
