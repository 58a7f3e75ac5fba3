// Marks a shelf: which books need moving, and the rule behind each.
import ./filing { Difference, files_before, first_difference, is_first_difference }
import ./filing_laws
import ./label { Label }
import ./runs { best_run, is_run }

// The book at `place` has to move. It's on the wrong side of the one at `other`, which can stay.
pub data Correction { key place: Int, other: Int, difference: Difference }

// Where there's a choice of which books to move, this moves as many of `suspects` as it can.
pub fn corrections_for(shelf: [Label], suspects: [Int] = []) -> List<Correction> {
  spec left = left_standing(shelf, result)

  // The books that get no correction are in order, and no larger set of books is.
  claim is_run(shelf, left) and result.size == shelf.size - left.size
  claim every run: [Int] {
    if is_run(shelf, run) { runs.is_as_good(left, run, suspects) }
  }

  // They go from left to right, so no book gets two.
  claim every j in 0..result.size {
    every i in 0..j { result[i].place < result[j].place }
  }

  // Each correction shows two books that really are the wrong way round, and where they first
  // differ.
  claim every correction in result { is_true_of(shelf, correction) }

  // The book that it's compared with is the nearest staying one that it's on the wrong side of.
  claim every correction in result { left.has(correction.other) }
  claim every correction in result { is_nearest(shelf, left, correction.place, correction.other) }
  claim never panics

  staying = best_run(shelf, suspects)
  var found = List<Correction>()
  for place in 0..shelf.size {
    invariant every at in 0..shelf.size {
      found.any(it => it.place == at) == (at < place and not staying.has(at))
    }

    invariant found.size == place - range_list(0, place).count(at => staying.has(at))
    invariant every correction in found {
      is_true_of(shelf, correction) and staying.has(correction.other)
    }

    invariant every correction in found {
      is_nearest(shelf, staying, correction.place, correction.other)
    }

    if correction_for(shelf, place, staying) is some(correction) { found.push(correction) }
  }

  proof run_is_met_in_order(shelf, staying, shelf.size, staying.size)

  // So what's known of the best run holds of the books that got no correction.
  prove left_standing(shelf, found) == staying
  found
}

// Whether every best answer leaves this book where it is.
pub fn must_stay(shelf: [Label], place: Int) -> Bool {
  proved require 0 <= place < shelf.size
  claim every flagged: [Int] {
    if result {
      left_standing(shelf, corrections_for(shelf, flagged)).has(place)
    }
  } by {
    a_suspect_moves_if_it_can(shelf, place, flagged)
  }

  not corrections_for(shelf, [place]).any(it => it.place == place)
}

fn correction_for(shelf: [Label], place: Int, staying: [Int]) -> Correction? {
  proved require 0 <= place < shelf.size and is_run(shelf, staying)
  proved require every run: [Int] {
    if is_run(shelf, run) { run.size <= staying.size }
  }

  claim (result is none) == staying.has(place)
  claim if result is some(it) {
    it.place == place and staying.has(it.other) and is_true_of(shelf, it)
  }

  claim if result is some(it) { is_nearest(shelf, staying, place, it.other) }

  if staying.has(place) { return none }

  proof a_stray_always_clashes(shelf, staying, place)
  other = try nearest_clash(shelf, place, staying)
  Correction { place, other, difference: try first_difference(shelf[place], shelf[other]) }
}

// A book is compared with the nearest one that it's on the wrong side of, since that's the
// comparison that went wrong when it was put there.
fn nearest_clash(shelf: [Label], place: Int, staying: [Int]) -> Int? {
  proved require 0 <= place < shelf.size and is_run(shelf, staying)
  claim if result is some(other) {
    staying.has(other)
      and is_clash(shelf, place, other)
      and is_nearest(shelf, staying, place, other)
  } else {
    every other in staying { not is_clash(shelf, place, other) }
  }

  proof runs.run_is_in_order(shelf, staying)
  proof clashes_are_on_one_side(shelf, staying, place)
  staying.last_where(it => it < place and are_wrong_way_round(shelf, place, it))
    else try staying.first_where(it => it > place and are_wrong_way_round(shelf, place, it))
}

pub fn are_wrong_way_round(shelf: [Label], a: Int, b: Int) -> Bool {
  files_before(shelf[max(a, b)], shelf[min(a, b)])
}

pub spec fn left_standing(shelf: [Label], found: [Correction]) -> [Int] {
  range_list(0, shelf.size).filter(place => not found.any(it => it.place == place))
}

spec fn is_true_of(shelf: [Label], correction: Correction) -> Bool {
  (place, other) = (correction.place, correction.other)
  0 <= place < shelf.size
    and 0 <= other < shelf.size
    and is_clash(shelf, place, other)
    and is_first_difference(shelf[place], shelf[other], correction.difference)
}

// The book on the right files before the one on the left.
pub spec fn is_clash(shelf: [Label], a: Int, b: Int) -> Bool {
  if a < b { files_before(shelf[b], shelf[a]) } else { files_before(shelf[a], shelf[b]) }
}

// No staying book that's nearer than `other`, on either side, clashes with the one at `place`.
spec fn is_nearest(shelf: [Label], staying: [Int], place: Int, other: Int) -> Bool {
  every nearer in staying {
    if (nearer - place).abs() < (other - place).abs() { not is_clash(shelf, place, nearer) }
  }
}

// If it didn't, the book would fit into the longest run and make it longer.
proof fn a_stray_always_clashes(shelf: [Label], staying: [Int], place: Int) {
  require is_run(shelf, staying), 0 <= place < shelf.size, not staying.has(place)
  require every run: [Int] {
    if is_run(shelf, run) { run.size <= staying.size }
  }

  claim any other in staying { is_clash(shelf, place, other) }

  gap = staying.find_where(other => other > place) else staying.size
  if gap > 0 and is_clash(shelf, place, staying[gap - 1]) { return }
  if gap < staying.size and is_clash(shelf, place, staying[gap]) { return }
  prove is_run(shelf, staying[..gap] + [place] + staying[gap..])
}

// A book can't be both too far left and too far right.
pub proof fn clashes_are_on_one_side(shelf: [Label], run: [Int], place: Int) {
  require is_run(shelf, run), 0 <= place < shelf.size
  claim every left in run {
    every right in run {
      if left < right and files_before(shelf[place], shelf[left]) {
        not files_before(shelf[right], shelf[place])
      }
    }
  }

  runs.run_is_in_order(shelf, run)
  filing_laws.can_be_sorted(shelf)
}

// Going along the shelf as far as `end` meets the first `count` places of a run, in order.
proof fn run_is_met_in_order(shelf: [Label], run: [Int], end: Size, count: Size) {
  require is_run(shelf, run), count <= run.size
  require every i in 0..run.size { (run[i] < end) == (i < count) }
  claim range_list(0, end).filter(place => run.has(place)) == run[..count]

  if end == 0 { return }
  run_is_met_in_order(shelf, run, end - 1, if run.has(end - 1) { count - 1 } else { count })
}

// If any best answer moves a book, then so does the one that suspects only that book.
proof fn a_suspect_moves_if_it_can(shelf: [Label], place: Int, flagged: [Int]) {
  spec left = left_standing(shelf, corrections_for(shelf, [place]))
  spec other = left_standing(shelf, corrections_for(shelf, flagged))
  claim if left.has(place) { other.has(place) }

  prove runs.is_as_good(left, other, [place]) and runs.is_as_good(other, left, flagged)
}
