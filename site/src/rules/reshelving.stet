// Where misplaced books should go.
import ./corrections { Correction, are_wrong_way_round, is_clash, left_standing }
import ./filing { files_before }
import ./filing_laws
import ./label { Label }
import ./runs { is_run }
import ./sorting { sort }

// Returns the shelf's places in filing order. Identical labels keep the order that they have.
pub fn right_order(shelf: [Label]) -> List<Int> {
  claim is_permutation(result, range_list(0, shelf.size))
  claim is_sorted(shelf, result)

  proof filing_laws.can_be_sorted(shelf)
  var places = List.filled_by(shelf.size, place => place)
  sort(edit places, (a, b) => files_before(shelf[a], shelf[b]))

  // Without this step, the proof takes a long search.
  prove every i in 0..places.size { 0 <= places[i] < shelf.size }

  places
}

spec fn is_sorted(shelf: [Label], places: [Int]) -> Bool {
  (every place in places { 0 <= place < shelf.size }) and every j in 0..places.size {
    every i in 0..j { not files_before(shelf[places[j]], shelf[places[i]]) }
  }
}

// Returns the nearest gap that suits a misplaced book, among the books that stay. Gap 0 is at the
// left end, and gap 1 is after the first book.
pub fn gap_for(shelf: [Label], place: Int, corrections: [Correction]) -> Int {
  require 0 <= place < shelf.size

  spec staying = left_standing(shelf, corrections)
  claim 0 <= result <= shelf.size
  claim if is_run(shelf, staying) {
    every other in staying {
      if other < result {
        not files_before(shelf[place], shelf[other])
      } else {
        not files_before(shelf[other], shelf[place])
      }
    }
  }

  // Without this step, the proof takes a long search.
  prove every at in 0..shelf.size { staying.has(at) == not corrections.any(it => it.place == at) }

  var gap = place
  for other in 0..shelf.size {
    invariant 0 <= gap <= max(place, other)
    invariant if gap < place { staying.has(gap) and is_clash(shelf, place, gap) }
    invariant if gap > place { staying.has(gap - 1) and is_clash(shelf, place, gap - 1) }
    invariant every done in staying {
      if done < other and is_clash(shelf, place, done) {
        if done < place { gap <= done or gap > place } else { gap > done }
      }
    }

    if corrections.any(it => it.place == other) or not are_wrong_way_round(shelf, place, other) {
      continue
    }

    gap = if other < place { min(gap, other) } else { other + 1 }
  }

  proof filing_laws.can_be_sorted(shelf)
  proof if is_run(shelf, staying) { runs.run_is_in_order(shelf, staying) }
  gap
}

// Returns the nearest staying book to the left of a gap.
pub fn staying_left_of(shelf: [Label], gap: Int, corrections: [Correction]) -> Int? {
  spec staying = left_standing(shelf, corrections)
  claim if result is some(it) { staying.has(it) and it < gap }
  claim every other in staying { other >= gap or (result is some(it) and other <= it) }

  staying_places(shelf, corrections).filter(it => it < gap).max()
}

pub fn staying_right_of(shelf: [Label], gap: Int, corrections: [Correction]) -> Int? {
  spec staying = left_standing(shelf, corrections)
  claim if result is some(it) { staying.has(it) and it >= gap }
  claim every other in staying { other < gap or (result is some(it) and it <= other) }

  staying_places(shelf, corrections).filter(it => it >= gap).min()
}

pub fn staying_places(shelf: [Label], corrections: [Correction]) -> List<Int> {
  claim result == left_standing(shelf, corrections)

  List
    .filled_by(shelf.size, place => place)
    .filter(place => not corrections.any(it => it.place == place))
}

// The staying books on each side of a misplaced book's gap. One is missing at an end of the shelf.
pub data Destination { left: Int?, right: Int? }

pub fn destination_of(shelf: [Label], place: Int, corrections: [Correction]) -> Destination {
  gap = gap_for(shelf, place, corrections)
  Destination {
    left: staying_left_of(shelf, gap, corrections),
    right: staying_right_of(shelf, gap, corrections),
  }
}

// Returns the misplaced books that go there, in the right order. Their arrows may end at different
// gaps, if the books between those are leaving.
pub fn bound_for(shelf: [Label], destination: Destination, corrections: [Correction]) -> List<Int> {
  claim every place in 0..shelf.size {
    result.has(place)
      == (not left_standing(shelf, corrections).has(place)
        and destination_of(shelf, place, corrections) == destination)
  }

  claim is_sorted(shelf, result)

  right_order(shelf).filter(place => {
    corrections.any(it => it.place == place)
      and destination_of(shelf, place, corrections) == destination
  })
}
