// Where misplaced books should go.
import ./corrections { Correction, are_wrong_way_round, is_clash, left_standing }
import ./filing { files_before }
import ./filing_laws
import ./label { Label }
import ./runs { is_run }

// Returns the shelf's places in filing order. Identical labels keep the order that they have.
pub fn right_order(shelf: [Label]) -> List<Int> {
  claim is_permutation(result, range_list(0, shelf.size))
  claim every i in 1..result.size { not files_before(shelf[result[i]], shelf[result[i - 1]]) }

  proof filing_laws.can_be_sorted(shelf)
  var places = List.filled_by(shelf.size, place => place)
  places.sort_with((a, b) => files_before(shelf[a], shelf[b]))
  places
}

// Returns the nearest gap that suits a misplaced book, among the books that stay. Gap 0 is at the
// left end, and gap 1 is after the first book.
pub fn gap_for(shelf: [Label], place: Int, corrections: [Correction]) -> Int {
  require 0 <= place < shelf.size

  spec staying = left_standing(shelf, corrections)
  claim 0 <= result <= shelf.size
  claim if is_run(shelf, staying) {
    every other in staying {
      if other < result {
        not files_before(shelf[place], shelf[other])
      } else {
        not files_before(shelf[other], shelf[place])
      }
    }
  }

  var gap = place
  for other in 0..shelf.size {
    invariant 0 <= gap <= max(place, other)
    invariant if gap < place { staying.has(gap) and is_clash(shelf, place, gap) }
    invariant if gap > place { staying.has(gap - 1) and is_clash(shelf, place, gap - 1) }
    invariant every done in staying {
      if done < other and is_clash(shelf, place, done) {
        if done < place { gap <= done or gap > place } else { gap > done }
      }
    }

    if corrections.any(it => it.place == other) or not are_wrong_way_round(shelf, place, other) {
      continue
    }

    gap = if other < place { min(gap, other) } else { other + 1 }
  }

  proof filing_laws.can_be_sorted(shelf)
  proof if is_run(shelf, staying) { runs.run_is_in_order(shelf, staying) }
  gap
}
