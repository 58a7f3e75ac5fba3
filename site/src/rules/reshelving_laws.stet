// What must never happen to someone who does as the cards say. Nothing here runs.
import ./corrections { Correction, corrections_for, left_standing }
import ./filing { files_before }
import ./filing_laws
import ./label { Label }
import ./reshelving { bound_for, destination_of, gap_for }
import ./runs { is_run }

// The book that was at `place` ends up at `ends_at[place]`. Those that stay have kept their order,
// and each of the others has gone where its card says.
spec fn are_obeyed(shelf: [Label], found: [Correction], ends_at: [Int]) -> Bool {
  staying = left_standing(shelf, found)
  ends_at.size == shelf.size and keeps_order(staying, ends_at) and every place in 0..shelf.size {
    staying.has(place) or is_obeyed(shelf, found, place, ends_at)
  }
}

spec fn is_obeyed(shelf: [Label], found: [Correction], place: Int, ends_at: [Int]) -> Bool {
  destination = destination_of(shelf, place, found)
  (if destination.left is some(left) { ends_at[left] < ends_at[place] })
    and (if destination.right is some(right) { ends_at[place] < ends_at[right] })
    and bound_for(shelf, destination, found) returns _
    and keeps_order(bound_for(shelf, destination, found), ends_at)
}

spec fn keeps_order(places: [Int], ends_at: [Int]) -> Bool {
  (every place in places { 0 <= place < ends_at.size }) and every j in 0..places.size {
    every i in 0..j { ends_at[places[i]] < ends_at[places[j]] }
  }
}

// Doing just what the cards say leaves no two books the wrong way round.
pub proof fn obeying_the_cards_sorts_the_shelf(
  shelf: [Label],
  flagged: [Int],
  ends_at: [Int],
  a: Int,
  b: Int,
) {
  spec found = corrections_for(shelf, flagged)

  require are_obeyed(shelf, found, ends_at), 0 <= a < shelf.size, 0 <= b < shelf.size

  claim if ends_at[a] < ends_at[b] { not files_before(shelf[b], shelf[a]) }

  staying = left_standing(shelf, found)
  runs.run_is_in_order(shelf, staying)

  // Two staying books are in order already. A misplaced one, whichever it is, ends up in its gap.
  if not staying.has(a) { ends_in_its_gap(shelf, found, ends_at, a) }
  if not staying.has(b) { ends_in_its_gap(shelf, found, ends_at, b) }
  if not staying.has(a) and not staying.has(b) { strays_end_in_order(shelf, found, ends_at, a, b) }
}

proof fn ends_in_its_gap(shelf: [Label], found: [Correction], ends_at: [Int], place: Int) {
  spec staying = left_standing(shelf, found)

  require is_run(shelf, staying), ends_at.size == shelf.size, keeps_order(staying, ends_at)
  require 0 <= place < shelf.size, is_obeyed(shelf, found, place, ends_at)

  claim every other in staying {
    if other < gap_for(shelf, place, found) {
      ends_at[other] < ends_at[place]
    } else {
      ends_at[place] < ends_at[other]
    }
  }

  runs.run_is_in_order(shelf, staying)
}

// Either one card lists them both, or a staying book comes between them.
proof fn strays_end_in_order(shelf: [Label], found: [Correction], ends_at: [Int], a: Int, b: Int) {
  spec staying = left_standing(shelf, found)

  require is_run(shelf, staying), ends_at.size == shelf.size, keeps_order(staying, ends_at)
  require 0 <= a < shelf.size, not staying.has(a), is_obeyed(shelf, found, a, ends_at)
  require 0 <= b < shelf.size, not staying.has(b), is_obeyed(shelf, found, b, ends_at)

  claim if ends_at[a] < ends_at[b] { not files_before(shelf[b], shelf[a]) }

  (gap_a, gap_b) = (gap_for(shelf, a, found), gap_for(shelf, b, found))
  if staying.first_where(it => (it < gap_a) != (it < gap_b)) is not none {
    // A stray ends up on its own side of that book.
    ends_in_its_gap(shelf, found, ends_at, a)
    filing_laws.can_be_sorted(shelf)
  }
}
