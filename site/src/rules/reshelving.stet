// Where misplaced books should go.
import ./corrections { Correction, are_wrong_way_round }
import ./filing { files_before }
import ./label { Label }

// Returns the shelf's places in filing order. Identical labels keep the order that they have.
pub fn right_order(shelf: [Label]) -> List<Int> {
  var places = List.filled_by(shelf.size, place => place)
  places.sort_with((a, b) => files_before(shelf[a], shelf[b]))
  places
}

// Returns the nearest gap that suits a misplaced book, among the books that stay. Gap 0 is at the
// left end, and gap 1 is after the first book.
pub fn gap_for(shelf: [Label], place: Int, corrections: [Correction]) -> Int {
  var gap = place
  for other in 0..shelf.size {
    if corrections.any(it => it.place == other) or not are_wrong_way_round(shelf, place, other) {
      continue
    }

    gap = if other < place { min(gap, other) } else { other + 1 }
  }

  gap
}
