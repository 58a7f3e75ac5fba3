// Puts a shelf's labels out of order, either thoroughly or just a little.
import random { Rng }
import ../rules/corrections { Correction, corrections_for }
import ../rules/filing { Difference, files_before, is_trap }
import ../rules/filing_laws
import ../rules/label { Label }
import ./disorder_laws
import ./variety { is_varied }

const fewest_in_a_jumble = 3
pub const most_strays = 3

// A book that had strayed any farther would be too easy to spot.
const farthest_stray = 4

// One shuffle nearly always does it. If none of them does, the shelf is put in reverse order.
pub fn jumble(edit labels: List<Label>, edit rng: Rng, most_shuffles: Size = 50) {
  proved require is_varied(labels)
  claim is_permutation(labels, old labels)
  claim corrections_for(labels).size >= 3

  for _ in 0..most_shuffles {
    invariant is_permutation(labels, old labels)

    rng.shuffle(edit labels)
    if corrections_for(labels).size >= fewest_in_a_jumble { return }
  }

  proof filing_laws.can_be_sorted(labels)
  labels.sort_with((a, b) => files_before(b, a))
  proof variety.is_varied_in_any_order(old labels, labels)
  proof disorder_laws.backwards_is_a_jumble(labels)
}

// Leaves a few books misplaced. On a drill, each of them breaks the rule that's being drilled.
pub fn nearly_sort(edit labels: List<Label>, focus: Difference?, edit rng: Rng) {
  claim is_permutation(labels, old labels)

  labels.sort_with(files_before)
  for strays in 1..=rng.between(1, most_strays) {
    invariant is_permutation(labels, old labels)

    var choices = shelves_one_move_away(labels)
    rng.shuffle(edit choices)

    // Half the time, the book goes where a trainee who misread its digits would put it.
    wants_trap = rng.chance(0.5)
    labels = copy choices.first_where(it => has_strays(it, strays, focus, wants_trap))
      else copy choices.first_where(it => has_strays(it, strays, focus, false))
      else return
  }
}

fn shelves_one_move_away(labels: [Label]) -> List<List<Label>> {
  claim every shelf in result { is_permutation(shelf, labels) }

  var shelves = List<List<Label>>()
  for from in 0..labels.size {
    for to in max(0, from - farthest_stray)..min(labels.size, from + farthest_stray + 1) {
      var shelf: List<Label> = labels
      stray = shelf.remove(from)
      shelf.insert(to, stray)
      shelves.push(shelf)
    }
  }

  shelves
}

fn has_strays(shelf: [Label], count: Int, focus: Difference?, needs_trap: Bool) -> Bool {
  found = corrections_for(shelf)
  found.size == count
    and (focus is none or found.all(it => focus == it.difference))
    and (not needs_trap or found.any(it => fell_into_trap(shelf, it)))
}

fn fell_into_trap(shelf: [Label], correction: Correction) -> Bool {
  segment = correction.difference.segment
  is_trap(shelf[correction.place].mark(segment), shelf[correction.other].mark(segment))
}
