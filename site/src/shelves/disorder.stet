// Puts a shelf's labels out of order, either thoroughly or just a little.
import random { Rng }
import ../rules/corrections { Correction, corrections_for, must_stay }
import ../rules/filing { Difference, files_before, first_difference }
import ../rules/filing_laws
import ../rules/label { Label, Segment }
import ../rules/misreading { is_misread_pair_of_marks }
import ../rules/misreading_laws
import ../rules/sorting { sort }
import ./disorder_laws { has_misread_pair_if_on_digits, is_misread_pair_that_stays, moved }
import ./drill { is_drill }
import ./variety { is_varied }

const fewest_in_a_jumble = 3
const most_strays = 3

// A book that had strayed any farther would be too easy to spot.
const farthest_stray = 4

// One shuffle nearly always does it. If none of them does, the shelf is put in reverse order.
pub fn jumble(edit labels: List<Label>, edit rng: Rng, most_shuffles: Size = 50) {
  proved require is_varied(labels)
  claim is_permutation(labels, old labels)
  claim corrections_for(labels).size >= 3

  for _ in 0..most_shuffles {
    invariant is_permutation(labels, old labels)

    rng.shuffle(edit labels)
    if corrections_for(labels).size >= fewest_in_a_jumble { return }
  }

  proof filing_laws.can_be_sorted(labels)
  prove is_strict_weak_order(labels, (a, b) => files_before(b, a))
  sort(edit labels, (a, b) => files_before(b, a))
  proof disorder_laws.backwards_is_a_jumble(labels)
}

// Leaves a few books misplaced. On a drill, each of them breaks the rule that's being drilled.
pub fn nearly_sort(edit labels: List<Label>, focus: Difference?, edit rng: Rng) {
  proved require is_varied(labels), if focus is some(it) { is_drill(labels, it) }
  proved require labels.size >= 6, has_misread_pair_if_on_digits(labels, focus)
  claim is_permutation(labels, old labels)
  claim is_fit_to_inspect(labels, focus)

  proof filing_laws.can_be_sorted(labels)
  sort(edit labels, files_before)
  proof variety.is_varied_in_any_order(old labels, labels)
  if focus is some(it) {
    proof drill.is_drill_in_any_order(old labels, labels, it)
  }

  for strays in 0..rng.between(1, most_strays) {
    invariant if strays == 0 {
      is_ready_for_a_stray(labels, focus)
    } else {
      is_fit_to_inspect(labels, focus)
    }

    labels = with_another_stray(labels, strays + 1, focus, edit rng) else return
  }
}

pub spec fn is_fit_to_inspect(shelf: [Label], focus: Difference?) -> Bool {
  1 <= corrections_for(shelf).size <= 3 and if focus is some(it) { suits_drill(shelf, it) }
}

pub proof fn is_fit_whatever_is_flagged(shelf: [Label], focus: Difference?, flagged: [Int]) {
  require is_fit_to_inspect(shelf, focus)
  claim are_fair_strays(corrections_for(shelf, flagged), focus)

  prove corrections_for(shelf, flagged).size == corrections_for(shelf).size
}

pub spec fn are_fair_strays(found: [Correction], focus: Difference?) -> Bool {
  1 <= found.size <= 3 and every it in found { focus is none or focus == it.difference }
}

spec fn is_ready_for_a_stray(shelf: [Label], focus: Difference?) -> Bool {
  shelf.size >= 6
    and shelf.sorted(files_before)
    and is_varied(shelf)
    and has_misread_pair_if_on_digits(shelf, focus)
    and if focus is some(it) { is_drill(shelf, it) }
}

// Moves one book, so that there are `count` strays. There may be no room for a second or a third,
// but there always is for the first.
fn with_another_stray(
  labels: [Label],
  count: Int,
  focus: Difference?,
  edit rng: Rng,
) -> List<Label>? {
  claim if result is some(shelf) {
    is_permutation(shelf, labels) and has_strays(shelf, count, focus)
  }

  claim if count == 1 and is_ready_for_a_stray(labels, focus) { result is not none }

  var choices = shelves_one_move_away(labels)
  rng.shuffle(edit choices)
  proof if is_ready_for_a_stray(labels, focus) { a_first_stray_has_room(labels, choices, focus) }

  // Half the time, the book goes where a trainee who misread its digits would put it.
  is_misread = rng.chance(0.5)
  copy choices.first_where(it => has_strays(it, count, focus, needs_misread_pair: is_misread))
    else copy try choices.first_where(it => has_strays(it, count, focus))
}

fn shelves_one_move_away(labels: [Label]) -> List<List<Label>> {
  claim every shelf in result { is_permutation(shelf, labels) }
  claim every at in 1..labels.size {
    any shelf in result { shelf == moved(labels, at, at - 1) }
  }

  var shelves = List<List<Label>>()
  for from in 0..labels.size {
    invariant every at in 1..from {
      any shelf in shelves { shelf == moved(labels, at, at - 1) }
    }

    for to in max(0, from - farthest_stray)..min(labels.size, from + farthest_stray + 1) {
      invariant every at in 1..from + Int(to >= from) {
        any shelf in shelves { shelf == moved(labels, at, at - 1) }
      }

      var shelf: List<Label> = labels
      stray = shelf.remove(from)
      shelf.insert(to, stray)
      shelves.push(shelf)
    }
  }

  shelves
}

fn has_strays(
  shelf: [Label],
  count: Int,
  focus: Difference?,
  needs_misread_pair: Bool = false,
) -> Bool {
  found = corrections_for(shelf)
  found.size == count
    and (not needs_misread_pair or found.any(it => {
      segment = it.difference.segment
      is_misread_pair_of_marks(shelf[it.place].mark(segment), shelf[it.other].mark(segment))
    }))
    and (if focus is some(it) { suits_drill(shelf, it) } else { true })
}

fn suits_drill(shelf: [Label], focus: Difference) -> Bool {
  claim if result and drill.is_on_digits(focus) { drill.keeps_misread_pair(shelf, focus.segment) }

  breaks_only(shelf, focus)
    and (not focus.rule.can_be_misread() or finds_misread_pair_that_stays(shelf, focus.segment))
}

// If the two readings disagreed only about the strays, either would lead to the right flags. The
// flags aren't known yet, so the pair has to stay in every best answer.
fn finds_misread_pair_that_stays(shelf: [Label], segment: Segment) -> Bool {
  proved require segment.reading != :letters
  claim result == disorder_laws.has_misread_pair_that_stays(shelf, segment)

  for a in 0..shelf.size {
    invariant every i in 0..a {
      every j in 0..shelf.size {
        not is_misread_pair_that_stays(shelf, i, j, segment)
          and not is_misread_pair_that_stays(shelf, j, i, segment)
      }
    }

    for b in a + 1..shelf.size {
      invariant every j in 0..b {
        not is_misread_pair_that_stays(shelf, a, j, segment)
          and not is_misread_pair_that_stays(shelf, j, a, segment)
      }

      (mine, theirs) = (shelf[a].mark(segment), shelf[b].mark(segment))
      proof misreading_laws.marks_are_judged_rightly(segment, mine, theirs)
      if not is_misread_pair_of_marks(mine, theirs) { continue }
      if not must_stay(shelf, a) { break }
      if must_stay(shelf, b) { return true }
    }
  }

  false
}

// It isn't enough to look at the corrections, since an inspector's flags can pick another best
// answer, which compares other books.
fn breaks_only(shelf: [Label], focus: Difference) -> Bool {
  claim result == every j in 0..shelf.size {
    every i in 0..j {
      if files_before(shelf[j], shelf[i]) { first_difference(shelf[j], shelf[i]) == focus }
    }
  }

  for place, right in shelf {
    for left in shelf[..place] {
      if files_before(right, left) and first_difference(right, left) != focus { return false }
    }
  }

  true
}

// One of the choices swaps two neighbors that the drill's rule decides between.
proof fn a_first_stray_has_room(labels: [Label], choices: [List<Label>], focus: Difference?) {
  require is_ready_for_a_stray(labels, focus)
  require every at in 1..labels.size {
    any shelf in choices { shelf == moved(labels, at, at - 1) }
  }

  claim any shelf in choices { has_strays(shelf, 1, focus) }

  at = disorder_laws.place_to_swap(labels, focus)
  disorder_laws.some_neighbors_can_swap(labels, focus)
  swapped = choices.first_where(it => it == moved(labels, at, at - 1)) else return
  disorder_laws.a_swap_makes_one_stray(labels, at, swapped)

  // Those two are the only pair that's the wrong way round.
  prove if focus is some(it) { breaks_only(swapped, it) }
  if focus is some(it) and drill.is_on_digits(it) {
    disorder_laws.a_swap_spares_the_misread_pair(swapped, labels[at - 1], labels[at], it.segment)
  }
}
