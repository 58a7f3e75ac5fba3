// Why putting a shelf out of order can't fail. Nothing here runs.
import ../rules/correction_laws
import ../rules/corrections { corrections_for, left_standing, must_stay }
import ../rules/filing { Difference, files_before, first_difference }
import ../rules/filing_laws
import ../rules/label { Label, Segment }
import ../rules/misreading_laws { readings_disagree }
import ./drill { is_drill }
import ./variety { is_varied }

// On a shelf that's in reverse order, only copies of one book can stay.
pub proof fn backwards_is_a_jumble(shelf: [Label]) {
  require is_varied(shelf)
  require every j in 0..shelf.size {
    every i in 0..j { not files_before(shelf[i], shelf[j]) }
  }

  claim corrections_for(shelf).size >= 3

  staying = left_standing(shelf, corrections_for(shelf))
  one = shelf[staying.first() else 0]
  prove every at in 0..staying.size { shelf[staying[at]] == one } by {
    filing_laws.one_right_order(one, shelf[staying[at]])
  }

  copies_are_counted(shelf, staying, one)
}

proof fn copies_are_counted(shelf: [Label], places: [Int], one: Label) {
  require every place in places { 0 <= place < shelf.size and shelf[place] == one }
  require every j in 0..places.size {
    every i in 0..j { places[i] < places[j] }
  }

  claim places.size <= shelf.count(it => it == one)

  last = places.last() else return
  copies_are_counted(shelf[..last], places[..places.size - 1], one)
}

// Returns where two neighbors on a sorted shelf differ, by the drill's rule if there is one.
spec fn first_change(shelf: [Label], focus: Difference?) -> Int {
  shelf.find_where(it => differ_by(focus, shelf[0], it)) else 0
}

pub spec fn differ_by(focus: Difference?, a: Label, b: Label) -> Bool {
  a != b and (focus is none or first_difference(a, b) == focus)
}

proof fn some_neighbors_differ(shelf: [Label], focus: Difference?) {
  require is_varied(shelf), if focus is some(it) { is_drill(shelf, it) }

  spec at = first_change(shelf, focus)
  claim 1 <= at < shelf.size and differ_by(focus, shelf[at - 1], shelf[at])

  prove any other in shelf { differ_by(focus, shelf[0], other) }
}

pub spec fn has_misread_pair_if_on_digits(shelf: [Label], focus: Difference?) -> Bool {
  if focus is some(it) and drill.is_on_digits(it) { drill.has_misread_pair(shelf, it.segment) }
}

// Some two books other than `left` and `right` are a misread pair.
pub spec fn has_other_misread_pair(
  shelf: [Label],
  left: Label,
  right: Label,
  segment: Segment,
) -> Bool {
  any a in shelf {
    any b in shelf {
      a != left
        and a != right
        and b != left
        and b != right
        and readings_disagree(a.mark(segment), b.mark(segment))
    }
  }
}

// A misread pair is only two books, so it misses one of the first three pairs.
pub spec fn place_to_swap(shelf: [Label], focus: Difference?) -> Int {
  if focus is some(it) and drill.is_on_digits(it) {
    if has_other_misread_pair(shelf, shelf[0], shelf[1], it.segment) { return 1 }
    return if has_other_misread_pair(shelf, shelf[2], shelf[3], it.segment) { 3 } else { 5 }
  }

  first_change(shelf, focus)
}

pub proof fn some_neighbors_can_swap(shelf: [Label], focus: Difference?) {
  require shelf.size >= 6, is_varied(shelf), has_misread_pair_if_on_digits(shelf, focus)
  require if focus is some(it) { is_drill(shelf, it) }

  spec at = place_to_swap(shelf, focus)
  claim 1 <= at < shelf.size and differ_by(focus, shelf[at - 1], shelf[at])
  claim if focus is some(it) and drill.is_on_digits(it) {
    has_other_misread_pair(shelf, shelf[at - 1], shelf[at], it.segment)
  }

  if focus is some(it) and drill.is_on_digits(it) {
    prove every j in 0..6 {
      every i in 0..j { shelf[i] != shelf[j] }
    }
  } else {
    some_neighbors_differ(shelf, focus)
  }
}

pub spec fn moved(shelf: [Label], from: Int, to: Int) -> [Label] {
  rest = shelf.without(from)
  rest[..to] + [shelf[from]] + rest[to..]
}

// Swapping two different neighbors on a sorted shelf makes one stray, and puts no other pair the
// wrong way round.
pub proof fn a_swap_makes_one_stray(shelf: [Label], at: Int, swapped: [Label]) {
  require shelf.sorted(files_before), 1 <= at < shelf.size, shelf[at - 1] != shelf[at]
  require swapped == moved(shelf, at, at - 1)
  claim corrections_for(swapped).size == 1
  claim every j in 0..swapped.size {
    every i in 0..j {
      if files_before(swapped[j], swapped[i]) {
        swapped[j] == shelf[at - 1] and swapped[i] == shelf[at]
      }
    }
  }

  filing_laws.one_right_order(shelf[at - 1], shelf[at])
  prove swapped[at - 1] == shelf[at] and swapped[at] == shelf[at - 1]
  prove every j in 0..shelf.size {
    every i in 0..j { not files_before(shelf[j], shelf[i]) }
  }

  correction_laws.passed_just_if_in_order(swapped, [])
  correction_laws.one_book_is_one_error(swapped, at, [])
}

// These two are a misread pair, and every best answer leaves both alone.
pub spec fn is_misread_pair_that_stays(shelf: [Label], a: Int, b: Int, segment: Segment) -> Bool {
  readings_disagree(shelf[a].mark(segment), shelf[b].mark(segment))
    and must_stay(shelf, a)
    and must_stay(shelf, b)
}

pub spec fn has_misread_pair_that_stays(shelf: [Label], segment: Segment) -> Bool {
  any a in 0..shelf.size {
    any b in 0..shelf.size { is_misread_pair_that_stays(shelf, a, b, segment) }
  }
}

// If only `left` and `right` are the wrong way round, every other book has to stay.
pub proof fn a_swap_spares_the_misread_pair(
  shelf: [Label],
  left: Label,
  right: Label,
  segment: Segment,
) {
  require has_other_misread_pair(shelf, left, right, segment)
  require every j in 0..shelf.size {
    every i in 0..j {
      if files_before(shelf[j], shelf[i]) { shelf[j] == left and shelf[i] == right }
    }
  }

  claim has_misread_pair_that_stays(shelf, segment)

  prove every at in 0..shelf.size {
    shelf[at] == left or shelf[at] == right or must_stay(shelf, at)
  }
}
