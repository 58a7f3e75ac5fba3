// What must never happen to someone whose shelf is marked. Nothing here runs.
import ./corrections { corrections_for }
import ./filing { files_before }
import ./label { Label }
import ./runs { is_run }

pub spec fn is_in_order(shelf: [Label]) -> Bool {
  every i in 1..shelf.size {
    shelf[i - 1] == shelf[i] or files_before(shelf[i - 1], shelf[i])
  }
}

// A right shelf is never faulted, whichever way its identical labels stand, and a wrong one is
// never passed.
pub proof fn passed_just_if_in_order(shelf: [Label], suspects: [Int]) {
  claim corrections_for(shelf, suspects).is_empty() == is_in_order(shelf)

  prove is_in_order(shelf) == is_run(shelf, range_list(0, shelf.size))
}

// One misplaced book is one error, however far it has strayed.
pub proof fn one_book_is_one_error(shelf: [Label], stray: Int, suspects: [Int]) {
  require 0 <= stray < shelf.size, is_in_order(shelf.without(stray))
  claim corrections_for(shelf, suspects).size <= 1

  prove is_run(shelf, range_list(0, shelf.size).without(stray))
}

// An inspector who flags any smallest set of books that would put the shelf right has missed none,
// and has flagged none in vain.
pub proof fn any_best_answer_is_accepted(shelf: [Label], flagged: [Int]) {
  spec unflagged = range_list(0, shelf.size).filter(place => not flagged.has(place))

  require is_run(shelf, unflagged)
  require every run: [Int] {
    if is_run(shelf, run) { run.size <= unflagged.size }
  }

  claim every correction in corrections_for(shelf, flagged) { flagged.has(correction.place) }
  claim every place in flagged {
    if 0 <= place < shelf.size { corrections_for(shelf, flagged).any(it => it.place == place) }
  }

  found = corrections_for(shelf, flagged)
  left = corrections.left_standing(shelf, found)
  prove unflagged.count(place => flagged.has(place)) == 0
  prove left.size == unflagged.size and left.count(place => flagged.has(place)) == 0
  prove every place in left { not flagged.has(place) }

  same_count_means_same_places(shelf.size, found, flagged)
}

proof fn same_count_means_same_places(end: Size, found: [corrections.Correction], flagged: [Int]) {
  require every place in 0..end { found.any(it => it.place == place) or not flagged.has(place) }

  spec left = range_list(0, end).count(place => not found.any(it => it.place == place))
  spec unflagged = range_list(0, end).count(place => not flagged.has(place))
  claim left <= unflagged
  claim if left == unflagged {
    every place in 0..end { found.any(it => it.place == place) == flagged.has(place) }
  }

  if end > 0 { same_count_means_same_places(end - 1, found, flagged) }
}
