// What someone is told about a checked shelf, in terms of its books and flags alone. Nothing here
// runs.
import ../rules/correction_laws { is_in_order }
import ../rules/corrections { Correction, left_standing }
import ../rules/filing { Rule }
import ../rules/label { Label }
import ../rules/runs { is_run }
import ./outcomes { outcome_for }
import ./round { Round }

// The books that aren't in `staying` are a smallest set that would put the shelf right.
pub spec fn is_longest_run(shelf: [Label], staying: [Int]) -> Bool {
  is_run(shelf, staying) and every run: [Int] {
    if is_run(shelf, run) { run.size <= staying.size }
  }
}

spec fn unflagged(round: Round) -> [Int] {
  range_list(0, round.books.size).filter(place => not round.flagged.has(place))
}

// An inspector is perfect just if they flag a smallest set of books that would put the shelf right.
pub proof fn perfect_just_for_a_best_answer(round: Round) {
  claim round.is_perfect() == is_longest_run(round.labels(), unflagged(round))

  shelf = round.labels()
  found = round.corrections()
  if is_longest_run(shelf, unflagged(round)) {
    correction_laws.any_best_answer_is_accepted(shelf, round.flagged)
    prove round.errors().is_empty()
    prove round.needless_flags().is_empty()
  }

  if round.is_perfect() {
    prove every place in 0..shelf.size {
      found.any(it => it.place == place) == round.flagged.has(place)
    }
  }
}

// Someone who arranges is charged with every correction, and is perfect just if there's none.
pub proof fn perfect_just_if_arranged_in_order(round: Round) {
  require round.exercise == :arrange
  claim round.errors() == round.corrections() and round.needless_flags().is_empty()
  claim round.is_perfect() == is_in_order(round.labels())

  correction_laws.passed_just_if_in_order(round.labels(), round.flagged)
}

// One misplaced book costs at most one error, whatever is flagged.
pub proof fn one_book_costs_one_error(round: Round, stray: Int) {
  require 0 <= stray < round.books.size, is_in_order(round.labels().without(stray))
  claim round.errors().size <= 1

  correction_laws.one_book_is_one_error(round.labels(), stray, round.flagged)
}

// No flag is called needless if they're all part of some best answer, and otherwise as few as can
// be.
pub proof fn as_few_flags_as_possible_are_needless(round: Round, staying: [Int]) {
  require is_longest_run(round.labels(), staying)
  claim round.needless_flags().size <= staying.count(place => round.flagged.has(place))

  each_flag_counts_once(round)
}

pub proof fn a_perfect_shelf_is_never_held_against_you(round: Round, rule: Rule) {
  require round.is_perfect()
  claim outcome_for(round, rule) != :wrong
}

pub proof fn flagging_every_book_earns_nothing(round: Round, rule: Rule) {
  require round.books.size > 0, every place in 0..round.books.size { round.flagged.has(place) }
  claim not round.is_perfect() and outcome_for(round, rule) != :right

  prove is_run(round.labels(), [0])
  prove round.needless_flags().has(round.staying()[0])
}

// Each flag counts once, as a book that was found or as a needless flag.
pub proof fn each_flag_counts_once(round: Round) {
  spec needless = round.needless_flags().size
  spec found = round.corrections().size - round.errors().size
  claim found + needless == round.flagged.size
  claim needless == round.staying().count(place => round.flagged.has(place))

  flags_split(round.labels(), round.corrections(), round.flagged)
}

proof fn flags_split(shelf: [Label], found: [Correction], flagged: [Int]) {
  require are_distinct(flagged), are_distinct(found.map(it => it.place))
  require every place in flagged { 0 <= place < shelf.size }

  spec staying = left_standing(shelf, found)
  spec needless = flagged.count(place => not found.any(it => it.place == place))
  claim needless == staying.count(place => flagged.has(place))
  claim found.size - found.count(it => not flagged.has(it.place)) == flagged.size - needless

  moving = found.map(it => it.place)
  prove every place in 0..shelf.size { staying.has(place) != found.any(it => it.place == place) }
  prove needless == flagged.size - flagged.count(place => moving.has(place))
  shared_places(flagged, staying)
  shared_places(flagged, moving)
}

spec fn are_distinct(places: [Int]) -> Bool {
  every j in 0..places.size {
    every i in 0..j { places[i] != places[j] }
  }
}

// The places that two lists share can be counted in either.
proof fn shared_places(a: [Int], b: [Int]) {
  require are_distinct(a), are_distinct(b)
  claim a.count(place => b.has(place)) == b.count(place => a.has(place))
}
