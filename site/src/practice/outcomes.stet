// What a checked shelf shows about each rule.
import json { Json }
import ../rules/filing { Rule, files_before, first_difference }
import ../rules/label { Label }
import ../rules/misreading { is_misread_pair }
import ../rules/misreading_laws { misreader_swaps }
import ../rules/reshelving { staying_places }
import ./round { Round }

pub type Outcome = right | wrong
pub Outcome is Json

// Returns none if the shelf shows nothing either way.
pub fn outcome_for(round: Round, rule: Rule) -> Outcome? {
  spec is_blamed = any error in round.errors() { error.difference.rule == rule }
  claim (result == :wrong) == is_blamed

  spec can_earn = not is_blamed
    and (not rule.can_be_misread()
      or decides_misread_pair(round.labels(), places_that_count(round), rule))
  claim if round.exercise == :arrange {
    (result == :right)
      == (can_earn and is_kept(round.labels(), rule) and round.labels() != round.labels_as_dealt())
  }

  // An inspector earns credit by finding a stray that breaks the rule, with no needless flag.
  spec has_found_one = any it in round.corrections() {
    it.difference.rule == rule and round.flagged.has(it.place)
  }

  claim if round.exercise == :inspect {
    (result == :right) == (can_earn and has_found_one and round.needless_flags().is_empty())
  }

  if round.errors().any(it => it.difference.rule == rule) { return :wrong }
  if rule.can_be_misread() and not finds_misread_pair(round, rule) { return none }
  is_shown = match round.exercise {
    :arrange =>
      round.labels() != round.labels_as_dealt() and is_followed_throughout(round.labels(), rule)
    // Flagging every book finds all the strays, but earns nothing.
    :inspect => round.needless_flags().is_empty()
      and round.corrections().any(it => it.difference.rule == rule)
  }

  if is_shown { :right } else { none }
}

// An inspector's pair has to be among the books that stay, since a stray may look misplaced by
// either reading.
pub spec fn places_that_count(round: Round) -> [Int] {
  if round.exercise == :inspect { round.staying() } else { range_list(0, round.books.size) }
}

// The rule decides between some two of the books, and they're a misread pair.
spec fn decides_misread_pair(shelf: [Label], places: [Int], rule: Rule) -> Bool {
  any a in places {
    any b in places { misreader_swaps(rule, shelf[a], shelf[b]) }
  }
}

// The flags are known by now, so unlike the dealer this goes by the one answer that was marked.
fn finds_misread_pair(round: Round, rule: Rule) -> Bool {
  proved require rule.can_be_misread()
  claim result == decides_misread_pair(round.labels(), places_that_count(round), rule)

  shelf = round.labels()
  places = match round.exercise {
    :arrange => List.filled_by(shelf.size, place => place)
    :inspect => staying_places(shelf, round.corrections())
  }

  places.any(a => places.any(b => is_misread_pair(shelf[a], shelf[b], rule)))
}

// Whether the rule decides between some of the books, and all of those are the right way round.
spec fn is_kept(shelf: [Label], rule: Rule) -> Bool {
  (any at in 0..shelf.size { comes_up(rule, shelf[..at], shelf[at]) })
    and every at in 0..shelf.size { is_followed(rule, shelf[..at], shelf[at]) }
}

spec fn comes_up(rule: Rule, earlier: [Label], right: Label) -> Bool {
  any left in earlier { first_difference(left, right)?.rule == rule }
}

spec fn is_followed(rule: Rule, earlier: [Label], right: Label) -> Bool {
  every left in earlier {
    if first_difference(left, right)?.rule == rule { not files_before(right, left) }
  }
}

fn is_followed_throughout(shelf: [Label], rule: Rule) -> Bool {
  claim result == is_kept(shelf, rule)

  var applies = false
  for place, right in shelf {
    invariant applies == any at in 0..place { comes_up(rule, shelf[..at], shelf[at]) }
    invariant every at in 0..place { is_followed(rule, shelf[..at], shelf[at]) }

    spec applied_earlier = applies
    for done, left in shelf[..place] {
      invariant applies == (applied_earlier or comes_up(rule, shelf[..done], right))
      invariant is_followed(rule, shelf[..done], right)

      if first_difference(left, right)?.rule != rule { continue }
      if files_before(right, left) { return false }
      applies = true
    }
  }

  applies
}
