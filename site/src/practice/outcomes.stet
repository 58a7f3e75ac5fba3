// What a checked shelf shows about each rule.
import json { Json }
import ../rules/filing { Rule, files_before, first_difference }
import ../rules/label { Label }
import ./round { Round }

pub type Outcome = right | wrong
pub Outcome is Json

// Returns none if the shelf shows nothing either way.
pub fn outcome_for(round: Round, rule: Rule) -> Outcome? {
  if round.errors().any(it => it.difference.rule == rule) { return :wrong }
  is_shown = match round.exercise {
    :arrange => is_followed_throughout(round.labels(), rule)
    // Flagging every book finds all the strays, but earns nothing.
    :inspect => round.needless_flags().is_empty()
      and round.corrections().any(it => it.difference.rule == rule)
  }

  if is_shown { :right } else { none }
}

// Whether the rule decides between some of the books, and all of those are the right way round.
fn is_followed_throughout(shelf: [Label], rule: Rule) -> Bool {
  var applies = false
  for place, right in shelf {
    for left in shelf[..place] {
      if first_difference(left, right)?.rule != rule { continue }
      if files_before(right, left) { return false }
      applies = true
    }
  }

  applies
}
