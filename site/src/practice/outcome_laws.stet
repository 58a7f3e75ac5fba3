// Who must never get a tick. Nothing here runs.
import ../rules/filing { Rule, files_before, first_difference }
import ../rules/misreading_laws { is_misread_as_first }
import ../rules/runs
import ./outcomes { outcome_for }
import ./round { Round }

// Misreading one rule's digits never ticks that rule. Whoever does so leaves no two books that look
// the wrong way round to them, apart from any that they flag.
pub proof fn misreading_earns_no_tick(round: Round, rule: Rule) {
  spec shelf = round.labels()

  require rule is :class_number | :class_decimal | :cutter_digits | :volume
  require every j in 0..shelf.size {
    every i in 0..j {
      round.flagged.has(i)
        or round.flagged.has(j)
        or not is_misread_as_first(rule, shelf[j], shelf[i])
    }
  }

  claim outcome_for(round, rule) != :right

  // With no needless flag, the misread pair is unflagged, so it's in order by both readings.
  if outcome_for(round, rule) != :right { return }
  counted = outcomes.places_that_count(round)
  runs.run_is_in_order(shelf, round.staying())
  prove every place in counted { 0 <= place < shelf.size and not round.flagged.has(place) }

  // Of each two of those that the rule decides, the book that files first stands on the left.
  prove every a in counted {
    every b in counted {
      if files_before(shelf[a], shelf[b]) and first_difference(shelf[b], shelf[a])?.rule == rule {
        a < b
      }
    }
  }
}

// That's so even if books were moved and put back, or identical ones changed places.
pub proof fn leaving_a_shelf_as_dealt_earns_no_tick(round: Round, rule: Rule) {
  require round.exercise == :arrange, round.labels() == round.labels_as_dealt()
  claim outcome_for(round, rule) != :right
}
