// What's remembered from one shelf to the next.
import json { Json }
import ../rules/filing { Difference, Rule }
import ./outcomes { Outcome, outcome_for }
import ./round { Round }

pub const outcomes_kept = 5

data Attempt { rule: Rule, outcome: Outcome }
Attempt is Json

pub type Progress {
  // This has the segment and rule of each mistake that's still to be practiced, newest first.
  pub readonly to_drill: List<Difference> = [],
  attempts: List<Attempt> = [],
}

pub Progress is Json

pub fn Progress.new() -> Progress { Progress {} }

// Returns a rule's latest outcomes, oldest first.
pub fn Progress.recent(self, rule: Rule) -> List<Outcome> {
  @attempts.filter(it => it.rule == rule).map(it => it.outcome)
}

pub fn Progress.record(edit self, round: Round) {
  @update_drills(round)
  for rule in Rule.all {
    if outcome_for(round, rule) is some(outcome) { @add_attempt(rule, outcome) }
  }
}

fn Progress.add_attempt(edit self, rule: Rule, outcome: Outcome) {
  if @recent(rule).size >= outcomes_kept
      and @attempts.find_where(it => it.rule == rule) is some(oldest) {
    _ = @attempts.remove(oldest)
  }

  @attempts.push(Attempt { rule, outcome })
}

fn Progress.update_drills(edit self, round: Round) {
  if round.is_perfect() { @to_drill.retain(it => round.focus != it) }
  for error in reverse round.errors() {
    @to_drill.retain(it => it != error.difference)
    @to_drill.insert(0, error.difference)
  }
}
