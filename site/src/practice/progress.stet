// What's remembered from one shelf to the next.
import json { Json }
import ../rules/filing { Difference, Rule }
import ./outcomes { Outcome, outcome_for }
import ./round { Round }

pub const outcomes_kept = 5

data Attempt { rule: Rule, outcome: Outcome }
Attempt is Json

pub type Progress {
  // This has the segment and rule of each mistake that's still to be practiced, newest first.
  pub readonly to_drill: List<Difference> = [],
  attempts: List<Attempt> = [],
}
  // Nothing is queued twice.
  // allow(slow-guard): There are only 26 drills, so a longer list soon has a repeat.
  claim every j in 0..@to_drill.size {
    every i in 0..j { @to_drill[i] != @to_drill[j] }
  }

pub Progress is Json

pub fn Progress.new() -> Progress { Progress {} }

// Returns a rule's latest outcomes, oldest first.
pub fn Progress.recent(self, rule: Rule) -> List<Outcome> {
  @attempts.filter(it => it.rule == rule).map(it => it.outcome)
}

pub fn Progress.record(edit self, round: Round) {
  proved require round.is_checked

  // Every mistake joins the queue, nothing else does, and only a perfect drill on one takes it off.
  claim every drill: Difference { @to_drill.has(drill) == is_due(drill, old @to_drill, round) }

  // The next drill is on this shelf's first mistake.
  claim if round.errors().first() is some(error) { @to_drill.first() == error.difference }

  claim every rule: Rule {
    @recent(rule) == followed_by(old @recent(rule), outcome_for(round, rule))
  }

  @update_drills(round)
  for done, rule in Rule.all {
    invariant every it: Rule {
      @recent(it)
        == if Int(it) < done {
          followed_by(old @recent(it), outcome_for(round, it))
        } else {
          old @recent(it)
        }
    }

    if outcome_for(round, rule) is some(outcome) { @add_attempt(rule, outcome) }
  }
}

// A new outcome goes at the end, and pushes out the oldest if there were five.
spec fn followed_by(outcomes: [Outcome], latest: Outcome?) -> [Outcome] {
  outcome = latest else return outcomes
  (if outcomes.size < 5 { outcomes } else { outcomes[1..] }) + [outcome]
}

fn Progress.add_attempt(edit self, rule: Rule, outcome: Outcome) {
  claim @recent(rule) == followed_by(old @recent(rule), outcome)
  claim every other: Rule { other == rule or @recent(other) == old @recent(other) }
  claim @to_drill == old @to_drill

  if @recent(rule).size >= outcomes_kept
      and @attempts.find_where(it => it.rule == rule) is some(oldest) {
    _ = @attempts.remove(oldest)
  }

  @attempts.push(Attempt { rule, outcome })
}

spec fn is_due(drill: Difference, waiting: [Difference], round: Round) -> Bool {
  round.errors().any(it => it.difference == drill)
    or (waiting.has(drill) and not (round.focus == drill and round.is_perfect()))
}

fn Progress.update_drills(edit self, round: Round) {
  claim every drill: Difference { @to_drill.has(drill) == is_due(drill, old @to_drill, round) }
  claim if round.errors().first() is some(error) { @to_drill.first() == error.difference }
  claim @attempts == old @attempts

  if round.is_perfect() { @to_drill.retain(it => round.focus != it) }
  spec waiting = @to_drill
  errors = round.errors()
  for at, error in reverse errors {
    invariant every drill: Difference {
      @to_drill.has(drill) == (waiting.has(drill) or errors[at..].any(it => it.difference == drill))
    }

    invariant at == errors.size or @to_drill.first() == errors[at].difference

    @to_drill.retain(it => it != error.difference)
    @to_drill.insert(0, error.difference)
  }
}
