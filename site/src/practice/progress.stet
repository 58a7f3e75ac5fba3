// What's remembered from one shelf to the next.
import json { Json }
import ../rules/filing { Difference }
import ./round { Round }

// `to_drill` has the segment and rule of each mistake that's still to be practiced, newest first.
pub type Progress { pub readonly to_drill: List<Difference> = [] }
pub Progress is Json

pub fn Progress.new() -> Progress { Progress {} }

pub fn Progress.record(edit self, round: Round) {
  if round.is_perfect() { @to_drill.retain(it => round.focus != it) }
  for error in reverse round.errors() {
    @to_drill.retain(it => it != error.difference)
    @to_drill.insert(0, error.difference)
  }
}
