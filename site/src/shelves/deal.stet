// Deals a new shelf for either kind of exercise.
import json { Json }
import random
import ../rules/corrections { corrections_for }
import ../rules/filing { Difference }
import ../rules/label { Label }
import ./disorder
import ./drill { ShelfSize, drill_labels, is_drill }
import ./invent
import ./mixed { mixed_labels }
import ./variety

pub table Exercise | title: Str | shelf_size: ShelfSize {
  arrange          | "Arrange"  | 8
  inspect          | "Inspect"  | 12
}

pub Exercise is Json

// With a focus, the shelf is a drill on that segment and rule. Without one, it mixes the rules.
pub fn deal(exercise: Exercise, focus: Difference?, seed: Int) -> List<Label> {
  claim result.size == exercise.shelf_size
  claim every label in result { invent.is_believable(label) }
  claim if focus is some(difference) { is_drill(result, difference) }
  claim if focus is some(it) and drill.is_on_digits(it) {
    drill.has_misread_pair(result, it.segment)
  }

  claim if focus?.rule == :class_letters { drill.has_lone_letter_and_pair(result) }
  claim if focus is some(it) and drill.is_on_work_letters(it) {
    drill.has_mark_and_its_start(result, it.segment)
  }

  claim if exercise == :arrange { corrections_for(result).size >= 3 }
  claim every flagged: [Int] {
    if exercise == :inspect {
      disorder.are_fair_strays(corrections_for(result, flagged), focus)
    }
  } by {
    disorder.is_fit_whatever_is_flagged(result, focus, flagged)
  }

  // No right answer to an inspection looks right to someone who still misreads the drill's digits.
  claim if exercise == :inspect and focus is some(it) and drill.is_on_digits(it) {
    drill.keeps_misread_pair(result, it.segment)
  }

  claim terminates
  claim never panics

  var rng = random.new(seed)
  var labels = match focus {
    some(difference) => drill_labels(difference, exercise.shelf_size, edit rng)
    none => mixed_labels(exercise.shelf_size, edit rng)
  }

  spec built = labels
  if focus is some(difference) {
    proof variety.a_drill_is_varied(built, difference)
  }

  match exercise {
    :arrange => disorder.jumble(edit labels, edit rng)
    :inspect => disorder.nearly_sort(edit labels, focus, edit rng)
  }

  if focus is some(difference) {
    proof drill.is_drill_in_any_order(built, labels, difference)
  }

  labels
}
