// Builds the labels for a shelf on which one segment and its rule decide the order.
import random { Rng }
import ../rules/corrections { corrections_for, left_standing }
import ../rules/filing { Difference, Rule, is_first_difference, rule_for }
import ../rules/label { Label, Segment }
import ../rules/misreading_laws { has_misreadable_digits, readings_disagree }
import ./invent { Extras, agree_up_to, full_label, relative, without }
import ./lookalikes { lookalikes }

pub type ShelfSize = Int where 8 <= it <= lookalikes.lookalike_count and it % 2 == 0

// The segments at which a rule is drilled.
pub fn segments_for(rule: Rule) -> List<Segment> {
  if rule == :nothing_first { return invent.optional_segments }
  Segment.all.filter(segment => rule_for(segment) == rule)
}

// The labels agree up to the segment, and the rule decides between every two of them. “Nothing
// before something” can't, so there it decides between each book of one half and each of the other.
pub spec fn is_drill(labels: [Label], focus: Difference) -> Bool {
  (every a in labels {
    every b in labels { agree_up_to(a, b, focus.segment) }
  })
    and if focus.rule == :nothing_first {
      decides_halves(labels, focus)
    } else {
      decides_all(labels, focus)
    }
}

spec fn decides_all(labels: [Label], focus: Difference) -> Bool {
  every j in 0..labels.size {
    every i in 0..j { is_first_difference(labels[i], labels[j], focus) }
  }
}

spec fn decides_halves(labels: [Label], focus: Difference) -> Bool {
  2 * labels.count(it => it.mark(focus.segment) == "") == labels.size and every a in labels {
    every b in labels {
      if a.mark(focus.segment) == "" and b.mark(focus.segment) != "" {
        is_first_difference(a, b, focus)
      }
    }
  }
}

pub spec fn is_on_digits(focus: Difference) -> Bool {
  focus.rule != :nothing_first and has_misreadable_digits(focus.segment)
}

// Misreading the segment's digits would swap some two of the books.
pub spec fn has_misread_pair(labels: [Label], segment: Segment) -> Bool {
  any a in labels {
    any b in labels { readings_disagree(a.mark(segment), b.mark(segment)) }
  }
}

// Whatever is flagged, the books that stay look out of order to someone who misreads the digits.
pub spec fn keeps_misread_pair(shelf: [Label], segment: Segment) -> Bool {
  every flagged: [Int] {
    has_misread_pair_among(shelf, left_standing(shelf, corrections_for(shelf, flagged)), segment)
  }
}

pub spec fn has_misread_pair_among(shelf: [Label], places: [Int], segment: Segment) -> Bool {
  any a in places {
    any b in places {
      readings_disagree(shelf[a].mark(segment), shelf[b].mark(segment))
    }
  }
}

// Two of the books are in classes such as Q and QA.
pub spec fn has_lone_letter_and_pair(labels: [Label]) -> Bool {
  any a in labels {
    any b in labels {
      lookalikes.are_lone_letter_and_pair(a.mark(:class_letters), b.mark(:class_letters))
    }
  }
}

// Two of the books have marks such as Ha and Har.
pub spec fn has_mark_and_its_start(labels: [Label], segment: Segment) -> Bool {
  any a in labels {
    any b in labels { lookalikes.is_start_of(a.mark(segment), b.mark(segment)) }
  }
}

pub spec fn is_on_work_letters(focus: Difference) -> Bool {
  focus.rule != :nothing_first and focus.segment.is_work_letters()
}

pub proof fn is_drill_in_any_order(labels: [Label], reordered: [Label], focus: Difference) {
  require is_drill(labels, focus), is_permutation(reordered, labels)
  claim is_drill(reordered, focus)
}

pub fn drill_labels(focus: Difference, size: ShelfSize, edit rng: Rng) -> List<Label> {
  claim result.size == size and is_drill(result, focus)
  claim every label in result { invent.is_believable(label) }
  claim if is_on_digits(focus) { has_misread_pair(result, focus.segment) }
  claim if focus.rule == :class_letters { has_lone_letter_and_pair(result) }
  claim if is_on_work_letters(focus) { has_mark_and_its_start(result, focus.segment) }
  claim never panics
  claim every j in 0..size {
    every i in 0..j {
      (focus.rule == :nothing_first and i % 2 == j % 2)
        or is_first_difference(result[i], result[j], focus)
    }
  }

  extras = extras_for(focus.segment, edit rng)
  stem = full_label(extras, edit rng)
  if focus.rule == :nothing_first { return half_lacking(stem, focus.segment, size, edit rng) }

  var marks = lookalikes(focus.segment, edit rng)
  if focus.segment == :class_letters { marks = lookalikes.led_by_a_lone_letter(marks) }
  var labels = List<Label>()
  for at in 0..size {
    invariant labels.size == at and at <= marks.size and every i in 0..at {
      agree_up_to(labels[i], stem, focus.segment) and labels[i].mark(focus.segment) == marks[i]
    }

    labels.push(relative(stem, focus.segment, marks[at], extras, edit rng))
  }

  labels
}

// A drill on an extra gets a later one too, to mislead anyone who reads past the first difference.
fn extras_for(segment: Segment, edit rng: Rng) -> Extras {
  if not segment.is_extra() { return [] }
  later = rng.choice(Segment.all.filter(it => it.is_extra() and Int(it) > Int(segment)))
    else return [segment]
  [segment, later]
}

// Returns pairs of labels, of which one has the segment and the other lacks it. The pairs differ in
// which later segments they lack, so that the same rule decides there too. Only when those choices
// run out do they get different marks.
fn half_lacking(stem: Label, segment: Segment, size: ShelfSize, edit rng: Rng) -> List<Label> {
  proved require stem.mark(segment) != "", segment.can_be_missing()
  claim never panics
  claim result.size == size and is_half_lacking(result, stem, segment)
  claim 2 * result.count(it => it.mark(segment) == "") == size
  claim every label in result { invent.has_no_more_than(label, stem) }

  marks = lookalikes(segment, edit rng)
  var endings = every_ending(stem, segment)
  rng.shuffle(edit endings)
  var labels = List<Label>()
  for pair in 0..size / 2 {
    invariant labels.size == 2 * pair and is_half_lacking(labels, stem, segment)
    invariant labels.count(it => it.mark(segment) == "") == pair

    having = invent.splice(stem, segment, marks[pair / endings.size], endings[pair % endings.size])
    labels.push(having)
    labels.push(without(having, segment))
  }

  labels
}

spec fn is_half_lacking(labels: [Label], stem: Label, segment: Segment) -> Bool {
  every i in 0..labels.size {
    agree_up_to(labels[i], stem, segment) and (labels[i].mark(segment) == "") == (i % 2 == 1)
  }
}

fn every_ending(stem: Label, segment: Segment) -> List<Label> {
  claim result.size > 0 and every ending in result { ending.mark(segment) == stem.mark(segment) }
  claim every ending in result { invent.has_no_more_than(ending, stem) }

  var endings: List<Label> = [stem]
  for later in invent.optional_segments {
    if Int(later) > Int(segment) {
      endings += endings.filter(it => it.mark(later) != "").map(it => without(it, later))
    }
  }

  endings
}
