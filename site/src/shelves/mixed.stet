// Builds the labels for a shelf that tries many rules at once, to find which need practice.
import random { Rng }
import ../rules/filing { Rule, first_difference, rule_for }
import ../rules/label { Label, Segment }
import ../rules/misreading { is_misread_pair, is_misread_pair_of_marks }
import ./drill { ShelfSize, segments_for }
import ./invent { Extras, full_label, keeps_to, pick, relative, without }
import ./lookalikes { lookalikes }
import ./variety { is_varied, tries }

const chance_of_twins = 0.4
const most_redraws = 8

// Each new label branches from an earlier one, at a segment where the next rule applies.
pub fn mixed_labels(size: ShelfSize, edit rng: Rng) -> List<Label> {
  claim result.size == size and is_varied(result)
  claim every label in result { invent.is_believable(label) }

  rules = rng.sample(Rule.all, Rule.all.size)
  has_twins = rng.chance(chance_of_twins)
  extras: Extras = [
    pick([Segment.first_work, :second_work, :year_letter], edit rng),
    pick([Segment.issue, :part, :copy_number], edit rng),
  ]
  var labels: List<Label> = [full_label(extras, edit rng)]
  for at in 1..size {
    // The first four branches try four rules, which is enough to make the shelf varied.
    invariant every earlier in 1..min(at, 5) { tries(labels, rules[earlier]) }

    // The whole shelf shares two extras, so no label can have a third.
    invariant every label in labels { keeps_to(label, extras) }

    is_twin = has_twins and at == size - 1
    next = if is_twin {
      pick(labels, edit rng)
    } else {
      branch_to_misread_pair(labels, rules[at % rules.size], extras, edit rng)
    }

    labels.push(next)
  }

  proof variety.four_rules_take_variety(labels, rules[1..5])
  labels
}

// A branch on digits should make a misread pair with an earlier label. Some marks can't, such as
// volume 1, which is first by either reading, so the branch is then drawn again.
fn branch_to_misread_pair(labels: [Label], rule: Rule, extras: Extras, edit rng: Rng) -> Label {
  proved require can_branch(labels, extras)
  claim any earlier in labels { first_difference(earlier, result)?.rule == rule }
  claim keeps_to(result, extras)

  var child = branch(labels, rule, extras, edit rng)
  for _ in 0..most_redraws {
    if not rule.can_be_misread() or labels.any(it => is_misread_pair(it, child, rule)) { break }
    child = branch(labels, rule, extras, edit rng)
  }

  child
}

fn branch(labels: [Label], rule: Rule, extras: Extras, edit rng: Rng) -> Label {
  proved require can_branch(labels, extras)
  claim keeps_to(result, extras)
  claim any earlier in labels { first_difference(earlier, result)?.rule == rule }
  claim never panics

  segment = pick(segments_for(rule).filter(it => invent.is_in_use(it, extras)), edit rng)
  parent = pick(labels.filter(it => not it.mark(segment).is_empty()), edit rng)
  mark = parent.mark(segment)
  if rule == :nothing_first {
    return without(relative(parent, segment, mark, extras, edit rng), segment)
  }

  rivals = lookalikes(segment, edit rng).filter(it => it != mark)
  relative(parent, segment, closest_rival(segment, mark, rivals), extras, edit rng)
}

// The first label has a segment for every rule, and no label has extras that it lacks.
spec fn can_branch(labels: [Label], extras: Extras) -> Bool {
  labels.size > 0
    and invent.is_full(labels[0], extras)
    and (any extra in extras { rule_for(extra) == :work_letters })
    and every label in labels { keeps_to(label, extras) }
}

fn closest_rival(segment: Segment, mark: Str, rivals: [Text]) -> Text {
  found = match segment.reading {
    :letters => rivals.first_where(rival => rival[0] == mark[0])
    else => rivals.first_where(rival => is_misread_pair_of_marks(mark, rival))
  }

  found else rivals[0]
}
