import ../rules/corrections { corrections_for }
import ../rules/filing { Rule, files_before, first_difference }
import ../rules/label { Segment }

test "a shelf to arrange has at least three books to move" (focus: Difference?, seed: Int) {
  shelf = deal(:arrange, focus, seed)
  expect shelf.size == 8 and corrections_for(shelf).size >= 3
}

test "a shelf to inspect has one to three strays, which break the drill's rule" (
  focus: Difference?,
  seed: Int,
) {
  set_time_limit(120s)
  shelf = deal(:inspect, focus, seed)
  found = corrections_for(shelf)
  expect shelf.size == 12 and 1 <= found.size <= 3
  if focus is some(difference) { expect found.all(it => it.difference == difference) }
}

test "putting a shelf out of order neither adds nor loses a book" (
  exercise: Exercise,
  focus: Difference?,
  seed: Int,
) {
  set_time_limit(120s)
  var rng = random.new(seed)
  built = match focus {
    some(difference) => drill_labels(difference, exercise.shelf_size, edit rng)
    none => mixed_labels(exercise.shelf_size, edit rng)
  }

  expect deal(exercise, focus, seed).map(it => it.text()).sorted()
    == built.map(it => it.text()).sorted()
}

fn rules_between_neighbors(take shelf: List<Label>) -> Set<Rule> {
  shelf.sort_with(files_before)
  var rules = Set<Rule>()
  for i in 1..shelf.size {
    if first_difference(shelf[i - 1], shelf[i]) is some(difference) { rules.add(difference.rule) }
  }

  rules
}

test "a mixed shelf tries most of the rules" (seed: Int) {
  expect rules_between_neighbors(deal(:arrange, none, seed)).size >= 5
}

const extras: List<Segment> = [:first_work, :second_work, :year_letter, :issue, :part, :copy_number]

test "on at least half of the mixed shelves, an extra decides between two neighbors" {
  size = each(Exercise.arrange, :inspect).shelf_size
  var decided = 0, seen = Set<Segment>()
  for seed in 0..200 {
    var rng = random.new(seed), shelf = mixed_labels(size, edit rng)
    shelf.sort_with(files_before)
    deciding = List
      .filled_by(size - 1, at => first_difference(shelf[at], shelf[at + 1])?.segment)
      .filter_map(it => it)
      .filter(it => extras.has(it))
    decided += Int(not deciding.is_empty())
    for segment in deciding { seen.add(segment) }
  }

  expect decided >= 100 and seen.size == 6
}

test "no invented label has more than two extras" (focus: Difference?, seed: Int) {
  for label in deal(:arrange, focus, seed) + deal(:arrange, none, seed) {
    expect extras.count(it => label.mark(it) != "") <= 2
  }
}

test "each of the 26 drills can be dealt in both exercises" {
  set_time_limit(120s)
  exercise = each(Exercise.arrange, :inspect)
  drills = Rule.all.flat_map(rule => drill.segments_for(rule)
      .map(segment => Difference { segment, rule }))
    + [Difference { segment: :first_letter, rule: :nothing_first }]
  expect Set.of(drills).size == 26
  for seed, focus in drills {
    expect corrections_for(deal(exercise, focus, seed))
      .any(it => exercise == :arrange or it.difference == focus)
  }
}

test "some mixed shelves have identical labels, and some don't" {
  sizes = List.filled_by(20, seed => Set.of(deal(:arrange, none, seed)).size)
  expect sizes.has(7) and sizes.has(8)
}

test "an inspector can't count on the number of strays" {
  counts = List.filled_by(20, seed => corrections_for(deal(:inspect, none, seed)).size)
  expect counts.has(1) and counts.has(2) and counts.has(3)
}

// One flag on this shelf once got a book blamed for its missing volume.
test "a drill's strays break its rule, whichever book is flagged" {
  focus = Difference { segment: :year, rule: :nothing_first }
  shelf = deal(:inspect, focus, 147)
  for flag in 0..12 {
    expect corrections_for(shelf, [flag]).all(it => it.difference == focus)
  }
}

test "someone who reads volumes digit by digit doesn't pass an inspection on them" {
  shelf = deal(:inspect, Difference { segment: :volume, rule: :volume }, 83)
  var staying = shelf.map(it => copy it.marks[Int(Segment.volume)])
  for stray in reverse corrections_for(shelf, [2, 4]) { _ = staying.remove(stray.place) }
  expect staying != staying.sorted()
}

test "a drill on class letters has two books such as Q and QA" {
  set_time_limit(120s)
  (exercise, seeds) = each((Exercise.arrange, 200), (:inspect, 20))
  focus = Difference { segment: :class_letters, rule: :class_letters }
  lacking = List
    .filled_by(seeds, seed => deal(exercise, focus, seed).map(it => copy it.marks[0]))
    .filter(classes => not classes.any(it => it.size == 2 and classes.has(it[..1])))
  expect lacking == []
}

test "a drill on work letters has two books such as Ha and Har" (exercise: Exercise, seed: Int) {
  set_time_limit(120s)
  segment = each(Segment.first_work, :second_work)
  shelf = deal(exercise, Difference { segment, rule: :work_letters }, seed)
  marks = shelf.map(it => it.spelled(segment))
  expect marks.any(it => it.size == 3 and marks.has(it[..2]))
}
