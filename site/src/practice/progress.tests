import ../rules/parse { parse }
import ../shelves/deal { Exercise }

const whole_numbers = Difference { segment: :class_number, rule: :class_number }
const years = Difference { segment: :year, rule: :year }

fn played(texts: [Str], focus: Difference? = none, flags: [Int] = []) -> Round {
  exercise = if flags.is_empty() { Exercise.arrange } else { Exercise.inspect }
  var labels = texts.map(text => parse(text))

  // An arrangement is dealt with its first two books swapped, so that there's something to do.
  if exercise == :arrange { labels.swap(0, 1) }
  var round = Round(exercise, focus, labels)
  round.move_book(0, 1)
  for place in flags { round.toggle_flag(place) }
  round.check()
  round
}

test "each kind of mistake is queued once, with the newest first" {
  var progress = Progress()
  progress.record(played(["Q10", "Q9", "R10", "R9"]))
  expect progress.to_drill == [whole_numbers]
  progress.record(played(["Q1 2001", "Q1 1999"]))
  expect progress.to_drill == [years, whole_numbers]
}

test "only a perfect drill takes a mistake off the queue" {
  var progress = Progress { to_drill: [years, whole_numbers] }
  progress.record(played(["Q9", "Q10"]))
  progress.record(played(["Q10", "Q8", "Q9"], whole_numbers, [0, 1, 2]))
  expect progress.to_drill == [years, whole_numbers]
  progress.record(played(["Q10", "Q8", "Q9"], whole_numbers, [0]))
  expect progress.to_drill == [years]
}

test "a rule remembers its last five outcomes" {
  var progress = Progress()
  progress.record(played(["Q10", "Q9", "R1"]))
  for _ in 0..4 { progress.record(played(["Q9", "Q10"])) }
  progress.record(played(["Q10", "Q9"]))
  expect progress.recent(:class_number) == [:right, :right, :right, :right, :wrong]
  expect progress.recent(:class_letters) == [:right] and progress.recent(:year) == []
}

test "a rule that's broken earns nothing, even if no correction names it" {
  round = played(["R1 2001", "R1 1999", "Q1", "Q2", "Q3"])
  expect outcome_for(round, :class_letters) == :wrong and outcome_for(round, :year) is none
}

test "an inspector is credited for a stray, unless they flagged more than it" {
  shelf = ["Q10", "Q8", "Q9", "Q11"]
  expect outcome_for(played(shelf, flags: [0]), :class_number) == :right
  expect outcome_for(played(shelf, flags: [0, 1, 2]), :class_number) is none
  expect outcome_for(played(shelf, flags: [1, 2]), :class_number) == :wrong
}

test "a mistake that's made again goes to the front, and a failed drill stays" {
  var progress = Progress { to_drill: [years, whole_numbers] }
  progress.record(played(["Q10", "Q9"], each(some(years), some(whole_numbers), none)))
  expect progress.to_drill == [whole_numbers, years]
}

test "a stray that was found isn't queued" {
  var progress = Progress()
  progress.record(played(["Q10", "Q9", "R1 2001", "R1 1999"], flags: [0]))
  expect progress.to_drill == [years]
}
