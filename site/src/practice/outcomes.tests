import ../rules/corrections { corrections_for }
import ../rules/label { Segment }
import ../rules/filing { Difference }
import ../rules/parse { parse }
import ../shelves/deal { deal }

// Someone who knows every rule but `misread` would sort the books by this.
fn sort_key(label: Label, misread: Rule?) -> List<Text> {
  Segment.all.map(segment => {
    mark = label.mark(segment)
    is_counted = (segment.reading == :whole) != (filing.rule_for(segment) == misread)
    if is_counted and mark != "" {
      mark.split('-').list().map(number => number.pad_start(6, '0')).join(" ")
    } else {
      copy mark
    }
  })
}

fn arranged(dealt: [Label], misread: Rule?) -> Round {
  var round = Round(:arrange, none, dealt)
  for place in 0..dealt.size {
    keys = round.labels()[place..].map(label => sort_key(label, misread))
    round.move_book(place + (keys.find(keys.sorted()[0]) else panic("a key is lost")), place)
  }

  round.check()
  round
}

test "someone who misreads a rule's digits never ticks it on a mixed shelf" {
  rule = each(Rule.class_number, :class_decimal, :cutter_digits, :volume)
  ticks = List.filled_by(200, seed => outcome_for(arranged(deal(:arrange, none, seed), rule), rule))
  expect ticks.count(it => it == :right) == 0
}

test "they're caught on at least 60% of mixed shelves" {
  set_time_limit(120s)
  shelves = List.filled_by(400, seed => deal(:arrange, none, seed))
  for rule in [Rule.class_number, :class_decimal, :cutter_digits, :volume] {
    expect shelves.count(it => outcome_for(arranged(it, rule), rule) == :wrong) >= 240
  }
}

// Flags the fewest books that leave the rest in order, as someone who misreads that rule sees it.
fn inspected(dealt: [Label], misread: Rule?) -> Round {
  keys = dealt.map(label => sort_key(label, misread))
  in_order = keys.sorted()
  ranks = keys.map(it => parse("Q{1 + (in_order.find(it) else panic("a key is lost"))}"))
  var round = Round(:inspect, none, dealt)
  for stray in corrections_for(ranks) { round.toggle_flag(stray.place) }
  round.check()
  round
}

test "an inspector who misreads a rule's digits never ticks it either" {
  set_time_limit(120s)
  for seed in 0..60 {
    shelf = deal(:inspect, none, seed)
    for rule in [Rule.class_number, :class_decimal, :cutter_digits, :volume] {
      expect (seed, outcome_for(inspected(shelf, rule), rule)) != (seed, some(:right))
    }
  }
}

test "a drill that's inspected rightly ticks its rule" (focus: Difference, seed: Int) {
  set_time_limit(120s)
  expect outcome_for(inspected(deal(:inspect, focus, seed), none), focus.rule) == :right
}

test "a drill that's put in order ticks its rule" (focus: Difference, seed: Int) {
  expect outcome_for(arranged(deal(:arrange, focus, seed), none), focus.rule) == :right
}

fn labels_in(texts: Str) -> List<Label> { texts.split(',').list().map(text => parse(text)) }

fn ticked(round: Round) -> Text {
  Rule.all.filter(rule => outcome_for(round, rule) == :right).map(rule => rule.name).join(" ")
}

test "a rule on digits needs a pair that it decides, and that a misreader would swap" {
  (texts, ticks) = each(
    ("Q10,Q9", "class_number"),
    ("Q10,Q1", ""),
    ("R10,Q9", "class_letters"),
    ("Q1.9,Q1.73", "class_decimal"),
    ("Q1.9,Q1.05", ""),
    ("Q1.5,Q1.05", ""),
    ("Q1.5,Q1.09", "class_decimal"),
    ("Q1 .A1 B9,Q1 .A1 B73", "cutter_digits"),
    ("Q1 .A9,Q1 .A7", ""),
    ("Q1 .A9 B9,Q1 .A7 B73", ""),
    ("Q1 v.3,Q1 v.2,Q2 v.10", ""),
    ("Q1 v.10,Q1", "nothing_first"),
    ("Q1 v.10-12,Q1 v.7-9", "volume"),
    ("Q1 no.10,Q1 no.9-10", "volume"),
    ("Q1 pt.1-12,Q1 pt.1-6", "volume"),
    ("Q1 v.2-9,Q1 v.1-10", ""),
    ("Q1 v.10,Q1 v.1-9", ""),
    ("Q1 v.9-10,Q1 v.9", ""),
    ("Q1 2001,Q1 1999", "year"),
  )
  expect ticked(arranged(labels_in(texts), none)) == ticks
}

test "an inspector needs such a pair among the books that stay" {
  (texts, ticks) = each(
    ("Q3,Q1,Q2", ""),
    ("Q10,Q1,Q2", ""),
    ("Q3,Q1,Q2,Q10", "class_number"),
    ("Q1 v.10-12,Q1 v.4-6,Q1 v.7-9", ""),
    ("Q1 v.7-9,Q1 v.1-3,Q1 v.4-6,Q1 v.10-12", "volume"),
  )
  var round = Round(:inspect, none, labels_in(texts))
  round.toggle_flag(0)
  expect ticked(round) == ticks
}

test "a shelf is as it was dealt if a book is put back, or identical ones change places" {
  var round = Round(:arrange, none, labels_in("Q9,Q9,Q10,R1"))
  round.move_book(0, 1)
  expect ticked(round) == ""
  round.move_book(0, 3)
  round.move_book(3, 0)
  expect ticked(round) == ""
}
