import ../rules/label { Segment }
import ../shelves/deal { deal }

// Someone who knows every rule but `misread` would sort the books by this.
fn sort_key(label: Label, misread: Rule?) -> List<Text> {
  Segment.all.map(segment => {
    mark = label.mark(segment)
    is_counted = (segment.reading == :whole) != (filing.rule_for(segment) == misread)
    if is_counted and mark != "" { mark.pad_start(6, '0') } else { copy mark }
  })
}

fn arranged(dealt: [Label], misread: Rule?) -> Round {
  var round = Round(:arrange, none, dealt)
  for place in 0..dealt.size {
    keys = round.labels()[place..].map(label => sort_key(label, misread))
    round.move_book(place + (keys.find(keys.sorted()[0]) else panic("a key is lost")), place)
  }

  round.check()
  round
}

test "someone who misreads a rule's digits never ticks it on a mixed shelf" {
  rule = each(Rule.class_number, :class_decimal, :cutter_digits, :volume)
  ticks = List.filled_by(200, seed => outcome_for(arranged(deal(:arrange, none, seed), rule), rule))
  expect ticks.count(it => it == :right) == 0
}
