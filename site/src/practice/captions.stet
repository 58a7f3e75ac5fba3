// What the page says above the shelf.
import ./round { Round }

pub fn heading(round: Round) -> Text {
  if round.is_checked {
    needless = round.needless_flags().size
    if needless == 0 { return verdict(round) }
    return "{verdict(round)}, with {needless.with_noun("needless flag", "needless flags")}"
  }

  match round.exercise {
    :arrange => "Put these books in order"
    :inspect => "Find the misplaced books"
  }
}

fn verdict(round: Round) -> Text {
  misplaced = round.corrections().size
  found = misplaced - round.errors().size
  match (round.exercise, misplaced) {
    (_, 0) => "Every book is in its place"
    (:arrange, 1) => "1 book needs moving"
    (:arrange, _) => "{misplaced} books need moving"
    (:inspect, 1) => "You {if found == 1 { "found" } else { "missed" }} the misplaced book"
    (:inspect, _) => "You found {found} of the {misplaced} misplaced books"
  }
}

pub fn advice(round: Round, shows_right_order: Bool) -> Str {
  if shows_right_order {
    return "On each label, the highlighted segment puts it after the one before."
  }

  if round.is_checked {
    return "The books numbered in red are the fewest that have to move. The rest can stay."
  }

  match round.exercise {
    :arrange =>
      "Drag a book, or tap its label and then its new place. With keys, use Space and the arrows."
    :inspect => "Tap a book to flag it. Flag as few as would have to move to put the shelf right."
  }
}

pub fn needless_flags(round: Round) -> Text? {
  var numbers = round.needless_flags().map(place => "{place + 1}")
  last = try numbers.pop()
  if numbers.is_empty() {
    return "You flagged book {last}, but it can stay where it is."
  }

  "You flagged books {numbers.join(", ")} and {last}, but they can stay where they are."
}
