// What the page says above the shelf, and on the cards below it.
import ../rules/reshelving { Destination }
import ./round { Round }

pub fn heading(round: Round) -> Text {
  if round.is_checked {
    needless = round.needless_flags().size
    if needless == 0 { return verdict(round) }
    return "{verdict(round)}, with {needless.with_noun("needless flag", "needless flags")}"
  }

  match round.exercise {
    :arrange => "Put these books in order"
    :inspect => "Find the misplaced books"
  }
}

fn verdict(round: Round) -> Text {
  misplaced = round.corrections().size
  found = misplaced - round.errors().size
  match (round.exercise, misplaced) {
    (_, 0) => "Every book is in its place"
    (:arrange, 1) => "1 book needs moving"
    (:arrange, _) => "{misplaced} books need moving"
    (:inspect, 1) => "You {if found == 1 { "found" } else { "missed" }} the misplaced book"
    (:inspect, _) => "You found {found} of the {misplaced} misplaced books"
  }
}

pub fn advice(round: Round, shows_right_order: Bool) -> Str {
  if shows_right_order {
    return "On each label, the highlighted segment puts it after the one before."
  }

  if round.is_checked {
    return "The books numbered in red are the fewest that have to move. The rest can stay."
  }

  match round.exercise {
    :arrange =>
      "Drag a book, or tap its label and then its new place. With keys, use Space and the arrows."
    :inspect => "Tap a book to flag it. Flag as few as would have to move to put the shelf right."
  }
}

pub fn needless_flags(round: Round) -> Text? {
  match round.needless_flags() {
    [] => none
    [place] => "You flagged book {place + 1}, but it can stay where it is."
    places => "You flagged books {listed(places)}, but they can stay where they are."
  }
}

pub fn where_to(destination: Destination) -> Text {
  match (destination.left, destination.right) {
    (some(left), some(right)) => "between books {left + 1} and {right + 1}"
    (none, some(right)) => "at the start, before book {right + 1}"
    (some(left), none) => "at the end, after book {left + 1}"
    (none, none) => panic("at least one book can always stay")
  }
}

pub fn sharing(places: [Int]) -> Text? {
  if places.size > 1 { "Books {listed(places)} go there, in that order." } else { none }
}

// Gives the numbers of two or more books, as in "2, 3 and 4".
fn listed(places: [Int]) -> Text {
  numbers = places.map(place => "{place + 1}")
  "{numbers[..numbers.size - 1].join(", ")} and {numbers[numbers.size - 1]}"
}
