// What the page says above the shelf.
import ./round { Round }

pub fn heading(round: Round) -> Text {
  if not round.is_checked { return "Put these books in order" }
  match round.corrections().size {
    0 => "Every book is in its place"
    1 => "1 book needs moving"
    errors => "{errors} books need moving"
  }
}

pub fn advice(round: Round, shows_right_order: Bool) -> Text {
  if not round.is_checked {
    return "Drag a book, or tap its label and then its new place. With keys, use Space and the arrows."
  }

  if shows_right_order {
    return "On each label, the highlighted segment puts it after the one before."
  }

  "That’s the fewest that will put the shelf right. The rest can stay as they are."
}
