// One shelf, from when it's dealt until it has been checked.
import ../rules/filing { Difference }
import ../rules/label { Label }
import ../shelves/deal { Exercise }

// The id tells apart two books that have identical labels.
pub data Book { key id: Int, label: Label }

pub type Round {
  pub readonly exercise: Exercise,
  pub readonly focus: Difference?,
  pub readonly books: List<Book>,
}

pub fn Round.new(exercise: Exercise, focus: Difference?, labels: [Label]) -> Round {
  Round {
    exercise,
    focus,
    books: List.filled_by(labels.size, id => Book { id, label: labels[id] }),
  }
}

pub fn Round.move_book(edit self, from: Int, to: Int) {
  claim is_permutation(@books, old @books)

  book = @books.remove(from)
  @books.insert(to, book)
}

pub fn Round.labels_as_dealt(self) -> List<Label> {
  @books.sorted_by(book => book.id).map(book => book.label)
}
