// One shelf, from when it's dealt until it has been checked.
import json { Json }
import ../rules/corrections { Correction, corrections_for }
import ../rules/filing { Difference }
import ../rules/label { Label }
import ../shelves/deal { Exercise }

// The id tells apart two books that have identical labels.
pub data Book { key id: Int, label: Label }
pub Book is Json

pub type Round {
  pub readonly exercise: Exercise,
  pub readonly focus: Difference?,
  pub readonly books: List<Book>,
  // These are the places of the books that an inspector thinks are misplaced.
  pub readonly flagged: List<Int> = [],
  pub readonly is_checked: Bool = false,
}

pub Round is Json

pub fn Round.new(exercise: Exercise, focus: Difference?, labels: [Label]) -> Round {
  Round {
    exercise,
    focus,
    books: List.filled_by(labels.size, id => Book { id, label: labels[id] }),
  }
}

pub fn Round.move_book(edit self, from: Int, to: Int) {
  claim is_permutation(@books, old @books)
  claim if old @is_checked { identical(self, old self) }

  if @is_checked { return }
  book = @books.remove(from)
  @books.insert(to, book)
}

pub fn Round.labels_as_dealt(self) -> List<Label> {
  @books.sorted_by(book => book.id).map(book => book.label)
}

pub fn Round.toggle_flag(edit self, place: Int) {
  claim if old @is_checked { identical(self, old self) }

  if @is_checked { return }
  if @flagged.has(place) { @flagged.retain(it => it != place) } else { @flagged.push(place) }
}

pub fn Round.is_under_way(self) -> Bool {
  not @is_checked and (@labels() != @labels_as_dealt() or not @flagged.is_empty())
}

pub fn Round.check(edit self) { @is_checked = true }

pub fn Round.labels(self) -> List<Label> { @books.map(book => book.label) }

pub fn Round.corrections(self) -> List<Correction> { corrections_for(@labels(), @flagged) }

// A misplaced book isn't an error if it was flagged.
pub fn Round.errors(self) -> List<Correction> {
  @corrections().filter(it => not @flagged.has(it.place))
}

// These aren't counted as errors, since one misplaced book can make several others look wrong.
pub fn Round.needless_flags(self) -> List<Int> {
  found = @corrections()
  @flagged.filter(place => not found.any(it => it.place == place)).sorted()
}

pub fn Round.is_perfect(self) -> Bool { @errors().is_empty() and @needless_flags().is_empty() }
