// One shelf, from when it's dealt until it has been checked.
import json { Json }
import ../rules/corrections { Correction, corrections_for, left_standing }
import ../rules/filing { Difference }
import ../rules/label { Label }
import ../shelves/deal { Exercise }

// The id tells apart two books that have identical labels.
pub data Book { key id: Int, label: Label }
pub Book is Json

pub type Round {
  pub readonly exercise: Exercise,
  pub readonly focus: Difference?,
  pub readonly books: List<Book>,
  // These are the places of the books that an inspector thinks are misplaced.
  pub readonly flagged: List<Int> = [],
  pub readonly is_checked: Bool = false,
}
  // Only an inspector has flags, and each is on a different book.
  claim @exercise == :inspect or @flagged.is_empty()
  claim every place in @flagged { 0 <= place < @books.size }
  // allow(slow-guard): A shelf has at most twelve books.
  claim every j in 0..@flagged.size {
    every i in 0..j { @flagged[i] != @flagged[j] }
  }

pub Round is Json { is_saved = true }

pub fn Round.new(exercise: Exercise, focus: Difference?, labels: [Label]) -> Round {
  claim result.exercise == exercise and result.focus == focus and result.labels() == labels
  claim result.flagged.is_empty() and not result.is_checked

  Round {
    exercise,
    focus,
    books: List.filled_by(labels.size, id => Book { id, label: labels[id] }),
  }
}

pub fn Round.move_book(edit self, from: Int, to: Int) {
  claim is_permutation(@books, old @books)
  claim identical(self, Round { ..old self, books: @books })
  claim if old @is_checked or @exercise == :inspect {
    identical(self, old self)
  } else {
    @books[to] == (old @books)[from] and @books.without(to) == (old @books).without(from)
  }

  if @is_checked or @exercise != :arrange { return }
  book = @books.remove(from)
  @books.insert(to, book)
}

pub fn Round.labels_as_dealt(self) -> List<Label> {
  @books.sorted_by(book => book.id).map(book => book.label)
}

pub fn Round.toggle_flag(edit self, place: Int) {
  require 0 <= place < @books.size
  claim identical(self, Round { ..old self, flagged: @flagged })
  claim if old @is_checked or @exercise == :arrange {
    identical(self, old self)
  } else {
    every at in 0..@books.size {
      (@flagged.has(at) != (old @flagged).has(at)) == (at == place)
    }
  }

  if @is_checked or @exercise != :inspect { return }
  if @flagged.has(place) { @flagged.retain(it => it != place) } else { @flagged.push(place) }
}

pub fn Round.is_under_way(self) -> Bool {
  not @is_checked and (@labels() != @labels_as_dealt() or not @flagged.is_empty())
}

pub fn Round.check(edit self) {
  claim identical(self, Round { ..old self, is_checked: true })

  @is_checked = true
}

pub fn Round.labels(self) -> List<Label> { @books.map(book => book.label) }

pub fn Round.corrections(self) -> List<Correction> { corrections_for(@labels(), @flagged) }

pub spec fn Round.staying(self) -> [Int] { left_standing(@labels(), @corrections()) }

// A misplaced book isn't an error if it was flagged.
pub fn Round.errors(self) -> List<Correction> {
  claim every error in result { @corrections().has(error) }
  claim every place in 0..@books.size {
    result.any(it => it.place == place) == (not @staying().has(place) and not @flagged.has(place))
  }

  @corrections().filter(it => not @flagged.has(it.place))
}

// These aren't counted as errors, since one misplaced book can make several others look wrong.
pub fn Round.needless_flags(self) -> List<Int> {
  claim every place in result { 0 <= place < @books.size }
  claim every place in 0..@books.size {
    result.has(place) == (@staying().has(place) and @flagged.has(place))
  }

  found = @corrections()
  @flagged.filter(place => not found.any(it => it.place == place)).sorted()
}

pub fn Round.is_perfect(self) -> Bool { @errors().is_empty() and @needless_flags().is_empty() }
