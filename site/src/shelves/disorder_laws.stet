// Why putting a shelf out of order can't fail. Nothing here runs.
import ../rules/corrections { corrections_for, left_standing }
import ../rules/filing { files_before }
import ../rules/filing_laws
import ../rules/label { Label }
import ../rules/runs { is_run }
import ./variety { is_varied }

// On a shelf that's in reverse order, only copies of one book can stay.
pub proof fn backwards_is_a_jumble(shelf: [Label]) {
  require is_varied(shelf)
  require every j in 0..shelf.size {
    every i in 0..j { not files_before(shelf[i], shelf[j]) }
  }

  claim corrections_for(shelf).size >= 3

  staying = left_standing(shelf, corrections_for(shelf))
  one = shelf[staying.first() else 0]
  runs.run_is_in_order(shelf, staying)
  prove every at in 0..staying.size { shelf[staying[at]] == one } by {
    filing_laws.one_right_order(one, shelf[staying[at]])
  }

  copies_are_counted(shelf, staying, one)
}

proof fn copies_are_counted(shelf: [Label], places: [Int], one: Label) {
  require every place in places { 0 <= place < shelf.size and shelf[place] == one }
  require every j in 0..places.size {
    every i in 0..j { places[i] < places[j] }
  }

  claim places.size <= shelf.count(it => it == one)

  last = places.last() else return
  copies_are_counted(shelf[..last], places[..places.size - 1], one)
  count_join(shelf[..last], shelf[last..], it => it == one)
}
