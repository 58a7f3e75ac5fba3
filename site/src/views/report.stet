// The cards for a shelf that has been checked: its corrections, and then any needless flags.
import ../practice/captions
import ../rules/corrections { Correction }
import ../rules/filing { first_difference }
import ../rules/reshelving { bound_for, destination_of, staying_left_of, staying_right_of }
import ../session
import ./explanation { Explanation }

pub view Report() {
  if captions.needless_flags(session.current) is some(note) { <p class="alert warning">{note}</p> }
  <div class="report">
    <ol class="corrections" aria-label="Corrections">
      for correction in session.corrections { <CorrectionCard correction={correction}/> }
    </ol>
    <ol class="needless" aria-label="Needless flags">
      for place in session.current.needless_flags() { <NeedlessFlagCard place={place}/> }
    </ol>
  </div>
}

view CorrectionCard(correction: Correction) {
  (place, other) = (correction.place, correction.other)
  shelf = session.current.labels()
  destination = destination_of(shelf, place, session.corrections)

  // The two are the wrong way round, so the one on the right files first.
  <li class="index-card">
    <h3>
      <span>
        <span class="stray">"Book {place + 1}"</span>" belongs {captions.where_to(destination)}"
      </span>
      if session.current.flagged.has(place) {
        <span class="badge success">"Found"</span>
      } else if session.current.exercise == :inspect {
        <span class="badge danger">"Missed"</span>
      }
    </h3>
    if captions.sharing(bound_for(shelf, destination, session.corrections)) is some(note) {
      <p class="sharing">{note}</p>
    }
    <Explanation
      first={shelf[max(place, other)]}
      second={shelf[min(place, other)]}
      names={("Book {max(place, other) + 1}", "Book {min(place, other) + 1}")}
      difference={correction.difference}
    />
  </li>
}

view NeedlessFlagCard(place: Int) {
  shelf = session.current.labels()

  <li class="index-card">
    <h3><span>"Book {place + 1} can stay"</span></h3>
    if session.corrections.size == shelf.size - 1 {
      <p>"No other book stays, so the rest are placed around this one."</p>
    }
    if staying_left_of(shelf, place, session.corrections) is some(left) {
      <StayingPair left={left} right={place}/>
    }
    if staying_right_of(shelf, place + 1, session.corrections) is some(right) {
      <StayingPair left={place} right={right}/>
    }
  </li>
}

// Books that stay are in order, so the one on the left files first.
view StayingPair(left: Int, right: Int) {
  shelf = session.current.labels()

  if first_difference(shelf[left], shelf[right]) is some(difference) {
    <Explanation
      first={shelf[left]}
      second={shelf[right]}
      names={("Book {left + 1}", "Book {right + 1}")}
      difference={difference}
    />
  } else {
    <p class="identical">
      "Books {left + 1} and {right + 1} are identical, so either may come first."
    </p>
  }
}
