// The corrections for a shelf that has been checked.
import ../practice/captions
import ../rules/corrections { Correction }
import ../rules/reshelving { bound_for, destination_of }
import ../session
import ./explanation { Explanation }

pub view Report() {
  if captions.needless_flags(session.current) is some(note) { <p class="alert warning">{note}</p> }
  <ol class="corrections" aria-label="Corrections">
    for correction in session.corrections { <CorrectionCard correction={correction}/> }
  </ol>
}

view CorrectionCard(correction: Correction) {
  (place, other) = (correction.place, correction.other)
  shelf = session.current.labels()
  destination = destination_of(shelf, place, session.corrections)

  // The two are the wrong way round, so the one on the right files first.
  <li class="index-card">
    <h3>
      <span>
        <span class="stray">"Book {place + 1}"</span>" belongs {captions.where_to(destination)}"
      </span>
      if session.current.flagged.has(place) {
        <span class="badge success">"Found"</span>
      } else if session.current.exercise == :inspect {
        <span class="badge danger">"Missed"</span>
      }
    </h3>
    if captions.sharing(bound_for(shelf, destination, session.corrections)) is some(note) {
      <p class="sharing">{note}</p>
    }
    <Explanation
      first={shelf[max(place, other)]}
      second={shelf[min(place, other)]}
      names={("Book {max(place, other) + 1}", "Book {min(place, other) + 1}")}
      difference={correction.difference}
    />
  </li>
}
