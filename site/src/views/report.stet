// The corrections for a shelf that has been checked.
import ../practice/captions
import ../rules/corrections { Correction }
import ../session
import ./explanation { Explanation }

pub view Report() {
  if captions.needless_flags(session.current) is some(note) { <p class="alert warning">{note}</p> }
  <ol class="corrections" aria-label="Corrections">
    for correction in session.corrections { <CorrectionCard correction={correction}/> }
  </ol>
}

view CorrectionCard(correction: Correction) {
  (place, other) = (correction.place, correction.other)
  side = if place < other { "after" } else { "before" }
  books = session.current.books

  // The two are the wrong way round, so the one on the right files first.
  <li class="index-card">
    <h3>
      <span><span class="stray">"Book {place + 1}"</span>" belongs {side} book {other + 1}"</span>
      if session.current.flagged.has(place) {
        <span class="badge success">"Found"</span>
      } else if session.current.exercise == :inspect {
        <span class="badge danger">"Missed"</span>
      }
    </h3>
    <Explanation
      first={books[max(place, other)].label}
      second={books[min(place, other)].label}
      names={("Book {max(place, other) + 1}", "Book {min(place, other) + 1}")}
      difference={correction.difference}
    />
  </li>
}
