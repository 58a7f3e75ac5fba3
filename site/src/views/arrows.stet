import ../rules/reshelving { gap_for }
import ../session

const book_width = 100

// Draws an arrow over the shelf from each misplaced book to the gap where it belongs.
pub view Arrows() {
  live shelf = session.current.labels()

  <svg
    class="arrows"
    viewBox="0 0 {@shelf.size * book_width} 90"
    preserveAspectRatio="none"
    aria-hidden="true"
  >
    for correction in session.corrections {
      from = correction.place * book_width + book_width / 2
      to = gap_for(@shelf, correction.place, session.corrections) * book_width

      // A longer arrow rises higher, so that it clears the shorter ones.
      top = max(-6, 22 - (to - from).abs() / 16)
      <path class="shaft" d="M {from} 90 V 48 C {from} {top} {to} {top} {to} 48"/>
      <path class="head" d="M {to} 58 l -7 -12 h 14 z"/>
    }
  </svg>
}
