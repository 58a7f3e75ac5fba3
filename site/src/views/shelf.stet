import browser
import icons { Icon }
import extra/sortable
import ../rules/filing { first_difference }
import ../rules/reshelving { right_order }
import ../session
import ./arrows { Arrows }
import ./spine { Spine, most_sticker_lines }

// Check the shelf has to have this id, since a click on it puts the book in the hand down where
// it's shown. A click anywhere else outside the bookcase puts the book back.
pub const check_button_id = "check"

pub view ShelfToArrange() {
  // Starting over puts a held book back, and leaves the focus and the scroll alone.
  var times_put_back = 0

  <Bookcase><MovableBooks key={@times_put_back} on.put_back={@times_put_back += 1}/></Bookcase>
}

view MovableBooks(on.put_back) {
  live board = sortable.board(
    [session.current.books],
    book => book.id,
    book => book.label.text(),
    flow: :across,
    on.move: put_down(value),
  )

  // At a click elsewhere, the board would put its book back and take the focus there, before any
  // button or field heard that click. Only a listener on the window comes sooner.
  fn hear_clicks() { window.on_click(event => before_click(event), capture: true) }

  fn before_click(event: browser.PointerEvent) {
    move = @board.planned else return
    if around(event, "button")?.id == check_button_id { put_down(move) }
    if around(event, ".bookcase") is none { on.put_back() }
  }

  <sortable.Column class="shelf" label="Shelf" board={@board} index={0} on.mount={hear_clicks()}>
    view row(book) { <Spine label={book.label}/> }
  </sortable.Column>
}

fn put_down(move: sortable.Move<Int>) { session.move_book(move.from.index, move.to.index) }

// Returns the nearest such element that the event happened in.
fn around(event: Event, selector: Literal) -> Element? {
  event.target?.as<Element>()?.closest(selector)
}

pub view ShelfToInspect() {
  <Bookcase>
    <ol class="shelf" aria-label="Shelf">
      for place, book in session.current.books {
        is_flagged = session.current.flagged.has(place)
        <li>
          if is_flagged { <Slip/> }
          <button
            class="plain"
            aria-label="Flag {book.label.text()}"
            aria-pressed={is_flagged}
            on.click={session.toggle_flag(place)}
          >
            <Spine label={book.label}/>
          </button>
        </li>
      }
    </ol>
  </Bookcase>
}

// The books that have to move are pulled out, with their deciding segments highlighted.
pub view MarkedShelf() {
  <Bookcase>
    <Arrows/>
    <ol class="shelf" aria-label="Shelf">
      for place, book in session.current.books {
        correction = session.corrections.first_where(it => it.place == place)
        <li class.misplaced={correction is not none}>
          if session.current.flagged.has(place) { <Slip/> }
          <Spine label={book.label} highlight={correction?.difference.segment}/>
          <span class="place">"{place + 1}"</span>
        </li>
      }
    </ol>
  </Bookcase>
}

// The books keep their numbers, and each highlights what puts it after the one before.
pub view ShelfInOrder() {
  live shelf = session.current.labels()
  live order = right_order(@shelf)

  <Bookcase>
    <ol class="shelf" aria-label="Shelf">
      for rank, place in @order key place {
        difference = first_difference(@shelf[@order[max(0, rank - 1)]], @shelf[place])
        <li
          class="sliding"
          class.misplaced={session.corrections.any(it => it.place == place)}
          style.--from={place}
          style.--to={rank}
        >
          <Spine label={@shelf[place]} highlight={difference?.segment}/>
          <span class="place">"{place + 1}"</span>
        </li>
      }
    </ol>
  </Bookcase>
}

// A slip of paper that sticks out of a flagged book.
view Slip() {
  <span class="slip" role="img" aria-label="Flagged"><Icon name={icons.flag}/></span>
}

view Bookcase(children: view()) {
  <div
    class="bookcase"
    class.long={session.current.books.size > 8}
    style.--books={session.current.books.size}
    style.--most-lines={most_sticker_lines(session.current.labels())}
  >
    children()
  </div>
}
