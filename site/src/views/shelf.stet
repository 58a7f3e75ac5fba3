import icons { Icon }
import extra/sortable { Sortable }
import ../rules/filing { first_difference }
import ../rules/reshelving { right_order }
import ../session
import ./arrows { Arrows }
import ./spine { Spine, most_sticker_lines }

pub view ShelfToArrange() {
  <Bookcase>
    <Sortable
      class="shelf"
      label="Shelf"
      items={session.current.books}
      id={book => book.id}
      name={book => book.label.text()}
      flow={:across}
      on.move={session.move_book(value.from.index, value.to.index)}
    >
      view row(book) { <Spine label={book.label}/> }
    </Sortable>
  </Bookcase>
}

pub view ShelfToInspect() {
  <Bookcase>
    <ol class="shelf" aria-label="Shelf">
      for place, book in session.current.books {
        is_flagged = session.current.flagged.has(place)
        <li>
          if is_flagged { <Slip/> }
          <button
            class="plain"
            aria-label="Flag {book.label.text()}"
            aria-pressed={is_flagged}
            on.click={session.toggle_flag(place)}
          >
            <Spine label={book.label}/>
          </button>
        </li>
      }
    </ol>
  </Bookcase>
}

// The books that have to move are pulled out, with their deciding segments highlighted.
pub view MarkedShelf() {
  <Bookcase>
    <Arrows/>
    <ol class="shelf" aria-label="Shelf">
      for place, book in session.current.books {
        correction = session.corrections.first_where(it => it.place == place)
        <li class.misplaced={correction is not none}>
          if session.current.flagged.has(place) { <Slip/> }
          <Spine label={book.label} highlight={correction?.difference.segment}/>
          <span class="place">"{place + 1}"</span>
        </li>
      }
    </ol>
  </Bookcase>
}

// The books keep their numbers, and each highlights what puts it after the one before.
pub view ShelfInOrder() {
  live shelf = session.current.labels()
  live order = right_order(@shelf)

  <Bookcase>
    <ol class="shelf" aria-label="Shelf">
      for rank, place in @order key place {
        difference = first_difference(@shelf[@order[max(0, rank - 1)]], @shelf[place])
        <li
          class="sliding"
          class.misplaced={session.corrections.any(it => it.place == place)}
          style.--from={place}
          style.--to={rank}
        >
          <Spine label={@shelf[place]} highlight={difference?.segment}/>
          <span class="place">"{place + 1}"</span>
        </li>
      }
    </ol>
  </Bookcase>
}

// A slip of paper that sticks out of a flagged book.
view Slip() {
  <span class="slip" role="img" aria-label="Flagged"><Icon name={icons.flag}/></span>
}

view Bookcase(children: view()) {
  <div
    class="bookcase"
    class.long={session.current.books.size > 8}
    style.--books={session.current.books.size}
    style.--most-lines={most_sticker_lines(session.current.labels())}
  >
    children()
  </div>
}
