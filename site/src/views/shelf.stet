import extra/sortable { Sortable }
import ../session
import ./spine { Spine }

pub view ShelfToArrange() {
  <Bookcase>
    <Sortable
      class="shelf"
      label="Shelf"
      items={session.current.books}
      id={book => book.id}
      name={book => book.label.text()}
      flow={:across}
      on.move={session.move_book(value.from.index, value.to.index)}
    >
      view row(book) { <Spine label={book.label}/> }
    </Sortable>
  </Bookcase>
}

// The books that have to move are pulled out, with their deciding segments highlighted.
pub view MarkedShelf() {
  <Bookcase>
    <ol class="shelf" aria-label="Shelf">
      for place, book in session.current.books {
        correction = session.corrections.first_where(it => it.place == place)
        <li class.misplaced={correction is not none}>
          <Spine label={book.label} highlight={correction?.difference.segment}/>
          <span class="place">"{place + 1}"</span>
        </li>
      }
    </ol>
  </Bookcase>
}

view Bookcase(children: view()) {
  <div class="bookcase" style.--books={session.current.books.size}>children()</div>
}
