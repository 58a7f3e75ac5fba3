import extra/sortable { Sortable }
import ../session
import ./spine { Spine }

pub view ShelfToArrange() {
  <div class="bookcase">
    <Sortable
      class="shelf"
      label="Shelf"
      items={session.current.books}
      id={book => book.id}
      name={book => book.label.text()}
      flow={:across}
      on.move={session.move_book(value.from.index, value.to.index)}
    >
      view row(book) { <Spine label={book.label}/> }
    </Sortable>
  </div>
}
