// The shelf that's being worked on, with its instructions and buttons.
import browser
import icons { Icon }
import url
import widgets/toasts
import ../session
import ../shelves/links
import ./shelf { ShelfToArrange }

pub view Workbench() {
  <section class="workbench">
    <hgroup>
      <h2>"Put these books in order"</h2>
      <p>
        "Drag a book, or tap its label and then its new place. With keys, use Space and the arrows."
      </p>
    </hgroup>
    <ShelfToArrange key={session.shelves_dealt}/>
    <div class="row">
      <button on.click={session.deal_shelf(none)}>
        <Icon name={icons.shuffle}/>"New mixed shelf"
      </button>
      <button class="ghost end" on.click={await copy_link()}>
        <Icon name={icons.link}/>"Copy link"
      </button>
    </div>
  </section>
}

fn copy_link() {
  here = browser.window.location
  var query = ""
  url.add_param(edit query, "shelf", links.write_shelf(session.current.labels_as_dealt()))
  if await Clipboard.write("{here.origin}{here.pathname}?{query}") {
    toasts.show("Copied a link to this shelf, as it was dealt.", kind: :success)
  } else {
    toasts.show("This browser wouldn’t copy the link.", kind: :error)
  }
}
