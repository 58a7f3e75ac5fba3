// The shelf that's being worked on, with its instructions and buttons.
import browser
import icons { Icon }
import url
import widgets/toasts
import ../practice/captions
import ../session
import ../shelves/links
import ./report { Report }
import ./shelf { MarkedShelf, ShelfToArrange }

pub view Workbench() {
  <section class="workbench">
    <hgroup>
      <h2 id="heading" tabindex="-1">{captions.heading(session.current)}</h2>
      <p>{captions.advice(session.current)}</p>
    </hgroup>
    if session.current.is_checked {
      <MarkedShelf/>
    } else {
      <ShelfToArrange key={session.shelves_dealt}/>
    }
    <Buttons/>
    if session.current.is_checked { <Report/> }
  </section>
}

view Buttons() {
  <div class="row">
    if not session.current.is_checked {
      <button class="primary" on.click={session.check()}>
        <Icon name={icons.check}/>"Check the shelf"
      </button>
    }
    <button on.click={session.deal_shelf(none)}>
      <Icon name={icons.shuffle}/>"New mixed shelf"
    </button>
    <button class="ghost end" on.click={await copy_link()}>
      <Icon name={icons.link}/>"Copy link"
    </button>
  </div>
}

fn copy_link() {
  here = browser.window.location
  var query = ""
  url.add_param(edit query, "shelf", links.write_shelf(session.current.labels_as_dealt()))
  if await Clipboard.write("{here.origin}{here.pathname}?{query}") {
    toasts.show("Copied a link to this shelf, as it was dealt.", kind: :success)
  } else {
    toasts.show("This browser wouldn’t copy the link.", kind: :error)
  }
}
