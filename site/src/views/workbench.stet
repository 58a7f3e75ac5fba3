// The shelf that's being worked on, with its instructions and buttons.
import browser
import icons { Icon }
import url
import widgets/toasts
import ../practice/captions
import ../rules/wording
import ../session
import ../shelves/links
import ./drills { DrillQueue, NextButton }
import ./report { Report }
import ./shelf { MarkedShelf, ShelfInOrder, ShelfToArrange, ShelfToInspect, check_button_id }

pub view Workbench() {
  <section class="workbench">
    <Heading/>
    if session.shows_right_order {
      <ShelfInOrder/>
    } else if session.current.is_checked {
      <MarkedShelf/>
    } else if session.current.exercise == :inspect {
      <ShelfToInspect/>
    } else {
      <ShelfToArrange key={session.times_shown}/>
    }
    <Buttons/>
    if session.current.is_checked { <Report/> }
    <DrillQueue/>
  </section>
}

view Heading() {
  <header>
    <hgroup>
      <h2
        id="heading"
        tabindex="-1"
        class.success={session.current.is_checked and session.current.is_perfect()}
      >
        {captions.heading(session.current)}
      </h2>
      <p>{captions.advice(session.current, session.shows_right_order)}</p>
    </hgroup>
    if session.current.focus is some(focus) {
      <p class="focus">
        "These labels agree up to the {focus.segment.title}. "
        <strong>{wording.citation(focus.rule)}</strong>
      </p>
    } else {
      <button class="link" on.click={go_to_rules()}>"Read the filing rules"</button>
    }
  </header>
}

view Buttons() {
  <div class="row">
    // This stays in its place, so that a double click can't land on the next button.
    <button
      id={check_button_id}
      class.primary={not session.current.is_checked}
      disabled={session.current.is_checked}
      on.click={session.check()}
    >
      <Icon name={icons.check}/>"Check the shelf"
    </button>
    if session.current.is_checked { <NextButton/> }
    <button on.click={session.deal_shelf(none)}>
      <Icon name={icons.shuffle}/>"New mixed shelf"
    </button>
    if session.current.is_checked and not session.corrections.is_empty() {
      <label>
        <input
          type="checkbox"
          role="switch"
          checked={session.shows_right_order}
          on.change={session.show_right_order(checked)}
        />
        "Show the right order"
      </label>
    }
    <button class="ghost end" on.click={await copy_link()}>
      <Icon name={icons.link}/>"Copy link"
    </button>
  </div>
}

fn go_to_rules() {
  Window.focus("rules")
  Window.scroll_to("rules")
}

fn copy_link() {
  here = browser.window.location
  var query = "exercise={session.current.exercise.name}"
  url.add_param(edit query, "shelf", links.write_shelf(session.current.labels_as_dealt()))
  if await Clipboard.write("{here.origin}{here.pathname}?{query}") {
    toasts.show("Copied a link to this shelf, as it was dealt.", kind: :success)
  } else {
    toasts.show("This browser wouldn’t copy the link.", kind: :error)
  }
}
