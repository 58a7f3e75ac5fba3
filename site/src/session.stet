// The page's state, and everything that changes it.
import router
import storage
import widgets/toasts
import ./practice/progress { Progress }
import ./practice/round { Round }
import ./rules/filing { Difference, Rule }
import ./shelves/deal { Exercise, deal }
import ./shelves/drill { segments_for }
import ./shelves/links

live saved = storage.slot("progress", Progress())
pub live progress = @saved.value

// Each exercise has its shelf, once it has been looked at.
data Shelves { on_show: Round, set_aside: Round? }

// The tab keeps both shelves for its next page, which a reload, a link, Back or Forward may bring.
live kept_on_show = storage.slot<Round?>(
  "shelf",
  none,
  area: :session,
  shows_notice: false,
  on.outside_change: catch_up(),
)

live kept_aside = storage.slot<Round?>(
  "set_aside",
  none,
  area: :session,
  shows_notice: false,
  on.outside_change: catch_up(),
)

var shelves = restored(
  (linked_round() catch _ { none })
    else @kept_on_show.value
    else new_round(:arrange, @progress.to_drill.first())
)

pub live current = @shelves.on_show
pub live corrections = @current.corrections()

// Once a shelf has been checked, it can be shown in the right order or as it was left.
var wants_right_order = false
pub live shows_right_order = @current.is_checked and (@wants_right_order or @corrections.is_empty())

// This counts each time that a shelf is dealt, switched to or returned to. Views start over when it
// changes, so that no half-made move carries over.
pub var times_shown = 0

task keep_shelves {
  restart on @shelves

  @kept_on_show.set(@shelves.on_show)
  @kept_aside.set(@shelves.set_aside)
}

// Puts the other exercise's kept shelf beside this one. If a link has changed the exercise, that's
// the shelf that was last on show.
fn restored(take on_show: Round) -> Shelves {
  kept = [@kept_on_show.value, @kept_aside.value].filter_map(it => it)
  Shelves { set_aside: kept.first_where(it => it.exercise != on_show.exercise), on_show }
}

// Back and Forward can bring back this page as it was left, without loading it. By then another
// page in the tab may have checked or replaced either shelf, so both are restored as at a load.
fn catch_up() {
  @kept_on_show.read_again()
  @kept_aside.read_again()
  if @kept_on_show.value is some(latest) { show(restored(latest)) }
}

// A link is taken out of the address once it's been used, or a reload would deal it again. One that
// can't be read stays there, to be mended.
task use_up_link {
  linked = linked_round() catch problem {
    warning = "That link’s shelf couldn’t be read, so here’s another. {problem.advice()}"
    toasts.show(warning, kind: :warning, duration: 0s)
    return
  }

  if linked is not none { router.replace("?") }
}

// Returns none if the address has no shelf, and fails if it has one that can't be read.
fn linked_round() -> Round? {
  labels = links.read_shelf(try router.query("shelf"))
  Round(links.read_exercise(router.query("exercise") else "arrange"), none, labels)
}

fn new_round(exercise: Exercise, focus: Difference?) -> Round {
  Round(exercise, focus, deal(exercise, focus, Random.below(1 << 48)))
}

pub fn deal_shelf(focus: Difference?) {
  // A change of drill carries over to the other exercise, unless there's half-done work there.
  gives_way = @shelves.set_aside is some(it) and it.focus != focus and not it.is_under_way()
  show(Shelves {
    on_show: new_round(@current.exercise, focus),
    set_aside: if gives_way { none } else { @shelves.set_aside },
  })

  Window.focus("heading")
  Window.scroll_to("heading")
}

pub fn drill_rule(rule: Rule) {
  segments = segments_for(rule)
  deal_shelf(Difference { segment: segments[Random.below(segments.size)], rule })
}

pub fn switch_to(exercise: Exercise) {
  if exercise == @current.exercise { return }
  on_show = @shelves.set_aside else new_round(exercise, @current.focus)
  show(Shelves { on_show, set_aside: @current })
}

fn show(take next: Shelves) {
  @shelves = next
  @wants_right_order = false
  @times_shown += 1
}

pub fn move_book(from: Int, to: Int) { @shelves.on_show.move_book(from, to) }

pub fn toggle_flag(place: Int) { @shelves.on_show.toggle_flag(place) }

pub fn check() {
  if @current.is_checked { return }
  @shelves.on_show.check()
  checked = @shelves.on_show
  @saved.change(it => it.record(checked))
  Window.focus("heading")
}

pub fn show_right_order(is_on: Bool) { @wants_right_order = is_on }

pub fn forget_progress() { @saved.set(Progress()) }
