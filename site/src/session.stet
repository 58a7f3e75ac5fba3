// The page's state, and everything that changes it.
import router
import storage
import widgets/toasts
import ./practice/progress { Progress }
import ./practice/round { Round }
import ./rules/filing { Difference, Rule }
import ./shelves/deal { Exercise, deal }
import ./shelves/links
import ./shelves/mixed { segments_for }

live saved = storage.slot("progress", Progress())
pub live progress = @saved.value

live before_reload = storage.slot<Round?>(
  "shelf",
  none,
  area: :session,
  shows_notice: false,
  on.outside_change: catch_up(),
)

live aside_before_reload = storage.slot<Round?>(
  "set_aside",
  none,
  area: :session,
  shows_notice: false,
  on.outside_change: catch_up(),
)

pub var current: Round = (linked_round() catch _ { none })
  else @before_reload.value
  else new_round(:arrange, @progress.to_drill.first())

pub live corrections = @current.corrections()

// The other exercise's shelf waits here. If a link changed the exercise, it's the one last on show.
var set_aside = kept_besides(@current.exercise)

// Once a shelf has been checked, it can be shown in the right order or as it was left.
var wants_right_order = false
pub live shows_right_order = @current.is_checked and (@wants_right_order or @corrections.is_empty())

// Views start over when this changes, so that no half-made move carries over to a new shelf.
pub var shelves_dealt = 0

task keep_for_reload {
  restart on @current, @set_aside

  @before_reload.set(@current)
  @aside_before_reload.set(@set_aside)
}

fn kept_besides(exercise: Exercise) -> Round? {
  [@before_reload.value, @aside_before_reload.value]
    .filter_map(it => it)
    .first_where(it => it.exercise != exercise)
}

// Back and Forward can bring back this page as it was left, without loading it. By then another
// page in the tab may have checked or replaced either shelf, so both are taken from what that one
// kept.
fn catch_up() {
  @before_reload.read_again()
  @aside_before_reload.read_again()
  latest = @before_reload.value else return
  @set_aside = kept_besides(latest.exercise)
  show(latest)
}

// A link is taken out of the address once it's been used, or a reload would deal it again. One that
// can't be read stays there, to be mended.
task use_up_link {
  linked = linked_round() catch problem {
    warning = "That link’s shelf couldn’t be read, so here’s another. {problem.advice()}"
    toasts.show(warning, kind: :warning, duration: 0s)
    return
  }

  if linked is not none { router.replace("?") }
}

// Returns none if the address has no shelf, and fails if it has one that can't be read.
fn linked_round() -> Round? {
  labels = links.read_shelf(try router.query("shelf"))
  Round(links.read_exercise(router.query("exercise") else "arrange"), none, labels)
}

fn new_round(exercise: Exercise, focus: Difference?) -> Round {
  Round(exercise, focus, deal(exercise, focus, Random.below(1 << 48)))
}

pub fn deal_shelf(focus: Difference?) {
  // A change of drill carries over to the other exercise, unless there's half-done work there.
  if @set_aside is some(it) and it.focus != focus and not it.is_under_way() { @set_aside = none }
  show(new_round(@current.exercise, focus))
  Window.focus("heading")
  Window.scroll_to("heading")
}

pub fn drill_rule(rule: Rule) {
  segments = segments_for(rule)
  deal_shelf(Difference { segment: segments[Random.below(segments.size)], rule })
}

pub fn switch_to(exercise: Exercise) {
  if exercise == @current.exercise { return }
  next = @set_aside.take() else new_round(exercise, @current.focus)
  @set_aside = @current
  show(next)
}

fn show(take next: Round) {
  @current = next
  @wants_right_order = false
  @shelves_dealt += 1
}

pub fn move_book(from: Int, to: Int) { @current.move_book(from, to) }

pub fn toggle_flag(place: Int) { @current.toggle_flag(place) }

pub fn check() {
  if @current.is_checked { return }
  @current.check()
  checked = @current
  @saved.change(it => it.record(checked))
  Window.focus("heading")
}

pub fn show_right_order(is_on: Bool) { @wants_right_order = is_on }

pub fn forget_progress() { @saved.set(Progress()) }
