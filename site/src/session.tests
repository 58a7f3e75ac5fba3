import random
import test_tabs { BrowserTab, css, open_tab }
import ./helpers

type Step = work | check | switch | reload | link(Exercise)

const steps: List<Step> = [
  :work, :check, :switch, :switch, :reload, :link(:arrange), :link(:inspect),
]

// This has the heading, the books in their order, and the flags.
fn on_show(tab: BrowserTab) -> List<Text> {
  tab.texts(css("#heading, .shelf .sticker, .shelf .slip"))
}

test "each exercise's shelf is as it was left, until another takes its place" with test_tabs {
  set_time_limit(120s)
  var rng = random.new(each(0..4))
  tab = open_tab("/")
  var showing = Exercise.arrange, as_left = Map<Exercise, List<Text>>()
  for _ in 0..25 {
    step = steps[rng.below(steps.size)]
    if step is :work | :check and tab.is_disabled("Check the shelf") { continue }
    as_left[showing] = on_show(tab)
    match step {
      :work if showing == :arrange => helpers.move_book(tab, 0, 1)
      :work => tab.click(helpers.book_at(1, "button"))
      :check => tab.click("Check the shelf")
      :switch => {
        showing = if showing == :arrange { :inspect } else { :arrange }
        tab.click(showing.title)
      }
      :reload => tab.reload()
      :link(exercise) => {
        showing = exercise
        tab.visit("/?exercise={exercise.name}&shelf=Q3,Q2,Q1")
      }
    }

    expect tab.texts(css("[role=tab][aria-selected=true]")) == [showing.title]
    if step is :switch | :reload and as_left.get(showing) is some(expected) {
      expect on_show(tab) == expected
    }
  }
}

test "after Back or Forward, a reload keeps the shelf that's on show" with test_tabs {
  set_time_limit(120s)
  (exercise, goes_forward) = (each(Exercise.all), each(false, true))
  tab = open_tab("/?exercise={exercise.name}&shelf=Q3,Q2,Q1")
  if exercise == :arrange { helpers.move_book(tab, 0, 2) } else { tab.click("Flag Q3") }
  tab.visit("/?exercise={exercise.name}&shelf=R3,R2,R1")
  if exercise == :inspect { tab.click("Flag R2") }
  tab.back()
  if goes_forward { tab.forward() }
  shown = on_show(tab)
  tab.reload()
  expect on_show(tab) == shown
}

fn crosses(tab: BrowserTab) -> Int { tab.count(css(".outcomes .wrong")) }

test "Back doesn't let a checked shelf count again, though its link does" with test_tabs {
  tab = open_tab("/?shelf=Q10,Q9")
  tab.visit("/")
  tab.click("Check the shelf")
  tab.back()
  if tab.is_enabled("Check the shelf") { tab.click("Check the shelf") }
  expect crosses(tab) == 1
  tab.visit("/?shelf=Q10,Q9")
  tab.click("Check the shelf")
  expect crosses(tab) == 2
}

// These use each control on the page but Check the shelf and the yes to clearing.
const other_steps: List<Text> = [
  "Show the right order",
  "Show the right order",
  "Drill the volume",
  "work",
  "Copy link",
  "Inspect",
  "work",
  "Arrange",
  "reload",
  "decline",
  "type",
  "Drill this: missing first Cutter letter",
  "volume",
  "Drill rule 2",
  "New mixed shelf",
  "Read the filing rules",
  "/?shelf=Q2,Q1",
  "/?shelf=Q2,Q1&exercise=inspect",
  "/?shelf=Q2,oops",
  "Dismiss",
  "/",
]

// This covers what the claim in app.stet can't: keep_for_reload, and a stray call of check.
test "nothing but a check or a yes to clearing changes the record or the queue" with test_tabs {
  set_time_limit(120s)
  tab = open_tab("/?shelf=Q1 v.10,Q1 v.2")
  tab.click("Check the shelf")
  recorded = tab.stored(:local, "progress")
  expect tab.texts(css(".queue button")) == ["volume"]
  for step in other_steps {
    match step[..] {
      "work" if tab.is_visible("Put these books in order") => helpers.move_book(tab, 0, 1)
      "work" => tab.click(helpers.book_at(1, "button"))
      "reload" => tab.reload()
      "decline" => {
        tab.click("Clear my record")
        tab.click("Cancel")
      }
      "type" => tab.type("Book A", "PS3545")
      else => if step.starts_with("/") { tab.visit(step) } else { tab.click(step) }
    }

    expect (step, tab.stored(:local, "progress")) == (step, recorded)
  }
}
