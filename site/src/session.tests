import random
import test_tabs { BrowserTab, css, open_tab }
import ./helpers

type Step = work | check | switch | reload | link(Exercise) | plain_address | back | forward

const steps: List<Step> = [
  :work, :check, :switch, :switch, :reload, :link(:arrange), :link(:inspect),
]

const history_steps: List<Step> = [:plain_address, :plain_address, :back, :back, :back, :forward]

// This has the heading, the books in their order, and the flags.
fn on_show(tab: BrowserTab) -> List<Text> {
  tab.texts(css("#heading, .shelf .sticker, .shelf .slip"))
}

fn expect_shelves_as_left(choices: [Step], count: Int, seed: Int) {
  var rng = random.new(seed)
  tab = open_tab("/")
  var showing = Exercise.arrange, as_left = Map<Exercise, List<Text>>()
  var pages_behind = 0, pages_ahead = 0
  for number in 0..count {
    step = choices[rng.below(choices.size)]
    if step is :work | :check and tab.is_disabled("Check the shelf") { continue }
    if (step is :back and pages_behind == 0) or (step is :forward and pages_ahead == 0) { continue }
    as_left[showing] = on_show(tab)
    recorded = tab.stored(:local, "progress")
    match step {
      :work if showing == :arrange => helpers.move_book(tab, 0, 1)
      :work => tab.click(helpers.book_at(1, "button"))
      :check => tab.click("Check the shelf")
      :switch => {
        showing = if showing == :arrange { :inspect } else { :arrange }
        tab.click(showing.title)
      }
      :reload => tab.reload()
      :link(exercise) => {
        showing = exercise
        tab.visit("/?exercise={exercise.name}&shelf=Q3,Q2,Q1")
      }
      // A visit to the very same address would add no page to the history.
      :plain_address => tab.visit("/?visit={number}")
      :back => tab.back()
      :forward => tab.forward()
    }

    (pages_behind, pages_ahead) = match step {
      :link(_) | :plain_address => (pages_behind + 1, 0)
      :back => (pages_behind - 1, pages_ahead + 1)
      :forward => (pages_behind + 1, pages_ahead - 1)
      else => (pages_behind, pages_ahead)
    }

    expect tab.texts(css("[role=tab][aria-selected=true]")) == [showing.title]
    expect step is :check or tab.stored(:local, "progress") == recorded
    if step is not :work | :check | :link(_) and as_left.get(showing) is some(expected) {
      expect (step, on_show(tab)) == (step, expected)
    }
  }
}

test "each exercise's shelf is as it was left, until another takes its place" with test_tabs {
  set_time_limit(120s)
  expect_shelves_as_left(steps, 25, each(0..4))
}

// A checked shelf has its own heading, so this also shows that it never comes back unchecked.
test "every page in a tab's history has the tab's latest shelves, as they were left"
    with test_tabs {
  set_time_limit(120s)
  expect_shelves_as_left(steps + history_steps, 40, each(0..4))
}

test "after Back or Forward, a reload keeps the shelf that's on show" with test_tabs {
  set_time_limit(120s)
  (exercise, goes_forward) = (each(Exercise.all), each(false, true))
  tab = open_tab("/?exercise={exercise.name}&shelf=Q3,Q2,Q1")
  if exercise == :arrange { helpers.move_book(tab, 0, 2) } else { tab.click("Flag Q3") }
  tab.visit("/?exercise={exercise.name}&shelf=R3,R2,R1")
  if exercise == :inspect { tab.click("Flag R2") }
  tab.back()
  if goes_forward { tab.forward() }
  shown = on_show(tab)
  tab.reload()
  expect on_show(tab) == shown
}

fn crosses(tab: BrowserTab) -> Int { tab.count(css(".outcomes .wrong")) }

test "Back doesn't let a checked shelf count again, though its link does" with test_tabs {
  tab = open_tab("/?shelf=Q10,Q9")
  tab.visit("/")
  tab.click("Check the shelf")
  tab.back()
  if tab.is_enabled("Check the shelf") { tab.click("Check the shelf") }
  expect crosses(tab) == 1
  tab.visit("/?shelf=Q10,Q9")
  tab.click("Check the shelf")
  expect crosses(tab) == 2
}

// These use each control on the page but Check the shelf and the yes to clearing.
const other_steps: List<Text> = [
  "Show the right order",
  "Show the right order",
  "Drill the volume",
  "work",
  "Copy link",
  "Inspect",
  "work",
  "Arrange",
  "reload",
  "decline",
  "type",
  "Drill this: missing first Cutter letter",
  "volume",
  "Drill rule 2",
  "New mixed shelf",
  "Read the filing rules",
  "/?shelf=Q2,Q1",
  "/?shelf=Q2,Q1&exercise=inspect",
  "/?shelf=Q2,oops",
  "Dismiss",
  "/",
]

// This covers what the claim in app.stet can't: keep_for_reload, and a stray call of check.
test "nothing but a check or a yes to clearing changes the record or the queue" with test_tabs {
  set_time_limit(120s)
  tab = open_tab("/?shelf=Q1 v.10,Q1 v.2")
  tab.click("Check the shelf")
  recorded = tab.stored(:local, "progress")
  expect tab.texts(css(".queue button")) == ["volume"]
  for step in other_steps {
    match step[..] {
      "work" if tab.is_visible("Put these books in order") => helpers.move_book(tab, 0, 1)
      "work" => tab.click(helpers.book_at(1, "button"))
      "reload" => tab.reload()
      "decline" => {
        tab.click("Clear my record")
        tab.click("Cancel")
      }
      "type" => tab.type("Book A", "PS3545")
      else => if step.starts_with("/") { tab.visit(step) } else { tab.click(step) }
    }

    expect (step, tab.stored(:local, "progress")) == (step, recorded)
  }
}
