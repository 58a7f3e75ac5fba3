import random
import test_tabs { BrowserTab, css, open_tab }
import ./helpers { book_at, inspected, shelf, to_inspect }

with test_tabs

test "a reload keeps half-done work" {
  tab = open_tab("/?shelf=Q3,Q2,Q1")
  helpers.move_book(tab, 0, 2)
  tab.reload()
  expect shelf(tab) == ["Q2", "Q1", "Q3"]
}

// If the page came back shorter, it would keep scrolling toward where it had been, and lose clicks.
test "a reload at the foot of the page keeps the corrections, and counts them once" {
  tab = open_tab("/?shelf=Q10,Q9")
  tab.resize(1280, 800)
  tab.click("Check the shelf")
  tab.click(css(".compare h3"))
  height = tab.bounding_box(css("main")).height
  tab.reload()
  expect tab.bounding_box(css("main")).height == height
  expect tab.count(css(".corrections li")) == 1 and tab.count(css(".outcomes .wrong")) == 1
  tab.click("New mixed shelf")
  expect shelf(tab).size == 8
}

test "half-done work is still there after a look at the other exercise" {
  tab = open_tab("/?shelf=Q3,Q2,Q1")
  helpers.move_book(tab, 0, 2)
  tab.click("Inspect")
  inspecting = shelf(tab)
  expect inspecting.size == 12
  tab.click(book_at(3, "button"))
  tab.click("Inspect")
  tab.click("Arrange")
  expect shelf(tab) == ["Q2", "Q1", "Q3"]
  tab.click("Inspect")
  expect shelf(tab) == inspecting and tab.attribute(book_at(3, "button"), "aria-pressed") == "true"
}

test "half-done work under the other exercise outlasts a reload" {
  tab = open_tab("/?shelf=Q3,Q2,Q1")
  helpers.move_book(tab, 0, 2)
  tab.click("Inspect")
  tab.reload()
  tab.click("Arrange")
  expect shelf(tab) == ["Q2", "Q1", "Q3"]
}

test "a shelf that was put aside comes back only once" {
  tab = open_tab(to_inspect)
  tab.click(book_at(0, "button"))
  for exercise in ["Arrange", "Inspect", "Arrange"] { tab.click(exercise) }
  expect tab.texts(css("#heading")) == ["Put these books in order"] and shelf(tab).size == 8
}

test "a trainer's shelf, or a checked one, is still there after a look at the other exercise" {
  tab = if each(false, true) { inspected([0]) } else { open_tab(to_inspect) }
  before = tab.texts(css(".workbench"))
  tab.click("Arrange")
  tab.click("Inspect")
  expect shelf(tab).size == 7 and tab.texts(css(".workbench")) == before
}

test "a shelf that's untouched or checked gives way to a drill that's begun meanwhile" {
  tab = if each(false, true) { inspected([0]) } else { open_tab(to_inspect) }
  tab.click("Arrange")
  tab.click("Drill rule 7")
  tab.click("Inspect")
  expect tab.texts(css("#heading")) == ["Find the misplaced books"] and shelf(tab).size == 12
}

test "half-done work doesn't give way to such a drill" {
  tab = open_tab(to_inspect)
  tab.click(book_at(0, "button"))
  for step in ["Arrange", "Drill rule 7"] { tab.click(step) }
  helpers.move_book(tab, 0, 1)
  arranged = shelf(tab)
  tab.click("Inspect")
  expect shelf(tab).size == 7 and tab.count(css(".slip")) == 1
  for step in ["Drill rule 2", "Arrange"] { tab.click(step) }
  expect shelf(tab) == arranged
}

type Step = work | check | switch | reload | link(Exercise) | plain_address | back | forward

const steps: List<Step> = [
  :work, :check, :switch, :switch, :reload, :link(:arrange), :link(:inspect),
]

const history_steps: List<Step> = [:plain_address, :plain_address, :back, :back, :back, :forward]

// This has the heading, the books in their order, and the flags.
fn on_show(tab: BrowserTab) -> List<Text> {
  tab.texts(css("#heading, .shelf .sticker, .shelf .slip"))
}

fn expect_shelves_as_left(choices: [Step], count: Int, seed: Int) {
  var rng = random.new(seed)
  tab = open_tab("/")
  var showing = Exercise.arrange, as_left = Map<Exercise, List<Text>>()
  var pages_behind = 0, pages_ahead = 0
  for number in 0..count {
    step = choices[rng.below(choices.size)]
    if step is :work | :check and tab.is_disabled("Check the shelf") { continue }
    if (step is :back and pages_behind == 0) or (step is :forward and pages_ahead == 0) { continue }
    as_left[showing] = on_show(tab)
    recorded = tab.stored(:local, "progress")
    match step {
      :work if showing == :arrange => helpers.move_book(tab, 0, 1)
      :work => tab.click(book_at(1, "button"))
      :check => tab.click("Check the shelf")
      :switch => {
        showing = if showing == :arrange { :inspect } else { :arrange }
        tab.click(showing.title)
      }
      :reload => tab.reload()
      :link(exercise) => {
        showing = exercise
        tab.visit("/?exercise={exercise.name}&shelf=Q3,Q2,Q1")
      }
      // A visit to the very same address would add no page to the history.
      :plain_address => tab.visit("/?visit={number}")
      :back => tab.back()
      :forward => tab.forward()
    }

    (pages_behind, pages_ahead) = match step {
      :link(_) | :plain_address => (pages_behind + 1, 0)
      :back => (pages_behind - 1, pages_ahead + 1)
      :forward => (pages_behind + 1, pages_ahead - 1)
      else => (pages_behind, pages_ahead)
    }

    expect tab.texts(css("[role=tab][aria-selected=true]")) == [showing.title]
    expect step is :check or tab.stored(:local, "progress") == recorded
    if step is not :work | :check | :link(_) and as_left.get(showing) is some(expected) {
      expect (step, on_show(tab)) == (step, expected)
    }
  }
}

test "each exercise's shelf is as it was left, until another takes its place" {
  set_time_limit(120s)
  expect_shelves_as_left(steps, 25, each(0..4))
}

// A checked shelf has its own heading, so this also shows that it never comes back unchecked.
test "every page in a tab's history has the tab's latest shelves, as they were left" {
  set_time_limit(120s)
  expect_shelves_as_left(steps + history_steps, 40, each(0..4))
}

test "after Back or Forward, a reload keeps the shelf that's on show" {
  set_time_limit(120s)
  (exercise, goes_forward) = (each(Exercise.all), each(false, true))
  tab = open_tab("/?exercise={exercise.name}&shelf=Q3,Q2,Q1")
  if exercise == :arrange { helpers.move_book(tab, 0, 2) } else { tab.click("Flag Q3") }
  tab.visit("/?exercise={exercise.name}&shelf=R3,R2,R1")
  if exercise == :inspect { tab.click("Flag R2") }
  tab.back()
  if goes_forward { tab.forward() }
  shown = on_show(tab)
  tab.reload()
  expect on_show(tab) == shown
}

fn crosses(tab: BrowserTab) -> Int { tab.count(css(".outcomes .wrong")) }

test "Back doesn't let a checked shelf count again, though its link does" {
  tab = open_tab("/?shelf=Q10,Q9")
  tab.visit("/")
  tab.click("Check the shelf")
  tab.back()
  if tab.is_enabled("Check the shelf") { tab.click("Check the shelf") }
  expect crosses(tab) == 1
  tab.visit("/?shelf=Q10,Q9")
  tab.click("Check the shelf")
  expect crosses(tab) == 2
}

// These use each control on the page but Check the shelf and the yes to clearing.
const other_steps: List<Text> = [
  "Show the right order",
  "Show the right order",
  "Drill the volume",
  "work",
  "Copy link",
  "Inspect",
  "work",
  "Arrange",
  "reload",
  "decline",
  "type",
  "Drill this: missing first Cutter letter",
  "volume",
  "Drill rule 2",
  "New mixed shelf",
  "Read the filing rules",
  "/?shelf=Q2,Q1",
  "/?shelf=Q2,Q1&exercise=inspect",
  "/?shelf=Q2,oops",
  "Dismiss",
  "/",
]

// This covers what the claim in app.stet can't: keep_shelves, and a stray call of check.
test "nothing but a check or a yes to clearing changes the record or the queue" {
  set_time_limit(120s)
  tab = open_tab("/?shelf=Q1 v.10,Q1 v.2")
  tab.click("Check the shelf")
  recorded = tab.stored(:local, "progress")
  expect tab.texts(css(".queue button")) == ["volume"]
  for step in other_steps {
    match step[..] {
      "work" if tab.is_visible("Put these books in order") => helpers.move_book(tab, 0, 1)
      "work" => tab.click(book_at(1, "button"))
      "reload" => tab.reload()
      "decline" => {
        tab.click("Clear my record")
        tab.click("Cancel")
      }
      "type" => tab.type("Book A", "PS3545")
      else => if step.starts_with("/") { tab.visit(step) } else { tab.click(step) }
    }

    expect (step, tab.stored(:local, "progress")) == (step, recorded)
  }
}
