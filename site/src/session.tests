import random
import test_tabs { BrowserTab, css, open_tab }
import ./helpers

type Step = work | check | switch | reload | link(Exercise)

const steps: List<Step> = [
  :work, :check, :switch, :switch, :reload, :link(:arrange), :link(:inspect),
]

// This has the heading, the books in their order, and the flags.
fn on_show(tab: BrowserTab) -> List<Text> {
  tab.texts(css("#heading, .shelf .sticker, .shelf .slip"))
}

test "each exercise's shelf is as it was left, until another takes its place" with test_tabs {
  set_time_limit(120s)
  var rng = random.new(each(0..4))
  tab = open_tab("/")
  var showing = Exercise.arrange, as_left = Map<Exercise, List<Text>>()
  for _ in 0..25 {
    step = steps[rng.below(steps.size)]
    if step is :work | :check and tab.is_disabled("Check the shelf") { continue }
    as_left[showing] = on_show(tab)
    match step {
      :work if showing == :arrange => helpers.move_book(tab, 0, 1)
      :work => tab.click(helpers.book_at(1, "button"))
      :check => tab.click("Check the shelf")
      :switch => {
        showing = if showing == :arrange { :inspect } else { :arrange }
        tab.click(showing.title)
      }
      :reload => tab.reload()
      :link(exercise) => {
        showing = exercise
        tab.visit("/?exercise={exercise.name}&shelf=Q3,Q2,Q1")
      }
    }

    expect tab.texts(css("[role=tab][aria-selected=true]")) == [showing.title]
    if step is :switch | :reload and as_left.get(showing) is some(expected) {
      expect on_show(tab) == expected
    }
  }
}
