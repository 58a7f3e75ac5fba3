// The ways to start a drill.
import icons { Icon }
import ../rules/filing { Difference }
import ../rules/wording
import ../session

pub view DrillButton(focus: Difference) {
  <button
    class="small"
    aria-label="Drill this: {wording.drill_name(focus)}"
    on.click={session.deal_shelf(focus)}
  >
    <Icon name={icons.target}/>"Drill this"
  </button>
}

pub view NextButton() {
  live next = session.progress.to_drill.first()

  <button class="primary" on.click={session.deal_shelf(@next)}>
    if @next is some(focus) { "Drill the {wording.drill_name(focus)}" } else { "Next shelf" }
    <Icon name={icons.arrow_right}/>
  </button>
}

pub view DrillQueue() {
  if session.progress.to_drill.is_empty() { return }

  <div class="row queue" role="group" aria-label="Still to drill">
    <span class="muted">"Still to drill:"</span>
    for focus in session.progress.to_drill key wording.drill_name(focus) {
      <button class="small" on.click={session.deal_shelf(focus)}>
        {wording.drill_name(focus)}
      </button>
    }
  </div>
}
