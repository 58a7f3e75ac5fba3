// How someone has been doing.
import icons { Icon }
import widgets/dialog
import ../practice/progress { Progress, outcomes_kept }
import ../rules/filing { Rule }
import ../session

pub view RecentOutcomes(rule: Rule) {
  live outcomes = session.progress.recent(rule)
  live summary = if @outcomes.is_empty() {
    "Not tried yet"
  } else {
    "Your latest shelves: {@outcomes.map(it => it.name).join(", ")}"
  }

  <span class="outcomes" role="img" aria-label={@summary} title={@summary}>
    for at in 0..outcomes_kept {
      match @outcomes.get(at) {
        some(:right) => <span class="right"><Icon name={icons.check}/></span>
        some(:wrong) => <span class="wrong"><Icon name={icons.x}/></span>
        none => <span></span>
      }
    }
  </span>
}

pub view RecordNote() {
  <div class="row">
    <small class="muted">
      "The circles show how you did with each rule on its last {outcomes_kept} shelves. They’re saved in this browser only."
    </small>
    <button
      class="small ghost end"
      disabled={session.progress == Progress()}
      on.click={await ask_to_forget()}
    >
      "Clear my record"
    </button>
    <dialog.ConfirmDialog/>
  </div>
}

fn ask_to_forget() {
  detail = "This forgets your results, and the drills that are waiting."
  if await dialog.confirm(
    "Clear your record?",
    detail: detail,
    accept: "Clear",
    is_destructive: true,
  ) {
    session.forget_progress()
  }
}
