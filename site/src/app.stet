import site
import widgets/dialog
import widgets/tabs
import widgets/toasts
import ./session
import ./shelves/deal { Exercise }
import ./views/compare { Compare }
import ./views/handbook { Handbook }
import ./views/workbench { Workbench }

const config = site.Config { base: "./" }

// Only checking a shelf and Clear my record can change the record or the queue. The one other thing
// that's saved is the tab's shelves.
claim never uses Storage.set except [session.check, session.forget_progress, session.keep_shelves]

// Clear my record acts only after a yes.
claim before session.forget_progress() { dialog.confirm returned true }

view Page() {
  <main>
    <header class="masthead">
      <hgroup>
        <h1>"Putting the Shelf in Order"</h1>
        <p>"A call number drill that finds the rule behind each misplaced book"</p>
      </hgroup>
      <tabs.Tabs
        id="exercise"
        aria-label="Exercise"
        items={Exercise.all}
        selected={session.current.exercise}
        on.select={session.switch_to(value)}
      >
        view label(exercise) { {exercise.title} }
      </tabs.Tabs>
    </header>
    <tabs.Panel id="exercise"><Workbench/></tabs.Panel>
    <Handbook/>
    <Compare/>
    <toasts.ToastList/>
  </main>
}
