import site
import widgets/toasts
import ./views/handbook { Handbook }
import ./views/workbench { Workbench }

const config = site.Config { base: "./" }

view Page() {
  <main>
    <header class="masthead">
      <hgroup>
        <h1>"Putting the Shelf in Order"</h1>
        <p>"A call number drill that finds the rule behind each misplaced book"</p>
      </hgroup>
    </header>
    <Workbench/>
    <Handbook/>
    <toasts.ToastList/>
  </main>
}
