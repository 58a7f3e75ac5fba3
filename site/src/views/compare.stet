// Settles the order of any two call numbers that someone types.
import unicode
import ../rules/filing { files_before, first_difference }
import ../rules/label { Label }
import ../rules/parse { parse }
import ./explanation { Explanation }

pub view Compare() {
  var one = "PS3545 .H16 1920"
  var other = "PS3545 .H158 1994"

  <section class="compare">
    <div class="stack">
      <hgroup>
        <h2>"Which comes first?"</h2>
        <p>"Stuck on a real shelf? Type two call numbers."</p>
      </hgroup>
      <CallNumberField name="Book A" text={edit @one}/>
      <CallNumberField name="Book B" text={edit @other}/>
    </div>
    <div class="index-card" aria-live="polite">
      if (label_in(@one), label_in(@other)) is (some(a), some(b)) {
        <Ruling a={a} b={b}/>
      } else {
        <h3>"Waiting for two call numbers"</h3>
        <p>
          "They can be as short as Q9, or as long as QA76.73 .P98 Ha L88x 2013b v.2 no.3 pt.1 c.2."
        </p>
      }
    </div>
  </section>
}

view CallNumberField(name: Str, edit text: Text) {
  live problem = problem_with(@text)

  <label>
    {name}
    <input
      aria-label={name}
      value={edit @text}
      aria-invalid={@problem is not none}
      maxlength="120"
      autocomplete="off"
      spellcheck="false"
    />
    <small class="danger" role="status">{@problem else ""}</small>
  </label>
}

view Ruling(a: Label, b: Label) {
  match first_difference(a, b) {
    none => {
      <h3>"Either may come first"</h3>
      <p>"The two labels are identical."</p>
    }
    some(difference) if files_before(a, b) => {
      <h3>"Book A comes first"</h3>
      <Explanation first={a} second={b} names={("Book A", "Book B")} difference={difference}/>
    }
    some(difference) => {
      <h3>"Book B comes first"</h3>
      <Explanation first={b} second={a} names={("Book B", "Book A")} difference={difference}/>
    }
  }
}

fn label_in(text: Str) -> Label? {
  parse(text) catch _ { return none }
}

fn problem_with(text: Str) -> Text? {
  if not unicode.trim(text).is_empty() {
    _ = parse(text) catch problem { return problem.advice() }
  }

  none
}
