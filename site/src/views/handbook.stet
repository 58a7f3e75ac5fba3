// States the filing rules.
import ../rules/filing { Rule, first_difference }
import ../rules/label { Label, Reading, Segment }
import ../rules/parse { parse }
import ../rules/wording
import ../session
import ./call_number { CallNumber }
import ./record { RecentOutcomes, RecordNote }

const specimen = example("QA76.73 .P98 Ha L88x 2013b v.2 no.3 pt.1 c.2")

fn example(text: Str) -> Label {
  parse(text) catch _ { panic("an example is misspelled") }
}

table how_to_read(reading: Reading) -> Str {
  :letters => "A to Z"
  :whole   => "whole"
  :decimal => "decimal"
}

pub view Handbook() {
  <section id="rules" tabindex="-1" class="handbook">
    <h2>"The filing rules"</h2>
    <p>
      "These labels are in the Library of Congress style. Compare two of them a segment at a time. "
      <strong>"The first segment that differs decides,"</strong>
      " and nothing after it matters. Identical labels may stand in either order."
    </p>
    <Anatomy/>
    <ol class="rules">
      for rule in Rule.all { <RuleCard rule={rule}/> }
    </ol>
    <RecordNote/>
  </section>
}

view Anatomy() {
  <ol class="anatomy" aria-label="The segments of a label">
    for segment in Segment.all {
      <li class="read-{segment.reading.name}">
        <b>{specimen.printed(segment).trim()}</b>
        <span>{how_to_read(segment.reading)}</span>
        <small>{segment.title}</small>
      </li>
    }
  </ol>
}

view RuleCard(rule: Rule) {
  live examples = wording.examples_of(rule).map(text => example(text))
  live deciding = first_difference(@examples[0], @examples[1])?.segment

  <li class="index-card">
    <h3>"{wording.number_of(rule)}. {wording.title_of(rule)}"</h3>
    <p>{wording.statement_of(rule)}</p>
    <div class="examples">
      for at, shown in @examples key at { <CallNumber label={shown} deciding={@deciding}/> }
    </div>
    <footer>
      <RecentOutcomes rule={rule}/>
      <button class="small" on.click={session.drill_rule(rule)}>
        "Drill rule {wording.number_of(rule)}"
      </button>
    </footer>
  </li>
}
