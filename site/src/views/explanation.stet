import ../rules/filing { Difference }
import ../rules/label { Label }
import ../rules/wording
import ./call_number { CallNumber }
import ./drills { DrillButton }

// Lines up two labels in their right order, and names the segment and the rule that decide it.
pub view Explanation(first: Label, second: Label, names: (Text, Text), difference: Difference) {
  <dl class="pair">
    <dt>{names.0}</dt>
    <dd><CallNumber label={first} deciding={difference.segment}/></dd>
    <dt>{names.1}</dt>
    <dd><CallNumber label={second} deciding={difference.segment}/></dd>
  </dl>
  <p class="reason">
    "They first differ at the " <strong>{difference.segment.title}</strong>
    ". {wording.reason(first, second, difference)}"
  </p>
  <footer>
    <span class="citation">{wording.citation(difference.rule)}</span>
    <DrillButton focus={difference}/>
  </footer>
}
