import ../rules/label { Label, Segment }

// A label on one line. The deciding segment is highlighted, and what follows it fades.
pub view CallNumber(label: Label, deciding: Segment?) {
  <code>
    for segment in Segment.all {
      mark = label.spelled(segment)
      if deciding == segment and mark.is_empty() {
        " " <mark class="nothing">"none"</mark>
      } else if deciding == segment {
        {label.prefix(segment)} <mark>{mark}</mark>
      } else {
        <span class.ignored={deciding is some(it) and Int(segment) > Int(it)}>
          {label.printed(segment)}
        </span>
      }
    }
  </code>
}
