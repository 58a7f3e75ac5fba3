import ../rules/label { Label, Segment }
import ../shelves/covers { cover_for }

const sticker_lines: List<List<Segment>> = [
  [:class_letters], [:class_number], [:class_decimal], [:first_letter, :first_digits],
  [:second_letter, :second_digits], [:year], [:volume], [:issue], [:part], [:copy_number],
]

// A book as it stands on a shelf. A screen reader gets just its call number.
pub view Spine(label: Label, highlight: Segment? = none) {
  live cover = cover_for(label)

  live longest_line = sticker_lines.map(line => line.sum(it => label.printed(it).trim().size)).max()

  <span
    class="spine trim-{@cover.trim.name}"
    role="img"
    aria-label={label.text()}
    style.height="{@cover.height}%"
    style.background-color="oklch({@cover.lightness}% 0.09 {@cover.hue})"
  >
    <span class="title"><span>{@cover.title}</span></span>
    <span class="sticker" style.--longest-line={@longest_line}>
      for at, line in sticker_lines key at {
        if label.mark(line[0]).is_empty() {
          if highlight == line[0] { <span><i class="deciding">"none"</i></span> }
          continue
        }

        <span>
          for segment in line {
            <span class.deciding={highlight == segment}>{label.printed(segment).trim()}</span>
          }
        </span>
      }
    </span>
  </span>
}
