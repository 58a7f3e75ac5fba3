import ../rules/filing { first_difference }
import ../rules/label { Label, Segment }
import ../shelves/covers { cover_for }

// A longer range takes two lines, since the type would have to shrink too far to fit it on one.
const longest_range_line = 8

// What one line of a sticker has of a segment.
data Piece { key segment: Segment, text: Text }

// After the class, what's printed without a space stays on one line. A missing segment gets a line
// only if it's highlighted.
fn sticker_lines(label: Label, highlight: Segment?) -> List<List<Piece>> {
  var lines = List<List<Piece>>()
  for segment in Segment.all {
    text: Text = label.printed(segment).trim()
    if text.is_empty() {
      if highlight == segment { lines.push([Piece { segment, text }]) }
    } else if Int(segment) > Int(Segment.class_decimal) and label.prefix(segment) == "" {
      lines[lines.size - 1].push(Piece { segment, text })
    } else if text.size > longest_range_line and text.cut('-') is (start, some(end)) {
      lines.push([Piece { segment, text: "{start}-" }])
      lines.push([Piece { segment, text: end }])
    } else {
      lines.push([Piece { segment, text }])
    }
  }

  lines
}

// This has room for any highlight, so that the shelf doesn't grow when it's checked.
pub fn most_sticker_lines(shelf: [Label]) -> Int? {
  shelf.flat_map(a => shelf.map(b => sticker_lines(a, first_difference(a, b)?.segment).size)).max()
}

// A book as it stands on a shelf. A screen reader gets just its call number.
pub view Spine(label: Label, highlight: Segment? = none) {
  live cover = cover_for(label)
  live lines = sticker_lines(label, highlight)
  live longest_line = @lines.map(line => line.sum(piece => piece.text.size)).max()

  <span
    class="spine trim-{@cover.trim.name}"
    role="img"
    aria-label={label.text()}
    style.height="{@cover.height}%"
    style.background-color="oklch({@cover.lightness}% 0.09 {@cover.hue})"
  >
    <span class="title"><span>{@cover.title}</span></span>
    <span class="sticker" style.--longest-line={@longest_line}>
      for at, line in @lines key at {
        if line[0].text.is_empty() {
          <span><i class="deciding">"none"</i></span>
          continue
        }

        <span>
          for piece in line {
            <span class.deciding={highlight == piece.segment}>{piece.text}</span>
          }
        </span>
      }
    </span>
  </span>
}
