// A shelf can be written in a link, so that a trainer can give everyone the same one.
import ../rules/label { Label }
import ../rules/parse { parse }

const fewest_books = 2
const most_books = 12

pub fn write_shelf(labels: [Label]) -> Text { labels.map(it => it.text()).join(",") }

pub fn read_shelf(text: Str) -> List<Label>? {
  var labels = List<Label>()
  for part in text.split(',') {
    labels.push(parse(part) catch _ { return none })
  }

  if fewest_books <= labels.size <= most_books { labels } else { none }
}
