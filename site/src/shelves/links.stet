// A shelf can be written in a link, so that a trainer can give everyone the same one.
import unicode
import ../rules/label { Label }
import ../rules/parse { Unreadable, parse }
import ./deal { Exercise }

const fewest_books = 2
const most_books = 12

pub type BadLink =
  | bad_label(place: Int, text: Text, problem: Unreadable)
  | wrong_count(Int)
  | unknown_exercise(Text)

pub fn BadLink.advice(self) -> Text {
  match self {
    :bad_label(place, text, problem) => "Label {place + 1} is “{text}”. {problem.advice()}"
    :wrong_count(count) =>
      "A shelf takes {fewest_books} to {most_books} labels, and this has {count}."
    :unknown_exercise(name) =>
      "There’s no exercise called “{name}”. Use {Exercise.all.map(it => it.name).join(" or ")}."
  }
}

pub fn write_shelf(labels: [Label]) -> Text { labels.map(it => it.text()).join(",") }

pub fn read_shelf(text: Str) -> List<Label> {
  var labels = List<Label>()
  for part in text.split(',') {
    label = parse(part) catch problem {
      fail BadLink.bad_label(labels.size, unicode.trim(part), problem)
    }

    labels.push(label)
  }

  if not fewest_books <= labels.size <= most_books { fail BadLink.wrong_count(labels.size) }
  labels
}

pub fn read_exercise(name: Str) -> Exercise {
  Exercise.from_name(name) else fail BadLink.unknown_exercise(name)
}
