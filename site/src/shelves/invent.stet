// Invents labels, from scratch or as relatives of another label.
import random { Rng }
import ../rules/label { Label, Segment }
import ./lookalikes { lookalikes }

// The segments that an invented label may go without. It keeps its first Cutter, as most books do.
pub const optional_segments: List<Segment> =
  Segment.all.filter(it => it.can_be_missing() and it != :first_letter)

// The extras that one shelf's labels may have. With more, a label wouldn't be believable.
pub type Extras = List<Segment> where it.size <= 2

// It has at most two of the extras.
pub spec fn is_believable(book: Label) -> Bool {
  extras: [Segment] = [:first_work, :second_work, :year_letter, :issue, :part, :copy_number]
  extras.count(it => book.mark(it) != "") <= 2
}

pub fn is_in_use(segment: Segment, extras: Extras) -> Bool {
  not segment.is_extra() or extras.has(segment)
}

pub spec fn keeps_to(book: Label, extras: Extras) -> Bool {
  every segment: Segment { book.mark(segment) == "" or is_in_use(segment, extras) }
}

// It has no segment that `other` lacks.
pub spec fn has_no_more_than(book: Label, other: Label) -> Bool {
  every segment: Segment { book.mark(segment) == "" or other.mark(segment) != "" }
}

// Returns a label that has a mark in every segment that's in use.
pub fn full_label(extras: Extras, edit rng: Rng) -> Label {
  claim is_full(result, extras)
  claim never panics

  var marks = List<Text>()
  for done, segment in Segment.all {
    invariant marks.size == done and every at in 0..done {
      (marks[at] != "") == is_in_use(Segment.all[at], extras) and Segment.all[at].allows(marks[at])
    }

    marks.push(
      if is_in_use(segment, extras) { pick(lookalikes(segment, edit rng), edit rng) } else { "" }
    )
  }

  Label { marks }
}

pub spec fn is_full(it: Label, extras: Extras) -> Bool {
  every segment: Segment { (it.mark(segment) != "") == is_in_use(segment, extras) }
}

// Returns a label that agrees with `parent` up to `segment`, and has `mark` there. The rest is
// random, so that it misleads anyone who reads past the first difference.
pub fn relative(
  parent: Label,
  segment: Segment,
  mark: Str,
  extras: Extras,
  edit rng: Rng,
) -> Label {
  proved require parent.mark(segment) != "", mark != "", segment.allows(mark)
  proved require is_in_use(segment, extras)
  claim agree_up_to(result, parent, segment) and result.mark(segment) == mark
  claim if keeps_to(parent, extras) { keeps_to(result, extras) }
  claim never panics

  var child = splice(parent, segment, mark, full_label(extras, edit rng))
  for later in optional_segments {
    if Int(later) > Int(segment)
        and is_in_use(later, extras)
        and rng.chance(chance_of_lacking(later)) {
      child = without(child, later)
    }
  }

  child
}

table chance_of_lacking(segment: Segment) -> F64 {
  :year   => 0.1
  :volume => 0.75
  else    => 0.5
}

// Joins what `start` has before the segment to what `ending` has after it, with `mark` between.
pub fn splice(start: Label, segment: Segment, mark: Str, ending: Label) -> Label {
  proved require start.mark(segment) != "", ending.mark(segment) != ""
  proved require mark != "", segment.allows(mark)
  claim agree_up_to(result, start, segment) and result.mark(segment) == mark
  claim every other: Segment {
    result.mark(other) == "" or start.mark(other) != "" or ending.mark(other) != ""
  }

  claim never panics

  at = Int(segment)
  var marks = start.marks[..at] + ending.marks[at..]
  marks[at] = mark
  Label { marks }
}

// Leaves out a segment, along with any later ones that make no sense without it.
pub fn without(whole: Label, segment: Segment) -> Label {
  proved require segment.can_be_missing()
  claim agree_up_to(result, whole, segment) and result.mark(segment) == ""
  claim has_no_more_than(result, whole)
  claim never panics

  last = match segment {
    :first_letter | :second_letter => Segment.second_work
    :year => Segment.year_letter
    else => segment
  }

  Label {
    marks: List.filled_by(label.segment_count, at => if Int(segment) <= at <= Int(last) {
      ""
    } else {
      whole.marks[at]
    }),
  }
}

pub spec fn agree_up_to(a: Label, b: Label, segment: Segment) -> Bool {
  every earlier in 0..Int(segment) { a.marks[earlier] == b.marks[earlier] }
}

pub fn pick<T: Copy>(items: [T], edit rng: Rng) -> T { items[rng.below(items.size)] }
