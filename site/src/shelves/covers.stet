// Invents a title and a binding for a label. They depend on nothing else, so copies of a book look
// alike, and so do the volumes of a set.
import random
import ../rules/label { Label, Segment }
import ./invent { pick }
import ./subjects { subjects }

pub type Trim = bands | frame | plate

// The height is a percentage of the shelf's.
pub data Cover { title: Text, hue: Int, lightness: Int, height: Int, trim: Trim }

const title_patterns: List<Text> = [
  "On *", "A Life in *", "Against *", "The Joy of *", "Lesser *", "* at Dusk", "* for All",
  "Why *?", "* Revisited", "Forgotten *", "Practical *", "The Age of *", "* I Knew", "Notable *",
  "Beyond *", "Know Your *", "A Year of *", "* Abroad", "Difficult *", "Yet More *", "Unlikely *",
  "* in Winter", "Of * and Men",
  "Among the *", "* by Night", "Modern *", "Ancient *", "Rare *", "* Explained", "* in Peril",
  "First *", "Last *",
  "No More *", "Small *", "Imaginary *", "* of Norway", "Borrowed *", "Secret *", "A Book of *",
  "* at Sea",
  "Counting *", "* and You", "Lost *", "Curious *", "Everyday *", "Dear *", "* Galore",
  "Whither *?",
]

const cloth_hues: List<Int> = [20, 32, 55, 80, 130, 160, 195, 235, 260, 310, 355]

pub fn cover_for(label: Label) -> Cover {
  // A new edition keeps its title, but gets a new binding.
  var work = random.new(hash_up_to(label, :year))
  var edition = random.new(hash_up_to(label, :volume))
  Cover {
    title: pick(title_patterns, edit work).replace("*", topic_of(label)),
    hue: pick(cloth_hues, edit edition),
    lightness: edition.between(36, 50),
    height: edition.between(88, 100),
    trim: pick(Trim.all, edit edition),
  }
}

fn topic_of(label: Label) -> Text {
  for (letters, topic) in subjects {
    if letters == label.mark(:class_letters) { return topic }
  }

  "Things"
}

// An extra that's missing is left out, so that a book in an old link keeps its cover.
fn hash_up_to(label: Label, end: Segment) -> u32 {
  segments = Segment.all[..Int(end)].filter(it => not it.is_extra() or label.mark(it) != "")
  marks = segments.map(it => label.mark(it))
  var sum: u32 = 0
  for byte in marks.join(" ").bytes { sum = sum *% 31 +% u32(byte) }
  sum
}
