# Reviews

Both bugs below have since been mended. So have three of the points for the owner: the click on
Book A, the book that's checked in the hand, and `vol` with no point. The question on ranges is settled.

## 2027-01-08, a second review, at c763fc1

I found one more bug, which nearly everyone on a phone will meet. The code hasn't changed since the
review below, so its bug is still open too.

### The bug: on a scrolled page, the book in the hand is drawn in the wrong place

It's drawn too high by as much as the page is scrolled, so it hides another book or leaves the
screen. In Chromium, as a touch screen of 390 by 664 pixels:

1. Open `?shelf=Q1,Q2,Q3,Q4,Q5,Q6,Q7,Q8`, and scroll down 275 pixels, so that both rows show.
2. Tap the label of Q6.
3. Tap where Q2 stands, just above it.
4. Tap the label of Q2.

**The right answer** is that Q6 lifts a little in its own place at step 2, as it does before any
scrolling, and that step 3 gives Q1, Q6, Q2, Q3, Q4, Q5, Q7, Q8. The page and README.md both say that
a book is moved by tapping its label and then its new place. At step 4, Q2 should stay in sight, since
its label is what the trainee has to compare.

**What the page does:**

- At step 2, Q6 jumps to the top row and hides Q2, so it looks as if it had been moved there.
- At step 3, Q6 drops back, and **the move isn't made.** That happened at each scroll that I tried
  from 125 to 325 pixels, on screens 664 and 844 pixels high. At 0 to 100, and at 350 to 400, it moved.
- At step 4, Q2 goes off the top of the screen and leaves a hole. It's also out of sight while a
  finger drags it, though it lands in the right place.

The trainee needn't scroll. At 390 by 844, New mixed shelf itself leaves the page 182 pixels down,
and tapping book 6 and then book 2 moves nothing. A mouse and the keys are affected too: at 1366 by
650, scrolled by 200, a book that's dragged, or lifted with Space, floats 200 pixels too high.

A test's tab shows it in a screenshot, after `resize(390, 664)`, a click on New mixed shelf and a
click on book 2.

### For the owner to decide

- **With a book in the hand, the first click on Book A doesn't let you type.** At 1280 by 800, click
  a book, scroll down to Which comes first?, and click the field. The book is put down and takes the
  focus, and the page jumps back up to the shelf. A space that's typed next picks the book up again.
- **In high contrast (forced colors), the spines lose their highlights,** and no number is red, though
  the page's words point to both. The cards keep their highlights, and misplaced books their outlines.

### What I tried

All of it was on the released page, in Chromium. Nothing else went wrong.

- About 4,300 random steps at three widths, by mouse, finger and keys, with 600 checks. They mixed
  moves, flags, drills and changes of exercise, and the counts, the cards' segments and rules, the
  queue and the crosses agreed with a model of my own. Each perfect drill got its tick. In 1,000
  reloads just after a change of exercise, the shelf and its cards came back as they were.
- All 26 drills, 20 times in each exercise. Their labels agreed up to the segment, and they had the
  promised number of books to move. The slowest was dealt in a quarter of a second.
- Double clicks and double taps on the buttons that deal a shelf, at ten screen sizes, since other
  buttons slide under the pointer. Also Enter held down on Check the shelf.
- The site in a subfolder and over plain HTTP, a link with a fragment and a stray parameter, storage
  that the browser blocks, and dark mode.

## 2027-01-08, at 83350c7

I found one bug, which takes the Back button to reach. I found none in the filing, the marking or
the dealing.

### The bug: after Back, a reload swaps the shelf for another, and loses the work on it

In one tab of Chromium:

1. Open `?shelf=Q3,Q2,Q1`, and move Q3 to the end.
2. Open `?shelf=R3,R2,R1`.
3. Press Back. The half-done shelf is on show again: Q2, Q1, Q3.
4. Reload.

**The right answer** is Q2, Q1, Q3, since README.md says that each exercise keeps its shelf through a
reload.

**The page shows** R3, R2, R1, with no warning. Neither Forward and Back nor a look at Inspect brings
the Q shelf back. If a book is moved between steps 3 and 4, the shelf is kept. A test's tab shows the
swap too, with `visit`, `back` and `reload`.

Back can also get one shelf counted twice, which README.md says doesn't happen. With an empty record,
open `?shelf=Q10,Q9`, and then the page's plain address, which shows the same shelf. Check it, and
press Back. The shelf is unchecked again, and checking it gives rule 2 a second cross, though the
link was opened only once.

### For the owner to decide

These look deliberate, but each could hurt a trainee.

- **A book that's still in the hand is marked where it was.** On `?shelf=Q2,Q1,Q3`, pick up Q2 and
  press the right arrow. The screen shows Q1, Q2, Q3, with Q2 raised. Check the shelf then marks
  Q2, Q1, Q3, gives rule 2 a cross and queues a drill. A test asks for this, but neither the page nor
  README.md warns of it.
- **Half-done work is replaced without a question.** That includes Drill this under Which comes
  first?, where a trainee may go for help in the middle of a shelf.
- **Any two or three letters after a Cutter are work letters.** So `Q1 .N2 vol 1998`, with no point,
  is read as the work letters Vol and a year, and is ruled to come after `Q1 .N2 v.1999`.
  `QA76 .P98 REF` is read likewise. There's no advice, as there is for `v2`.
- **Some labels from real shelves are refused,** such as `GV722 1996 .A1`, `Q1 .N2 v.1-3 1998` and
  `Q1 .N2 no.1998-99`. So is a range pasted with a non-breaking hyphen or a minus sign. The advice
  then is that the rules don't cover “‑3”, which looks just like the hyphen that they do cover.
- **README.md's question on ranges that start alike is still open.** The page does as it says there.

### What I tried

All of it was on the built page, in Chromium.

- 700 linked shelves of 2 to 12 books, with ranges, extras, ties and random flags, at five widths from
  320 to 1280 pixels, and 600 dealt shelves that covered 25 of the 26 drills. The counts, cards,
  verdicts and stickers agreed with a model that I wrote apart from the code, and obeying the cards
  always sorted the shelf.
- 80 drills on digits, answered rightly or as a misreader would. Each right answer got its tick, and
  no misreader was perfect.
- 30,000 generated spellings, against the builds from before extras and before ranges. Whatever those
  accepted is read as it was, and each of the 1,460 labels that were printed read back. Their records,
  queues and shelves came back too.
- About 60 odd labels typed by hand, broken and oversized links, double clicks, the keys, a finger's
  drag between rows, a record cut short, full storage, and Back and Forward.
- Two tabs. If both check a shelf within about 20 ms, one result is lost, and at 100 ms both are kept.
  Stet's guide gives that as a limit of the browser's storage, and one person couldn't meet it.
