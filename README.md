# Putting the Shelf in Order

This page teaches library trainees to shelve books by Library of Congress call numbers, such as
`QA76.73 .P98 2013`. Some of those digits are whole numbers and some are decimals, so they're easy
to misread. The page finds the rule behind each book that you misplace, and deals a new shelf on
which that rule decides the order.

## Starting it

The page is written in Stet, and has no server. You need Stet and Node 22.15 or later, and the tests
also need Chromium.

    stet run --watch    # serves the page at http://127.0.0.1:8080
    stet test           # runs the tests
    stet prove          # proves the claims
    stet release        # writes the site to site/dist

## Working one shelf

1. Start the page, and open <http://127.0.0.1:8080/?shelf=QA100,QA9,QA76.9,QA76.73>.
2. QA100 belongs last. Click its label, and then click the last book. The shelf now reads QA9,
   QA76.9, QA76.73, QA100.
3. Press **Check the shelf**. The heading says "1 book needs moving", and a card says why:

   > Book 3 belongs between books 1 and 2
   >
   > They first differ at the class decimal. As decimals, .73 is less than .90. It doesn’t matter
   > that 73 is more than 9.
   >
   > Rule 3: After the point, it’s a decimal

4. Press **Drill the class decimal**. You get eight books whose labels agree up to the decimal.

That exercise is **Arrange**. In **Inspect**, you get twelve books that are nearly in order, and
flag the misplaced ones. **New mixed shelf** tries many rules at once. Below the shelf, each of the
nine filing rules has a card that starts a drill and shows how your last shelves went. **Which comes
first?** compares two call numbers of your own.

## What's proved, and what's only tested

The compiler proves the filing order, the marking, how the record changes, and the promises about
invented shelves. Below, each of those rules starts with **Proved**, and no other rule is proved.

The proofs cover what the page works out. These parts are only tested:

- Reading and printing labels and links.
- The tables that give the segments' order, how each is read, which rule it has, and how many books
  each exercise has.
- All that the page draws and says, including the cards' words and the heading's counts.
- Moving a book, dealing the drill that was asked for, and remembering how a shelf was dealt.
- What's saved and restored, and that only Check the shelf records a shelf, and does so once.

A few things are checked as the page runs. A label must be well formed, and a book that's moved or
flagged must be on the shelf. A saved shelf is ignored unless its flags are on different books of
an inspection, and a saved queue unless it has only real drills, each once.

## The rules

### Filing

A *Cutter* is a letter and some digits. Its digits are a decimal, as are those after the class's
point, and all other digits are whole numbers.

A label's segments are compared in this order. Any but the first two may be missing, and then rule
8, "nothing before something", decides.

| Segment | As in | Rule |
|-|-|-|
| Class letters, number and decimal | `QA76.73` | 1, 2 and 3 |
| First Cutter's letter, digits and work letters | `.P98 Ha` | 4, 5 and 9 |
| Second Cutter's letter, digits and work letters | `L88x` | 4, 5 and 9 |
| Year, and its letter | `2013b` | 6 and 9 |
| Volume, issue, part and copy | `v.2 no.3 pt.1 c.2` | 7 |

- **Proved:** The first segment that differs decides. A missing segment comes first, letters go
  alphabetically, and numbers go by their value. Two different labels have exactly one right order,
  and the order has no circles.
- **Proved:** Only a volume, an issue or a part can be a *range*, such as `v.1-3`, and its second
  number is greater than its first. That holds because each label is checked as it's read.
- **Proved:** A range goes by its first number, and in a tie by where it ends. So `v.9-10` is before
  `v.11`, and `v.1 no.9` is before `v.1-3 no.2`.
- Work letters go by their letters alone, so `.B43 Ha` is before `.B43x`.

### Typing a label

These rules apply to links too. A label that's refused gets advice.

- Either case will do, except where a rule below says otherwise. Spellings that print alike are
  identical labels, and every printed label reads back as itself.
- A zero that adds nothing is refused, as in `.50` or `c.02`.
- A Cutter's letter may have a space before its digits, unless there are four, so `.H 1920` is
  refused. A small `v` or `c` is a Cutter's letter only just after a point. So `V2` and `.v2` are
  Cutters, `v.2` is a volume, and `v2` and `c2` are refused.
- Work letters are one to three letters after a Cutter. A single one must touch its Cutter, as a
  year letter must touch its year, and mustn't touch the next digits. So `.P98x 1998` has a work
  letter, and `.P98x1998` has a second Cutter.
- Letters that run together are one word, so `1920bc.2` is refused.
- A volume may be typed `vol. 2`, and a copy `copy 2`. With their point, `v.`, `vol.`, `no.`, `pt.`
  and `c.` are never work letters or a year letter. If they're out of order, the advice gives the
  order.
- After the class, `vol`, `no` or `pt` with no point before a number is refused, and the advice
  shows how to write it. A fault in an earlier Cutter is named first. Between a Cutter and a year,
  such a word with a capital first letter is work letters, as in `Q1 .N2 No 1998`.
- A range takes a hyphen or a dash (–), and each of its numbers has a volume's limits on digits. On
  a sticker, a range of more than eight characters breaks after its hyphen.

### Moving a book

- You can drag a book, tap its label and then its new place, or use Space and the arrow keys.
- A book in the hand is drawn where it's held, however far the page is scrolled. It never carries
  over to a new shelf.
- Check the shelf puts that book down where it's shown. Escape, Tab or any other click away from the
  bookcase puts it back, and that click does what it would with an empty hand.
- **Proved:** Only an inspector has flags, and once a shelf is checked, moving or flagging a book
  does nothing.

### Marking

A *best answer* is a smallest set of books whose moving would put the shelf right. Each of them gets
a *correction*, and the other books *stay*.

- **Proved:** The corrections are the fewest possible, so one misplaced book is one correction,
  however many others it shifts. A shelf gets none just when it's in order, and identical labels may
  stand either way round.
- **Proved:** A correction names the nearest staying book that this one is on the wrong side of, the
  first segment where the two differ, and that segment's rule, or rule 8 if one of them lacks it.
- **Proved:** A misplaced book is sent to a gap where it's in order with the books that stay. Its
  card names the staying books on each side, and gives the order of any books that share the gap.
  Obeying the cards puts the shelf in order. That's proved of what's worked out for a card, and not
  of its words. The shelf's right order has each book once, in filing order.
- That gap is the nearest that suits the book, the cards never contradict each other, and the right
  order leaves identical labels as they stood.
- **Proved:** An *error* is a book that has to move and wasn't flagged. So one misplaced book costs
  at most one error, and flagging a book that can stay costs none. An arrangement is perfect just
  when it's in order, and an inspection just when its flags are a best answer.
- **Proved:** Each flag counts once, as a book found or as needless, and no other best answer would
  make fewer of them needless.
- A needless flag's card follows the corrections, and compares the book with the
  nearest staying book on each side.

### The record and the queue

To *misread* digits is to go through a whole number digit by digit, which puts 10 before 9, or to
take a decimal for a whole number, which puts .9 before .73. A *misread pair* is two books that a
misreader would swap. A range counts by the numbers that decide, so `v.7-9` and `v.10-12` are such a
pair, as are `no.1-6` and `no.1-12`, but `v.9` and `v.9-10` aren't.

- **Proved:** A rule gets a cross just when an error names it. Otherwise it gets a tick just when
  that's earned:
  - In an arrangement, the rule must decide some pairs, and all of them must be the right way round.
    A shelf that's just as it was dealt earns nothing.
  - In an inspection, a book that breaks the rule must be found, with no needless flag.
  - Rules 2, 3, 5 and 7, on digits, must also decide a misread pair. In an inspection, both of its
    books must stay.
- **Proved:** Someone who misreads a rule's digits all along the shelf never gets its tick. That
  doesn't cover other mistakes, such as misreading only copies, or filing a range by its last
  number.
- **Proved:** A rule's record gains each tick or cross, and keeps the last five.
- **Proved:** Each error's segment and rule join the queue of drills, once, and nothing else does.
  The shelf's first error is drilled next. A drill leaves the queue only when it's done perfectly.

### Invented shelves

Work letters, year letters, issues, parts and copies are a label's *extras*. Every segment has a
drill, and one that can be missing has another for that, where some labels may be identical.

- **Proved:** Dealing always ends, and never crashes. That supposes the same of comparing two
  labels, which is proved separately. Putting a shelf out of order neither adds nor loses a book.
- **Proved:** A shelf to arrange has at least three books to move, and one to inspect has one to
  three. In a drill to inspect, every correction names the drill's segment and rule, whatever is
  flagged.
- **Proved:** A drill's labels agree up to its segment, and its rule decides between every two. In a
  drill on rule 8, half of them lack the segment, and the rule decides between the halves.
- **Proved:** A drill on rule 2, 3, 5 or 7 has a misread pair. In an inspection, such a pair stays,
  whatever is flagged, so no right answer looks right to a misreader.
- **Proved:** A drill on class letters has two such as Q and QA, and one on work letters has two
  such as Ha and Har.
- **Proved:** No invented label has more than two extras.
- A drill on an extra also has one later extra, if there is one, and other drills have none. A mixed
  shelf has one extra of letters and one of numbers. No invented label has a range.
- A mixed shelf to arrange tries at least five rules. For each of rules 2, 3, 5 and 7, at least 60%
  of those catch a misreader. On at least half of all mixed shelves, an extra decides between
  neighbors.
- The number of misplaced books varies, and such a book is often where a misreader would put it.

### Links

- **Copy link** shares a shelf as it was dealt. A trainer can also write a link of 2 to 12 labels,
  as in the example, and may add `&exercise=inspect`.
- A link carries no drill, and so can't clear one. If it's opened and checked again, it counts
  again.
- A link that can't be read stays in the address, to be mended. Its warning names the first bad
  label, or else the wrong count, or else the unknown exercise, and stays until it's dismissed.

### What's saved

- The record and the queue stay in the browser, and two tabs both add to them. They change only when
  you check a shelf or clear them.
- **Proved,** on Stet's experimental model of a page: Only checking a shelf, Clear my record and
  keeping the tab's shelves can save anything. Only a checked shelf is recorded, and Clear my record
  acts only after a yes.
- Each exercise keeps its shelf through a reload, or a look at the other. Back and Forward show the
  tab's latest shelves, so a checked shelf stays checked.
- A change of drill carries over to the other exercise, unless there's half-done work there.
- Records, queues, shelves and links from older versions of the page still open. Their labels are
  read, printed and filed as they were, unless one has a `vol`, `no` or `pt` that's now refused.

## Limits

- Stet's pages are experimental, and this one has been tried only in Chromium.
- Some real labels are refused. A date can't come before a Cutter (`GV722 1996 .A1`) or after a
  volume (`Q1 .N2 v.1-3 1998`), and a range can't be shortened (`Q1 .N2 no.1998-99`).
- A range that's pasted with a non-breaking hyphen or a minus sign is refused, and the advice quotes
  what looks like a plain hyphen.
- A short word after a Cutter, as in `QA76 .P98 REF`, is taken for work letters, with no advice.
- In high contrast (forced colors), the spines lose their highlights and no number is red, though
  the page's words point to both. The cards keep their highlights.
- A new shelf replaces half-done work without asking, even from Drill this under Which comes first?
- What's typed under Which comes first? is lost at a reload.
- If two tabs check a shelf within about 20 ms of each other, one result can be lost.

## The code

Under site/src, rules/ has the labels, the filing order and the marking. shelves/ invents books and
deals them, and practice/ has a round and the record. None of those has vars or views. session.stet
holds the state, and views/ draws it.

Claims stand on the functions that they're about, or in the files named `_laws` and in
shelves/variety.stet, which never run. Tests are in the .tests file of their module or their
subject, and helpers.tests has what the page's tests share.

Of Stet's parts, the page uses the look, extra/sortable, tabs, dialog, toasts and icons. It leaves
extra/data_table, since nothing here is a table: a correction is a card of prose around two labels.
