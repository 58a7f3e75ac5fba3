# Putting the Shelf in Order

A drill for library trainees, on call numbers in the Library of Congress style, such as
`QA76.73 .P98 L88 2013b v.2 c.3`. Some of those digits are whole numbers and some are decimals. The
page finds the rule behind each book that you misplace, and builds a shelf where that rule decides.

It's written in Stet and has no server. Stet's pages are experimental, and this one has been tried
only in Chromium.

    stet run --watch    # serves it at http://127.0.0.1:8080
    stet test           # runs the tests, which need Node 22.15 and Chromium
    stet prove          # proves the claims
    stet release        # writes the site to site/dist

## What a label has

The segments are compared in this order. All but the first two may be missing, and then rule 8
decides.

| Segment | As in | Rule |
|-|-|-|
| Class letters, number and decimal | `QA76.73` | 1, 2 and 3 |
| First Cutter, and its work letters | `.P98 Ha` | 4 and 5, and 9 |
| Second Cutter, and its work letters | `L88x` | 4 and 5, and 9 |
| Year, and its letter | `2013b` | 6, and 9 |
| Volume, issue, part and copy | `v.2 no.3 pt.1 c.2` | 7 |

- Work letters are one to three letters after a Cutter. A single one must touch its digits, as a
  year letter must touch the year.
- A volume may be typed `vol. 2`, and a copy `copy 2`. With their point, `v.`, `vol.`, `no.`, `pt.`
  and `c.` are never work letters or a year letter. If they're out of order, the refusal gives the
  order.
- Anywhere after the class, `vol`, `no` or `pt` with no point and then a number is refused, typed or
  linked, and the advice shows `v.2`, `no.3` or `pt.1`. A fault in an earlier Cutter is named first.
  The rule has one limit: with a capital first letter, between a Cutter and a year, the word is work
  letters, since the page prints them so. `Q1 .N2 No 1998` is read that way, and gets no advice.
- A volume, an issue or a part may be a *range*, such as `v.1-3`, but a copy or a year can't. It's
  typed with a hyphen or a dash (–), with or without spaces. Each number has a volume's limits on
  digits, and the second must be greater than the first.
- A range files by its first number, as a whole number, under rule 7. So `v.9-10` comes after `v.3`
  and before `v.11`. No drill is on ranges, and no invented label has one.
- Of two that start alike, as `v.1`, `v.1-3` and `v.1-12` do, the one that ends sooner comes first,
  under rule 7, whatever follows. So `v.1 no.9` is before `v.1-3 no.2`.
- Spellings that print alike are identical labels, and every printed label reads back as itself.
- Work letters, year letters, issues, parts and copies are a label's *extras*. Each has a drill, and
  another for when it's missing. An invented label has at most two of them.
- At least half of the mixed shelves have neighbors that an extra decides. At least 60% of those to
  arrange catch someone who misreads a rule's digits, for each of rules 2, 3, 5 and 7.
- An inspector ticks one of those four rules only if the wrong reading would swap two books that stay.
- Apart from a word that lacks its point, labels that were accepted before there were extras or
  ranges are read, printed and filed as they were, and the records, queues, shelves and links of that
  time still work.

## Using it

- **Arrange** eight books by dragging, by tapping a label and then its new place, or with Space and
  the arrow keys. Or **inspect** twelve, and flag the one to three that are misplaced. Escape or Tab
  puts back a book that's in the hand. So does a click away from the bookcase, on anything but Check
  the shelf, and that click leaves the focus and the page where it would with an empty hand.
- **Check the shelf** to see which books have to move, where to, and why. A card names the staying
  books on each side of its gap, and gives the order of any books that share it. A book that's still
  in the hand is put down where it's shown, so the order on the screen is the one that's marked.
- **Drill** a mistake. It waits in a queue until you get a drill on it entirely right. Each rule's
  card also starts a drill, and shows how its last five shelves went.
- **Compare** two call numbers of your own, at the foot of the page.
- **Share** a shelf with Copy link. A trainer can write one of 2 to 12 labels by hand, as in
  `?shelf=QA9,QA76.5,QA76 .B2`, and add `&exercise=inspect` if they like. A link that can't be read
  stays in the address, to be mended. Its warning names the first bad label, or else the wrong count,
  or else the unknown exercise, and stays until it's dismissed.

The queue and the record stay in the browser, and change only when you check a shelf or agree to
clear them. Each exercise keeps its shelf through a reload, or a look at the other. A change of
drill carries over to the other exercise, unless there's half-done work there. Back and Forward show
the tab's latest shelf, and not the one that was left there, so a checked shelf stays checked.

## The rules that it keeps

### Proved

These rules are about what the page works out. Reading a label, drawing an answer and saving it are
only tested, and so are the tables that say how each segment is read and which rule it has.

A *best answer* is a smallest set of books whose moving would put the shelf right. The other books
*stay*. To *misread* digits is to go through a whole number digit by digit, which puts 10 before 9, or
to take a decimal for a whole number, which puts .9 before .73.

Filing and marking, for any shelf:

- **The first segment that differs decides.** A missing segment comes first, letters go
  alphabetically, and whole numbers and decimals go by their value. A range goes by its first
  number, and in a tie by where it ends. Two different labels have exactly one right order, and the
  order has no circles.
- **Only a volume, an issue or a part is ever a range,** and its second number is greater than its
  first. That holds because each label is checked as it's read. That a good range is accepted, and a
  bad one gets advice, is only tested.
- **Identical labels may stand in either order.** A shelf gets no corrections just when it's in order.
- **The corrections are the fewest possible.** So one misplaced book is one correction, however many
  others it shifts.
- **Each correction is true.** It names the nearest staying book that this one is on the wrong side
  of, the first segment where the two differ, and the rule listed for that segment. If one of them
  lacks the segment, it names "nothing before something".
- **A misplaced book is sent to a gap where it's in order** with the books that stay. The shelf's
  right order has each book once, in filing order.
- **Doing just what the cards say puts the shelf in order.** That's proved of the neighbors and the
  order that are worked out for each card. Their words, and that they never contradict each other,
  are only tested.

A checked shelf, whatever is flagged:

- **An error is a book that has to move and wasn't flagged,** so one misplaced book costs at most
  one. Only an inspector has flags. Once a shelf is checked, moving or flagging a book does nothing.
- **Any best answer is accepted, and no other is.** An inspection is perfect just when its flags are a
  best answer, and an arrangement just when it's in order.
- **Each flag counts once,** as a book found or as needless. No other best answer would make fewer
  of them needless.
- **A rule gets a cross just when an error names it.**
- **A rule with no cross gets a tick just when it's earned.**
  - In an arrangement, the rule must decide some pairs of books, and they must all be the right way
    round. A shelf that's just as it was dealt earns nothing. Remembering how it was dealt is only
    tested.
  - In an inspection, a book that breaks the rule must be found, with no needless flag. So flagging
    every book earns nothing.
  - Rules 2, 3, 5 and 7, on digits, also need a pair that the rule decides and a misreader would swap.
    In an inspection, both must be books that stay.
- **Someone who misreads a rule's digits all along the shelf never gets its tick.** That doesn't cover
  other mistakes, such as misreading copies but not volumes, or filing a range by its last number.

The queue and the record, each time that a shelf is recorded:

- **Every mistake joins the queue,** once, and nothing else does. A mistake is an error's segment and
  rule, and the shelf's first is drilled next.
- **Only a perfect drill on that mistake takes it off.**
- **A rule's record gains the shelf's tick or cross,** if there is one, and keeps the last five.

Saving, where the proofs rest on Stet's experimental model of a page:

- **Only three things can save:** checking a shelf, Clear my record, and keeping the shelves for a
  reload. What each of them saves is only tested.
- **Only a checked shelf is recorded, and Clear my record acts only after a yes.**

Every shelf that the page invents, though not one from a link:

- **Dealing it always ends, and never crashes.** That supposes the same of comparing two labels, which
  is proved separately. Putting a shelf out of order neither adds nor loses a book.
- **A drill's labels agree right up to its segment,** and its rule decides between every two of them.
  In a drill on "nothing before something", half of them lack the segment, and it decides between
  each of those and each of the others.
- **A drill on a class number, a decimal, Cutter digits, a volume, an issue, a part or a copy** has a
  pair that a misreader would swap. On a shelf to inspect, such a pair is among the books that
  stay, whatever is flagged. So no right answer looks right to someone who misreads those digits.
- **A drill on class letters** has a lone letter and a pair that starts with it, such as Q and QA.
  One on work letters has a pair where one starts the other, such as Ha and Har.
- **No label has more than two extras.**
- **A shelf to arrange has at least three books to move, and one to inspect has one to three.** In a
  drill to inspect, every correction names the drill's segment and rule, whatever is flagged.

### Only tested

- The tables that give the segments' order, which of them are whole numbers or decimals, which rule
  each one has, and how many books each exercise has.
- Reading and printing call numbers and links, including that a printed label reads back, that a word
  with no point is refused, and that older spellings are read as they were.
- That the session deals the drill that was asked for, records each checked shelf just once, and
  keeps what two tabs record, and that Back and Forward show the tab's latest shelves.
- What's saved, restored or put aside, including what was saved before there were extras, that the
  task that keeps the shelves leaves the record alone, and that only Check the shelf checks one.
- All that the page draws and says, including the counts in the heading, and that a drag doesn't
  carry over to a new shelf.
- That the book in the hand is drawn where it's held, however far the page is scrolled, that the
  shelf is marked in the order on the screen, and what a click elsewhere does.
- That a book's gap is the nearest that suits it, and that the right order leaves identical labels
  as they stood.
- That shelves vary: a mixed one to arrange tries at least five rules, the number of misplaced books
  changes, and such a book is often where misreading its digits would put it.
- How often a mixed shelf has neighbors that an extra decides, and how often it catches a misreader.
  Over 1,000 shelves to arrange, that last is 71 to 74%, by rule.

### Checked as it runs

- A label that's typed, linked or saved is well formed.
- A saved shelf's flags are on different books of an inspection, and a saved queue has only real
  drills, each once. What fails that is ignored.
- A book that's moved or flagged is on the shelf.

## Where the brief was silent

- A link that's opened and checked again counts again.
- A new shelf doesn't ask before it replaces half-done work.
- What's typed under Which comes first? isn't kept at a reload.
- A missing segment has its drills too, though several of their labels may be identical.
- A link has only the labels and the exercise. It carries no drill, and so can't clear one.
- A date before a Cutter is refused. So is a zero that adds nothing, as in `.50` or `c.02`, so labels
  that tie are always identical.
- A space may be typed between a Cutter's letter and its digits, unless there are four of them.
  So `.H 1920` is refused, as a letter with no digits and then a year.
- Either case will do, except that a small `v` or `c` is a Cutter's letter only just after a point.
  So `v2` and `c2` are refused, `V2` and `.v2` are Cutters, and `v.2` is a volume.
- A single letter that touches the digits after it is never a work letter. So `.P98x1998` has the
  second Cutter X1998, and `.P98x 1998` has a work letter and a year.
- Letters that run together are one word. So `1920bc.2` is refused, or else `sec.2` would be read as
  the work letters Se and copy 2.
- Work letters are compared by their letters alone, so `.B43 Ha` comes before `.B43x`.
- A tick for rule 7 goes by the numbers that decide. So `v.7-9` and `v.10-12` are a pair that the
  wrong reading would swap, and so are `no.1-6` and `no.1-12`, but `v.9` and `v.9-10` aren't.
- On a sticker, a range of more than eight characters, such as `v.100-101`, breaks after its hyphen.
- A drill on an extra also has one later extra, if there is one, and the other drills have none. A
  mixed shelf has one extra of letters and one of numbers.
- A misplaced book is compared with the nearest staying book that it's on the wrong side of, since
  that's the comparison that went wrong.
- Flagging a book that can stay isn't counted as an error, or one stray could cost several. It's
  reported, and that shelf earns no credit and clears no drill. Its card comes after the
  corrections, compares it with the nearest staying book on each side, and queues nothing.

## The code

Under site/src, rules/ has the labels, the filing order and the marking. shelves/ invents books and
deals them, and practice/ has a round and the record. None of those has vars or views. session.stet
holds the state, and views/ draws it. Claims stand on the functions that they're about, or in the
files named `_laws` and in shelves/variety.stet, which never run.

Of Stet's parts, the page uses the look, extra/sortable, tabs, dialog, toasts and icons. It leaves
extra/data_table, since nothing here is a table: a correction is a card of prose around two labels.
