# Putting the Shelf in Order

A drill for library trainees, on call numbers in the Library of Congress style, such as
`QA76.73 .P98 L88 2013 v.2`. Some of those digits are whole numbers and some are decimals. The page
finds the rule behind each book that you misplace, and builds a shelf where that rule decides.

It's written in Stet and has no server. Stet's pages are experimental, and this one has been tried
only in Chromium.

    stet run --watch    # serves it at http://127.0.0.1:8080
    stet test           # runs the tests, which need Node 22.15 and Chromium
    stet prove          # proves the claims
    stet release        # writes the site to site/dist

## Using it

- **Arrange** eight books by dragging, by tapping a label and then its new place, or with Space and
  the arrow keys. Or **inspect** twelve, and flag the one to three that are misplaced.
- **Check the shelf** to see which books have to move, where to, and why.
- **Drill** a mistake. It waits in a queue until you get a drill on it entirely right. Each rule's
  card also starts a drill, and shows how its last five shelves went.
- **Compare** two call numbers of your own, at the foot of the page.
- **Share** a shelf with Copy link. A trainer can write one of 2 to 12 labels by hand, as in
  `?shelf=QA9,QA76.5,QA76 .B2`, and add `&exercise=inspect` if they like.

The queue and the record stay in the browser. The shelf on show outlasts a reload, but one that's
waiting under the other exercise doesn't.

## The rules that it keeps

These are proved.

- **The first segment that differs decides.** A missing segment comes first, letters go
  alphabetically, and whole numbers and decimals go by their value. Two different labels have
  exactly one right order, and the order has no circles.
- **Identical labels may stand in either order.** A shelf gets no corrections just when it's in order.
- **The corrections are the fewest possible.** The other books are in order, and no larger set is.
  So one misplaced book is one correction, however many others it shifts.
- **Each correction is true.** It names a book that stays and that this one is on the wrong side of,
  the first segment where the two differ, and the rule listed for that segment. If one of them lacks
  the segment, it names "nothing before something".
- **Any best answer is accepted.** If an inspector flags a smallest set of books that would put the
  shelf right, no other book gets a correction.
- **A drill's labels agree right up to its segment,** and its rule decides between every two of them.
  In a drill on "nothing before something", it decides between each book of one half and each of the
  other.

These are only tested.

- The tables that say which segments are whole numbers or decimals, and which rule each one has.
- Reading and printing call numbers and links.
- That building a shelf always finishes, and that shuffling keeps its books.
- That a shelf to inspect has one to three strays, which in a drill break the drill's rule, and that
  a drill on digits has a pair which the wrong reading would swap.
- The count of books found and missed, the arrows, the shelf shown in the right order, the wording,
  the queue, the record, and all that the page draws or saves.

## Where the brief was silent

- A label has class letters and a number, and may have a decimal, two Cutters, a year and a volume.
  Copy numbers, work letters and dates before a Cutter aren't covered. A zero that adds nothing, as
  in `.50`, is refused, so labels that tie are always identical.
- A misplaced book is compared with the nearest staying book that it's on the wrong side of, since
  that's the comparison that went wrong.
- Flagging a book that can stay isn't counted as an error, or one stray could cost several. It's
  reported, and that shelf earns no credit and clears no drill.

## The code

Under site/src, rules/ has the labels, the filing order and the marking. shelves/ invents books and
deals them, and practice/ has a round and the record. None of those has vars or views. session.stet
holds the state, and views/ draws it.

Of Stet's parts, the page uses the look, extra/sortable, tabs, dialog, toasts and icons. It leaves
extra/data_table, since nothing here is a table: a correction is a card of prose around two labels.
