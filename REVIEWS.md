# Reviews

## 2027-01-09, at c71255a
Rectangles are x, y, width and height. A plan takes 400 ms with the default options, unless it says
otherwise. *Early* means with `early_entrances` on. Rows are 300 by 40, from (0, 0) down with no gaps,
and the note is (400, 0, 100, 40), listed last.

### What I tried
I called the library from another project, added as README.md says, and built and ran the demo.
- About 500,000 random plans and redirects, with the option on and off, against a checker of my own.
  They were boards with columns, labels, badges, dialogs and collapsed rows, and small tangles with
  many ties. It checked both ends, overlaps, covering, parents, windows, offsets, fades, `lifted`, and
  when each new box appears. It found some 80 unexplained waits, and none in the 190,000 runs that had
  no tiny boxes. The few that I read were among boxes 1 to 4 units wide, so I put them down to rounding.
- Durations from 1 µs to 2^62 µs, times far outside the plan, and the ends of the range of coordinates.
- 1,000 boxes as lists, grids, scatters and deep trees, which took up to 0.2 s to plan. Longer
  durations allow more waves, and a shuffled list took 0.8 s for a 10 s plan and 2.5 s for a 60 s one.
- Long runs of redirects, and the gaps that README.md, NOTES.md and the last closing note name.

### Bugs
**1. One removed row freezes the whole layout for as long as redirects keep coming.**
- *Input.* Rows a, b, c, d become b, c, d and the note, early, in 600 ms. Every 100 ms, redirect to
  b, c, d in a random order and the note, again early and in 600 ms. Do that 600 times.
- *Right answer.* Once a has faded from sight, the rows move and the note appears. This is the case
  that the ticket on early entrances was filed for, and both happen if a is never removed.
- *What it did.* In the whole minute no row moved by one unit, and the note was in no frame. Row a was
  still in the frame, with opacity 0.0000000000009.
- It's the same for 400 ms plans that are redirected every 50 ms. With the option off, the rows
  freeze too. The ticket's own 400 ms and 100 ms lose the note if nothing moves: take a, b, c, d to
  a, b, c and the note, and keep redirecting to that same layout.
- Each redirect alone follows NOTES.md ("can be seen until the exits are over"), so the owner may have
  to change a rule. README.md warns only that "little will move" if you redirect on every frame.

**2. A new box waits for a box that's lifted.** It's rare, and I had to build the input by hand.
- *Input,* early, with each layout in this order:

  | Old | New |
  |-|-|
  | Q (1000, 100, 50, 50) | Q (1000, 100, 50, 50) |
  | M (500, 70, 10, 10) | C (1000, 0, 0, 0), in Q |
  | P (0, 0, 300, 40) | M (505, 75, 0, 0) |
  | C (1000, 0, 40, 40), in P | S (0, 0, 300, 40) |
  | S (0, 40, 300, 40) | W (0, 60, 1050, 60) |
  | | P (0, 40, 300, 40) |
  | | N (990, -10, 60, 60) |

- *Right answer.* N has opacity 0.5 at 50 ms, as it does if W is left out. Only C is ever in N's
  place, and C is lifted. README.md and NOTES.md say that a new box "doesn't wait if either is lifted".
- *What it did.* It lifted P and C, but N couldn't be seen until 300 ms, and had opacity 0.5 at 350 ms.

**3. A box bends though it holds one that stands still.** It takes nesting that turns inside out.
- *Input.* Old: A (0, 0, 10, 10), B (0, 0, 10, 10) in A, x (0, 0, 5, 5) in B, and post
  (50, 50, 10, 10). New: B (100, 100, 10, 10), A in B, x in A, and post. Only B moves.
- *Right answer.* B goes straight and is lifted over the post, as it is if A is left out and x stays
  in B. It holds x in both layouts, and NOTES.md says "A box never bends if it holds one that stands
  still".
- *What it did.* B turned a corner, and was at (100, 0) at 200 ms.

### For the owner to decide
These follow the rules as they're written, but could hurt a user.
- **Early entrances can hide a card behind the column that it's leaving.** Columns L (0, 0, 100, 300)
  and R (100, 0, 100, 300) stand still. A card goes from (110, 10, 80, 40) in R to (10, 10, 80, 40) in
  L, and a tip (60, 40, 50, 20) enters in L, listed after it. With the option off, the card is above
  both columns. With it on, R gives way, so the card drops wholly behind R as the moves start.
- **A window that changes size at all holds back every new box in it.** README.md advises nesting
  everything in a window. If that goes from 600 to 601 wide, a note in it isn't early.
- **A row that's inserted in a list gains almost nothing from the option.** One that's put above two
  others is first seen at about 280 ms, against 300 ms. NOTES.md has this as its first open question.
- **A tile can step wholly out of a pane that changes size.** A pane (0, 100, 200, 40), in a window
  (0, 0, 400, 400), widens to 210. It holds still content (0, 100, 200, 400), in which two 40 by 40
  tiles at (0, 100) and (40, 100) swap. At 200 ms one has its top at 140, where the pane would clip
  all of it. README.md names this gap.
- **A negative `time_per_wave` panics** as the `Options` are made, where other bad input is a failure
  that can be caught.
