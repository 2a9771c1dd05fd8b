# Reviews

## 2027-01-09, at c71255a
Rectangles are x, y, width and height. A plan takes 400 ms with the default options, unless it says
otherwise. *Early* means with `early_entrances` on. Rows are 300 by 40, from (0, 0) down with no gaps,
and the note is (400, 0, 100, 40), listed last.

### What I tried
I called the library from another project, added as README.md says, and built and ran the demo.
- About 500,000 random plans and redirects, with the option on and off, against a checker of my own.
  They were boards with columns, labels, badges, dialogs and collapsed rows, and small tangles with
  many ties. It checked both ends, overlaps, covering, parents, windows, offsets, fades, `lifted`, and
  when each new box appears. It found some 80 unexplained waits, and none in the 190,000 runs that had
  no tiny boxes. The few that I read were among boxes 1 to 4 units wide, so I put them down to rounding.
- Durations from 1 µs to 2^62 µs, times far outside the plan, and the ends of the range of coordinates.
- 1,000 boxes as lists, grids, scatters and deep trees, which took up to 0.2 s to plan. Longer
  durations allow more waves, and a shuffled list took 0.8 s for a 10 s plan and 2.5 s for a 60 s one.
- Long runs of redirects, and the gaps that README.md, NOTES.md and the last closing note name.

### Bugs
**1. One removed row freezes the whole layout for as long as redirects keep coming.**
- *Input.* Rows a, b, c, d become b, c, d and the note, early, in 600 ms. Every 100 ms, redirect to
  b, c, d in a random order and the note, again early and in 600 ms. Do that 600 times.
- *Right answer.* Once a has faded from sight, the rows move and the note appears. This is the case
  that the ticket on early entrances was filed for, and both happen if a is never removed.
- *What it did.* In the whole minute no row moved by one unit, and the note was in no frame. Row a was
  still in the frame, with opacity 0.0000000000009.
- It's the same for 400 ms plans that are redirected every 50 ms. With the option off, the rows
  freeze too. The ticket's own 400 ms and 100 ms lose the note if nothing moves: take a, b, c, d to
  a, b, c and the note, and keep redirecting to that same layout.
- Each redirect alone follows NOTES.md ("can be seen until the exits are over"), so the owner may have
  to change a rule. README.md warns only that "little will move" if you redirect on every frame.

**2. A new box waits for a box that's lifted.** It's rare, and I had to build the input by hand.
- *Input,* early, with each layout in this order:

  | Old | New |
  |-|-|
  | Q (1000, 100, 50, 50) | Q (1000, 100, 50, 50) |
  | M (500, 70, 10, 10) | C (1000, 0, 0, 0), in Q |
  | P (0, 0, 300, 40) | M (505, 75, 0, 0) |
  | C (1000, 0, 40, 40), in P | S (0, 0, 300, 40) |
  | S (0, 40, 300, 40) | W (0, 60, 1050, 60) |
  | | P (0, 40, 300, 40) |
  | | N (990, -10, 60, 60) |

- *Right answer.* N has opacity 0.5 at 50 ms, as it does if W is left out. Only C is ever in N's
  place, and C is lifted. README.md and NOTES.md say that a new box "doesn't wait if either is lifted".
- *What it did.* It lifted P and C, but N couldn't be seen until 300 ms, and had opacity 0.5 at 350 ms.

**3. A box bends though it holds one that stands still.** It takes nesting that turns inside out.
- *Input.* Old: A (0, 0, 10, 10), B (0, 0, 10, 10) in A, x (0, 0, 5, 5) in B, and post
  (50, 50, 10, 10). New: B (100, 100, 10, 10), A in B, x in A, and post. Only B moves.
- *Right answer.* B goes straight and is lifted over the post, as it is if A is left out and x stays
  in B. It holds x in both layouts, and NOTES.md says "A box never bends if it holds one that stands
  still".
- *What it did.* B turned a corner, and was at (100, 0) at 200 ms.

### For the owner to decide
These follow the rules as they're written, but could hurt a user.
- **Early entrances can hide a card behind the column that it's leaving.** Columns L (0, 0, 100, 300)
  and R (100, 0, 100, 300) stand still. A card goes from (110, 10, 80, 40) in R to (10, 10, 80, 40) in
  L, and a tip (60, 40, 50, 20) enters in L, listed after it. With the option off, the card is above
  both columns. With it on, R gives way, so the card drops wholly behind R as the moves start.
- **A window that changes size at all holds back every new box in it.** README.md advises nesting
  everything in a window. If that goes from 600 to 601 wide, a note in it isn't early.
- **A row that's inserted in a list gains almost nothing from the option.** One that's put above two
  others is first seen at about 280 ms, against 300 ms. NOTES.md has this as its first open question.
- **A tile can step wholly out of a pane that changes size.** A pane (0, 100, 200, 40), in a window
  (0, 0, 400, 400), widens to 210. It holds still content (0, 100, 200, 400), in which two 40 by 40
  tiles at (0, 100) and (40, 100) swap. At 200 ms one has its top at 140, where the pane would clip
  all of it. README.md names this gap.
- **A negative `time_per_wave` panics** as the `Options` are made, where other bad input is a failure
  that can be caught.

## 2027-01-09, a second look, at 401c543
The code is as the review above saw it, so its bugs stand. Rectangles, rows and *early* are as there.

### What I tried
I called the library from another project, and looked where that review didn't.
- About 10,000 random plans with a redirect each, under mixed options. No pose changed if I renamed
  the keys to odd text, listed children before their parents, shifted everything, added a box far
  away or nested everything in a huge window.
- 800 plans and redirects built as JavaScript, with huge coordinates and durations among them. Their
  frames were just those of the native build. I didn't try Wasm.
- Lifts against known answers: lists against the fewest that would do, and 4,000 boards on which one
  or two cards moved. No board lifted more cards or columns than the cards that I moved.
- 17 kinds of change to 1,000 boxes, which took up to 0.3 s to plan, or 2.8 s with no limit on waves.
  Runs of 300 redirects on 13 kinds of piles, trees and lists got no slower as they went.
- Whether boxes ever arrive while redirects keep coming, and which is on top where two overlap.

### Bugs
**1. Boxes stop short of their places for as long as redirects keep coming.** It isn't bug 1 above,
since nothing is removed.
- *Input.* In each case the new layout also has a progress bar (400, 0, n, 10), which is one unit
  wider each time. Redirect every 100 ms, 600 times, with the other boxes' new places unchanged.

  | Change | Each plan | What it did, from 3 s to the end of the minute |
  |-|-|-|
  | Rows a, b swap | 1 s | The rows stood on top of each other, with tops at 23 and 17, and a was lifted. |
  | Tiles a (0, 0, 40, 40) and b (48, 0, 40, 40) swap | 1 s | a hung at (40, -40), wholly out of its row. |
  | Rows a, b become new, a, b | 400 ms, early | a stood at 39, and not 40. The new row was in no frame. |

- *Right answer.* Boxes whose places don't change again get there, if slowly, and the new row then
  appears. README.md says that an inserted row "appears once the others have made room", and warns
  that little will move only "if you redirect on every frame". Ten a second is the ticket's own pace.
- It's the same without the bar. With 1 s plans, a lone box that has 17 units to go never sets off.
- With units of 1/64, tiles end within a pixel of their places, but the new row still never appears.
  It does appear if the rows have gaps of 8.
- Each redirect alone follows NOTES.md, so the owner may have to change a rule here too.

### For the owner to decide
These follow the rules as they're written, but could hurt a user.
- **A box that starts on top can drop behind what it overlaps as it sets off.** It takes no option,
  since boxes move in the new layout's order. In the first two cases, columns L (0, 0, 100, 300) and
  R (120, 0, 100, 300) stand still, and are listed first.
  - *A dropped card.* It's dragged to (130, 10, 80, 40) with no parent, and goes back to
    (10, 10, 80, 40) in L. At 1 ms it's wholly behind R.
  - *A pile.* Two cards are at (130, 10, 80, 120) in R, and the top one goes to (10, 10, 80, 120) in
    L. At 1 ms it's wholly behind the other. Going from L to R, it stays on top.
  - *A redirect that changes nothing.* Rows a, b, c, d become d, a, c, b. At 200 ms d is above b, and
    overlaps half of it. Redirect then to the same layout, and 1 ms later b is above d.
- **A short move can still be over within a frame,** if a box in its wave bends. A box goes from
  (0, 0, 40, 40) to (48000, 48000), around a post at (24000, 24000, 40, 40). A row at
  (-500, 0, 300, 40) then goes 40 down in about 5 ms. With a way of 1,000 by 800 it takes about 33 ms.
  The ticket on short moves gave a least share to waves, and left their legs as they were.
- **Rows that overlap by one unit, as with shared borders, are lifted all the way down.** Of 100 rows
  that are 39 apart, move the first to sixth place. Each row covers the one before, so 95 are lifted,
  against 1 if they're 40 apart.
- **A redirect can double a detour.** The tiles of bug 1 swap in 400 ms, and a steps 45 up. Redirect
  at 100 ms to the same layout, and it goes 83 up.
- **Needless lifts aren't rare in a full shuffle.** Rows a, b, c, d, e become c, e, a, b, d, and a, b
  and e are lifted, where c and e would do. Without bends, a third of the shuffles of 20 rows had one
  to three lifts too many. When just one to three rows were moved, under 1% had any.
