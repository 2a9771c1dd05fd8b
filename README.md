# relayout

This package plans the animation from one layout of boxes to another, such as a list that's sorted
or a card that changes columns. If every box slid straight to its new place at once, they would pass
through each other. So the plan makes some boxes wait, sends some on a detour, and lifts a few above
the rest.

You give it the keyed rectangles before and after, their nesting and a duration. The plan then gives
you each box's rectangle, opacity and stacking level at any moment. The package draws nothing
itself, and needs no clock or other port.

## Planning and drawing a change
Add the package to your program with `stet add PATH/TO/THIS/FOLDER local/relayout`. Make a plan
once, when the layout changes. Then, each time that you draw, ask it for the frame at the time since
the change, and draw the *poses* in that frame in the order given.

```stet
import local/relayout { Item, Rect }

fn main() {
  // Two wide rows swap places, and a third appears. A Rect is made from x, y, width and height.
  before = [
    Item { key: "milk", rect: Rect(0, 0, 300, 40) },
    Item { key: "eggs", rect: Rect(0, 40, 300, 40) },
  ]

  after = [
    Item { key: "eggs", rect: Rect(0, 0, 300, 40) },
    Item { key: "milk", rect: Rect(0, 40, 300, 40) },
    Item { key: "tea", rect: Rect(0, 80, 300, 40) },
  ]

  plan = relayout.plan(before, after, 400ms)

  // A real program would read its clock on each frame, and paint where this prints.
  for time in [0ms, 100ms, 350ms, 400ms] {
    Console.print("At {time}:")
    for pose in plan.frame(time) {
      mark = if pose.is_lifted { ", lifted" } else { "" }
      Console.print("  {pose.key}: top {pose.rect.top}, opacity {pose.opacity}{mark}")
    }
  }
}
```
```text
At 0s:
  milk: top 0, opacity 1
  eggs: top 40, opacity 1
At 100ms:
  eggs: top 30, opacity 1
  milk: top 10, opacity 1, lifted
At 350ms:
  eggs: top 0, opacity 1
  milk: top 40, opacity 1
  tea: top 80, opacity 0.5
At 400ms:
  eggs: top 0, opacity 1
  milk: top 40, opacity 1
  tea: top 80, opacity 1
```

The rows are too wide to go around each other, so milk is *lifted* and passes above eggs. You might
draw a lifted box with a shadow.

To watch five common changes play, build the demo with `stet build demo/main.stet -o tmp/demo`, run
`tmp/demo > tmp/demo.html`, and open that page.

## Calls
| Call | What it does |
|-|-|
| `plan(before, after, duration, options)` | Makes a plan. The options can be left out. |
| `plan.frame(time)` | Returns the poses that can be seen, from the bottom up. |
| `plan.pose(key, time)` | Returns one box's `rect`, `opacity`, `level` and `is_lifted`, even if it can't be seen. |
| `plan.lifted()` | Returns the keys of the boxes that are lifted on the way. |
| `plan.duration()` | Returns the duration that it was given, even if it hurries and finishes sooner. |
| `plan.redirect(time, after, duration, options)` | Makes a plan from what this one shows at that time. The options can be left out, and the first plan's aren't used. |
| `collisions(before, after)` | Returns the pairs that would collide if every box slid straight at once. |

A layout is a list of items, and a box is known in both layouts by its key. To nest a box in
another, give its item a `parent: "key"`. All rectangles are in the same coordinates, and not their
parents'. A box is drawn above its parent, and above the siblings that are listed before it.

`plan` and `redirect` fail with `BadLayout` for a repeated key, an unknown parent or a box that's
nested in itself, and with `BadDuration` unless the duration is positive. `Rect` fails with
`BadRect` for a negative size or an edge more than 1,000,000,000 from the origin.

| Option | Default | What it does |
|-|-|-|
| `time_per_wave` | `100ms` | Allows one wave for each this much time for moving. A wave of short moves gets less time than one of long moves, but at least half of an equal share. Fewer waves mean more lifts. `0s` allows any number, which is slower to plan. |
| `may_bend` | `true` | With `false`, every box goes in a straight line. |
| `max_sidestep_percent` | `100` | Sets how far a box may step out of its line, compared with how far it goes. |
| `early_entrances` | `false` | With `true`, new boxes fade in while the others move. |

## What a plan does
A plan has three phases. In the *exits*, the boxes that leave the layout fade out. In the *moves*,
the boxes that stay go to their new places. In the *entrances*, the new boxes fade in.

Two boxes are *related* if one is nested in the other, at any depth, in either layout. Unrelated
boxes that are apart in both layouts are kept from colliding. If a straight move would collide, the
planner tries these in turn:

1. **A delay.** Boxes go in *waves*, so one can wait for its way or its place to clear.
2. **A bend.** The box turns a corner, or steps aside, passes and steps back.
3. **A lift.** The box is marked as lifted, and passes above the rest with all that's nested in it.

A box that starts and ends within the same parent stays within it. If a box is nested at any depth,
in both layouts, in a pane that stands still, and starts and ends within that pane, it stays within
that too. A box doesn't bend while it holds one that stands still.

To keep detours on screen, nest everything in a box for the window. A box that starts and ends
within the window then stays within the rectangle that covers the window's old and new places.

## Redirecting a plan
If the layout changes again before a plan has finished, redirect the plan. You get an ordinary plan,
with its own time from zero, which can be redirected in turn. The first plan is unchanged.

```stet
import local/relayout { Item, Rect }

fn main() {
  before = [
    Item { key: "milk", rect: Rect(0, 0, 300, 40) },
    Item { key: "eggs", rect: Rect(0, 40, 300, 40) },
  ]

  after = [
    Item { key: "eggs", rect: Rect(0, 0, 300, 40) },
    Item { key: "milk", rect: Rect(0, 40, 300, 40) },
  ]

  // Halfway through the swap, someone presses undo.
  swap = relayout.plan(before, after, 400ms)
  undo = swap.redirect(200ms, before, 400ms)

  for time in [0ms, 200ms, 400ms] {
    for pose in undo.frame(time) {
      Console.print("{time} {pose.key}: top {pose.rect.top}, lifted {pose.is_lifted}")
    }
  }
}
```
```text
0s eggs: top 20, lifted false
0s milk: top 20, lifted true
200ms eggs: top 30, lifted false
200ms milk: top 10, lifted true
400ms milk: top 0, lifted false
400ms eggs: top 40, lifted false
```

The *picture* is the first plan's frame at that moment. The new plan starts with exactly that, and
keeps its order and lifted marks until the exits are over. A box that isn't in it is forgotten, and
enters like any other. Redirecting at or after the end of any plan is the same as planning from its
new layout. Redirecting at or before the start of a plan between two layouts is the same as planning
from its old one.

The picture counts as the old layout everywhere on this page, with these differences:

- **Nesting.** It's nested as the first plan's old layout until that plan's exits are over, and then
  as its new one. A parent that can't be seen is skipped, for the nearest outer one that can.
- **Fades.** A partly faded box that leaves fades out from the opacity that it has. One that stays
  keeps its opacity as it moves, and fades up during the entrances, unless those are early.
- **Lifts.** A lifted box stays lifted until the moves end or it has faded out, even if it stands
  still. Boxes that aren't lifted don't wait or bend for it.

**A long run of redirects hurries.** A *run* is a series of plans, which lasts until one of them
gets to its end or has nothing to do. Its deadline is four durations after its start. Each plan
plays in half the time that's left, but in no more than its duration and no less than a tenth of
that, and then holds the new layout. So nothing changes for the first two durations, and after that
the plans get quicker until one finishes. If the durations differ, each plan's time counts as a
share of its own duration.

So if redirects of one duration come at least a tenth of it apart, some plan shows its layout
exactly within four durations, whatever the units. Removed boxes are gone by then, and a box that's
given the same place each time is there, is opaque, and stays so.

## Early entrances
A new box usually waits for every move to end, so it's slow to appear if you keep redirecting. With
the option `early_entrances`, for a plan or a redirect, it fades in while the others move.

```stet
import local/relayout { Item, Options, Rect }

fn main() {
  before = [Item { key: "milk", rect: Rect(0, 0, 300, 40) }]
  after = [
    Item { key: "milk", rect: Rect(0, 40, 300, 40) },
    Item { key: "note", rect: Rect(400, 0, 100, 40) },
  ]

  plan = relayout.plan(before, after, 400ms, Options { early_entrances: true })
  for pose in plan.frame(50ms) {
    Console.print("{pose.key}: top {pose.rect.top}, opacity {pose.opacity}")
  }
}
```
```text
milk: top 3, opacity 1
note: top 0, opacity 0.5
```

The plan shares its time as usual, and every box in it is where it would have been. So the option
changes nothing if nothing moves.

A new box fades in at its new place from the end of the exits, for as long as the entrances take. A
partly faded box that a redirect keeps fades up then too, even as it travels. Once a new box has
appeared, it's in a redirect's picture like any other. It may have to wait for one of three reasons,
though never past the start of the entrances:

- **Its place is taken.** If a moving box is in its place or has yet to cross it, it waits until
  that has passed for good, and isn't lifted to go sooner. So a row that's inserted in a list
  appears once the others have made room. It doesn't wait if either is lifted, or if they're related
  or overlap in the new layout.
- **It's nested.** If it's nested, at any depth, in a box that moves or changes size, it waits for
  the entrances. If it's nested in a new box, it doesn't appear before that does.
- **It would hide another box.** It waits for the entrances if showing it would put a box behind an
  old parent or behind what it lies on, where the box is above that with the option off. The next
  section explains those terms. If it takes several new boxes to do so, the highest waits.

## What's drawn above what
While boxes move, the lifted ones are above the rest, and otherwise they're mostly in the new
layout's order. There are three exceptions. They change only levels and lifted marks, and never a
box's way or when it goes.

**A box stays above what it covers.** One box *covers* another if they're unrelated, it's drawn
above the other in both layouts, and they overlap in at least one. It then also covers all that's
nested in the other in both layouts. So a dialog is lifted along with a row behind it, even if it
stands still, and so are the boxes that are nested in the dialog or cover it, and so on.

In a redirect, covering goes by the order in the picture and in the new layout. If a box then
covers, through a parent, one that's above it in the picture, it rises above that once the exits are
over.

If either box is new and appears early, covering goes by the new layout alone, nesting included. So
a new dialog is lifted along with a row behind it too. A new box that waits for the entrances isn't
lifted, and lifts no other.

**A box stays above its old parent,** which is one that it's moving out of. So a card is above both
columns as it goes from one to the other. If a redirect catches it on the way, it keeps that old
parent, through further redirects, until some plan's moves have ended. An old parent gives way if
the nesting turns inside out, or if covering calls for that.

**A box stays above what it lies on.** One box *lies on* another if they're unrelated and both stay,
and it overlaps the other from above in the old layout but is apart from it in the new one, as a
dragged card does on its way back. This lifts nothing. Nesting, covering, lifts and the order of
boxes that overlap in the new layout come first.

Where no order suits every such pair, a pair that's in the right order stays so. The boxes that have
to rise are taken from the top of the old layout down, and each rises above all that it lies on,
except what has to stay above it by then.

## Limits
### Lifts and order
- The search is greedy, so it doesn't always find the fewest lifts. That's rare if just a few rows
  move, but common in a full shuffle. If rows a, b, c, d, e become c, e, a, b, d, then a, b and e
  are lifted, where c and e would do.
- Rows that overlap, even by one unit for a shared border, each cover the one before. So if one is
  lifted, the rows after it can be too, all the way down. Make such rows just touch instead.
- A box may still drop behind what it lies on as it sets off, if another rule comes first or no
  order suits every pair.

### Ways and timing
- Coordinates are whole numbers, so that boxes that touch never overlap by rounding. For movement
  finer than a pixel, use a finer unit, such as 1/64 of one.
- A box with no parent may step outside the layout.
- A pane that moves or changes size holds a box in only if it's the box's parent or its window. So a
  tile in scrolling content may step out of such a pane.
- A box can bend while it holds one that stands still, if the nesting turns inside out.
- A short move can be over within a frame, if a box in its wave bends a long way. Each wave gets a
  least share of the time, but the legs of a bend don't. In a plan of 400 ms, a row that goes 40
  takes under 6 ms if another box goes 48,000 around a corner.
- Making `Options` with a negative `time_per_wave` panics.

### Redirects
- A redirect keeps each box's place but not its speed, so a box that was moving stops and starts
  again.
- A redirect can nearly double a detour, since it plans afresh from where the box is. A tile that
  would step 45 aside can step 83 if it's redirected on the way, even to the same layout.
- Redirects that come less than a tenth of the duration apart, such as one on every frame, may never
  let a plan finish. Boxes can then stop short, and a removed one can hold up the rest, until the
  redirects slow down.
- A change that comes late in a run is hurried with the rest, even if no redirect follows it. A plan
  that hurries has time for fewer waves, so it may lift more boxes.

### New boxes that wait
- A window that changes size, even by one unit, holds back all that's new in it until the entrances.
- A new box can, rarely, wait for a lifted one, if that lift depends on which other new boxes appear
  early.
- In a tangle, a new box can rarely wait so as not to hide another, though it needn't.

### Time and memory
The time to plan grows with the square of the number of boxes. In bench/main.stet, 100 boxes that
all move take up to 4 ms, 1,000 up to 0.3 s, and 10,000 up to 14 s. A frame of 1,000 takes 0.05 ms.
Memory can grow with the square too: scrolling 2,000 rows by their whole length takes 70 MB, and
10,000 take 1.6 GB. With no limit on waves, the time can grow with the cube: a shuffle of 1,000 rows
takes 5 s, and one of 2,000 over a minute.

With early entrances, 1,000 boxes of which half are new take about 0.1 s, and 10,000 take 8 s, or 14
s if they're nested thousands deep. The time can grow with the cube if each new box that has to wait
makes another wait: a chain of 1,000 boxes that was built to do so takes 0.7 s. A tangle in which
most new boxes would hide another takes 0.3 s for 1,000 boxes, and about a minute for 10,000.

A redirect takes about the time and memory of a plan that size, and keeps no earlier plan. What can
add up is the parents that boxes are still leaving, which take at most one bit for each box and
parent. With 1,000 boxes that change parents at random every time, the first redirect takes up to 20
ms, and the thousandth in a row from 10 to 90 ms.

## What's proved, and what's only tested
### Proved
These hold for any layouts, duration and options, and for a redirect at any moment, however many
came before it.

**Every call gets an answer.**
- Valid layouts get a plan if the duration is positive, and all other input is refused. `plan`,
  `redirect`, `pose`, `frame` and `collisions` always finish, and never panic.
- Each box of the two layouts has a pose at any moment, and no other has.
- A frame holds the poses that can be seen, each once, and no others. Their levels rise, and the
  lifted boxes are above all the rest. `lifted` has every box that's ever marked as lifted.

**A plan starts and ends exactly.**
- At the end, every box of the new layout is in its place, opaque and not lifted, and no other box
  can be seen. A plan between two layouts shows the old one in that way at its start.
- A redirect starts with just the picture's boxes, each with the pose that it had. Their places,
  levels and marks last through the exits, and a lift lasts until the moves end or the box can't be
  seen.
- A box with the same rectangle in both layouts never moves. One that stays and starts out opaque is
  opaque all the way.
- If you keep redirecting a plan with its duration, at least a tenth of that apart, then within four
  durations there's a moment when every box of the latest layout is in its place and opaque, and no
  other can be seen.

**Boxes keep apart, and keep to their panes.**
- Unrelated boxes that are apart in both layouts are seen to overlap only if one is lifted. That
  includes rounding, and boxes that appear early. Each plan also checks this for the boxes that
  stay, and that check is proved to pass.
- A box that starts and ends within a still box that it's nested in, in both layouts, stays within
  it.
- `collisions` misses no pair of unrelated boxes, apart in both layouts, that would overlap as they
  slid. It lists only boxes that are unrelated, in both layouts and apart in both, in order and each
  pair once.
- If `collisions` lists nothing, a plan between those layouts lifts no box, and all slide straight
  to their places in step.

**A box stays above its parent, and above what it covers.**
- A box is always above a parent that it has in both layouts, and is lifted whenever that is. In a
  redirect, that's proved of every box that it's nested in at both ends.
- Of boxes that stay, each is above all that it covers, and is lifted whenever any of those is. In a
  redirect, that holds once the exits are over.
- Say that one box is nested in another or covers it in the new layout, and either is new. While
  both can be seen, the first is above the second, and is lifted whenever the second is.

**New boxes wait their turn, and no wave is too short.**
- A new box can't be seen during the exits. If entrances aren't early, or the box is nested in one
  that moves, it can't be seen until the entrances.
- Turning early entrances on for one plan or redirect moves no box in it, and makes none fainter. A
  later redirect can differ in both ways, since its picture has the boxes that appeared early.
- The time that's worked out for each wave is at least half of an equal share, rounded down to a
  microsecond. That the plan then gives the wave that time is only tested.

### What the proofs leave out
- Where a rule speaks of the exits, the moves or the entrances, it goes by the plan's own timing.
- Whether one box covers another goes by the plan's own first and last frames. That those draw a
  layout's siblings in the order that you gave is only tested.
- Once two boxes would collide, and in any redirect, the rule on overlaps could be met by lifting
  every box.
- They suppose that memory and time don't run out, and that Stet's standard library does what it
  claims.

`stet prove` says that one claim holds "only for the closures and arguments that this program
passes". That's the claim of `sheets.lying_on`, a helper that only the package can call, so it
leaves out no use of yours.

### Only tested
These are tested on examples and on generated layouts, and aren't proved.

**Few boxes give way.**
- Each pair that `collisions` lists really would overlap, before rounding.
- A box goes straight if its way is free, and so are the ways of all that hold it. It's then lifted
  only to stay above something that it, or a box that holds it, covers.
- Among a few boxes with no nesting, none is lifted or bent if waiting is enough, and only those
  that must wait do. That leaves out layouts in which two boxes could take turns in either order.
- A redirect delays and bends no box if no straight moves would collide.
- A new or still box is lifted only along with another, or if it was lifted in the picture. `lifted`
  has no box that's never marked.
- Putting boxes in groups that stand still and are in nobody's way changes nothing.
- A still pane allows just the detours that it would if it were the window.
- On fixed sets of layouts, the number that are lifted doesn't grow.

**Boxes move smoothly, and on time.**
- Nothing jumps, and a box stays within its parent and its window. One that keeps its offset in its
  parent keeps it all the way, and a badge stays on its corner.
- Each phase, wave and leg gets its share of the time, and a plan hurries when and as much as it
  should.
- Each fade has the right length, easing and opacity, and a lift is marked for as long as it should
  be.
- With early entrances, a new box does appear early, and waits only for the three reasons above.
  It's never ahead of a new box that holds it. The option changes nothing if nothing moves.
- In a run of redirects, a layout that has stopped changing comes to be shown in its own order, with
  nothing lifted.
- Redirecting at the start of a plan between two layouts, or at the end of any plan, gives the same
  poses as planning from that layout.

**The rest of the drawing order is right.**
- Siblings and unrelated boxes are in order, at the two ends as well as on the way.
- A box is above its old parents, unless they have to give way.
- A box stays above what it lies on, unless a lift or a chain of boxes that keep their order stops
  it.
- A box that's above an old parent, or what it lies on, without early entrances is so with them.
  Each plan also checks this as it's made.

**A `BadLayout` names the right box and fault.**

A few things are tested only on examples. They are which way a box steps aside and how far, how a
slide eases, which rectangles `Rect` refuses, who gives way to a box that's lifted in the picture,
and which box drops if not all can stay above what they lie on.
