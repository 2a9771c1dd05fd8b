# relayout

Plans how boxes travel from one layout to another, so that few pass through each other. Give it the
keyed rectangles before and after, their nesting and a duration. The plan gives every rectangle, its
opacity and its stacking level at any moment. It draws nothing, and needs no clock or other port.

Add it with `stet add PATH/TO/THIS/FOLDER local/relayout`, and then:

```stet
import local/relayout { Item, Rect }

fn main() {
  // Two wide rows swap places, and a third appears. A Rect is made from x, y, width and height.
  before = [
    Item { key: "milk", rect: Rect(0, 0, 300, 40) },
    Item { key: "eggs", rect: Rect(0, 40, 300, 40) },
  ]

  after = [
    Item { key: "eggs", rect: Rect(0, 0, 300, 40) },
    Item { key: "milk", rect: Rect(0, 40, 300, 40) },
    Item { key: "tea", rect: Rect(0, 80, 300, 40) },
  ]

  plan = relayout.plan(before, after, 400ms)

  // On each frame, draw the poses in the order given.
  for pose in plan.frame(100ms) {
    Console.print("{pose.key}: top {pose.rect.top}, opacity {pose.opacity}, lifted {pose.is_lifted}")
  }
}
```
```text
eggs: top 30, opacity 1, lifted false
milk: top 10, opacity 1, lifted true
```

To watch five common changes play, build the demo with `stet build demo/main.stet -o tmp/demo`, run
`tmp/demo > tmp/demo.html`, and open that page.

## What a plan does
The boxes that leave fade out. Then the boxes that stay move, and last the new ones fade in, unless
you ask for [early entrances](#early-entrances). If a straight move would collide with another box,
the planner tries these in turn:

1. **A delay.** Boxes go in waves, so one can wait for its way or its place to clear.
2. **A bend.** The box turns a corner, or steps aside, passes and steps back.
3. **A lift.** The box is marked as lifted, and passes above the rest with all that's nested in it.

One box *covers* another if they're unrelated, it's drawn above the other in both layouts, and they
overlap in at least one. It then also covers all that's nested in the other in both layouts. A box
stays above what it covers, so a dialog is lifted along with a row behind it, even if it stands
still. So are the boxes that are nested in the dialog or cover it, and so on.

One box *lies on* another if they're unrelated and both stay, and it overlaps the other from above
in the old layout but is apart from it in the new one. It then stays above the other while boxes
move, as a dragged card does on its way back. This lifts nothing and changes no box's way. Nesting,
covering, lifts and the order of boxes that overlap in the new layout come first, so a box may still
drop.

Where no order suits every such pair, **a pair that's in the right order stays so.** The boxes that
have to rise are taken from the top of the old layout down, and each rises above all that it lies
on, except what has to stay above it by then.

The search is greedy, so it doesn't always find the fewest lifts. A box doesn't bend while it holds
one that stands still, except that it can if the nesting turns inside out.

## Redirecting a plan
If the layout changes again before a plan has finished, redirect the plan. You get an ordinary plan,
with its own time from zero, which can be redirected in turn. The first plan is unchanged.

```stet
import local/relayout { Item, Rect }

fn main() {
  before = [
    Item { key: "milk", rect: Rect(0, 0, 300, 40) },
    Item { key: "eggs", rect: Rect(0, 40, 300, 40) },
  ]

  after = [
    Item { key: "eggs", rect: Rect(0, 0, 300, 40) },
    Item { key: "milk", rect: Rect(0, 40, 300, 40) },
  ]

  // Halfway through the swap, someone presses undo.
  swap = relayout.plan(before, after, 400ms)
  undo = swap.redirect(200ms, before, 400ms)

  for time in [0ms, 200ms, 400ms] {
    for pose in undo.frame(time) {
      Console.print("{time} {pose.key}: top {pose.rect.top}, lifted {pose.is_lifted}")
    }
  }
}
```
```text
0s eggs: top 20, lifted false
0s milk: top 20, lifted true
200ms eggs: top 30, lifted false
200ms milk: top 10, lifted true
400ms milk: top 0, lifted false
400ms eggs: top 40, lifted false
```

The *picture* is the first plan's frame at that moment. The new plan starts with exactly that, and
keeps its order and lifted marks until the exits are over. A box that isn't in it is forgotten. The
picture counts as the old layout everywhere on this page, with these differences:

- **Nesting.** It's nested as the first plan's old layout until that plan's exits are over, and then
  as its new one. A parent that can't be seen is skipped, for the nearest outer one that can.
- **Between parents.** A box that's caught leaving a parent stays above that too while boxes move,
  through further redirects, until some plan's moves have ended.
- **Fades.** A partly faded box that leaves fades out from the opacity that it has. One that stays
  keeps its opacity as it moves, and fades up during the entrances, unless those are early.
- **Lifts.** A lifted box stays lifted until the moves end or it has faded out, even if it stands
  still. Boxes that aren't lifted don't wait or bend for it.
- **Covering** goes by the order in the picture and in the new layout. If a box then covers, through a
  parent, one that's above it in the picture, it rises above that once the exits are over.

**Boxes set off again from rest.** A redirect keeps each box's place but not its speed, so a box that
was moving stops and starts again.

**A long run of redirects hurries.** A *run* lasts until a plan gets to its end, or has nothing to
do. Its deadline is four durations after its start, and **each plan plays in half the time that's
left,** but in no more than its duration and no less than a tenth of that. It then holds the new
layout. So nothing changes for the first two durations, and after that the plans get quicker until
one finishes. If the durations differ, each plan's time counts as a share of its own duration.

So if redirects of one duration come **at least a tenth of it apart,** some plan shows its layout
exactly within four durations, whatever the units. Removed boxes are gone by then, and a box that's
given the same place each time is there, is opaque, and stays so. The limits are:

- Faster redirects, such as one on every frame, may never let a plan finish. Boxes can then stop
  short, and a removed one can hold up the rest, until the redirects slow down.
- A change that comes late in a run is hurried with the rest, even if no redirect follows it. A plan
  that hurries has time for fewer waves, so it may lift more boxes.

## Early entrances
A new box usually waits for every move to end, so it's slow to appear if you keep redirecting. With
the option `early_entrances`, for a plan or a redirect, it fades in while the others move.

```stet
import local/relayout { Item, Options, Rect }

fn main() {
  before = [Item { key: "milk", rect: Rect(0, 0, 300, 40) }]
  after = [
    Item { key: "milk", rect: Rect(0, 40, 300, 40) },
    Item { key: "note", rect: Rect(400, 0, 100, 40) },
  ]

  plan = relayout.plan(before, after, 400ms, Options { early_entrances: true })
  for pose in plan.frame(50ms) {
    Console.print("{pose.key}: top {pose.rect.top}, opacity {pose.opacity}")
  }
}
```
```text
milk: top 3, opacity 1
note: top 0, opacity 0.5
```

The plan shares its time as usual, and every box in it is where it would have been. So the option
changes nothing if nothing moves.

- **Fades.** A new box fades in at its new place from the end of the exits, for as long as the
  entrances take. A partly faded box that a redirect keeps fades up then too, even as it travels.
- **A place that's taken.** If a moving box is in a new box's place or has yet to cross it, the new
  one waits until it has passed. So a row that's inserted in a list appears once the others have
  made room. It doesn't wait if either is lifted, or if they're related or overlap in the new
  layout. But a new box can, rarely, wait for a lifted one, if that lift depends on which other new
  boxes appear early.
- **Nesting.** A new box that's nested, at any depth, in one that moves or changes size waits for the
  entrances. One that's nested in a new box doesn't appear before that does.
- **Covering** goes by the new layout alone if either box is new. So a new dialog is lifted along with
  a row behind it, and so is all that's nested in the dialog or covers it. A box that waits for the
  entrances isn't lifted, and lifts no other.
- **Hiding.** A new box waits for the entrances if showing it would put a box behind a parent that
  it's leaving, or behind what it lies on, where the box is above that with the option off. If it
  takes several new boxes to do so, the highest waits. In a tangle, one can rarely wait though it
  needn't.
- **Redirects.** A box that has appeared early is in the picture, like any other that can be seen.

## Calls
| Call | What it does |
|-|-|
| `plan(before, after, duration, options)` | Makes a plan. The options can be left out. |
| `plan.redirect(time, after, duration, options)` | Makes a plan from what this one shows at that time. The options can be left out, and aren't inherited. |
| `plan.frame(time)` | Returns the poses that can be seen, from the bottom up. |
| `plan.pose(key, time)` | Returns one box's `rect`, `opacity`, `level` and `is_lifted`, even if it can't be seen. |
| `plan.lifted()` | Returns the keys of the boxes that are lifted on the way. |
| `plan.duration()` | Returns the duration that it was given, even if it hurries and finishes sooner. |
| `collisions(before, after)` | Returns the pairs that would collide if every box slid straight at once. |

`plan` fails with `BadLayout` for a repeated key, an unknown parent or a box that's nested in itself,
and with `BadDuration` unless the duration is positive. So does `redirect`. `Rect` fails with
`BadRect` for a negative size or an edge more than 1,000,000,000 from the origin.

- **Nesting.** Give an item a `parent: "key"`. All rectangles are in the same coordinates, and not
  their parents'. A box is drawn above its parent, and above the siblings listed before it.
- **Staying on screen.** A box that starts and ends within the same parent stays within it. A box with
  no parent may step outside the layout, so nest everything in a box for the window to prevent that.
  Then a box that starts and ends within the window stays within the rectangle that covers the
  window's old and new places.
- **Staying in a pane.** A box that's nested at any depth, in both layouts, in a box that stands
  still, and that starts and ends within that box, stays within it all the way. No detour carries it
  out. A pane that moves or changes size holds a box in only if it's the box's parent or its window,
  so a tile in scrolling content may step out of such a pane.
- **Units.** Coordinates are whole numbers, so that boxes that touch never overlap by rounding. For
  movement finer than a pixel, use a finer unit, such as 1/64 of one.

| Option | Default | What it does |
|-|-|-|
| `time_per_wave` | `100ms` | Allows one wave for each this much time for moving. A wave of short moves gets less time than one of long moves, but at least half of an equal share. Fewer waves mean more lifts. `0s` allows any number, which is slower to plan. |
| `may_bend` | `true` | With `false`, every box goes in a straight line. |
| `max_sidestep_percent` | `100` | How far a box may step out of its line, compared with how far it goes. |
| `early_entrances` | `false` | With `true`, new boxes fade in while the others move. |

The time to plan grows with the square of the number of boxes. In bench/main.stet, 100 boxes that all
move take up to 4 ms, 1,000 up to 0.3 s, and 10,000 up to 14 s. A frame of 1,000 takes 0.05 ms.
Memory can grow with the square too: scrolling 2,000 rows by their whole length takes 70 MB, and
10,000 take 1.6 GB. With no limit on waves, the time can grow with the cube: a shuffle of 1,000 rows
takes 5 s, and one of 2,000 over a minute.

With early entrances, 1,000 boxes of which half are new take about 0.1 s, and 10,000 take 8 s, or 14 s
if they're nested thousands deep. The time can grow with the cube if each new box that has to wait
makes another wait: a chain of 1,000 boxes that was built to do so takes 0.7 s. A tangle in
which most new boxes would hide another takes 0.3 s for 1,000 boxes, and about a minute for 10,000.

A redirect takes about the time and memory of a plan that size, and keeps no earlier plan. What can
add up is the parents that boxes are still leaving, which take at most one bit for each box and parent.
With 1,000 boxes that change parents at random every time, the first redirect takes up to 20 ms, and
the thousandth in a row from 10 to 90 ms.

## How sure it is
**Proved,** for any two layouts, duration and options:
- Any two valid layouts get a plan if the duration is positive, and all other input is refused.
  `plan`, `pose`, `frame` and `collisions` always finish, and never panic. But making `Options` with
  a negative `time_per_wave` does panic.
- At the start, every box of the old layout is exactly in its place, opaque and not lifted, and no
  other box can be seen. The same goes for the new layout at the end.
- Each box has a pose at any moment. One that's in both layouts is opaque all the way, and one with
  the same rectangle in both never moves.
- Unrelated boxes that are apart in both layouts are seen to overlap only if one is lifted, rounding
  included. Two boxes are related if one is nested in the other, at any depth, in either layout.
- A frame holds the poses that can be seen, each once, and no others. Their levels rise, and the
  lifted boxes are above all the rest. `lifted` has every box that's ever marked as lifted.
- A box is always above a parent that it has in both layouts, and is lifted whenever that is.
- A box is always above all that it covers, and is lifted whenever any of those is.
- A box that starts and ends within a still box that it's nested in, in both layouts, stays within it.
- `collisions` misses no pair of unrelated boxes, apart in both layouts, that would overlap as they
  slid. It lists only boxes that are unrelated, in both layouts and apart in both, in order and each
  pair once.
- If `collisions` lists nothing, no box is lifted, and all slide straight to their places in step.
- The time that's worked out for each wave is at least half of an equal share, rounded down to a
  microsecond. That the plan then gives the wave that time is only tested.

**Proved** of `redirect`, for any plan and moment, however many redirects came before:
- Any valid layout gets a plan if the duration is positive, and all other input is refused. It always
  finishes, and never panics. What's said above of frames and of `lifted` holds for that plan too.
- At the start, just the picture's boxes can be seen, each with exactly the pose that it had. At the
  end, the new layout is shown exactly. Only the boxes of those two have poses.
- Unrelated boxes that are apart both in the picture and in the new layout are seen to overlap only
  if one is lifted. [Redirecting a plan](#redirecting-a-plan) says how the picture is nested.
- A box that's already in its new place never moves, and one that's opaque and stays is always opaque.
- The picture's places, levels and marks last through the exits, and a lift lasts until the moves end
  or the box can't be seen.
- A box is always above one that it's nested in at both ends, and is lifted whenever that is. If the
  outer box stands still, and the inner one starts and ends within it, it stays within it.
- Once the exits are over, a box is above all that it covers, and is lifted whenever any of those is.
- Keep redirecting any plan with its duration, at least a tenth of that apart, to any valid layouts.
  Within four durations there's a moment when every box of the latest layout is in its place and
  opaque, and no other can be seen.

**Proved** of early entrances, for plans and redirects alike:
- All of the above holds with the option on, so a box that appears early keeps apart like any other.
  The rules there on covering are about boxes that stay.
- Turning the option on for one plan or redirect moves no box in it, and makes none fainter. A later
  redirect can differ in both ways, since its picture has the boxes that appeared early.
- A new box can't be seen during the exits. If the option is off, or the box is nested in one that
  moves, it can't be seen until the entrances.
- Say that one box is nested in another or covers it in the new layout, and either is new. While both
  can be seen, the first is above the second, and is lifted whenever the second is.

**What these proofs leave out:**
- Where a rule speaks of the exits, the moves or the entrances, it goes by the plan's own timing.
  When each of those starts and ends is only tested, and so is when a plan hurries and by how much.
- Whether one box covers another goes by the plan's own first and last frames. That those draw a
  layout's siblings in the order that you gave is only tested.
- Once two boxes would collide, and in any redirect, the rules on overlaps could be met by lifting
  every box. That few are lifted is only tested.
- They suppose that memory and time don't run out, and that Stet's standard library does what it
  claims.

`plan` and `redirect` also check each time that no two boxes that stay collide. That check is proved
to pass.

**Only tested,** on examples and on generated layouts:
- Each pair that `collisions` lists really would overlap, before rounding.
- Who gives way once some boxes do collide:
  - A box goes straight if its way is free, and so are the ways of all that hold it. It's then lifted
    only to stay above something that it, or a box that holds it, covers.
  - Among a few boxes with no nesting, none is lifted or bent if waiting is enough, and only those
    that must wait do. That leaves out layouts in which two boxes could take turns in either order.
  - Putting boxes in groups that stand still and are in nobody's way changes nothing.
  - A still pane allows just the detours that it would if it were the window.
  - On fixed sets of layouts, the number that are lifted doesn't grow.
- Nothing jumps, and a box stays within its parent and its window. One that keeps its offset in its
  parent keeps it all the way, and a badge stays on its corner.
- When the fades and moves happen, the time that each wave and each of its legs gets, and for how
  long a box is marked as lifted.
- The rest of the drawing order, at the two ends as well as on the way: that of siblings and unrelated
  boxes, and that a box which changes parents is above both unless the old one has to give way.
- A box stays above what it lies on, unless a lift or a chain of boxes that keep their order stops
  it.
- Which box and fault a `BadLayout` names.
- In runs of redirects:
  - A box stays above the parents that it's still leaving, and the rest of the drawing order.
  - The opacity of a box that fades, how the time is shared, and that nothing jumps.
  - A layout that has stopped changing comes to be shown in its own order, with nothing lifted.
  - `lifted` has no box that's never marked, and a still box is lifted only if it was in the picture
    or goes along with another.
  - If no straight moves would collide, none is delayed or bent.
  - Redirecting at the start of a plan between two layouts, or at the end of any plan, gives the same
    poses as planning from that layout.
- With early entrances:
  - That a box does appear early, and waits only for what holds it, for its place to clear, or so as
    not to hide a box.
  - A box that's above a parent that it's leaving, or what it lies on, with the option off is so with
    it on. Each plan also checks this as it's made.
  - How long a fade takes and how it eases, and that no new box is ahead of a new one that holds it.
  - The rest of the drawing order, and that a new or still box is lifted only along with another, or
    if it was lifted in the picture.
  - The option changes nothing if nothing moves.

**Only tested on examples:** which way a box steps aside and how far, easing, which rectangles
`Rect` refuses, who gives way to a box that's lifted in the picture, and which box drops if not all
can stay above what they lie on.
