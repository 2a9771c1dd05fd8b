# relayout

Plans how boxes travel from one layout to another, so that few pass through each other. Give it the
keyed rectangles before and after, their nesting and a duration. The plan gives every rectangle, its
opacity and its stacking level at any moment. It draws nothing, and needs no clock or other port.

Add it with `stet add PATH/TO/THIS/FOLDER local/relayout`, and then:

```stet
import local/relayout { Item, Rect }

fn main() {
  // Two wide rows swap places, and a third appears. A Rect is made from x, y, width and height.
  before = [
    Item { key: "milk", rect: Rect(0, 0, 300, 40) },
    Item { key: "eggs", rect: Rect(0, 40, 300, 40) },
  ]

  after = [
    Item { key: "eggs", rect: Rect(0, 0, 300, 40) },
    Item { key: "milk", rect: Rect(0, 40, 300, 40) },
    Item { key: "tea", rect: Rect(0, 80, 300, 40) },
  ]

  plan = relayout.plan(before, after, 400ms)

  // On each frame, draw the poses in the order given.
  for pose in plan.frame(100ms) {
    Console.print("{pose.key}: top {pose.rect.top}, opacity {pose.opacity}, lifted {pose.is_lifted}")
  }
}
```
```text
eggs: top 30, opacity 1, lifted false
milk: top 10, opacity 1, lifted true
```

To watch five common changes play, build the demo with `stet build demo/main.stet -o tmp/demo`, run
`tmp/demo > tmp/demo.html`, and open that page.

## What a plan does
The boxes that leave fade out. Then the boxes that stay move, and last the new ones fade in. If a
straight move would collide with another box, the planner tries these in turn:

1. **A delay.** Boxes go in waves, so one can wait for its way or its place to clear.
2. **A bend.** The box turns a corner, or steps aside, passes and steps back.
3. **A lift.** The box is marked as lifted, and passes above the rest with all that's nested in it.

One box *covers* another if they're unrelated, it's drawn above the other in both layouts, and they
overlap in at least one. It then also covers all that's nested in the other in both layouts. A box
stays above what it covers, so a dialog is lifted along with a row behind it, even if it stands
still. So are the boxes that are nested in the dialog or cover it, and so on.

The search is greedy, so it doesn't always find the fewest lifts.

## Calls
| Call | What it does |
|-|-|
| `plan(before, after, duration, options)` | Makes a plan. The options can be left out. |
| `plan.frame(time)` | Returns the poses that can be seen, from the bottom up. |
| `plan.pose(key, time)` | Returns one box's `rect`, `opacity`, `level` and `is_lifted`, even if it can't be seen. |
| `plan.lifted()` | Returns the keys of the boxes that are lifted on the way. |
| `plan.duration()` | Returns the duration that it was given. |
| `collisions(before, after)` | Returns the pairs that would collide if every box slid straight at once. |

`plan` fails with `BadLayout` for a repeated key, an unknown parent or a box that's nested in itself,
and with `BadDuration` unless the duration is positive. `Rect` fails with `BadRect` for a negative
size or an edge more than 1,000,000,000 from the origin.

- **Nesting.** Give an item a `parent: "key"`. All rectangles are in the same coordinates, and not
  their parents'. A box is drawn above its parent, and above the siblings listed before it.
- **Staying on screen.** A box that starts and ends within the same parent stays within it. A box with
  no parent may step outside the layout, so nest everything in a box for the window to prevent that.
  Then a box that starts and ends within the window stays within the rectangle that covers the
  window's old and new places.
- **Staying in a pane.** A box that's nested at any depth, in both layouts, in a box that stands
  still, and that starts and ends within that box, stays within it all the way. No detour carries it
  out. A pane that moves or changes size holds a box in only if it's the box's parent or its window,
  so a tile in scrolling content may step out of such a pane.
- **Units.** Coordinates are whole numbers, so that boxes that touch never overlap by rounding. For
  movement finer than a pixel, use a finer unit, such as 1/64 of one.

| Option | Default | What it does |
|-|-|-|
| `time_per_wave` | `100ms` | Allows one wave for each this much time for moving. A wave of short moves gets less time than one of long moves, but at least half of an equal share. Fewer waves mean more lifts. `0s` allows any number, which is slower to plan. |
| `may_bend` | `true` | With `false`, every box goes in a straight line. |
| `max_sidestep_percent` | `100` | How far a box may step out of its line, compared with how far it goes. |

The time to plan grows with the square of the number of boxes. In bench/main.stet, 100 boxes that all
move take up to 4 ms, 1,000 up to 0.3 s, and 10,000 up to 14 s. A frame of 1,000 takes 0.05 ms.
Memory can grow with the square too: scrolling 2,000 rows by their whole length takes 70 MB, and
10,000 take 1.6 GB. With no limit on waves, the time can grow with the cube: a shuffle of 1,000 rows
takes 5 s, and one of 2,000 over a minute.

## How sure it is
**Proved,** for any layouts, duration and options:
- Any two valid layouts get a plan if the duration is positive, and all other input is refused.
  `plan`, `pose`, `frame` and `collisions` always finish, and never panic.
- At the start, every box of the old layout is exactly in its place, opaque and not lifted, and no
  other box can be seen. The same goes for the new layout at the end.
- Each box has a pose at any moment. One that's in both layouts is opaque all the way, and one with
  the same rectangle in both never moves.
- Unrelated boxes that are apart in both layouts overlap on the way only if one is lifted, rounding
  included. "Related" goes by the parents that you gave.
- A frame holds the poses that can be seen, each once, and no others. Their levels rise, and the
  lifted boxes are above all the rest. `lifted` has every box that's ever marked as lifted.
- A box is always above a parent that it has in both layouts, and is lifted whenever that is.
- A box is always above all that it covers, and is lifted whenever any of those is. "Drawn above in
  both layouts" goes by the plan's own first and last frames, whose order is only tested.
- A box that starts and ends within a still box that it's nested in, in both layouts, stays within it.
- `collisions` misses no pair of unrelated boxes, apart in both layouts, that would overlap as they
  slid. It lists only boxes that are unrelated, in both layouts and apart in both, in order and each
  pair once.
- If `collisions` lists nothing, no box is lifted, and all slide straight to their places in step.
- The time that's worked out for each wave is at least half of an equal share, rounded down to a
  microsecond. That the plan then gives the wave that time is only tested.

The proofs suppose that memory and time don't run out, and that Stet's standard library does what it
claims. `plan` also still checks each pair for a collision on every call, which is proved to pass.

**Only tested,** on examples and on generated layouts:
- Each pair that `collisions` lists really would overlap, before rounding.
- Who gives way once some boxes do collide:
  - A box goes straight if its way is free, and so are the ways of all that hold it. It's then lifted
    only to stay above something that it, or a box that holds it, covers.
  - Among a few boxes with no nesting, none is lifted or bent if waiting is enough, and only those
    that must wait do. That leaves out layouts in which two boxes could take turns in either order.
  - Putting boxes in groups that stand still and are in nobody's way changes nothing.
  - A still pane allows just the detours that it would if it were the window.
  - On fixed sets of layouts, the number that are lifted doesn't grow.
- Nothing jumps, and a box stays within its parent and its window. One that keeps its offset in its
  parent keeps it all the way, and a badge stays on its corner.
- When the fades and moves happen, the time that each wave and each of its legs gets, and for how
  long a box is marked as lifted.
- The rest of the drawing order, at the two ends as well as on the way: that of siblings and unrelated
  boxes, and that a box which changes parents is above both unless the old one has to give way.
- Which box and fault a `BadLayout` names.

**Only tested on examples:** which way a box steps aside and how far, easing, and which rectangles
`Rect` refuses.
