# relayout

Plans how boxes travel from one layout to another, so that few pass through each other. Give it the
keyed rectangles before and after, their nesting and a duration. The plan gives every rectangle, its
opacity and its stacking level at any moment. It draws nothing, and needs no clock or other port.

Add it with `stet add PATH/TO/THIS/FOLDER local/relayout`, and then:

```stet
import local/relayout { Item, Rect }

fn main() {
  // Two wide rows swap places, and a third appears. A Rect is made from x, y, width and height.
  before = [
    Item { key: "milk", rect: Rect(0, 0, 300, 40) },
    Item { key: "eggs", rect: Rect(0, 40, 300, 40) },
  ]

  after = [
    Item { key: "eggs", rect: Rect(0, 0, 300, 40) },
    Item { key: "milk", rect: Rect(0, 40, 300, 40) },
    Item { key: "tea", rect: Rect(0, 80, 300, 40) },
  ]

  plan = relayout.plan(before, after, 400ms)

  // On each frame, draw the poses in the order given.
  for pose in plan.frame(100ms) {
    Console.print("{pose.key}: top {pose.rect.top}, opacity {pose.opacity}, lifted {pose.is_lifted}")
  }
}
```
```text
eggs: top 30, opacity 1, lifted false
milk: top 10, opacity 1, lifted true
```

To watch five common changes play, build the demo with `stet build demo/main.stet -o tmp/demo`, run
`tmp/demo > tmp/demo.html`, and open that page.

## What a plan does
The boxes that leave fade out. Then the boxes that stay move, and last the new ones fade in. If a
straight move would collide with another box, the planner tries these in turn:

1. **A delay.** Boxes go in waves, so one can wait for its way or its place to clear.
2. **A bend.** The box turns a corner, or steps aside, passes and steps back.
3. **A lift.** The box is marked as lifted, and passes above the rest with all that's nested in it.

The search is greedy, so it doesn't always find the fewest lifts.

## Calls
| Call | What it does |
|-|-|
| `plan(before, after, duration, options)` | Makes a plan. The options can be left out. |
| `plan.frame(time)` | Returns the poses that can be seen, from the bottom up. |
| `plan.pose(key, time)` | Returns one box's `rect`, `opacity`, `level` and `is_lifted`, even if it can't be seen. |
| `plan.lifted()` | Returns the keys of the boxes that are lifted on the way. |
| `plan.duration()` | Returns the duration that it was given. |
| `collisions(before, after)` | Returns the pairs that would collide if every box slid straight at once. |

`plan` fails with `BadLayout` for a repeated key, an unknown parent or a box that's nested in itself,
and with `BadDuration` unless the duration is positive. `Rect` fails with `BadRect` for a negative
size or an edge more than 1,000,000,000 from the origin.

- **Nesting.** Give an item a `parent: "key"`. All rectangles are in the same coordinates, and not
  their parents'. A box is drawn above its parent, and above the siblings listed before it.
- **Staying on screen.** A box that starts and ends within the same parent stays within it. A box with
  no parent may step outside the layout, so nest everything in a box for the window to prevent that.
- **Units.** Coordinates are whole numbers, so that boxes that touch never overlap by rounding. For
  movement finer than a pixel, use a finer unit, such as 1/64 of one.

| Option | Default | What it does |
|-|-|-|
| `time_per_wave` | `100ms` | Allows one wave for each this much time for moving. Fewer waves mean more lifts. `0s` allows any number, which is slower to plan. |
| `may_bend` | `true` | With `false`, every box goes in a straight line. |
| `max_sidestep_percent` | `100` | How far a box may step out of its line, compared with how far it goes. |

The time to plan grows with the square of the number of boxes. In bench/main.stet, 100 boxes that all
move take up to 4 ms, 1,000 up to 0.3 s, and 10,000 up to 14 s. A frame of 1,000 takes 0.05 ms.

## How sure it is
**Proved,** for every call that returns:
- At the start, every box of the old layout is exactly in its place and opaque, and no other box can
  be seen. The same goes for the new layout at the end.
- A box with the same rectangle in both layouts has that rectangle at every moment.
- A frame holds the poses that can be seen, and no others.

**Checked on every call:** unrelated boxes that are apart in both layouts overlap on the way only if
one is lifted. `plan` ends by checking each pair, and would panic rather than return a plan that
fails. It's proved that a plan which passes has no such overlap at any moment, rounding included.
Working out which boxes are related is only tested.

**Only tested,** on examples and on generated layouts:
- Any two valid layouts get a plan, and bad ones are refused.
- Stacking levels and the order of a frame, including that lifted boxes are above the rest.
- Nothing jumps, and a box stays within its parent.
- Which boxes wait, bend or are lifted, and the list from `collisions`.
