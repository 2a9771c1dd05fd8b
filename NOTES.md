# Notes

## Open questions about the spec
None is open.

## Rules that must always hold
A redirected plan's old layout is the *picture*: the frame that the first plan shows at that moment. A box's *old parent* is one that it's moving out of.

1. The plan starts exactly at my old layout, and ends exactly at my new one. A redirected plan starts with the picture's order, opacities and lifted marks too.
2. Unrelated boxes that are apart in both layouts overlap on the way only if one is marked as lifted.
3. A box whose place hasn't changed never moves.
4. A lifted box is drawn above every box that isn't lifted, and no box is hidden behind a parent that it has in both layouts.
5. Nothing jumps: boxes slide and fade.
6. Any two valid layouts get a plan, and a plan gives each box a pose at any moment.
7. A box that's in both layouts, and is opaque at the start, is opaque all the way.
8. A frame has each box that can be seen once, from the bottom up.
9. If no straight moves would collide, no box is delayed or bent, and none is lifted unless one is in the picture.
10. Nothing ever comes through a box that covers it. A box that's above its cover in the picture goes under it once the exits are over.
11. A box that starts and ends within a still pane that it's nested in never goes outside that pane.
12. Every wave gets at least half of an equal share of the time for moving.
13. Turning early entrances on for a plan never changes where a box is at any moment, and never makes one fainter.
14. Redirects of one duration that come at least a tenth of it apart never keep a box from leaving or arriving. Within four durations, a removed box is in no frame, and one that's given the same place each time is exactly there and opaque.
15. A box doesn't drop behind one that it lies on as it sets off, unless nesting, covering, a lift or the order of boxes that overlap in the new layout calls for that, or no order suits every such pair.
16. Turning early entrances on for a plan never puts a box behind an old parent, or behind what it lies on.

## Other rules
These are the ones that neither SPEC.md nor README.md gives.

### Places
- A box's place is on the screen, and not in its parent. One whose rectangle is the same in both layouts stands still, even if its parent moves or changes.
- Boxes that only touch are apart, and a rectangle with no area overlaps nothing. A box is apart from everything in a layout that it isn't in, so rule 2 covers boxes that leave or enter, for as long as they can be seen.

### Time
- Exits, moves and entrances share the duration 1 : 3 : 1, and a phase with nothing in it takes no time. A partly faded box that stays counts as an entrance. A plan's start counts as part of its exits, even if it has none.
- The waves in which something moves share the time by weight, and so do the legs of a wave. A leg's weight is the square root of its longest slide. A wave that would get less than half of an equal share gets just that, give or take a microsecond, and the others share the rest.
- Each slide and fade eases in and out. A box that bends comes to rest at each turn.
- A box that leaves or enters fades where it stands, and doesn't travel with its parent. One that leaves can be seen until the exits are over, however faint it starts. An early fade that had to wait may go on past the end of the moves.
- A time before the start shows the old layout, and a time after the end shows the new one.
- A plan that hurries is planned as if its duration were that much shorter. Its end, in all these rules, is when it has finished playing.

### Who gives way
- Of two boxes that are equally in each other's way, the smaller gives way, or else the one that's drawn later. A box counts as being in the way of all that its moving parents are.
- A box that keeps its offset in a moving parent, or sticks out of it, goes when the parent does and the same way. If the parent's top left corner stays put as it changes size, that's only so for a box that sticks out of it, and overlaps or touches it, in both layouts. So a popup that's set apart from it may go earlier or later.
- A plan for about 1,000 boxes has to be made in good time.

### Lifts
- One box is lifted for each deadlock, so a plan may lift several. A box that stands still is lifted only along with another, or if it's lifted in the picture.
- A lifted box is marked for the whole phase of moving, and never during the entrances. It's marked during the exits only if it's lifted in the picture. If nothing moves, such a lift ends with the exits, and no other box is lifted with it.
- Lifted boxes wait for each other where they can, and otherwise one passes above the other. One that lies on another stays above it, as on the ground.

### The order while boxes move
- Boxes, early ones included, depart from the new layout's order only as far as README.md's three exceptions need.
- A box is lifted along with an old parent, unless that has given way.
- An old parent never gives way so that another box can stay above what it lies on. If either of two could give way, it's the one whose box is higher in the new layout, or lower in the picture if the new layout has neither box.
- An old parent that a redirect inherits isn't related to its box for that reason. If it's nested in the box in the picture, it has given way for good. If it has faded out, the box takes on that one's parent and old parents instead, so a card whose group is removed still stays above the column.
