# Notes

## Open questions about the spec
None is open.

The owner has settled these:
- **What does "unrelated" mean?** Two boxes are related if one is nested in the other, at any depth, in either layout. Siblings and cousins are unrelated.
- **Is a box's "place" on the screen, or in its parent?** On the screen. A box whose rectangle is the same in both layouts stands still, even if its parent moves or changes.
- **Is a box that's in only one layout "apart in both"?** A box is apart from everything in a layout that it isn't in. So the rule on overlaps covers boxes that leave or enter too, for as long as they can be seen.
- **Are boxes that touch "apart"?** Yes. Rows with no gap between them are kept from overlapping.
- **Can only one box be lifted?** One for each deadlock, along with what's nested in it or covers it. A plan may have several.
- **What if the duration is zero?** It's refused, as one moment can't show both layouts.
- **Should all that sticks out of a parent go with it as it changes size?** Only what sits on its edge does, so a popup that's set apart from it may go earlier or later.
- **How many boxes must a plan handle?** About 1,000 in good time. README.md gives the time and memory for more.
- **Must a plan have the fewest lifts?** No. A rare needless lift from the greedy search is acceptable.
- **What if the parent that a box is caught leaving has faded out?** It's skipped, as in the nesting. The box is then leaving what that parent was in or was leaving, so a card whose group is removed still stays above the column.
- **Do others wait or bend for a box that's lifted in the picture?** No. It's planned as lifted from the start, so it passes above them, and it waits only for other lifted boxes.
- **Is a box still leaving a parent that's nested in it in the picture?** No. The nesting has turned inside out, and that parent has given way for good.
- **What if a moving box is in a new box's place, or has yet to cross it?** Fading in at the end of the exits would break rule 2, so the new box waits until its place is clear for good, and at the latest for the entrances. It isn't lifted to go sooner, which would break rule 9. It doesn't wait if either is lifted anyway, or if they're related or overlap in the new layout. README.md gives a rare exception.
- **Does a new box wait for a new one that it's nested in?** Yes, at any depth, so a label doesn't appear ahead of a card that's waiting for its place.
- **Is a new box that waits for the entrances lifted?** No. It can't be seen while boxes move, so it isn't listed as lifted, and no other box is lifted for covering it.

## Rules that must always hold
A redirected plan's old layout is the *picture*: the frame that the first plan shows at that moment.

1. The plan starts exactly at my old layout, and ends exactly at my new one. A redirected plan starts with the picture's order, opacities and lifted marks too.
2. Unrelated boxes that are apart in both layouts overlap on the way only if one is marked as lifted.
3. A box whose place hasn't changed never moves.
4. A lifted box is drawn above every box that isn't lifted, and no box is hidden behind a parent that it has in both layouts.
5. Nothing jumps: boxes slide and fade.
6. Any two valid layouts get a plan, and a plan gives each box a pose at any moment.
7. A box that's in both layouts, and is opaque at the start, is opaque all the way.
8. A frame has each box that can be seen once, from the bottom up.
9. If no straight moves would collide, no box is delayed or bent, and none is lifted unless one is in the picture.
10. Nothing ever comes through a box that covers it. A box that's above its cover in the picture goes under it once the exits are over.
11. A box that starts and ends within a still pane that it's nested in never leaves that pane.
12. Every wave gets at least half of an equal share of the time for moving.
13. Turning early entrances on for a plan never changes where a box is at any moment, and never makes one fainter.
14. Redirects of one duration that come at least a tenth of it apart never keep a box from leaving or arriving. Within five durations, a removed box is in no frame, and one that's given the same place each time is exactly there and opaque.
15. A box doesn't drop behind one that it lies on as it sets off, unless nesting, covering, a lift or the order of boxes that overlap in the new layout calls for that, or no order suits every such pair.
16. Turning early entrances on for a plan never puts a box behind a parent that it's leaving, or behind what it lies on.

## Other rules
- Exits, moves and entrances share the duration 1 : 3 : 1. A phase with nothing in it takes no time.
- The waves in which something moves share the time by weight, and so do the legs of a wave. A leg's weight is the square root of its longest slide. A wave that would get less than half of an equal share gets just that, give or take a microsecond, and the others share the rest.
- Each slide and fade eases in and out. A box that bends comes to rest at each turn.
- A time before the start shows the old layout, and a time after the end shows the new one.
- A box that leaves or enters fades where it stands, and doesn't travel with its parent.
- A lifted box is marked for the whole phase of moving, and never during the exits or the entrances, unless it's lifted in the picture.
- A box that stands still is lifted only along with a box that it's nested in or covers, unless it's lifted in the picture.
- Covering changes only levels and marks, and never a box's way or when it goes. Lying on a box changes only levels.
- Lifted boxes wait for each other where they can, and otherwise one passes above the other. One that lies on another stays above it, as on the ground.
- While boxes move, they're stacked in the new layout's order, except as far as it takes to put a box that changes parents above both, and each box above what it covers or lies on. A box that changes parents is lifted if either is, unless the old one has given way.
- A parent gives way to a box that's leaving it if the nesting turns inside out, or if something would otherwise come through a box that covers it. If either of two parents could give way for that, it's the one whose box is higher in the new layout.
- No box is put behind a parent that it's leaving so that another can stay above what it lies on, even if that parent could give way.
- A box that keeps its offset in a moving parent, or sticks out of it, goes when the parent does and the same way. If the parent's top left corner stays put as it changes size, that's only so for a box that sticks out of it, and overlaps or touches it, in both layouts.
- A box never bends if it holds one that stands still, unless the nesting turns inside out.
- Of two boxes that are equally in each other's way, the smaller gives way, or else the one that's drawn later. A box counts as being in the way of all that its moving parents are.
- A rectangle with no area overlaps nothing.

## Other rules for redirecting
- Redirecting at or before the start of a plan between two layouts gives the poses that planning from its old layout would. Redirecting at or after the end of any plan gives those that planning from its new layout would.
- A plan that has to hurry, by README.md's rule, is planned as if its duration were that much shorter, so it may have fewer waves and more lifts. Its end, in all these rules, is when it has finished playing.
- The picture's order, levels and lifted marks last until the exits are over.
- A box that isn't in the picture is forgotten, and enters like any other.
- At a plan's start and during its exits, the picture is nested as that plan's old layout is, and after that as its new one is. A parent that can't be seen is skipped, for the nearest outer one that can.
- A box that's caught leaving a parent during the moves is still leaving it, through further redirects, until some plan's moves have ended. It's stacked and lifted with that parent as any box that changes parents is. That doesn't make the two related. If either of two parents could give way, and the new layout has neither's box, it's the one whose box is lower in the picture.
- A partly faded box that leaves fades out from the opacity that it has, and can be seen until the exits are over. One that stays keeps its opacity until the entrances, unless they're early, and counts as an entrance when the time is shared.
- A box that's lifted in the picture is listed as lifted, and stays lifted until the moves end or it has faded out. If nothing moves, the moves end when the exits do, and no other box is lifted with it.
- Covering goes by the order in the picture and in the new layout.
- A redirect takes about the time and memory of a plan that size, however many came before it.

## Other rules for early entrances
- The option is off by default. It doesn't change how the time is shared, so it changes nothing if nothing moves.
- A new box's fade starts as early as the end of the exits. It takes as long as the entrances do and eases as they do, so one that had to wait may go on past the end of the moves.
- A partly faded box that a redirect keeps always fades up from the end of the exits, even while it travels.
- A new box that's nested, at any depth, in one that moves waits for the entrances. Changing size counts as moving.
- A new box that could only be shown by breaking rule 16, through the order or through a lift, waits for the entrances, and so does all that's new and nested in it.
- While boxes move, a new box is stacked in the new layout's order, and is lifted along with what it's nested in or covers. So is a box that covers it.
- If either of two boxes is new, whether one covers the other goes by the new layout alone, nesting included. Between two boxes that stay, it goes by both layouts.
- A box that has appeared early is in a redirect's picture, like any other that can be seen.
