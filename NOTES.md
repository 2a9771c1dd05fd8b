# Notes

## Open questions about the spec
- **What does "unrelated" mean?** Here, two boxes are related if one is nested in the other, at any depth, in either layout. Siblings and cousins are unrelated.
- **Is a box's "place" on the screen, or in its parent?** Here, on the screen. A box whose rectangle is the same in both layouts stands still, even if its parent moves or changes.
- **Is a box that's in only one layout "apart in both"?** Here, a box is apart from everything in a layout that it isn't in. So the rule on overlaps covers boxes that leave or enter too, for as long as they can be seen.
- **Are boxes that touch "apart"?** Here, yes. Rows with no gap between them are kept from overlapping.
- **Can only one box be lifted?** Here, one for each deadlock, along with what's nested in it. A plan may have several.
- **What if the duration is zero?** It's refused, as one moment can't show both layouts.

## Rules that must always hold
1. The plan starts exactly at my old layout, and ends exactly at my new one.
2. Unrelated boxes that are apart in both layouts overlap on the way only if one is marked as lifted.
3. A box whose place hasn't changed never moves.
4. A lifted box is drawn above every box that isn't lifted, and no box is hidden behind its parent.
5. Nothing jumps: boxes slide and fade.
6. Any two valid layouts get a plan.
