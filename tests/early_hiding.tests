// A new box waits for the entrances if it could only be shown by hiding another.

import relayout { Item, Options, Plan }
import ./helpers { box, corner, drawn, early, pose }

// A card goes from R, or from on top of R, to L. Some boxes enter there, listed after it.
fn card_to_left(from: Text?, entering: [Item], options: Options = early) -> Plan {
  columns = [box("L", 0, 0, 100, 300), box("R", 100, 0, 100, 300)]
  relayout.plan(
    columns[..] + [box("card", 110, 10, 80, 40, from)],
    columns[..] + [box("card", 10, 10, 80, 40, "L")] + entering,
    400ms,
    options,
  )
}

fn tip() -> Item { box("tip", 60, 40, 50, 20, "L") }

test "a tip waits if it would put a card behind the column that it's leaving or lies on" {
  plan = card_to_left(each(some("R"), none), [tip()], each(early, Options {}))
  expect drawn(plan, 150ms) == ["L", "R", "card"] and corner(plan, "card", 150ms) == (60, 10)
  expect pose(plan, "tip", 350ms).opacity == 0.5
}
