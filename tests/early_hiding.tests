// A new box waits for the entrances if it could only be shown by hiding another.

import relayout { Item, Options, Plan }
import ./helpers { box, corner, drawn, early, pose, tall_rows, tile }
import ./samples { Kind }
import ./steps { crowded, early_steps }

// A card goes from R, or from on top of R, to L. Some boxes enter there, listed after it.
fn card_to_left(from: Text?, entering: [Item], options: Options = early) -> Plan {
  columns = [box("L", 0, 0, 100, 300), box("R", 100, 0, 100, 300)]
  relayout.plan(
    columns[..] + [box("card", 110, 10, 80, 40, from)],
    columns[..] + [box("card", 10, 10, 80, 40, "L")] + entering,
    400ms,
    options,
  )
}

fn tip() -> Item { box("tip", 60, 40, 50, 20, "L") }

test "a tip waits if it would put a card behind its old column, or one that it lies on" {
  plan = card_to_left(each(some("R"), none), [tip()], each(early, Options {}))
  expect drawn(plan, 150ms) == ["L", "R", "card"] and corner(plan, "card", 150ms) == (60, 10)
  expect pose(plan, "tip", 350ms).opacity == 0.5
}

test "a tip that would hide a card holds back its label, but not a badge or a note elsewhere" {
  (label, badge) = (box("label", 60, 52, 5, 5, "tip"), box("badge", 5, 5, 10, 10, "L"))
  plan = card_to_left("R", [tip(), label, badge, box("note", 400, 0, 100, 40)])
  expect drawn(plan, 150ms) == ["L", "R", "card", "badge", "note"]
  expect pose(plan, each("badge", "note"), 50ms).opacity == 0.5
}

test "if it takes two new boxes to hide a card, only the upper one waits" {
  plan = card_to_left("R", [box("tip", 60, 40, 20, 20, "L"), box("more", 70, 55, 50, 20, "L")])
  expect drawn(plan, 150ms) == ["L", "R", "card", "tip"]
}

test "a new box waits if it would lift what a card lies on, but not if that's its old parent" {
  tray = box("tray", 400, 0, 100, 100)
  parent = each(some("tray"), none)
  plan = relayout.plan(
    tall_rows("milk eggs") + [tray, tile("card", 450, 50, parent)],
    tall_rows("eggs milk") + [box("link", 290, 50, 120, 10), tile("card", 600, 50), tray],
    400ms,
    early,
  )

  if parent is none {
    expect drawn(plan, 150ms) == ["eggs", "tray", "card", "milk"] and plan.lifted() == ["milk"]
  } else {
    expect drawn(plan, 150ms) == ["eggs", "milk", "link", "tray", "card"]
  }
}

test "early entrances put no box behind an old parent, or behind what it lies on" (
  seed: u32,
  kind: Kind,
) {
  for step in early_steps(seed, kind) + [crowded(seed, kind)] {
    (start, end) = step.moving()
    if start == end { continue }
    (order, usual) = (drawn(step.plan, end - 1us), drawn(step.usual, end - 1us))
    for (upper, lower) in step.old_parents() + step.lying() {
      if usual.find(upper) is some(place) and usual[..place].has(lower) {
        expect order[..order.find(upper) else panic("a box is missing")].has(lower)
      }
    }
  }
}
