// A box stays above what it lies on as it sets off.

import relayout { Item }
import ./helpers { box, corner, drawn, pose, tall_rows }

fn columns(others: [Item]) -> List<Item> {
  [box("L", 0, 0, 100, 300), box("R", 120, 0, 100, 300)][..] + others
}

test "a card that's dropped on a column stays above it on the way back" {
  plan = relayout.plan(
    columns([box("card", 130, 10, 80, 40)]),
    columns([box("card", 10, 10, 80, 40, "L")]),
    400ms,
  )

  expect drawn(plan, each(1ms, 200ms)) == ["L", "R", "card"]
  expect corner(plan, "card", 200ms) == (70, 10) and plan.lifted().is_empty()
  expect drawn(plan, 400ms) == ["L", "card", "R"]
}

test "the top card of a pile stays on top as it leaves" {
  under = box("under", 130, 10, 80, 120, "R")
  plan = relayout.plan(
    columns([under, box("top", 130, 10, 80, 120, "R")]),
    columns([under, box("top", 10, 10, 80, 120, "L")]),
    400ms,
  )

  expect drawn(plan, each(1ms, 200ms)) == ["L", "R", "under", "top"] and plan.lifted().is_empty()
}

test "a lifted row stays above the one that it's passing when it's redirected" {
  first = relayout.plan(tall_rows("a b c d"), tall_rows("d a c b"), 400ms)
  (d, b) = (pose(first, "d", 200ms), pose(first, "b", 200ms))
  expect d.rect.top == 60 and b.rect.top == 80 and d.is_lifted and b.is_lifted and d.level > b.level
  plan = first.redirect(200ms, tall_rows("d a c b"), 400ms)
  expect pose(plan, "d", 1ms).level > pose(plan, "b", 1ms).level
}
