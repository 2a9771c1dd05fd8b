// A box stays above what it lies on as it sets off.

import relayout { Item }
import ./helpers { box, corner, drawn, pose, tall_rows, tile }

fn columns(others: [Item]) -> List<Item> {
  [box("L", 0, 0, 100, 300), box("R", 120, 0, 100, 300)][..] + others
}

test "a card that's dropped on a column stays above it on the way back" {
  plan = relayout.plan(
    columns([box("card", 130, 10, 80, 40)]),
    columns([box("card", 10, 10, 80, 40, "L")]),
    400ms,
  )

  expect drawn(plan, each(1ms, 200ms)) == ["L", "R", "card"]
  expect corner(plan, "card", 200ms) == (70, 10) and plan.lifted().is_empty()
  expect drawn(plan, 400ms) == ["L", "card", "R"]
}

test "the top card of a pile stays on top as it sets off" {
  under = box("under", 130, 10, 80, 120, "R")
  plan = relayout.plan(
    columns([under, box("top", 130, 10, 80, 120, "R")]),
    columns([under, box("top", 10, 10, 80, 120, "L")]),
    400ms,
  )

  expect drawn(plan, each(1ms, 200ms)) == ["L", "R", "under", "top"] and plan.lifted().is_empty()
}

test "a lifted row stays above the one that it's passing when it's redirected" {
  first = relayout.plan(tall_rows("a b c d"), tall_rows("d a c b"), 400ms)
  (d, b) = (pose(first, "d", 200ms), pose(first, "b", 200ms))
  expect d.rect.top == 60 and b.rect.top == 80 and d.is_lifted and b.is_lifted and d.level > b.level
  plan = first.redirect(200ms, tall_rows("d a c b"), 400ms)
  expect pose(plan, "d", 1ms).level > pose(plan, "b", 1ms).level
}

test "a box that stands still stays above one that's pulled from under it" {
  top = tile("top", 0, 0)
  plan = relayout.plan([tile("under", 0, 0), top], [top, tile("under", 50, 0)], 400ms)
  expect drawn(plan, 200ms) == ["under", "top"]
}

test "a card takes along what's nested in it, and what it ends up under" {
  (tag, other) = (tile("tag", 20, 20, "L"), tile("other", 20, 200, "L"))
  plan = relayout.plan(
    columns([tag, other, box("card", 130, 10, 80, 40), tile("label", 190, 20, "card")]),
    columns([box("card", 10, 10, 80, 40, "L"), tile("label", 70, 20, "card"), tag, other]),
    400ms,
  )

  expect drawn(plan, 200ms) == ["L", "other", "R", "card", "label", "tag"]
}

test "a card drops behind the column that it lies on if that overlaps what it ends up under" {
  tag = box("tag", 80, 20, 50, 10, "L")
  plan = relayout.plan(
    columns([tag, box("card", 130, 10, 80, 40)]),
    columns([box("card", 10, 10, 80, 40, "L"), tag]),
    400ms,
  )

  expect drawn(plan, 200ms) == ["L", "card", "tag", "R"]
}

test "a box isn't lifted to stay above a lifted one that it lies on" {
  pin = tile("pin", 0, 0)
  plan = relayout.plan(
    tall_rows("milk eggs") + [pin],
    [tile("pin", 0, -50)][..] + tall_rows("eggs milk"),
    400ms,
  )

  expect plan.lifted() == ["milk"] and drawn(plan, 200ms) == ["pin", "eggs", "milk"]
}

// "a" lies on "b", and "c" lies on "d". But "a" ends up under "d", and "c" under "b", so one of
// them has to drop. Returns the order while they move, given the orders of the two layouts.
fn crossed(old_order: Str, new_order: Str) -> List<Text> {
  before = old_order.words().map(key => tile(key, if key is "a" | "b" { 0 } else { 10 }, 0))
  after = new_order.words().map(key => tile(key, 5, if key is "a" | "d" { -50 } else { 50 }))
  plan = relayout.plan(before, after, 400ms)
  expect plan.lifted().is_empty()
  drawn(plan, 200ms)
}

test "if only one of two boxes can stay above what it lies on, it's the one that starts higher" {
  expect crossed("b a d c", "a c b d") == ["a", "d", "c", "b"]
  expect crossed("d c b a", "a c b d") == ["c", "b", "a", "d"]
}

test "no box drops behind what it lies on so that another can rise" {
  expect crossed("b a d c", "c b a d") == ["c", "b", "a", "d"]
}
