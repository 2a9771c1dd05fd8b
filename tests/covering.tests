import random
import relayout { Item, Plan }
import ./helpers { box, corner, drawn, pose, swap_rows, tile }
import ./model { coverings }
import ./samples { Kind, sample }

test "rows that swap behind a dialog stay behind it" {
  still = [box("dialog", 50, 10, 200, 200), box("ok", 60, 170, 40, 20, "dialog")]
  plan = swap_rows(still, still)
  expect drawn(plan, 200ms) == ["eggs", "milk", "dialog", "ok"]
  expect corner(plan, each("eggs", "milk"), 200ms) == (0, 20)
  expect plan.lifted() == ["milk", "dialog", "ok"]
}

test "what covers a lifted dialog is lifted too" {
  still = [box("dialog", 50, 10, 200, 200), box("tip", 200, 150, 100, 20)]
  plan = swap_rows(still, still)
  expect drawn(plan, 200ms) == ["eggs", "milk", "dialog", "tip"]
  expect plan.lifted() == ["milk", "dialog", "tip"]
}

test "a dialog that covers nothing isn't lifted" {
  still = [box("dialog", 400, 10, 200, 200)]
  plan = swap_rows(still, still)
  expect drawn(plan, 200ms) == ["eggs", "dialog", "milk"] and plan.lifted() == ["milk"]
}

fn list_with_button(order: [Int]) -> List<Item> {
  [box("window", 0, 0, 300, 400), box("list", 0, 0, 300, 400, "window")][..]
    + List.filled_by(10, i => box("r{order[i]}", 0, i * 40, 300, 40, "list"))
    + [box("button", 240, 180, 50, 50, "window")]
}

test "a button that floats over a list covers every row" {
  order = List.filled_by(10, i => i)
  plan = relayout.plan(list_with_button(order), list_with_button([9] + order[..9]), 400ms)
  expect plan.lifted() == ["r9", "button"]
  for n in 0..=40 { expect drawn(plan, n * 10ms).last() == "button" }
}

test "a card that's held above its old column stays under what covers it" {
  (left, right) = (box("left", 0, 0, 50, 50), box("right", 50, 0, 50, 50))
  tip = tile("tip", 25, 25)
  plan = relayout.plan(
    [left, right, tile("card", 70, 20, "right"), tip],
    [left, tile("card", 20, 20, "left"), tip, right],
    400ms,
  )

  expect drawn(plan, 200ms) == ["left", "right", "card", "tip"] and plan.lifted().is_empty()
}

test "an old parent gives way if it joins the dialog that covers its box" {
  dialog = box("dialog", 0, 0, 100, 100)
  plan = relayout.plan(
    [box("tray", 10, 10, 50, 50), tile("card", 20, 20, "tray"), dialog],
    [tile("card", 70, 70), dialog, box("tray", 10, 10, 50, 50, "dialog")],
    400ms,
  )

  expect drawn(plan, 200ms) == ["card", "dialog", "tray"]
}

test "an old parent that gives way to one box doesn't make another box's give way" {
  dialog = box("dialog", 0, 0, 100, 100)
  shelf = box("shelf", 15, 15, 30, 30)
  plan = relayout.plan(
    [
      box("tray", 10, 10, 50, 50),
      tile("card", 20, 20, "tray"),
      shelf,
      tile("book", 30, 30, "shelf"),
      dialog,
    ],
    [
      tile("card", 20, 70),
      tile("book", 70, 30),
      shelf,
      dialog,
      box("tray", 10, 10, 50, 50, "dialog"),
    ],
    400ms,
  )

  expect drawn(plan, 200ms) == ["card", "shelf", "book", "dialog", "tray"]
}

test "nothing ever comes through a box that covers it" (seed: u32, kind: Kind) {
  var rng = random.new(seed)
  for _ in 0..10 {
    (before, after) = sample(kind, edit rng)
    plan = relayout.plan(before, after, 1s)
    for (upper, lower) in coverings(before, after) {
      expect plan.lifted().has(upper) or not plan.lifted().has(lower)
      for n in 0..=10 {
        expect pose(plan, upper, n * 100ms).level > pose(plan, lower, n * 100ms).level
      }
    }
  }
}
