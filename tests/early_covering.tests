import relayout { Item, Options, Plan }
import ./helpers { box, drawn, early, pose, swap_rows, tall_rows, tile }

fn dialog() -> Item { box("dialog", 50, 10, 200, 200) }

test "a new dialog stays above a lifted row" {
  plan = swap_rows([], [dialog()], early)
  expect drawn(plan, 150ms) == ["eggs", "milk", "dialog"]
  expect pose(plan, "dialog", 150ms).opacity == 1.0
  expect plan.frame(150ms).map(each => each.is_lifted) == [false, true, true]
  expect plan.lifted() == ["milk", "dialog"]
  expect plan.frame(300ms).all(each => not each.is_lifted)
  expect swap_rows([], [dialog()]).lifted() == ["milk"]
}

test "what's nested in a new dialog or covers it is lifted with it, whether it's new or not" {
  (button, toast) = (tile("button", 60, 150, "dialog"), tile("toast", 200, 150))
  plan = swap_rows([toast], [dialog(), button, toast], early)
  expect drawn(plan, 150ms) == ["eggs", "milk", "dialog", "button", "toast"]
  expect plan.lifted().sorted() == ["button", "dialog", "milk", "toast"]
}

test "a new box doesn't cover one that it overlaps only in the old layout" {
  plan = swap_rows([], [tile("badge", 0, 0)], early)
  expect drawn(plan, 150ms) == ["eggs", "badge", "milk"] and plan.lifted() == ["milk"]
}

test "a new box covers all that's nested in what it covers, in the new layout alone" {
  list = box("list", 0, 0, 300, 200)
  plan = relayout.plan(
    [list][..] + tall_rows("milk eggs"),
    [list][..] + tall_rows("eggs milk", "list") + [tile("toast", 0, 150)],
    400ms,
    early,
  )

  expect drawn(plan, 150ms) == ["list", "eggs", "milk", "toast"]
}

test "a box that covers a new box's parent covers the new box too" {
  (panel, toast) = (box("panel", 0, 100, 300, 100), tile("toast", 0, 150))
  plan = swap_rows([panel, toast], [panel, tile("tip", 0, 50, "panel"), toast], early)
  expect drawn(plan, 150ms) == ["eggs", "panel", "milk", "tip", "toast"]
}

test "a new box that waits for the entrances isn't lifted, and lifts nothing" {
  toast = tile("toast", 500, 0)
  plan = swap_rows([toast], [tile("label", 500, 0, "milk"), toast], early)
  expect plan.lifted() == ["milk"] and drawn(plan, 150ms) == ["eggs", "toast", "milk"]
}

test "a new box that waits with a parent whose place is taken isn't lifted" {
  (from, to) = (box("slow", 500, 0, 10, 4_000_000), box("slow", 500, 4_000_000, 10, 4_000_000))
  card = Item { key: "card", rect: from.rect }
  plan = swap_rows([from], [to, card, tile("label", 0, 50, "card")], early)
  expect plan.lifted() == ["milk"] and pose(plan, "label", 300ms).opacity == 0.0
}

fn with_labels(keys: Str) -> List<Item> {
  tall_rows(keys).flat_map(row => {
    [row, box("{row.key} label", 10, row.rect.top + 10, 80, 20, row.key)]
  })
}

test "a pin that covers nothing isn't lifted because a note enters elsewhere" {
  pin = box("pin", 280, 50, 40, 20)
  plan = relayout.plan(
    [pin][..] + with_labels("milk eggs"),
    with_labels("eggs milk") + [pin, box("note", 400, 0, 100, 40)],
    400ms,
    early,
  )

  expect plan.lifted() == ["milk", "milk label"] and pose(plan, "note", 150ms).opacity == 1.0
  expect drawn(plan, 150ms) == ["pin", "eggs", "eggs label", "note", "milk", "milk label"]
}
