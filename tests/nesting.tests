import relayout { Item, Plan }
import ./helpers { box, corner, drawn, pose, tile }

fn card(key: Str, x: Int, y: Int) -> List<Item> {
  [
    box(key, x, y, 40, 20),
    tile("{key}.icon", x + 5, y + 5, key),
    tile("{key}.badge", x + 35, y - 5, key),
  ]
}

fn expect_carried(plan: Plan, key: Str) {
  for n in 0..=100 {
    (x, y) = corner(plan, key, n * 10ms)
    expect corner(plan, "{key}.icon", n * 10ms) == (x + 5, y + 5)
    expect corner(plan, "{key}.badge", n * 10ms) == (x + 35, y - 5)
  }
}

test "a card that has to wait keeps its parts with it" {
  plan = relayout.plan(
    card("a", 0, 100) + card("b", 100, 0),
    card("a", 200, 100) + card("b", 100, 200),
    1s,
  )
  expect plan.lifted().is_empty()
  expect_carried(plan, each("a", "b"))
}

test "a card that's lifted takes its parts up with it" {
  wall = box("wall", 100, -1000, 10, 2000)
  plan = relayout.plan(card("a", 0, 0) + [wall], card("a", 200, 0) + [wall], 1s)
  expect drawn(plan, 500ms) == ["wall", "a", "a.icon", "a.badge"]
  expect_carried(plan, "a")
}

test "a card that waits to widen keeps its badge on its corner, whichever way it grows" {
  is_leftward = each(true, false)
  layouts = [(100, 20), (150, 60)].map(((width, y)) => [
    box("card", if is_leftward { -width } else { 0 }, 10, width, 40),
    tile("badge", if is_leftward { -width - 5 } else { width - 5 }, 5, "card"),
    box("neighbor", if is_leftward { -150 } else { 110 }, y, 40, 40),
  ])

  plan = relayout.plan(layouts[0], layouts[1], 1s)
  for n in 0..=100 {
    rect = pose(plan, "card", n * 10ms).rect
    expect corner(plan, "badge", n * 10ms).0 + 5 == if is_leftward { rect.left } else { rect.right }
  }
}

fn crossing(size: Int, is_done: Bool) -> List<Item> {
  far = if is_done { 90 } else { 0 }
  [box("panel", 0, 0, size, size), tile("across", far, 20, "panel"), tile("down", 20, far, "panel")]
}

test "boxes take turns in a parent that grows or shrinks, and stay inside it" {
  (from, to) = each((40, 100), (100, 40))
  plan = relayout.plan(crossing(from, from == 100), crossing(to, to == 100), 1s)
  expect plan.lifted().is_empty()
  for n in 0..=100 {
    panel = pose(plan, "panel", n * 10ms).rect
    expect pose(plan, "across", n * 10ms).rect.right <= panel.right
    expect pose(plan, "down", n * 10ms).rect.bottom <= panel.bottom
  }
}

fn overflowing(per_row: Int) -> List<Item> {
  [box("window", 0, 0, per_row * 48, 200)]
    + List.filled_by(60, i => box("k{i}", i % per_row * 48, i / per_row * 48, 40, 40, "window"))
}

test "tiles that overflow a window may still wait and bend as it narrows" {
  expect relayout.plan(overflowing(8), overflowing(4), 1s).lifted().size <= 2
}

test "a card that changes columns is lifted only if another column is in its way" {
  columns = List.filled_by(3, i => box("column{i}", i * 50, 0, 50, 500))
  target = each(1, 2)
  plan = relayout.plan(
    columns + [tile("card", 20, 200, "column0")],
    columns + [tile("card", target * 50 + 20, 200, "column{target}")],
    1s,
  )

  expect plan.lifted().has("card") == (target == 2) and plan.lifted().size == target - 1
}
