import relayout { Item, Plan }
import ./helpers { box, corner, drawn, pose, tile }

fn columns(names: Str, others: [Item]) -> List<Item> {
  var layout = List<Item>()
  for name in names.words() { layout.push(box(name, layout.size * 220, 0, 200, 600)) }
  layout + others
}

fn card(x: Int, y: Int, parent: Text) -> Item { box("card", x, y, 180, 60, parent) }

fn in_todo(y: Int) -> List<Item> { columns("todo done", [card(10, y, "todo")]) }

fn done_to_todo() -> Plan {
  relayout.plan(columns("todo done", [card(230, 10, "done")]), in_todo(10), 400ms)
}

test "a card that's caught between two columns stays above both" {
  expect corner(done_to_todo(), "card", 200ms) == (120, 10)
  plan = done_to_todo().redirect(200ms, in_todo(110), 400ms)
  expect drawn(plan, each(0s, 200ms)) == ["todo", "done", "card"]
  expect corner(plan, "card", 200ms) == (65, 60) and plan.lifted().is_empty()
  expect drawn(plan, 400ms) == ["todo", "card", "done"]
  expect drawn(plan.redirect(200ms, in_todo(110), 400ms), 200ms) == ["todo", "done", "card"]
}

test "an old parent is inherited by a redirect at any time until the moves are over" {
  extra = [tile("extra", 0, 900)]
  first =
    relayout.plan(columns("todo done", [card(230, 10, "done")]) + extra, in_todo(10) + extra, 400ms)

  // The exits take 100 ms, and the entrances start at 400 ms.
  second = first.redirect(200ms, in_todo(110) + [tile("new", 0, 900)], 500ms)
  time = each(-1ms, 0s, 50ms, 100ms, 399ms, 400ms, 500ms)
  expected: List<Text> = if time < 400ms {
    ["todo", "done", "card"]
  } else {
    ["todo", "card", "done"]
  }

  expect drawn(second.redirect(time, in_todo(210), 400ms), 200ms) == expected
}

test "a redirect before the moves start inherits no old parent from that plan" {
  first = relayout.plan(
    columns("todo done", [card(10, 10, "todo"), tile("goes", 0, 900)]),
    columns("todo done", [card(230, 10, "done")]),
    400ms,
  )

  expect drawn(first.redirect(50ms, in_todo(110), 400ms), 200ms) == ["todo", "card", "done"]
}

fn in_column(i: Int) -> List<Item> { columns("c0 c1 c2 c3", [card(i * 220 + 10, 10, "c{i}")]) }

test "a card stays above every column that it's caught moving out of" {
  var plan = relayout.plan(in_column(3), in_column(2), 400ms)
  for i in [1, 0, 0] { plan = plan.redirect(10ms, in_column(i), 400ms) }
  expect drawn(plan, 200ms).filter(key => key != "c1" and key != "c2") == ["c0", "c3", "card"]
}

test "a card whose group has faded out stays above the column that held that" {
  groups = [box("outer", 220, 0, 200, 90, "done"), box("inner", 220, 0, 200, 80, "outer")]
  first =
    relayout.plan(columns("todo done", groups[..] + [card(230, 10, "inner")]), in_todo(10), 400ms)

  expect drawn(first, 250ms) == ["todo", "done", "card"]
  expect drawn(first.redirect(250ms, in_todo(110), 400ms), 200ms) == ["todo", "done", "card"]
}

test "a column that has faded out is forgotten, even if it comes back" {
  without = done_to_todo().redirect(200ms, columns("todo", [card(10, 110, "todo")]), 400ms)
  back = without.redirect(250ms, in_todo(210), 400ms)
  expect drawn(back.redirect(350ms, in_todo(310), 400ms), 150ms) == ["todo", "card", "done"]
}

test "a card is lifted with an old column that it inherits" {
  wall = box("wall", 500, -9000, 10, 18_000)
  first =
    relayout.plan(columns("todo done", [card(230, 10, "done"), wall]), in_todo(10) + [wall], 400ms)

  after = [box("todo", 0, 0, 200, 600), card(10, 10, "todo"), box("done", 600, 0, 200, 600), wall]
  expect first.redirect(200ms, after, 400ms).lifted() == ["done", "card"]
}

test "an inherited parent gives way if it joins what covers the box" {
  (tray, dialog) = (box("tray", 10, 10, 50, 50), box("dialog", 0, 0, 100, 100))
  first = relayout.plan(
    [tray, tile("card", 20, 20, "tray"), dialog],
    [tile("card", 70, 70), tray, dialog],
    400ms,
  )

  plan =
    first.redirect(200ms, [tile("card", 70, 70), dialog, Item { ..tray, parent: "dialog" }], 400ms)
  expect drawn(plan, 0s) == ["tray", "card", "dialog"]
  expect drawn(plan, 200ms) == ["card", "dialog", "tray"]
}

test "boxes whose nesting has turned inside out keep their order through more redirects" {
  var plan = relayout.plan(
    [box("a", 0, 0, 50, 50), tile("b", 5, 5, "a")],
    [tile("a", 5, 5, "b"), box("b", 0, 0, 50, 50)],
    400ms,
  )

  (a, b) = (tile("a", 900, 0), tile("b", 900, 5))
  apart = each([a, b], [b, a])
  for _ in 0..3 {
    plan = plan.redirect(100ms, apart, 400ms)
    expect pose(plan, "a", 200ms).level > pose(plan, "b", 200ms).level
  }
}
