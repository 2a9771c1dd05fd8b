import relayout { BadDuration, BadLayout, Item, Options, Plan }
import ./helpers { box, corner, drawn, pose, swap_rows, tall_rows, tile }

test "a box that's called back keeps its opacity as it moves, and then fades up" {
  first = relayout.plan([box("a", 0, 0, 40, 40)], [], 400ms)
  plan = first.redirect(200ms, [box("a", 100, 0, 40, 40)], 400ms)
  expect pose(first, "a", 200ms).opacity == 0.5 and plan.frame(0s) == first.frame(200ms)
  expect corner(plan, "a", 150ms) == (50, 0) and pose(plan, "a", 150ms).opacity == 0.5
  expect corner(plan, "a", 350ms) == (100, 0) and pose(plan, "a", 350ms).opacity == 0.75
  expect pose(plan, "a", 400ms).opacity == 1.0
}

test "each fade goes on from the opacity that a box has" {
  layout = [box("a", 0, 0, 40, 40)]
  out = relayout.plan([], layout, 400ms).redirect(200ms, [], 400ms)
  expect pose(out, "a", 0s).opacity == 0.5 and pose(out, "a", 200ms).opacity == 0.25
  expect out.frame(400ms).is_empty()
  back = out.redirect(200ms, layout, 400ms)
  expect [0s, 200ms, 400ms].map(time => pose(back, "a", time).opacity) == [0.25, 0.625, 1.0]
  for n in 0..=40 { expect pose(back, "a", n * 10ms).rect == layout[0].rect }
}

test "a box that the new plan lifts isn't lifted at its start" {
  b = box("b", 0, 100, 300, 40)
  first = relayout.plan([box("a", 0, 0, 300, 40), b], [box("a", 0, 40, 300, 40), b], 400ms)
  plan = first.redirect(200ms, [box("a", 0, 180, 300, 40), b], 400ms)
  expect drawn(plan, 0s) == ["a", "b"] and drawn(plan, 200ms) == ["b", "a"]
  expect corner(plan, "a", 0s) == (0, 20) and not pose(plan, "a", 0s).is_lifted
  expect corner(plan, "a", 200ms) == (0, 100) and pose(plan, "a", 200ms).is_lifted
  for n in 0..=40 { expect pose(plan, "b", n * 10ms).rect == b.rect }
}

fn tea() -> Item { box("tea", 0, 80, 300, 40) }

test "redirecting at either end of a plan is planning from that layout" {
  (time, shown) =
    each((-1ms, "milk eggs"), (0s, "milk eggs"), (400ms, "eggs milk tea"), (1s, "eggs milk tea"))

  plan = swap_rows([], [tea()]).redirect(time, tall_rows("tea"), 400ms)
  direct = relayout.plan(tall_rows(shown), tall_rows("tea"), 400ms)
  for n in -1..=401 {
    for key in ["milk", "eggs", "tea"] {
      expect plan.pose(key, n * 1ms) == direct.pose(key, n * 1ms)
    }
  }
}

test "a redirect is refused for a bad layout or duration" {
  expect swap_rows([], [tea()]).redirect(150ms, tall_rows("tea tea"), 400ms) fails BadLayout {
    side: :after,
    key: "tea",
    fault: :duplicate_key,
  }

  expect swap_rows([], [tea()])
    .redirect(150ms, tall_rows("tea"), each(0s, -1ms)) fails BadDuration { .. }
}

test "a box that isn't in the picture is forgotten, and enters like any other" {
  expect swap_rows([], [tea()]).redirect(150ms, tall_rows("milk"), 400ms).pose("tea", 0s) is none
  plan = swap_rows([], [tea()]).redirect(150ms, tall_rows("tea"), 400ms)
  expect corner(plan, "tea", 0s) == (0, 0) and pose(plan, "tea", 200ms).opacity == 0.0
  expect pose(plan, "tea", 300ms).opacity == 0.5
}

test "a redirect goes by its own options" {
  start = [tile("a", 0, 0), tile("b", 50, 0)]
  first = relayout.plan(start, start, 400ms, Options { may_bend: false })
  swapped = [tile("a", 50, 0), tile("b", 0, 0)]
  expect first.redirect(200ms, swapped, 400ms).lifted().is_empty()
  expect first.redirect(200ms, swapped, 400ms, Options { may_bend: false }).lifted() == ["b"]
}

// A tile that crosses a tray has to be lifted, unless it's nested in the tray in the picture.
fn crosses_tray(first: Plan, time: Duration) -> Plan {
  first.redirect(time, [tile("tray", 50, 0), tile("pin", 100, 0)], 400ms, Options {
    may_bend: false,
  })
}

fn with_tray(others: [Item]) -> List<Item> { [tile("tray", 50, 0)][..] + others }

test "the picture is nested as the old layout until the exits are over, and then as the new" {
  first = relayout.plan(
    with_tray([tile("pin", 0, 0, "tray"), tile("goes", 0, 50)]),
    with_tray([tile("pin", 0, 0)]),
    400ms,
  )

  expect crosses_tray(first, each(0s, 399ms)).lifted().is_empty()
  expect crosses_tray(first, 400ms).lifted() == ["pin"]
}

test "a parent that can't be seen is skipped for the nearest one that can" {
  first = relayout.plan(
    with_tray([tile("pin", 0, 0)]),
    with_tray([
      tile("new", 0, 50, "tray"),
      tile("newer", 0, 50, "new"),
      tile("pin", 9, 0, "newer"),
    ]),
    400ms,
  )

  plan = crosses_tray(first, 150ms)
  expect plan.lifted().is_empty() and plan.pose("new", 0s) is none

  // The tray is its old parent, so it stays above that although it's listed first.
  reordered = first.redirect(150ms, [tile("pin", 100, 0), tile("tray", 50, 0)], 400ms)
  expect drawn(reordered, 200ms) == ["tray", "pin"]
}

test "a thousand redirects in a row keep no box that's gone" {
  var plan = relayout.plan([], [tile("k0", 0, 0)], 400ms)
  for i in 1..=1_000 {
    plan = plan.redirect(300ms, [tile("k{i}", 0, 0)], 400ms)
    expect plan.pose("k{i - 2}", 0s) is none and drawn(plan, 0s) == ["k{i - 1}"]
  }
}
