import relayout { Item, Options, Plan }
import ./helpers { box, corner, drawn, early, pose, swap_rows, tall_rows, tile }

fn opacities(plan: Plan, key: Str, times: [Duration]) -> List<F64> {
  times.map(time => pose(plan, key, time).opacity)
}

fn note(y: Int = 0) -> Item { box("note", 400, y, 100, 40) }

fn tops(plan: Plan, time: Duration) -> List<Int> {
  ["milk", "eggs"].map(key => pose(plan, key, time).rect.top)
}

test "a new box fades in while the others move" {
  plan = swap_rows([], [note()], early)
  expect drawn(plan, 0s) == ["milk", "eggs"] and pose(plan, "note", 50ms).opacity == 0.5
  for n in 10..=41 { expect pose(plan, "note", n * 10ms).opacity == 1.0 }
  expect drawn(plan, 150ms) == ["eggs", "note", "milk"] and tops(plan, 150ms) == [20, 20]
  expect plan.lifted() == ["milk"]
  expect opacities(swap_rows([], [note()]), "note", [150ms, 350ms]) == [0.0, 0.5]
}

test "an early entrance waits for the exits" {
  plan = swap_rows([box("old", 400, 100, 100, 40)], [note()], early)
  expect pose(plan, "old", 40ms).opacity == 0.5 and tops(plan, 200ms) == [20, 20]
  expect opacities(plan, "note", [40ms, 120ms, 160ms]) == [0.0, 0.5, 1.0]
}

test "a label doesn't appear ahead of its card" {
  plan = relayout.plan(
    [box("card", 0, 0, 100, 60)],
    [box("card", 200, 0, 100, 60), box("label", 210, 10, 80, 20, "card"), note()],
    400ms,
    early,
  )

  expect corner(plan, "card", 150ms) == (100, 0) and pose(plan, "note", 150ms).opacity == 1.0
  expect opacities(plan, "label", [150ms, 350ms]) == [0.0, 0.5]
}

test "a box that's caught appearing early goes on as the redirect's options say" {
  first = swap_rows([], [note()], early)
  after = tall_rows("eggs milk") + [note(100)]
  plan = first.redirect(50ms, after, 400ms, early)
  expect opacities(plan, "note", [0s, 50ms, 100ms]) == [0.5, 0.75, 1.0]
  expect corner(plan, "note", 150ms) == (400, 50)
  expect opacities(first.redirect(50ms, after, 400ms), "note", [150ms, 350ms]) == [0.5, 0.75]
}

test "a box that has appeared early leaves like any other" {
  plan = swap_rows([], [note()], early).redirect(150ms, tall_rows("milk eggs"), 400ms, early)
  expect drawn(plan, 0s) == ["eggs", "note", "milk"]
  expect opacities(plan, "note", [0s, 50ms, 100ms]) == [1.0, 0.5, 0.0]
  expect tops(plan, 250ms) == [10, 30] and pose(plan, "milk", 250ms).is_lifted
}

test "early entrances don't change the fades if nothing moves" {
  options = each(early, Options {})
  plan = relayout.plan([box("a", 0, 0, 40, 40)], [box("b", 0, 0, 40, 40)], 400ms, options)
  expect drawn(plan, 100ms) == ["a"] and pose(plan, "a", 100ms).opacity == 0.5
  expect drawn(plan, 300ms) == ["b"] and pose(plan, "b", 300ms).opacity == 0.5
}

test "a notice is seen beside a ranking that's redirected every 100 ms" {
  var plan = relayout.plan(tall_rows("a b c"), tall_rows("b c a") + [note()], 400ms, early)
  for i in 0..20 {
    expect pose(plan, "note", 100ms).opacity == 1.0
    plan =
      plan.redirect(100ms, tall_rows(["c a b", "a b c", "b c a"][i % 3]) + [note()], 400ms, early)
  }
}

// A tile slides 200 to the right, and is halfway there at 150 ms.
fn passing(entering: [Item]) -> Plan {
  relayout.plan([tile("tile", 0, 0)], [tile("tile", 200, 0)][..] + entering, 400ms, early)
}

test "a new box waits until a box that crosses its place has passed" {
  plan = passing([tile("new", 90, 0), tile("beside", 90, 10)])
  expect opacities(plan, "new", [149ms, 250ms]) == [0.0, 1.0] and plan.lifted().is_empty()
  expect (pose(plan, "new", 200ms).opacity - 0.5).abs() < 0.01
  expect pose(plan, "beside", 50ms).opacity == 0.5
}

test "a new row waits for the entrances if its place is taken until then" {
  before = [box("a", 0, 0, 300, 4_000_000)]
  after = [box("new", 0, 0, 300, 4_000_000), box("a", 0, 4_000_000, 300, 4_000_000)]
  expect opacities(relayout.plan(before, after, 400ms, early), "new", [300ms, 350ms]) == [0.0, 0.5]
}

test "a new box doesn't wait for one that clips its corner by less than can be drawn" {
  plan = relayout.plan([tile("a", 0, 0)], [tile("a", 1, 100), tile("new", 10, 20)], 400ms, early)
  expect pose(plan, "new", 50ms).opacity == 0.5
}

test "what's nested in a new box waits with it" {
  plan = passing([box("card", 90, 0, 10, 50), tile("label", 90, 40, "card")])
  for n in 0..=40 {
    expect pose(plan, "label", n * 10ms).opacity == pose(plan, "card", n * 10ms).opacity
  }

  expect opacities(plan, "label", [149ms, 250ms]) == [0.0, 1.0]
}

test "a new box doesn't wait for one that's lifted, or that it overlaps in the end" {
  expect pose(passing([box("new", 90, 0, 115, 10)]), "new", 50ms).opacity == 0.5
  wall = box("wall", 50, -900, 10, 1800)
  plan = relayout.plan(
    [tile("a", 0, 0), wall],
    [tile("a", 200, 0), wall, tile("new", 90, 0)],
    400ms,
    early,
  )
  expect plan.lifted() == ["a"] and pose(plan, "new", 50ms).opacity == 0.5
}

test "a box that appears early isn't taken for another's old parent" {
  (todo, done) = (box("todo", 0, 0, 200, 600), box("done", 220, 0, 200, 600))
  first = relayout.plan(
    [done, tile("card", 230, 10, "done"), todo],
    [note(900), done, todo, tile("card", 10, 10, "todo")],
    400ms,
    early,
  )

  plan = first.redirect(150ms, [todo, tile("card", 10, 90, "todo"), done, note(900)], 400ms)
  expect drawn(plan, 200ms) == ["todo", "done", "card", "note"]
}

test "a partly faded box that's kept fades up as it travels, once the exits are over" {
  first = relayout.plan([tile("a", 0, 0), tile("goes", 0, 50)], [], 400ms)
  plan = first.redirect(200ms, [tile("a", 100, 0)], 500ms, early)
  expect opacities(plan, "a", [0s, 100ms, 150ms, 200ms, 450ms]) == [0.5, 0.5, 0.75, 1.0, 1.0]
  expect corner(plan, "a", 250ms) == (50, 0)
}

test "a partly faded box that's kept fades up early even if it's nested in one that moves" {
  first = relayout.plan([], [tile("card", 0, 0), tile("label", 0, 0, "card")], 400ms)
  plan = first.redirect(200ms, [tile("card", 90, 0), tile("label", 90, 0, "card")], 400ms, early)
  expect opacities(plan, each("card", "label"), [0s, 50ms, 100ms]) == [0.5, 0.75, 1.0]
}
