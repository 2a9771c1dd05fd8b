import relayout { Item, Options }
import ./helpers { box, corner, tile }

test "of two boxes whose ways cross, one waits" {
  plan = relayout.plan(
    [tile("across", 0, 50), tile("down", 50, 0)],
    [tile("across", 100, 50), tile("down", 50, 100)],
    1s,
  )

  expect plan.lifted().is_empty()
  expect corner(plan, "across", 250ms) == (50, 50) and corner(plan, "down", 250ms) == (50, 0)
  expect corner(plan, "across", 750ms) == (100, 50) and corner(plan, "down", 750ms) == (50, 50)
}

// Each box turns a corner into the place of the next, so it has to wait until that one has gone.
fn staircase(count: Int, offset: Int) -> List<Item> {
  List.filled_by(count, i => tile("k{i}", (i + offset + 1) / 2 * 10, (i + offset) / 2 * 10))
}

test "a box waits for its place to be free, in whatever order they're listed" {
  before = each(staircase(2, 0), staircase(2, 0).reversed())
  plan = relayout.plan(before, staircase(2, 1), 1s)
  expect plan.lifted().is_empty()
  expect corner(plan, "k0", 500ms) == (0, 0) and corner(plan, "k1", 500ms) == (10, 10)
}

test "boxes are lifted if there's no time for them all to wait" {
  (before, after) = (staircase(8, 0), staircase(8, 1))
  expect relayout.plan(before, after, 800ms).lifted().is_empty()
  expect relayout.plan(before, after, 799ms, Options { may_bend: false }).lifted().size == 1
  expect relayout.plan(before, after, 799ms).lifted().is_empty()
  expect relayout.plan(before, after, 100ms, Options { may_bend: false }).lifted().size == 4
  expect relayout.plan(before, after, 100ms).lifted().size == 3
  expect relayout.plan(before, after, 100ms, Options { time_per_wave: 0s }).lifted().is_empty()
}

test "a wave with a longer move gets more of the time" {
  plan =
    relayout.plan([tile("a", 0, 0), tile("b", 90, 0)], [tile("a", 90, 0), tile("b", 90, 10)], 1s)
  expect corner(plan, "a", 250ms) == (0, 0) and corner(plan, "b", 250ms) == (90, 10)
  expect corner(plan, "a", 625ms) == (45, 0)
}

test "a short move gets time to be seen, even after a very long one" {
  plan = relayout.plan(
    [box("a", 0, 0, 40, 40), box("b", 40, 0, 40, 40)],
    [box("a", 40, 0, 40, 40), box("b", 40, 48_000, 40, 40)],
    400ms,
  )

  expect corner(plan, "b", 300ms) == (40, 48_000) and corner(plan, "a", 300ms) == (0, 0)
  expect corner(plan, "a", 350ms) == (20, 0)
}
