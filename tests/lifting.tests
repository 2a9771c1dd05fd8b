import relayout { Item }
import ./helpers { box, corner, drawn, pose, rows, tile }

test "only the row that jumps the queue is lifted, whichever way it goes" {
  (before, after) = each(("a b c d e", "e a b c d"), ("e a b c d", "a b c d e"))
  plan = relayout.plan(rows(before), rows(after), 1s)
  expect plan.lifted() == ["e"]
  expect drawn(plan, 500ms) == ["a", "b", "c", "d", "e"]
  expect pose(plan, "e", 500ms).is_lifted
  expect not pose(plan, "e", each(0s, 1s)).is_lifted
}

test "rows that touch shift together, and none is lifted" {
  expect relayout.plan(rows("a b c d"), rows("new a b c d"), 1s).lifted().is_empty()
}

test "of two rows that swap, the smaller is lifted" {
  before = [box("small", 0, 0, 300, 10), box("large", 0, 10, 300, 30)]
  after = [box("large", 0, 0, 300, 30), box("small", 0, 30, 300, 10)]
  expect relayout.plan(before, after, 1s).lifted() == ["small"]
}

test "of two rows that swap, the smaller is lifted even if the larger is nested more deeply" {
  group = box("group", 0, 0, 300, 40)
  before = [group, box("small", 0, 0, 300, 10), box("large", 0, 10, 300, 30, "group")]
  after = [group, box("large", 0, 0, 300, 30, "group"), box("small", 0, 30, 300, 10)]
  expect relayout.plan(before, after, 1s).lifted() == ["small"]
}

test "a tall row is lifted over three short ones, though it has less far to go" {
  tall = box("tall", 0, 30, 300, 100)
  after = rows("a b c").map(row => box(row.key, 0, row.rect.top + 100, 300, 10))
  plan = relayout.plan(rows("a b c") + [tall], after + [box("tall", 0, 0, 300, 100)], 1s)
  expect plan.lifted() == ["tall"]
}

fn grid(per_row: Int) -> List<Item> {
  var layout: List<Item> = [box("window", 0, 0, 48, 48)]
  for i in 0..8 {
    layout.push(tile("k{i}", i % per_row * 12, i / per_row * 12, "window"))
  }

  layout
}

test "as a grid gets narrower, the tiles that go far are the ones to give way" {
  expect relayout.plan(grid(4), grid(3), 1s).lifted() == ["k3"]
}

test "a box that stands in the way is neither moved nor lifted" {
  plan = relayout.plan(rows("a b c"), rows("c b a"), 1s)
  expect plan.lifted().sorted() == ["a", "c"]
  expect corner(plan, "b", each(0s, 300ms, 500ms, 1s)) == (0, 10)
}

test "what's nested in a lifted box is lifted with it, even if it stands still" {
  dot = tile("dot", 100, 50, "panel")
  wall = box("wall", 130, 0, 1, 5)
  plan = relayout.plan(
    [box("panel", 0, 0, 120, 60), dot, wall],
    [box("panel", 100, 10, 900, 60), dot, wall],
    1s,
  )

  expect drawn(plan, 500ms) == ["wall", "panel", "dot"]
  expect plan.lifted() == ["panel", "dot"]
}

test "boxes that overlap in a layout may overlap on the way" {
  plan =
    relayout.plan([tile("a", 0, 0), tile("b", 2, 0)], [tile("a", 30, 0), tile("b", -30, 0)], 1s)
  expect plan.lifted().is_empty()
}

test "a box with no area is apart from everything, and is in nobody's way" {
  shrinking = relayout.plan(
    [box("a", 0, 0, 20, 20), box("line", 0, 10, 20, 0)],
    [box("a", 0, 0, 0, 0), box("line", 0, 0, 0, 10)],
    100ms,  // There's no time for one to wait.
  )

  expect shrinking.lifted().size == 1
  line = box("line", 50, -500, 0, 1000)
  expect relayout.plan([tile("a", 0, 0), line], [tile("a", 99, 0), line], 1s).lifted().is_empty()
}
