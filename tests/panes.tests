import relayout { Item, Plan }
import ./helpers { box, corner, pose, tile }

// Two tiles swap places near the top of a pane, in content that's scrolled.
fn swap_in_pane(height: Int) -> Plan {
  still = [
    box("window", 0, 0, 800, 600),
    box("pane", 0, 100, 200, height, "window"),
    box("content", 0, 0, 200, 1000, "pane"),
  ]

  relayout.plan(
    still[..] + [box("a", 20, 105, 50, 50, "content"), box("b", 80, 105, 50, 50, "content")],
    still[..] + [box("b", 20, 105, 50, 50, "content"), box("a", 80, 105, 50, 50, "content")],
    400ms,
  )
}

test "a tile steps down, rather than out of the top of the pane that clips it" {
  plan = swap_in_pane(200)
  expect plan.lifted().is_empty()
  expect ["a", "b"].map(each => corner(plan, each, 200ms).1).sorted() == [105, 161]
  key = each("a", "b")
  for n in 0..=40 {
    rect = pose(plan, key, n * 10ms).rect
    expect rect.left >= 0 and rect.right <= 200 and rect.top >= 100 and rect.bottom <= 300
  }
}

test "a tile is lifted if its pane has no room for a detour" {
  plan = swap_in_pane(60)
  expect plan.lifted().size == 1
  for n in 0..=40 {
    expect corner(plan, "a", n * 10ms).1 == 105 and corner(plan, "b", n * 10ms).1 == 105
  }
}

test "a detour doesn't carry a part that sticks out beyond the pane" {
  still = [
    box("window", -500, -500, 1000, 1000),
    box("pane", 0, -11, 200, 100, "window"),
    tile("post", 50, 0, "pane"),
  ]
  plan = relayout.plan(
    still[..] + [tile("a", 0, 0, "pane"), box("tag", 0, -5, 5, 5, "a")],
    still[..] + [tile("a", 100, 0, "pane"), box("tag", 100, -5, 5, 5, "a")],
    1s,
  )

  expect corner(plan, "a", 500ms) == (50, 11)
}

test "a pane holds a box in, even if the box's carrier is in it in only one layout" {
  post = tile("post", 50, 0)
  plan = relayout.plan(
    [post, tile("a", 0, 0), box("pane", 0, 0, 200, 100, "a"), box("tag", 0, 0, 5, 5, "pane")],
    [post, box("pane", 0, 0, 200, 100), tile("a", 100, 0, "pane"), box("tag", 100, 0, 5, 5, "a")],
    1s,
  )

  expect corner(plan, "tag", 500ms) == (50, 11)
}
