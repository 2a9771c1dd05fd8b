import relayout { Item, Options, Plan }
import ./helpers { box, corner, pose, rows, tile }

// Of two boxes that are alike, the one that's listed later gives way, which here is "a".
fn swap_among(others: [Item], parent: Text? = none, options: Options = Options {}) -> Plan {
  relayout.plan(
    others + [tile("b", 10, 0, parent), tile("a", 0, 0, parent)],
    others + [tile("b", 0, 0, parent), tile("a", 10, 0, parent)],
    900ms,
    options,
  )
}

test "of two tiles that swap, one steps aside, passes the other and steps back" {
  plan = swap_among([])
  expect plan.lifted().is_empty()
  expect corner(plan, "a", 300ms) == (0, -10) and corner(plan, "b", 300ms) == (10, 0)
  expect corner(plan, "a", 600ms) == (10, -10) and corner(plan, "b", 600ms) == (0, 0)
}

test "a tile steps aside away from a neighbor, and is lifted if it's hemmed in" {
  expect corner(swap_among([tile("above", 0, -10)]), "a", 300ms) == (0, 10)
  expect swap_among([tile("above", 0, -10), tile("below", 10, 10)]).lifted() == ["a"]
}

test "a detour stays within the parent" {
  expect corner(swap_among([box("tray", 0, 0, 20, 20)], "tray"), "a", 300ms) == (0, 10)
  expect swap_among([box("tray", 0, -9, 20, 28)], "tray").lifted() == ["a"]
}

test "a detour stays within the window, even if the parent is smaller or reaches beyond it" {
  tray = each(box("tray", 0, 0, 20, 5, "window"), box("tray", 0, -500, 20, 1000, "window"))
  plan = swap_among([box("window", 0, 0, 100, 100), tray], "tray")
  expect plan.lifted().is_empty() and corner(plan, "a", 300ms) == (0, 10)
}

test "a detour doesn't carry a part that sticks out beyond the window" {
  still = [box("window", 0, -11, 200, 100), tile("post", 50, 0, "window")]
  plan = relayout.plan(
    still[..] + [tile("a", 0, 0, "window"), box("tag", 0, -5, 5, 5, "a")],
    still[..] + [tile("a", 100, 0, "window"), box("tag", 100, -5, 5, 5, "a")],
    1s,
  )

  expect corner(plan, "a", 500ms) == (50, 11)
}

test "a box is lifted rather than sent too far out of its way" {
  expect swap_among([], options: Options { max_sidestep_percent: 99 }).lifted() == ["a"]
}

test "a box goes further out to pass a second obstacle, and leaves it a little room" {
  still = [box("near", 100, 0, 16, 500), box("far", 200, -30, 16, 25)]
  plan =
    relayout.plan(still[..] + [box("a", 0, 0, 16, 16)], still[..] + [box("a", 300, 0, 16, 16)], 1s)
  expect plan.lifted().is_empty() and pose(plan, "a", 500ms).rect.bottom == -32
}

test "detours don't go around each other" {
  keys = List.filled_by(100, i => "k{i}")
  plan = relayout.plan(rows(keys.join(" ")), rows(keys.reversed().join(" ")), 1s)
  for n in 0..100 {
    expect plan.frame(n * 10ms).all(each => each.rect.left.abs() <= 301)
  }
}

test "no detour leaves the range of coordinates, even for a part that sticks out" {
  top = -1_000_000_000
  post = tile("post", 50, top + each(0, 11))
  y = post.rect.top
  plan = relayout.plan(
    [tile("a", 0, y), tile("tag", -10, top, "a"), post],
    [tile("a", 100, y), tile("tag", 90, top, "a"), post],
    1s,
  )

  expect not plan.lifted().has("a")
  expect corner(plan, "a", 500ms) == (50, if y == top { top + 11 } else { top })
}
