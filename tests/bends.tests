import relayout { Item, Options }
import ./helpers { box, corner, tile }

test "a box turns a corner to get around one that stands still" {
  post = tile("post", 50, 50)
  plan = relayout.plan([tile("a", 0, 0), post], [tile("a", 100, 100), post], 1s)
  expect plan.lifted().is_empty()
  expect corner(plan, "a", 250ms) == (50, 0) and corner(plan, "a", 750ms) == (100, 50)
}

test "a box goes around a post by the other corner if the first is taken" {
  posts = [tile("post", 50, 50), tile("other", 100, 0)]
  plan = relayout.plan(posts[..] + [tile("a", 0, 0)], posts[..] + [tile("a", 100, 100)], 1s)
  expect plan.lifted().is_empty() and corner(plan, "a", 500ms) == (0, 100)
}

test "a box that bends carries its parts along" {
  post = tile("post", 50, 50)
  plan = relayout.plan(
    [tile("a", 0, 0), box("part", 2, 2, 3, 3, "a"), post],
    [tile("a", 100, 100), box("part", 102, 102, 3, 3, "a"), post],
    1s,
  )

  expect plan.lifted().is_empty() and corner(plan, "part", 500ms) == (102, 2)
}

test "a box is lifted rather than bent away from a part that stands still" {
  still = [box("post", 101, 0, 5, 5), box("part", 60, 60, 5, 5, "a")]
  plan = relayout.plan(
    still[..] + [box("a", 0, 0, 100, 100)],
    still[..] + [box("a", 50, 50, 100, 100)],
    1s,
  )

  expect plan.lifted().sorted() == ["a", "part"] and corner(plan, "a", 500ms) == (25, 25)
}

test "bends can be turned off" {
  post = tile("post", 50, 50)
  plan = relayout.plan([tile("a", 0, 0), post], [tile("a", 100, 100), post], 1s, Options {
    may_bend: false,
  })

  expect plan.lifted() == ["a"] and corner(plan, "a", 500ms) == (50, 50)
}
