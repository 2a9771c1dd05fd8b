import random
import relayout { BadLayout, Item, Rect }
import ./helpers { rows, tile }
import ./model
import ./samples { Kind, sample }

test "the straight moves that would collide can be listed" {
  expect relayout.collisions(rows("a b c d"), rows("c a b d")) == [("a", "c"), ("b", "c")]
  expect relayout.collisions(rows("a b c"), rows("c b a")) == [("a", "b"), ("a", "c"), ("b", "c")]
  expect relayout.collisions(rows("gone a b"), rows("a b")).is_empty()
}

test "a box may pass through what holds it in either layout, but not through a sibling or a cousin" {
  still = [
    tile("home", 20, 0),
    tile("room", 40, 0, "home"),
    tile("sibling", 60, 0, "room"),
    tile("cousin", 80, 0, "home"),
  ]
  (old_parent, new_parent) =
    each((some("room"), some("room")), (some("room"), none), (none, some("room")))
  expect relayout.collisions(
    still[..] + [tile("a", 0, 0, old_parent)],
    still[..] + [tile("a", 100, 0, new_parent)],
  ) == [("a", "cousin"), ("a", "sibling")]
}

test "the list of collisions agrees with a plain model" (seed: u32, kind: Kind) {
  var rng = random.new(seed)
  (before, after) = sample(kind, edit rng)
  expect relayout.collisions(before, after) == model.collisions(before, after)
}

test "the list of collisions agrees with the model at the ends of the range of coordinates" (
  pairs: [(Rect, Rect); 4],
) {
  before = List.filled_by(4, i => Item { key: "k{i}", rect: pairs[i].0 })
  after = List.filled_by(4, i => Item { key: "k{i}", rect: pairs[i].1 })
  expect relayout.collisions(before, after) == model.collisions(before, after)
}

test "a bad layout has no list of collisions" {
  expect relayout.collisions(rows("a b"), rows("a a")) fails BadLayout { side: :after, .. }
}
