// Plays generated plans, and holds each frame to the rules in NOTES.md. What's expected is worked
// out from the layouts here, with none of the package's own code.

import random
import relayout { Item, Plan, Pose, Rect }
import ./helpers { box }

const frame_count = 240

fn find(layout: [Item], key: Str) -> Item? { layout.first_where(item => item.key == key) }

fn is_inside(layout: [Item], key: Str, outer: Str) -> Bool {
  find(layout, key)?.parent is some(parent)
    and (parent == outer or is_inside(layout, parent, outer))
}

fn share_area(a: Rect, b: Rect) -> Bool {
  max(a.left, b.left) < min(a.right, b.right) and max(a.top, b.top) < min(a.bottom, b.bottom)
}

fn are_strangers(layout: [Item], a: Str, b: Str) -> Bool {
  first = find(layout, a) else return true
  second = find(layout, b) else return true
  not (is_inside(layout, a, b) or is_inside(layout, b, a) or share_area(first.rect, second.rect))
}

fn expect_shows(frame: [Pose], layout: [Item]) {
  expect frame.size == layout.size
  for item in layout {
    shown = frame.first_where(pose => pose.key == item.key) else panic("a box is missing")
    expect shown.rect == item.rect and shown.opacity == 1.0 and not shown.is_lifted
    for other in frame {
      if other.key == item.parent { expect other.level < shown.level }
    }
  }
}

fn expect_rules(before: [Item], after: [Item], duration: Duration) {
  plan = relayout.plan(before, after, duration)
  expect_shows(plan.frame(0s), before)
  expect_shows(plan.frame(duration), after)
  for n in 0..=frame_count {
    frame = plan.frame(duration * n / frame_count)
    for i, upper in frame {
      old_rect = find(before, upper.key)?.rect
      if old_rect == find(after, upper.key)?.rect { expect upper.rect == old_rect }
      expect_stays_inside(before, after, frame, upper)
      for lower in frame[..i] { expect_pair(before, after, lower, upper) }
    }
  }
}

fn is_within(inner: Rect, outer: Rect) -> Bool {
  outer.left <= inner.left
    and inner.right <= outer.right
    and outer.top <= inner.top
    and inner.bottom <= outer.bottom
}

// Returns a box's parent, if the box lies within it.
fn enclosing_parent(layout: [Item], key: Str) -> Text? {
  item = try find(layout, key)
  parent = try find(layout, try item.parent)
  if is_within(item.rect, parent.rect) { parent.key } else { none }
}

fn expect_stays_inside(before: [Item], after: [Item], frame: [Pose], pose: Pose) {
  parent = enclosing_parent(before, pose.key) else return
  if enclosing_parent(after, pose.key) == parent {
    expect frame.any(outer => outer.key == parent and is_within(pose.rect, outer.rect))
  }
}

fn expect_pair(before: [Item], after: [Item], lower: Pose, upper: Pose) {
  expect lower.level < upper.level
  expect upper.is_lifted or not lower.is_lifted
  expect not (is_inside(before, lower.key, upper.key) and is_inside(after, lower.key, upper.key))
  if share_area(lower.rect, upper.rect) and not upper.is_lifted {
    expect not are_strangers(before, lower.key, upper.key)
      or not are_strangers(after, lower.key, upper.key)
  }
}

// Boxes of any size in any place, nested at random. A third of them are as they were in `earlier`.
fn clutter(edit rng: random.Rng, earlier: [Item]) -> List<Item> {
  var keys = List.filled_by(9, i => "k{i}"), layout = List<Item>()
  rng.shuffle(edit keys)
  for key in keys[..rng.between(6, 9)] {
    parent = if rng.chance(0.3) { rng.choice(layout)?.key } else { none }
    var item =
      box(key, rng.below(60), rng.below(60), rng.between(1, 15), rng.between(1, 15), parent)
    if rng.chance(0.3) and find(earlier, key) is some(same) { item.rect = same.rect }
    layout.push(item)
  }

  layout
}

// Cards that each have two parts, in the cells of a grid, on a board.
fn board(edit rng: random.Rng) -> List<Item> {
  var cells = List.filled_by(12, i => i), layout = List<Item>()
  layout.push(box("board", 0, 0, 160 + rng.below(2), 120))
  rng.shuffle(edit cells)
  for i, cell in cells[..rng.between(3, 7)] {
    (x, y) = (cell % 4 * 40, cell / 4 * 40)
    side = rng.below(2) * 20
    layout.push(box("card{i}", x, y, 30 + rng.below(2) * 10, 40, "board"))
    layout.push(box("icon{i}", x + side, y, 10, 10, "card{i}"))
    layout.push(box("text{i}", x + 20 - side, y, 10, 10, "card{i}"))
  }

  layout
}

test "the rules hold for cluttered layouts" (seed: u32) {
  var rng = random.new(seed)
  before = clutter(edit rng, [])
  expect_rules(before, clutter(edit rng, before), 1s)
}

test "the rules hold for cards on a board" (seed: u32) {
  var rng = random.new(seed)
  before = board(edit rng)
  expect_rules(before, board(edit rng), 1s)
}

test "the rules hold at the ends of the range of coordinates" (pairs: [(Rect, Rect); 4]) {
  before = List.filled_by(4, i => Item { key: "k{i}", rect: pairs[i].0 })
  expect_rules(before, List.filled_by(4, i => Item { key: "k{i}", rect: pairs[i].1 }), 1s)
}
