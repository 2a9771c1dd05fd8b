// Holds generated plans to the lesser rules in NOTES.md, which say how fades, lifts and nested
// boxes look on the way.

import random
import relayout { Item, Plan, Rect }
import ./helpers { box, corner, pose }
import ./model { coverings, find, is_bent, is_inside, moves }
import ./samples { Kind, sample }
import ./steps { Step }

fn planned(seed: u32, kind: Kind) -> (List<Item>, List<Item>, Plan) {
  var rng = random.new(seed)
  (before, after) = sample(kind, edit rng)
  plan = relayout.plan(before, after, 1s)
  (before, after, plan)
}

// Returns the parent that a box has in both layouts.
fn kept_parent(before: [Item], after: [Item], key: Str) -> Text? {
  parent = try find(before, key)?.parent
  if find(after, key)?.parent == parent { parent } else { none }
}

test "boxes fade where they stand, and moves and lifts come between the fades" (
  seed: u32,
  kind: Kind,
) {
  (before, after, plan) = planned(seed, kind)
  leaving = before.filter(item => find(after, item.key) is none)
  entering = after.filter(item => find(before, item.key) is none)
  all = moves(before, after)
  (start, end) = Step.between(before, after).moving()
  for n in 0..=100 {
    time = n * 10ms
    for item in leaving {
      now = pose(plan, item.key, time)
      expect now.rect == item.rect and not now.is_lifted and (now.opacity > 0.0) == (time < start)
    }

    for item in entering {
      now = pose(plan, item.key, time)
      expect now.rect == item.rect and not now.is_lifted and (now.opacity > 0.0) == (time > end)
    }

    for move in all {
      now = pose(plan, move.key, time)
      expect (time > start or now.rect == move.from) and (time < end or now.rect == move.to)
      expect now.is_lifted == (plan.lifted().has(move.key) and time > 0s and start <= time < end)
    }
  }
}

test "a box that stands still is lifted only along with one that it's nested in or covers" (
  seed: u32,
  kind: Kind,
) {
  (before, after, plan) = planned(seed, kind)
  lifted = plan.lifted()
  pairs = coverings(before, after)
  for move in moves(before, after) {
    if move.from == move.to and lifted.has(move.key) {
      expect lifted.any(lower => {
        is_inside(before, move.key, lower)
          or is_inside(after, move.key, lower)
          or pairs.has((move.key, lower))
      })
    }
  }
}

test "a box doesn't bend away from a child that stands still" (seed: u32, kind: Kind) {
  (before, after, plan) = planned(seed, kind)
  all = moves(before, after)
  for child in all {
    if child.from == child.to {
      expect not all.any(
        move => move.key == kept_parent(before, after, child.key) and is_bent(plan, move)
      )
    }
  }
}

test "a box that has the same offset in its parent keeps it all the way" (seed: u32, kind: Kind) {
  (before, after, plan) = planned(seed, kind)
  for item in before {
    parent = kept_parent(before, after, item.key) else continue
    offsets = List.filled_by(101, n => {
      (own, outer) = (corner(plan, item.key, n * 10ms), corner(plan, parent, n * 10ms))
      (own.0 - outer.0, own.1 - outer.1)
    })

    if offsets[0] == offsets[100] { expect offsets.all(offset => offset == offsets[0]) }
  }
}

fn corners(rect: Rect) -> [(Int, Int); 4] {
  [
    (rect.left, rect.top),
    (rect.right, rect.top),
    (rect.left, rect.bottom),
    (rect.right, rect.bottom),
  ]
}

// Pins a badge on one corner of each box.
fn with_badges(layout: [Item], which: Int) -> List<Item> {
  layout + layout.map(item => {
    (x, y) = corners(item.rect)[which]
    box("{item.key}.badge", x - 1, y - 1, 2, 2, item.key)
  })
}

test "a badge stays on any corner of a box, however that moves or grows" (seed: u32, kind: Kind) {
  var rng = random.new(seed)
  (before, scattered) = sample(kind, edit rng)

  // Half of the boxes only change their size.
  after = scattered.map(item => {
    start = (if rng.chance(0.5) { find(before, item.key)?.rect } else { none }) else item.rect
    box(item.key, start.left, start.top, item.rect.width(), item.rect.height(), item.parent)
  })

  for which in 0..4 {
    plan = relayout.plan(with_badges(before, which), with_badges(after, which), 1s)
    for move in moves(before, after) {
      for n in 0..=50 {
        (x, y) = corner(plan, "{move.key}.badge", n * 20ms)
        expect (x + 1, y + 1) == corners(pose(plan, move.key, n * 20ms).rect)[which]
      }
    }
  }
}
