// Plays generated plans, and holds each frame to the rules in NOTES.md. What's expected is worked
// out from the layouts here, with none of the package's own code.

import random
import relayout { Item, Options, Plan, Pose, Rect }
import ./checks { difference, expect_frames, expect_no_jumps, expect_shows }
import ./helpers { box, nested, pose }
import ./model { are_strangers, find, is_inside, is_within, moves, share_area }
import ./samples { Kind, board, clutter, sample, thicket }

const frame_count = 240

fn expect_rules(before: [Item], after: [Item], duration: Duration, options: Options = Options {}) {
  plan = relayout.plan(before, after, duration, options)
  expect_shows(plan.frame(0s), before)
  expect_frames(plan, before, after, frame_count)
}

test "the rules hold for cluttered layouts" (seed: u32) {
  var rng = random.new(seed)
  before = clutter(edit rng, [])
  expect_rules(before, clutter(edit rng, before), 1s)
}

test "the rules hold for crowded and deeply nested layouts" (seed: u32) {
  var rng = random.new(seed)
  before = thicket(edit rng, [])
  expect_rules(before, thicket(edit rng, before), 1s)
}

test "the rules hold for cards on a board" (seed: u32) {
  var rng = random.new(seed)
  before = board(edit rng)
  expect_rules(before, board(edit rng), 1s)
}

test "the rules hold at the ends of the range of coordinates" (pairs: [(Rect, Rect); 4]) {
  before = List.filled_by(4, i => Item { key: "k{i}", rect: pairs[i].0 })
  expect_rules(before, List.filled_by(4, i => Item { key: "k{i}", rect: pairs[i].1 }), 1s)
}

test "the rules hold for any duration and options" (
  seed: u32,
  duration: Duration,
  options: Options,
) {
  var rng = random.new(seed)
  before = board(edit rng)
  if duration > 0s {
    expect_rules(before, board(edit rng), duration, options)
  } else {
    expect relayout.plan(before, [], duration, options) fails relayout.BadDuration { .. }
  }
}

test "nothing jumps" (seed: u32, is_cluttered: Bool) {
  var rng = random.new(seed)
  before = if is_cluttered { clutter(edit rng, []) } else { board(edit rng) }
  after = if is_cluttered { clutter(edit rng, before) } else { board(edit rng) }
  plan = relayout.plan(before, after, 1s)
  for item in before + after { expect_no_jumps(plan, item.key) }
}

// There's at most one wave for each 100 ms, so each gets at least 50. Easing is at most half again
// as fast as an even pace, so a frame of 10 ms shows at most 30% of the way.
test "no box goes most of its way in one frame, however far another goes" (seed: u32, kind: Kind) {
  var rng = random.new(seed)
  (before, after) = sample(kind, edit rng)
  plan = relayout.plan(
    before + [box("rocket", 0, 9000, 10, 10)],
    after + [box("rocket", 1 << rng.between(1, 29), 9000, 10, 10)],
    1s,
    Options { may_bend: false },
  )

  for move in moves(before, after) {
    way = difference(pose(plan, move.key, 0s), pose(plan, move.key, 1s))
    for n in 0..100 {
      step = difference(pose(plan, move.key, n * 10ms), pose(plan, move.key, (n + 1) * 10ms))
      expect step <= way * 3 / 10 + 1
    }
  }
}

test "a box that starts and ends on screen stays there, whatever lies between it and the window" (
  seed: u32,
  kind: Kind,
) {
  var rng = random.new(seed)
  for _ in 0..10 {
    (before, after) = sample(kind, edit rng)
    (old_window, new_window) =
      (Rect(0, 0, rng.between(50, 80), 64), Rect(0, 0, rng.between(50, 80), 64))
    screen = Rect(0, 0, max(old_window.right, new_window.right), 64)
    plan =
      relayout.plan(nested(before, "window", old_window), nested(after, "window", new_window), 1s)
    for move in moves(before, after) {
      if is_within(move.from, old_window) and is_within(move.to, new_window) {
        for n in 0..=50 {
          expect is_within(pose(plan, move.key, n * 20ms).rect, screen)
        }
      }
    }
  }
}

test "a shuffle of 400 tiles gets a plan in which only lifted tiles cover others" {
  var rng = random.new(7), cells = List.filled_by(400, i => i)
  before = cells.map(i => box("k{i}", i % 20 * 12, i / 20 * 12, 10, 10))
  rng.shuffle(edit cells)
  after = List.filled_by(400, i => Item { key: before[cells[i]].key, rect: before[i].rect })
  plan = relayout.plan(before, after, 1s)
  for n in 0..=frame_count {
    ground = plan.frame(1s * n / frame_count).filter(each => not each.is_lifted)
    expect ground.size >= 100
    for i, upper in ground {
      expect ground[..i].all(lower => not share_area(lower.rect, upper.rect))
    }
  }
}
