// Plays generated runs of redirects, and holds each plan to the rules in NOTES.md.

import random
import relayout { Item, Plan }
import ./checks { expect_frames, expect_no_jumps }
import ./helpers { corner, drawn, pose, tile, with_pacer }
import ./model { collisions, eased, find, is_always_inside, is_within, moves, path }
import ./samples { Kind, layout_of }
import ./steps { Step, early_steps, first_step, redirects }

const times: List<Duration> = List.filled_by(41, n => n * 25ms)

test "a redirect goes from the picture to the new layout, and keeps boxes apart" (
  seed: u32,
  kind: Kind,
) {
  for step in redirects(seed, kind) + early_steps(seed, kind) {
    expect step.plan.frame(0s) == step.picture
    expect_frames(step.plan, step.before, step.after, 40)
  }
}

test "the picture's order and marks last until the exits are over" (seed: u32, kind: Kind) {
  for step in redirects(seed, kind) {
    (start, _) = step.moving()
    for time in [start / 2, start - 1us] {
      expect step.plan.frame(time).map(each => (each.key, each.rect, each.level, each.is_lifted))
        == step.picture.map(each => (each.key, each.rect, each.level, each.is_lifted))
    }
  }
}

test "fades go on from the picture, in the exits and the entrances" (seed: u32, kind: Kind) {
  for step in redirects(seed, kind) {
    (start, end) = step.moving()
    for item in step.before + step.after {
      first = step.start(item.key)?.opacity else 0.0
      for time in times {
        now = pose(step.plan, item.key, time)
        if find(step.after, item.key) is none {
          expect (now.opacity - first * (1.0 - eased(time, 0s, start))).abs() < 0.00001
          expect now.rect == item.rect and (now.opacity > 0.0) == (time < start)
        } else if time <= end or first == 1.0 {
          expect now.opacity == first
        } else {
          expect (now.opacity - first - (1.0 - first) * eased(time, end, step.playing_time())).abs()
            < 0.00001
        }
      }
    }
  }
}

fn expect_lifts(steps: [Step]) {
  for step in steps {
    (start, end) = step.moving()
    var marked = Set<Text>()
    for time in times {
      for each in step.plan.frame(time) {
        if each.is_lifted { marked.add(each.key) }
        if time > 0s and time >= end {
          expect not each.is_lifted
        } else if time > 0s and time >= start {
          expect each.is_lifted == step.plan.lifted().has(each.key)
          expect each.is_lifted or step.start(each.key)?.is_lifted != true
        }
      }
    }

    expect step.plan.lifted().sorted() == marked.keys().sorted()
  }
}

test "a lift lasts until the moves end or the box is gone, and just those boxes are listed" (
  seed: u32,
  kind: Kind,
) {
  expect_lifts(redirects(seed, kind))
  expect_lifts(early_steps(seed, kind))
}

test "a redirected box never jumps, or goes outside a still pane" (seed: u32, kind: Kind) {
  step = redirects(seed, kind)[2]
  for item in step.before + step.after { expect_no_jumps(step.plan, item.key) }
  all = moves(step.before, step.after)
  for pane in all.filter(move => move.from == move.to) {
    for move in all.filter(move => is_always_inside(step.before, step.after, move.key, pane.key)) {
      if is_within(move.from, pane.from) and is_within(move.to, pane.from) {
        expect times.all(time => is_within(pose(step.plan, move.key, time).rect, pane.from))
      }
    }
  }
}

test "if the picture is opaque and has no lifts, boxes go the way that they would from a layout" (
  seed: u32,
  kind: Kind,
) {
  for step in redirects(seed, kind) {
    if step.picture.any(each => each.is_lifted or each.opacity < 1.0) { continue }
    direct = relayout.plan(step.before, step.after, step.playing_time())
    for item in step.before + step.after {
      expect times.all(
        time => pose(step.plan, item.key, time).rect == pose(direct, item.key, time).rect
      )
    }
  }
}

test "if no straight moves would collide, none is delayed or bent, whatever is lifted already" (
  seed: u32,
  kind: Kind,
) {
  var rng = random.new(seed)
  for step in redirects(seed, kind) {
    first = Step.between(with_pacer(step.before, 0), with_pacer(step.after, 0))
    var after = with_pacer(layout_of(kind, edit rng, step.after), 1_000_000)
    before = first.redirect(500ms, []).before

    // A box that would collide gets a new key, so that it leaves and another enters.
    rivals = collisions(before, after).map(((key, _)) => key)
    for edit item in after {
      if rivals.has(item.key) { item.key += " again" }
      if item.parent is some(parent) and rivals.has(parent) { item.parent = "{parent} again" }
    }

    plan = first.redirect(500ms, after).plan
    expect plan.lifted().is_empty() == plan.frame(0s).all(each => not each.is_lifted)
    for time in times {
      done = corner(plan, "pacer", time).0
      for move in moves(before, after) {
        (x, y) = corner(plan, move.key, time)
        expect (x - move.from.left - (move.to.left - move.from.left) * done / 1_000_000).abs() <= 1
        expect (y - move.from.top - (move.to.top - move.from.top) * done / 1_000_000).abs() <= 1
      }
    }
  }
}

fn expect_same_poses(plan: Plan, direct: Plan, keys: [Text]) {
  for key in keys {
    for time in times { expect plan.pose(key, time) == direct.pose(key, time) }
  }
}

fn Step.keys(self) -> List<Text> { (@before + @after).map(item => item.key) }

test "redirecting at the start of a plan is planning from its old layout" (seed: u32, kind: Kind) {
  var rng = random.new(seed)
  step = first_step(kind, edit rng)
  next = layout_of(kind, edit rng, step.before)
  direct = relayout.plan(step.before, next, 1s)
  for time in [-1ms, 0s] {
    expect_same_poses(step.plan.redirect(time, next, 1s), direct, step.keys() + drawn(direct, 1s))
  }
}

test "redirecting at the end of any plan is planning from its new layout" (seed: u32, kind: Kind) {
  var rng = random.new(seed)
  for step in redirects(seed, kind) {
    next = layout_of(kind, edit rng, step.after)
    direct = relayout.plan(step.after, next, 1s)
    time = if rng.chance(0.5) { 1s } else { 1h }
    expect_same_poses(step.plan.redirect(time, next, 1s), direct, step.keys() + drawn(direct, 1s))
  }
}
