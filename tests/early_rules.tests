// Holds generated plans with early entrances to the rules in NOTES.md.

import random
import relayout { Item, Options, Plan, Rect }
import ./checks { expect_no_jumps }
import ./helpers { box, drawn, early, pose }
import ./model {
  Move, bonds_in, coverings, coverings_from, eased, find, holders, is_inside, meet, moves,
  must_keep_apart,
}
import ./samples { Kind, layout_of, sample }
import ./steps { Step, crowded, early_steps, redirects }

fn expect_only_sooner(plan: Plan, usual: Plan, boxes: [Item]) {
  for item in boxes {
    for n in -1..=41 {
      time = plan.duration() * n / 40
      (own, theirs) = (pose(plan, item.key, time), pose(usual, item.key, time))
      expect own.rect == theirs.rect and own.opacity >= theirs.opacity
    }
  }
}

test "early entrances move no box, and make none fainter" (
  seed: u32,
  kind: Kind,
  options: Options,
) {
  var rng = random.new(seed)
  (before, after) = sample(kind, edit rng)
  next = layout_of(kind, edit rng, after)
  (on, off) =
    (Options { ..options, early_entrances: true }, Options { ..options, early_entrances: false })

  for duration in [1us, 3us, 7us, 1s, 1000h] {
    plan = relayout.plan(before, after, duration, on)
    expect_only_sooner(plan, relayout.plan(before, after, duration, off), before + after)
    time = duration * rng.below(100) / 100
    expect_only_sooner(
      plan.redirect(time, next, duration, on),
      plan.redirect(time, next, duration, off),
      next,
    )
  }
}

test "early entrances change nothing at all in a redirect in which nothing moves" (
  seed: u32,
  kind: Kind,
) {
  var rng = random.new(seed)
  for step in early_steps(seed, kind) {
    time = rng.below(1000) * 1ms
    picture = step.redirect(time, []).before
    after = layout_of(kind, edit rng, picture)
      .map(item => Item { ..item, rect: find(picture, item.key)?.rect else item.rect })

    (plan, usual) =
      (step.plan.redirect(time, after, 1s, early), step.plan.redirect(time, after, 1s))
    expect plan.lifted() == usual.lifted()
    for n in 0..=40 { expect plan.frame(n * 25ms) == usual.frame(n * 25ms) }
  }
}

// Works back from the first moment when the box is opaque.
fn Step.fade_start(self, key: Str) -> Duration {
  end = 1s.micros().partition_point(micros => pose(@plan, key, micros * 1us).opacity < 1.0)
  end * 1us - (@playing_time() - @moving().1)
}

test "each early fade takes as long as the entrances and eases as they do, and nothing jumps" (
  seed: u32,
  kind: Kind,
) {
  for step in early_steps(seed, kind) {
    (exits_end, moves_end) = step.moving()
    for item in step.after {
      first = step.start(item.key)?.opacity else 0.0
      if first == 1.0 { continue }
      start = step.fade_start(item.key)
      expect exits_end <= start <= moves_end and (first == 0.0 or start == exits_end)
      expect_no_jumps(step.plan, item.key)
      for n in 0..=40 {
        done = eased(n * 25ms, start, start + (step.playing_time() - moves_end))
        expect (pose(step.plan, item.key, n * 25ms).opacity - first - (1.0 - first) * done).abs()
          < 0.00001
      }
    }
  }
}

// A box that shrinks to nothing is in the way until it has finished, though it's rounded away
// sooner.
fn is_on(rect: Rect, place: Rect) -> Bool {
  place.area() > 0
    and rect.left < place.right
    and place.left < rect.right
    and rect.top < place.bottom
    and place.top < rect.bottom
}

// Whether a box crosses a new one's place within the microsecond after this time.
fn Step.cuts_corner(self, key: Text, new: Item, time: Duration) -> Bool {
  move = Move { key, from: pose(@plan, key, time).rect, to: pose(@plan, key, time + 1us).rect }
  meet(move, Move { key: new.key, from: new.rect, to: new.rect })
}

// Whether a moving box is at a new one's place, with no lift or relation to excuse that.
fn Step.is_blocked(self, new: Item, time: Duration) -> Bool {
  lifted = @plan.lifted()
  is_lifted = lifted.any(key => is_inside(@after, new.key, key))
    or coverings(@after, @after)
      .any(((upper, lower)) => upper == new.key and lifted.has(lower) and @start(lower) is not none)

  not is_lifted and moves(@before, @after).any(move => {
    other = pose(@plan, move.key, time)
    move.from != move.to
      and not other.is_lifted
      and must_keep_apart(@before, @after, move.key, new.key)
      and (is_on(other.rect, new.rect) or @cuts_corner(move.key, new, time))
  })
}

// Whether showing a new box too would undo the order that some others have with the option off.
// Either it would close a circle, or it would lift a box that another lies on.
fn Step.would_hide(self, new: Text) -> Bool {
  time = @moving().1 - 1us
  (seen, usual) = (drawn(@plan, time) + [new], drawn(@usual, time))
  (lying, lifted) = (@lying(), @plan.lifted())
  var bonds = bonds_in(@after) + coverings_from(drawn(@plan, 0s), @before, @after)
  bonds.append(coverings(@after, @after).filter(((upper, lower)) => {
    seen.has(upper) and seen.has(lower) and not (usual.has(upper) and usual.has(lower))
  }))

  bonds.append(@kept_pairs(usual))
  under = holders(bonds, new)
  under.has(new)
    or (under.any(key => lifted.has(key)) and lying.any(((upper, lower)) => {
      bonds.has((upper, lower)) and not lifted.has(upper) and holders(bonds, lower).has(new)
    }))
}

fn expect_waits(steps: [Step]) {
  for step in steps {
    (exits_end, moves_end) = step.moving()
    for new in step.after.filter(item => step.start(item.key) is none) {
      var earliest = exits_end
      for outer in step.after.filter(item => is_inside(step.after, new.key, item.key)) {
        if step.start(outer.key) is some(first) {
          if first.rect != outer.rect { earliest = moves_end }
        } else {
          earliest = max(earliest, step.fade_start(outer.key))
        }
      }

      start = step.fade_start(new.key)
      expect start == earliest
        or (start > earliest and step.is_blocked(new, start - 1us))
        or (start == moves_end and step.would_hide(new.key))
    }
  }
}

test "a new box waits only for what holds it, for its place to clear, or so as not to hide a box" (
  seed: u32,
  kind: Kind,
) {
  expect_waits(early_steps(seed, kind) + [crowded(seed, kind)])
}

test "a new box waits for one that cuts its corner between two microseconds" {
  (post, new) = (box("post", 40, 24, 24, 8), box("new", 27, 44, 23, 18))
  step = Step.between(
    [box("wide", 8, 8, 24, 24), box("cutter", 24, 8, 16, 24), post],
    [box("cutter", 8, 40, 16, 8), post, new, box("wide", 24, 40, 24, 8)],
    early,
  )

  start = step.fade_start("new")
  expect step.moving().0 < start < step.moving().1 and step.cuts_corner("cutter", new, start - 1us)
  expect not is_on(pose(step.plan, "cutter", start - 1us).rect, new.rect)
  expect_waits([step])
}
