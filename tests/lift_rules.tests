// Holds generated plans to the rules on lifts: a box is lifted along with all that it's bound to be
// above, and one that's still or new is lifted for no other reason.

import random
import relayout { Item }
import ./bonds { binding, binding_in }
import ./helpers { drawn, early, tile, with_pacer }
import ./model { find, holders }
import ./samples { Kind, sample }
import ./steps { Step, early_steps, redirects }

test "whatever is lifted, a box is above its parents and what it covers, unless one gives way" (
  seed: u32,
  kind: Kind,
) {
  var rng = random.new(seed)
  for _ in 0..10 {
    (before, after) = sample(kind, edit rng)

    // If nothing moved, there would be no time between the two layouts' orders.
    plan = relayout.plan(with_pacer(before, 0), with_pacer(after, 9), 1s)
    order = drawn(plan, 500ms)
    for (upper, lower) in binding(before, after) {
      if order.find(upper) is some(own) and order.find(lower) is some(theirs) {
        expect own > theirs
      }
    }
  }
}

fn expect_bonds(steps: [Step]) {
  for step in steps {
    (start, end) = step.moving()
    if start == end { continue }
    frame = step.plan.frame((start + end) / 2)
    bonds = binding_in(step)
    for i, upper in frame {
      under = holders(bonds, upper.key)
      expect not frame[i + 1..].any(each => under.has(each.key))
      expect upper.is_lifted or not frame.any(each => each.is_lifted and under.has(each.key))
    }
  }
}

test "a redirected box is above all that it's bound to be, and is lifted with that" (
  seed: u32,
  kind: Kind,
) {
  expect_bonds(redirects(seed, kind))
  expect_bonds(early_steps(seed, kind))
}

fn expect_still_lifts(steps: [Step]) {
  for step in steps {
    lifted = step.plan.lifted()
    bonds = binding_in(step) + step.old_parents()
    for each in step.picture {
      if find(step.after, each.key)?.rect == each.rect and lifted.has(each.key) {
        expect each.is_lifted
          or holders(bonds, each.key).any(key => key != each.key and lifted.has(key))
      }
    }
  }
}

test "a redirected box that stands still is lifted only if it was, or along with another" (
  seed: u32,
  kind: Kind,
) {
  expect_still_lifts(redirects(seed, kind) + early_steps(seed, kind))
}

// Returns two layouts with some pins that stand still, and are at the top or the bottom of each.
fn pinned(kind: Kind, edit rng: random.Rng) -> (List<Item>, List<Item>) {
  var (before, after) = sample(kind, edit rng)
  for i in 0..4 {
    pin = tile("pin{i}", rng.below(80), rng.below(80))
    before.insert(rng.below(2) * before.size, pin)
    after.insert(rng.below(2) * after.size, pin)
  }

  (before, after)
}

test "with early entrances, a still box that's reordered is lifted only along with another" (
  seed: u32,
  kind: Kind,
) {
  var rng = random.new(seed)
  for _ in 0..10 {
    (before, after) = pinned(kind, edit rng)
    expect_still_lifts([Step.between(before, after + [tile("note", 0, 9000)], early)])
  }
}

test "a box that enters far from the rest changes nothing for them by being early" (
  seed: u32,
  kind: Kind,
) {
  var rng = random.new(seed)
  for _ in 0..10 {
    (some_before, some_after) = pinned(kind, edit rng)
    entering = some_after.filter(item => find(some_before, item.key) is none)

    // The note is the only box that enters.
    before = with_pacer(some_before + entering, 0)
    after = with_pacer(some_after, 9) + [tile("note", 0, 8000)]
    (plan, usual) = (relayout.plan(before, after, 1s, early), relayout.plan(before, after, 1s))
    expect plan.lifted() == usual.lifted()
    expect drawn(plan, 500ms).filter(key => key != "note") == drawn(usual, 500ms)
  }
}

test "a new box is lifted only along with another" (seed: u32, kind: Kind) {
  for step in early_steps(seed, kind) {
    lifted = step.plan.lifted()
    bonds = binding_in(step)
    for key in lifted.filter(each => step.start(each) is none) {
      expect holders(bonds, key).any(lower => lifted.has(lower))
    }
  }
}
