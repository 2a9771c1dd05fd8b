// Holds the drawing order of generated plans to NOTES.md: while boxes move, they're in the new
// layout's order, except as far as it takes to keep them above what holds them and what they
// cover.

import random
import relayout { Item, Options, Plan }
import ./bonds { binding, binding_in, is_held_up }
import ./helpers { box, drawn, early, pose, tile }
import ./model { find, holders }
import ./samples { Kind, sample }
import ./steps { Step }

// Nests boxes at random. Most keep the parent that they had in `earlier`, and a few are left out.
// The boxes in each lane lie on one another.
fn forest(edit rng: random.Rng, earlier: [Item], lane_count: Int) -> List<Item> {
  var numbers = List.filled_by(12, i => i), layout = List<Item>()
  if rng.chance(0.5) { rng.shuffle(edit numbers) }
  for number in numbers {
    key = "k{number}"
    if rng.chance(0.1) { continue }
    var parent = if rng.chance(0.8) { rng.choice(layout)?.key } else { none }
    if rng.chance(0.6) and find(layout, find(earlier, key)?.parent else "") is some(kept) {
      parent = kept.key
    }

    // They all slide alike, so none is lifted.
    layout.push(tile(key, earlier.size, number % lane_count * 10, parent))
  }

  rng.shuffle(edit layout)
  layout
}

test "boxes move in the new layout's order, except to stay above what holds them or they cover" (
  seed: u32,
) {
  var rng = random.new(seed)
  for lane_count in [1, 4, 12] {
    before = forest(edit rng, [], lane_count)
    after = forest(edit rng, before, lane_count)
    expect_order(relayout.plan(before, after, 1s), 500ms, binding(before, after))
  }
}

fn expect_order(plan: Plan, time: Duration, bonds: [(Text, Text)]) {
  order = drawn(plan, time)
  under = Map.of(order, key => (key, holders(bonds, key)))
  for i, lower in order {
    for upper in order[i + 1..] {
      expect not under[lower].has(upper)
      expect pose(plan, lower, 1s).level < pose(plan, upper, 1s).level
        or is_held_up(under, plan, upper, lower)
    }
  }
}

test "only a lifted box comes above a dialog that's on top in both layouts" (
  seed: u32,
  kind: Kind,
) {
  var rng = random.new(seed)
  (before, after) = sample(kind, edit rng)
  dialog = box("dialog", 0, 0, 200, 200)
  plan = relayout.plan(before + [dialog], after + [dialog], 1s)
  for n in 0..=10 {
    level = pose(plan, "dialog", n * 100ms).level
    expect plan.frame(n * 100ms).all(each => each.is_lifted or each.level <= level)
  }
}

fn expect_redirected_order(seed: u32, options: Options = Options {}) {
  var rng = random.new(seed)
  for lane_count in [1, 4, 12] {
    before = forest(edit rng, [], lane_count)
    var step = Step.between(before, forest(edit rng, before, lane_count), options)
    for n in 1..=6 {
      next = forest(edit rng, step.after, lane_count)
        .map(item => { tile(item.key, n * 1000, item.rect.top, item.parent) })

      step = step.redirect(rng.below(900) * 1ms, next)
      expect step.plan.lifted().is_empty()
      expect_order(step.plan, step.playing_time() / 2, binding_in(step))
    }
  }
}

test "redirected boxes move in the new layout's order, except as their bonds require" (seed: u32) {
  expect_redirected_order(seed)
}

test "with early entrances, redirected boxes move in the new layout's order or by their bonds" (
  seed: u32,
) {
  expect_redirected_order(seed, early)
}

test "if two boxes that fade out are each other's old parents, the higher stays on top" {
  // "b" comes to have "a" as an old parent when the group between them fades out.
  layouts: List<List<Item>> = [
    [
      tile("tray", 0, 10),
      tile("group", 0, 0),
      tile("card", 0, 30),
      tile("b", 0, 20, "group"),
      tile("a", 0, 0),
    ],
    [
      tile("card", 1000, 30),
      tile("tray", 1000, 10),
      tile("b", 1000, 20),
      tile("a", 1000, 0),
      tile("group", 1000, 0, "a"),
    ],
    [
      tile("a", 3000, 0, "b"),
      tile("card", 3000, 30),
      tile("tray", 3000, 10),
      tile("b", 3000, 20),
      tile("group", 3000, 0, "card"),
    ],
    [
      tile("a", 5000, 0, "tray"),
      tile("b", 5000, 20),
      tile("card", 5000, 30, "a"),
      tile("tray", 5000, 10),
    ],
    [tile("group", 6000, 0), tile("tray", 6000, 10), tile("card", 6000, 30, "group")],
  ]

  var step = Step.between(layouts[0], layouts[1])
  for layout in layouts[2..] { step = step.redirect(500ms, layout) }
  expect step.inherited.has(("a", "b")) and step.inherited.has(("b", "a"))
  expect drawn(step.plan, 0s) == ["b", "tray", "a", "card"]
  expect drawn(step.plan, 500ms) == ["card", "tray"]
  expect_order(step.plan, 500ms, binding_in(step))
}
