// Holds the drawing order of generated plans to NOTES.md: while boxes move, they're in the new
// layout's order, except as far as it takes to keep them above what holds them.

import random
import relayout { Item, Plan }
import ./helpers { drawn, pose, tile }
import ./model { find }

// Nests boxes at random. Most keep the parent that they had in `earlier`, and a few are left out.
fn forest(edit rng: random.Rng, earlier: [Item]) -> List<Item> {
  var keys = List.filled_by(12, i => "k{i}"), layout = List<Item>()
  if rng.chance(0.5) { rng.shuffle(edit keys) }
  for key in keys {
    if rng.chance(0.1) { continue }
    var parent = if rng.chance(0.8) { rng.choice(layout)?.key } else { none }
    if rng.chance(0.6) and find(layout, find(earlier, key)?.parent else "") is some(kept) {
      parent = kept.key
    }

    // They all slide alike, so none is lifted.
    layout.push(tile(key, earlier.size, 0, parent))
  }

  rng.shuffle(edit layout)
  layout
}

fn parents(before: [Item], after: [Item], key: Str) -> List<Text> {
  [find(before, key), find(after, key)].filter_map(item => (try item).parent)
}

// Returns a box's parents in either layout, and theirs, and so on.
fn holders(before: [Item], after: [Item], key: Str) -> List<Text> {
  var found = parents(before, after, key), done = 0
  while done < found.size {
    for parent in parents(before, after, found[done]) { found.push_unique(parent) }
    done += 1
  }

  found
}

// Whether something holds `upper`, and not `lower`, and the new layout doesn't put it below
// `lower`.
fn is_held_up(before: [Item], after: [Item], plan: Plan, upper: Str, lower: Str) -> Bool {
  holders(before, after, upper).any(holder => {
    not holders(before, after, lower).has(holder)
      and find(after, holder) is not none
      and pose(plan, holder, 1s).level >= pose(plan, lower, 1s).level
  })
}

test "boxes move in the new layout's order, except to stay above what holds them" (seed: u32) {
  var rng = random.new(seed)
  before = forest(edit rng, [])
  after = forest(edit rng, before)
  if before.any(item => holders(before, after, item.key).has(item.key)) { return }
  plan = relayout.plan(before, after, 1s)
  order = drawn(plan, 500ms)
  for i, lower in order {
    for upper in order[i + 1..] {
      expect not holders(before, after, lower).has(upper)
      expect pose(plan, lower, 1s).level < pose(plan, upper, 1s).level
        or is_held_up(before, after, plan, upper, lower)
    }
  }
}
