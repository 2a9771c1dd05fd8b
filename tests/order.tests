// Holds the drawing order of generated plans to NOTES.md: while boxes move, they're in the new
// layout's order, except as far as it takes to keep them above what holds them.

import random
import relayout { Item, Plan }
import ./helpers { box, drawn, pose, tile }
import ./model { find }
import ./samples { Kind, sample }

// Nests boxes at random. Most keep the parent that they had in `earlier`, and a few are left out.
fn forest(edit rng: random.Rng, earlier: [Item]) -> List<Item> {
  var keys = List.filled_by(12, i => "k{i}"), layout = List<Item>()
  if rng.chance(0.5) { rng.shuffle(edit keys) }
  for key in keys {
    if rng.chance(0.1) { continue }
    var parent = if rng.chance(0.8) { rng.choice(layout)?.key } else { none }
    if rng.chance(0.6) and find(layout, find(earlier, key)?.parent else "") is some(kept) {
      parent = kept.key
    }

    // They all slide alike, so none is lifted.
    layout.push(tile(key, earlier.size, 0, parent))
  }

  rng.shuffle(edit layout)
  layout
}

// Each box with each of its parents.
fn bonds_in(layout: [Item]) -> List<(Text, Text)> {
  layout.filter_map(item => (item.key, try item.parent))
}

// Returns a box's parents, and theirs, and so on.
fn holders(bonds: [(Text, Text)], key: Text) -> List<Text> {
  var found = List<Text>(), size = -1
  while size < found.size {
    size = found.size
    for (child, parent) in bonds {
      if child == key or found.has(child) { found.push_unique(parent) }
    }
  }

  found
}

// A box has to be above its new parent, and its old one unless that would have to be above it too.
fn binding(before: [Item], after: [Item]) -> List<(Text, Text)> {
  all = bonds_in(before) + bonds_in(after)
  bonds_in(after) + bonds_in(before).filter(((key, parent)) => not holders(all, parent).has(key))
}

// Whether something holds `upper`, and not `lower`, and the new layout doesn't put it below
// `lower`.
fn is_held_up(bonds: [(Text, Text)], plan: Plan, upper: Text, lower: Text) -> Bool {
  holders(bonds, upper).any(holder => {
    not holders(bonds, lower).has(holder)
      and pose(plan, holder, 1s).opacity > 0.0
      and pose(plan, holder, 1s).level >= pose(plan, lower, 1s).level
  })
}

test "boxes move in the new layout's order, except to stay above what holds them" (seed: u32) {
  var rng = random.new(seed)
  before = forest(edit rng, [])
  after = forest(edit rng, before)
  bonds = binding(before, after)
  plan = relayout.plan(before, after, 1s)
  order = drawn(plan, 500ms)
  for i, lower in order {
    for upper in order[i + 1..] {
      expect not holders(bonds, lower).has(upper)
      expect pose(plan, lower, 1s).level < pose(plan, upper, 1s).level
        or is_held_up(bonds, plan, upper, lower)
    }
  }
}

test "only a lifted box comes above a dialog that's on top in both layouts" (
  seed: u32,
  kind: Kind,
) {
  var rng = random.new(seed)
  (before, after) = sample(kind, edit rng)
  dialog = box("dialog", 0, 0, 200, 200)
  plan = relayout.plan(before + [dialog], after + [dialog], 1s)
  for n in 0..=10 {
    expect plan.frame(n * 100ms).last_where(each => not each.is_lifted)?.key == "dialog"
  }
}
