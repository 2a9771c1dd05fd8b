// Holds the reading of a layout to a plain model, on every small layout and on generated ones.

import random
import relayout { BadLayout, Item }
import ./helpers { drawn, tile }
import ./samples { Kind, sample }

// Each box, followed by its children in the order that they're listed.
fn drawing_order(layout: [Item], parent: Text?) -> List<Text> {
  layout
    .filter(item => item.parent == parent)
    .flat_map(item => [item.key] + drawing_order(layout, item.key))
}

fn is_on_a_cycle(layout: [Item], key: Str) -> Bool {
  var at: Text = key
  for _ in layout {
    at = layout.first_where(item => item.key == at)?.parent else return false
    if at == key { return true }
  }

  false
}

fn has_fault(layout: [Item], item: Item, fault: relayout.Fault) -> Bool {
  match fault {
    :duplicate_key => layout.count(other => other.key == item.key) > 1
    :unknown_parent => item.parent is some(parent) and layout.all(other => other.key != parent)
    :nested_in_itself => is_on_a_cycle(layout, item.key)
  }
}

fn expect_read(layout: [Item], side: relayout.Side) {
  (before, after) = if side is :before { (layout, layout[..0]) } else { (layout[..0], layout) }
  plan = relayout.plan(before, after, 1s) catch BadLayout(bad) {
    expect bad.side == side
    expect layout.any(item => item.key == bad.key and has_fault(layout, item, bad.fault))
    return
  }

  expect not layout.any(item => relayout.Fault.all.any(fault => has_fault(layout, item, fault)))
  expect drawn(plan, if side is :before { 0s } else { 1s }) == drawing_order(layout, none)
}

test "every layout of four boxes is drawn in order, or is refused for a fault that it has" {
  keys: List<Text> = ["a", "b", "c", each("d", "a")]
  choices: List<Text?> = [none, "a", "b", "c", "d", "unknown"]
  side = each(relayout.Side.all)
  for code in 0..choices.size.pow(4) {
    layout = List.filled_by(4, i => {
      tile(keys[i], 0, 0, choices[code / choices.size.pow(i) % choices.size])
    })

    expect_read(layout, side)
  }
}

test "a larger tree is drawn in order, however it's listed" (seed: u32) {
  var rng = random.new(seed), layout = List<Item>()
  for i in 0..30 {
    layout.push(tile("k{i}", 0, 0, if rng.chance(0.8) { rng.choice(layout)?.key } else { none }))
  }

  rng.shuffle(edit layout)
  expect_read(layout, :after)
}

test "a plan starts in the old layout's order, and ends in the new one's" (seed: u32, kind: Kind) {
  var rng = random.new(seed)
  (before, after) = sample(kind, edit rng)
  plan = relayout.plan(before, after, 1s)
  expect drawn(plan, 0s) == drawing_order(before, none)
  expect drawn(plan, 1s) == drawing_order(after, none)
}
