// Decides what's drawn above what while the boxes move.
//
// Neither layout's order will do. A card on its way from one column to another has to be above
// both, and each layout only puts it above one.

import ./layouts { Change }

pub data Height { level: Size, is_lifted: Bool }

// Stacks the boxes by the layers that they're on. A box is raised to its parents' layers, or a
// lifted parent would hide it.
pub fn heights(changes: Map<Text, Change>, layer_of: fn(Str) -> Size) -> Map<Text, Height> {
  var layers = Map<Text, Size>()
  for key in moving_order(changes) {
    inherited = changes[key].parents().filter_map(parent => layers.get(parent)).max() else 0
    layers[key] = max(layer_of(key), inherited)
  }

  var found = Map<Text, Height>()
  for level, entry in layers.entry_list().sorted_by(each => each.value) {
    found[entry.key] = Height { level, is_lifted: entry.value > 0 }
  }

  found
}

// Returns the keys from the bottom up. They're in the new layout's order, except that a box is held
// back until its old parent has been drawn too.
fn moving_order(changes: Map<Text, Change>) -> List<Text> {
  wanted = changes.keys().sorted_by(key => changes[key].after?.level else -1)
  var order = Set<Text>(), waiting_for = Map<Text, List<Text>>()
  for next in wanted {
    var ready = Deque<Text>()
    ready.push_back(next)
    while ready.pop_front() is some(key) {
      if changes[key].parents().first_where(parent => not order.has(parent)) is some(parent) {
        waiting_for.get_or_insert(parent, []).push(key)
      } else {
        order.add(key)
        for child in waiting_for.swap_remove(key) else [] { ready.push_back(child) }
      }
    }
  }

  // Boxes are left over if the nesting turns inside out. Then the new nesting wins.
  order.extend(wanted)
  order.keys()
}
