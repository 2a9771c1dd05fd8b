// Decides what's drawn above what while the boxes move.
//
// Neither layout's order will do. A card on its way from one column to another has to be above
// both, and each layout only puts it above one.

import ./layouts { Change }

// Returns the keys from the bottom up. They're in the new layout's order, except that a box is held
// back until its old parent has been drawn too.
pub fn moving_order(changes: Map<Text, Change>) -> List<Text> {
  wanted = changes.keys().sorted_by(key => changes[key].after?.level else -1)
  var order = Set<Text>(), waiting_for = Map<Text, List<Text>>()
  for next in wanted {
    var ready = Deque<Text>()
    ready.push_back(next)
    while ready.pop_front() is some(key) {
      if changes[key].parents().first_where(parent => not order.has(parent)) is some(parent) {
        waiting_for.get_or_insert(parent, []).push(key)
      } else {
        order.add(key)
        for child in waiting_for.swap_remove(key) else [] { ready.push_back(child) }
      }
    }
  }

  // Boxes are left over if the nesting turns inside out. Then the new nesting wins.
  order.extend(wanted)
  order.keys()
}
