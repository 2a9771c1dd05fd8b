// What holds while the boxes are put in order.

part of stacking

spec fn has_parents_first(order: [Text], changes: Map<Text, Change>) -> Bool {
  (every key in order {
    if new_parent(changes, key) is some(parent) { order.has(parent) }
  })
    and every i, key in order {
      every j, other in order {
        if new_parent(changes, key) == other { j < i }
      }
    }
}
