// What holds while the boxes are put in order.

part of stacking

spec fn has_parents_first(order: [Text], changes: Map<Text, Change>) -> Bool {
  (every key in order {
    if new_parent(changes, key) is some(parent) { order.has(parent) }
  })
    and every i, key in order {
      every j, other in order {
        if new_parent(changes, key) == other { j < i }
      }
    }
}

// Only known boxes are drawn or wait, and none waits for a box that has been drawn.
spec fn is_partly_ordered(
  changes: Map<Text, Change>,
  order: Set<Text>,
  waiting_for: Map<Text, List<Text>>,
) -> Bool {
  has_parents_first(order.keys(), changes)
    and (every key in order { changes.has(key) and not waiting_for.has(key) })
    and every _, waiting in waiting_for {
      every key in waiting { changes.has(key) }
    }
}
