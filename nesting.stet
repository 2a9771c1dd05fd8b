// Puts the boxes of one layout in drawing order. Here a box is known by its position in the layout,
// and `parents` has the position of each one's parent.

part proofs/nesting

// Ranks count up from 0 in drawing order, so the boxes that are nested in one have the ranks from
// just above its own to `last_nested_rank`.
pub data Ranks { rank: Size, last_nested_rank: Size }

// A box is nested in itself, and this is its position.
pub data Cycle { position: Size }

pub fn ranks(parents: [Size?]) -> List<Ranks> fails Cycle {
  proved require are_in_range(parents)

  claim never panics
  claim terminates
  claim if succeeds { describe(result, parents) }
  claim if fails Cycle(cycle) { cycle.position < parents.size }
  claim if fails {
    any i in 0..parents.size { not reaches_top(parents, i, parents.size) }
  }

  (order, places) = drawing_order(parents)
  if places.find_where(place => place < 0) is some(left_out) {
    proof stays_left_out(parents, places, left_out, parents.size)
    fail Cycle { position: on_a_cycle(parents, places, left_out) }
  }

  proof pigeonhole_in_range(order, i => i, 0, parents.size)
  var found = places.map(place => Ranks { rank: place, last_nested_rank: place })
  for rank, i in reverse order {
    invariant every j, each in found {
      each.rank == places[j] and each.rank <= each.last_nested_rank
    }

    invariant every j, each in found {
      if places[j] >= rank and parents[j] is some(parent) {
        each.last_nested_rank <= found[parent].last_nested_rank
      }
    }

    // A range never grows to take in a box whose parent is outside it.
    invariant every outer in found {
      every j, inner in found {
        if outer.rank < inner.rank <= outer.last_nested_rank {
          parent_place(parents, places, j) >= outer.rank
        }
      }
    }

    if parents[i] is some(parent) {
      found[parent].last_nested_rank =
        max(found[parent].last_nested_rank, found[i].last_nested_rank)
    }
  }

  found
}

// Lists each box and then what's nested in it, and returns each box's place in that list too. A box
// that no root leads to is left out, and its place is -1.
fn drawing_order(parents: [Size?]) -> (List<Size>, List<Int>) {
  proved require are_in_range(parents)

  claim never panics
  claim terminates
  claim is_depth_first(parents, result.0, result.1) and is_complete(parents, result.1)

  (roots, children) = families(parents)
  var pending = roots, order = List<Size>(), places = List.filled(parents.size, -1)
  while pending.pop() is some(i) {
    invariant is_depth_first(parents, order, places)
    invariant are_next(parents, places, pending)
    decreases places.count(place => place < 0)

    places[i] = order.size
    order.push(i)
    pending.extend(children[i])
  }

  (order, places)
}

// Returns the boxes that have no parent, and each box's children. Each list is backward.
fn families(parents: [Size?]) -> (List<Size>, List<List<Size>>) {
  proved require are_in_range(parents)

  claim never panics
  claim lists_children(result.0, parents, none, 0)
  claim result.1.size == parents.size
  claim every parent, list in result.1 { lists_children(list, parents, parent, 0) }

  var roots = List<Size>(), children = List.filled(parents.size, List<Size>())
  for i, parent in reverse parents {
    invariant every j, list in children { lists_children(list, parents, j, i) }

    if parent is some(position) { children[position].push(i) } else { roots.push(i) }
  }

  (roots, children)
}

// A box that was left out may only hang from a cycle, so this climbs until it must be on it.
fn on_a_cycle(parents: [Size?], places: [Int], left_out: Size) -> Size {
  proved require are_in_range(parents) and is_complete(parents, places)
  proved require left_out < parents.size and places[left_out] < 0

  claim never panics
  claim result < parents.size

  var at = left_out
  for _ in parents {
    at = parents[at] else panic("a box with no parent is always drawn")
  }

  at
}

pub spec fn are_in_range(parents: [Size?]) -> Bool {
  every parent in parents {
    if parent is some(position) { position < parents.size }
  }
}

// Whether a box is at most this many parents away from one that has none.
pub spec fn reaches_top(parents: [Size?], i: Int, steps: Int) -> Bool {
  decreases steps

  entry = parents.get(i) else return false
  parent = entry else return true
  steps > 0 and reaches_top(parents, parent, steps - 1)
}

// Each box has its own rank. Its range of ranks is within its parent's, and holds no box whose
// parent is below that range.
pub spec fn describe(found: [Ranks], parents: [Size?]) -> Bool {
  found.size == parents.size
    and are_in_range(parents)
    and found.all_distinct(each => each.rank)
    and (every i, own in found {
      own.rank < found.size
        and own.rank <= own.last_nested_rank
        and if parents[i] is some(parent) {
          found[parent].rank < own.rank and own.last_nested_rank <= found[parent].last_nested_rank
        }
    })
    and every outer in found {
      every i, inner in found {
        if outer.rank < inner.rank <= outer.last_nested_rank {
          parents[i] is some(parent) and found[parent].rank >= outer.rank
        }
      }
    }
}
