// What holds during the walk over a layout.

part of nesting

// The list has the children of `parent` from position `start` on, with the last one first.
spec fn lists_children(list: [Size], parents: [Size?], parent: Int?, start: Int) -> Bool {
  (every i in list { start <= i < parents.size and parents[i] == parent })
    and (every i, each in parents {
      if i >= start and each == parent { list.has(i) }
    })
    and every j in 0..list.size {
      every k in 0..j { list[k] > list[j] }
    }
}

spec fn parent_place(parents: [Size?], places: [Int], i: Int) -> Int {
  if parents.get(i) is some(some(parent)) { places.get(parent) else -1 } else { -1 }
}

// Each box that's drawn is after its parent, and all that's between them is nested in that parent.
spec fn is_depth_first(parents: [Size?], order: [Size], places: [Int]) -> Bool {
  places.size == parents.size
    and (every place, i in order { i < places.size and places[i] == place })
    and (every i, place in places {
      if place >= 0 {
        place < order.size
          and order[place] == i
          and parent_place(parents, places, i) < place
          and is_ready(parents, places, i)
          and nothing_escapes(parents, places, parent_place(parents, places, i), place)
      }
    })
}

// Every box that's drawn between these two places has a parent that's at the first, or after it.
spec fn nothing_escapes(parents: [Size?], places: [Int], low: Int, high: Int) -> Bool {
  every j, place in places {
    if low < place < high { parent_place(parents, places, j) >= low }
  }
}

// A box has no parent, or one that has been drawn.
spec fn is_ready(parents: [Size?], places: [Int], i: Int) -> Bool {
  parents.get(i) is some(none) or parent_place(parents, places, i) >= 0
}

spec fn is_complete(parents: [Size?], places: [Int]) -> Bool {
  places.size == parents.size and every i, place in places {
    if is_ready(parents, places, i) { place >= 0 }
  }
}

// The stack has the boxes that are ready but not drawn, with the most deeply nested on top.
spec fn are_next(parents: [Size?], places: [Int], pending: [Size]) -> Bool {
  (every i in pending {
    i < places.size
      and places[i] < 0
      and is_ready(parents, places, i)
      and every j, place in places {
        if parent_place(parents, places, i) < place {
          parent_place(parents, places, j) >= parent_place(parents, places, i)
        }
      }
  })
    and (every i, place in places {
      if place < 0 and is_ready(parents, places, i) { pending.has(i) }
    })
    and every j in 0..pending.size {
      every k in 0..j {
        pending[k] != pending[j]
          and parent_place(parents, places, pending[k]) <= parent_place(parents, places, pending[j])
      }
    }
}

proof fn stays_left_out(parents: [Size?], places: [Int], i: Int, steps: Int) {
  require are_in_range(parents), is_complete(parents, places), 0 <= i < places.size, places[i] < 0
  decreases steps

  claim not reaches_top(parents, i, steps)

  if steps > 0 and parents[i] is some(parent) { stays_left_out(parents, places, parent, steps - 1) }
}
