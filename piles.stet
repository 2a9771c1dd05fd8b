// Keeps each box above what it lies on as it sets off.
//
// The rules that come first have already given the lifts and a first order. A box that rises takes
// along all that has to stay above it, so those rules still hold.

part of stacking

// Raises the boxes that are under one that they lie on. None passes from one layer to another.
fn with_piles_kept(all: [Sheet], first: [Size], layers: [Size]) -> List<Size> {
  proved require is_drawing_order(first, all) and layers.size == all.size

  claim never panics
  claim terminates
  claim is_drawing_order(result, all)

  var places = List.filled(all.size, 0), order = copy first
  for place, id in first { places[id] = place }

  sunk = sunk_boxes(all, places, layers)
  if sunk.is_empty() { return order }
  uppers = uppers_of(all)
  for id in sunk { order = risen(all, uppers, order, layers, id) }

  settled(all, uppers, order, places)
}

// Returns the boxes that are under one that they lie on in their layer, from the top of the old
// layout down.
fn sunk_boxes(all: [Sheet], places: [Int], layers: [Size]) -> List<Size> {
  proved require places.size == all.size and layers.size == all.size

  claim never panics
  claim sheets.are_ids(result, all)

  found = sheets.lying_on(all, (upper, lower) => {
    places[upper] < places[lower] and layers[upper] == layers[lower]
  })

  found.sorted_by(id => -all[id].change.start_level())
}

// Returns a set for each sheet, of those that stay above it once they're there. In a tangle,
// testing pairs again for each box that rises would take far too long.
fn uppers_of(all: [Sheet]) -> List<BitSet> {
  claim never panics
  claim have_uppers(result, all)

  var found = List<BitSet>()
  for lower, base in all {
    invariant found.size == lower and every i in 0..lower { has_uppers(found[i], all[i], all) }

    var uppers = BitSet()
    for id, sheet in all {
      invariant has_uppers(uppers, base, all[..id])

      if sheet.stays_above(base, lower) { uppers.add(id) }
    }

    found.push(uppers)
  }

  found
}

// Puts a box just above the highest that it lies on in its layer, leaving out any that has to stay
// above it.
fn risen(all: [Sheet], uppers: [BitSet], order: [Size], layers: [Size], id: Size) -> List<Size> {
  proved require is_drawing_order(order, all) and have_uppers(uppers, all)
  proved require layers.size == all.size and id < all.size

  claim never panics
  claim is_drawing_order(result, all)

  start = order.find(id) else panic("the order has every sheet")
  highest = order.find_last_where(each => layers[each] == layers[id] and all[id].lies_on(all[each]))
    else return copy order
  var carried = Set.of([id]), bound = copy uppers[id], end = start
  for place in start + 1..highest + 1 {
    invariant start <= end <= place
    invariant every each in carried { each < all.size and order[start..place].has(each) }
    invariant every each in carried { has_uppers(bound, all[each], all) }
    invariant is_closed(carried, order[..place], all)

    next = order[place]
    if bound.has(next) {
      carried.add(next)
      bound.add_all(uppers[next])
    } else if all[id].lies_on(all[next]) {
      end = place + 1
    }
  }

  order[..end].sorted_by(each => carried.has(each)) + order[end..]
}

// Boxes that rise one at a time pass each other for no reason. This puts them back in the order of
// their first places, except that each is held back until all that it stays above is drawn.
fn settled(all: [Sheet], uppers: [BitSet], order: [Size], places: [Int]) -> List<Size> {
  proved require is_drawing_order(order, all) and have_uppers(uppers, all)
  proved require places.size == all.size

  claim never panics
  claim is_drawing_order(result, all)

  var found = List<Size>()
  for done, id in order {
    invariant has_bases_first(found, all)
    invariant every each: Size { found.has(each) == order[..done].has(each) }

    var at = found.size
    for place, lower in reverse found {
      invariant place <= at <= found.size

      if uppers[lower].has(id) { break }
      if places[lower] > places[id] { at = place }
    }

    found.insert(at, id)
  }

  found
}
