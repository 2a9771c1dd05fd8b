// Keeps each box above what it lies on as it sets off.
//
// The rules that come first have already given the lifts and a first order. A box that rises takes
// along all that has to stay above it, so those rules still hold.

part of stacking

// Raises the boxes that are under one that they lie on. None passes a lifted box unless it's
// lifted too.
fn with_piles_kept(all: [Sheet], first: [Size], is_lifted: [Bool]) -> List<Size> {
  proved require is_drawing_order(first, all) and is_lifted.size == all.size

  claim never panics
  claim terminates
  claim is_drawing_order(result, all)

  var places = List.filled(all.size, 0), order = copy first
  for place, id in first { places[id] = place }

  sunk = sunk_boxes(all, places, is_lifted)
  if sunk.is_empty() { return order }
  bonded = bonded_to_each(all)
  for id in sunk { order = risen(all, bonded, order, is_lifted, id) }

  settled(all, bonded, order, places)
}

// Returns the boxes that are under one that they lie on, where both are lifted or neither is.
// They're listed from the top of the old layout down.
fn sunk_boxes(all: [Sheet], places: [Int], is_lifted: [Bool]) -> List<Size> {
  proved require places.size == all.size and is_lifted.size == all.size

  claim never panics
  claim sheets.are_ids(result, all)

  found = sheets.lying_on(all, (upper, lower) => {
    places[upper] < places[lower] and is_lifted[upper] == is_lifted[lower]
  })

  found.sorted_by(id => -all[id].change.start_level())
}

// Returns a set for each sheet, of those with a bond that keeps them above it once they're there.
// In a tangle, testing pairs again for each box that rises would take far too long.
fn bonded_to_each(all: [Sheet]) -> List<BitSet> {
  claim never panics
  claim have_dependents(result, all)

  var found = List<BitSet>()
  for lower, base in all {
    invariant found.size == lower and every i in 0..lower { has_dependents(found[i], all[i], all) }

    var own = BitSet()
    for id, sheet in all {
      invariant has_dependents(own, base, all[..id])

      if sheet.bond_with(base, lower) is not none { own.add(id) }
    }

    found.push(own)
  }

  found
}

// Puts a box just above the highest that it lies on. It passes none that has to stay above it, and
// the lifted boxes and the rest are each taken by themselves.
fn risen(all: [Sheet], bonded: [BitSet], order: [Size], is_lifted: [Bool], id: Size) -> List<Size> {
  proved require is_drawing_order(order, all) and have_dependents(bonded, all)
  proved require is_lifted.size == all.size and id < all.size

  claim never panics
  claim is_drawing_order(result, all)

  start = order.find(id) else panic("the order has every sheet")
  highest = order.find_last_where(
    each => is_lifted[each] == is_lifted[id] and all[id].lies_on(all[each])
  ) else return copy order
  var carried = Set.of([id]), to_carry = copy bonded[id], end = start
  for place in start + 1..highest + 1 {
    invariant start <= end <= place
    invariant every each in carried { each < all.size and order[start..place].has(each) }
    invariant every each in carried { has_dependents(to_carry, all[each], all) }
    invariant is_closed(carried, order[..place], all)

    next = order[place]
    if to_carry.has(next) {
      carried.add(next)
      to_carry.add_all(bonded[next])
    } else if all[id].lies_on(all[next]) {
      end = place + 1
    }
  }

  order[..end].sorted_by(each => carried.has(each)) + order[end..]
}

// Boxes that rise one at a time pass each other for no reason. This puts them back in the order of
// their first places, except that each is held back until all that it stays above is drawn.
fn settled(all: [Sheet], bonded: [BitSet], order: [Size], places: [Int]) -> List<Size> {
  proved require is_drawing_order(order, all) and have_dependents(bonded, all)
  proved require places.size == all.size

  claim never panics
  claim is_drawing_order(result, all)

  var found = List<Size>()
  for done, id in order {
    invariant has_bases_first(found, all)
    invariant every each: Size { found.has(each) == order[..done].has(each) }

    var at = found.size
    for place, lower in reverse found {
      invariant place <= at <= found.size

      if bonded[lower].has(id) { break }
      if places[lower] > places[id] { at = place }
    }

    found.insert(at, id)
  }

  found
}
