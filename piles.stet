// Keeps each box above what it lies on as it sets off.
//
// The rules that come first have already given the lifts and a first order. A box that rises takes
// along all that has to stay above it, so those rules still hold.

part of stacking

// Raises the boxes that are under one that they lie on, from the top of the old layout down. None
// passes from one layer to another.
fn with_piles_kept(all: [Sheet], first: [Size], layers: [Size]) -> List<Size> {
  proved require is_drawing_order(first, all) and layers.size == all.size

  claim never panics
  claim is_drawing_order(result, all)

  var places = List.filled(all.size, 0), order = copy first
  for place, id in first { places[id] = place }
  sunk = sheets.lying_on(all, (upper, lower) => {
    places[upper] < places[lower] and layers[upper] == layers[lower]
  })

  if sunk.is_empty() { return order }
  for id in sunk.sorted_by(each => -all[each].change.start_level()) {
    invariant is_drawing_order(order, all)

    order =
      risen(all, order, id, lower => layers[lower] == layers[id] and all[id].lies_on(all[lower]))
  }

  settled(all, order, places)
}

// Puts a sheet just above the highest of its goals, leaving out any that has to stay above it.
fn risen(all: [Sheet], order: [Size], id: Size, is_goal: fn(Size) -> Bool) -> List<Size> {
  proved require is_drawing_order(order, all) and id < all.size

  claim never panics
  claim is_drawing_order(result, all)

  start = order.find(id) else panic("the order has every sheet")
  highest = order.find_last_where(is_goal) else start
  var carried = Set.of([id]), end = start
  for place in start + 1..=highest {
    next = order[place]
    if carried.any(lower => all[next].stays_above(all[lower], lower)) {
      carried.add(next)
    } else if is_goal(next) {
      end = place + 1
    }
  }

  order[..end].sorted_by(each => carried.has(each)) + order[end..]
}

// Boxes that rise one at a time pass each other for no reason. This puts them back in the order of
// their first places, except that each is held back until all that it stays above is drawn.
fn settled(all: [Sheet], order: [Size], places: [Int]) -> List<Size> {
  proved require is_drawing_order(order, all) and places.size == all.size

  claim never panics
  claim is_drawing_order(result, all)

  var found = List<Size>()
  for id in order {
    var at = found.size
    for place, lower in reverse found {
      if all[id].stays_above(all[lower], lower) { break }
      if places[lower] > places[id] { at = place }
    }

    found.insert(at, id)
  }

  found
}
