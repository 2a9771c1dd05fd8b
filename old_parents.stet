// Decides which boxes can stay above their old parents.

import bitset { BitSet }
import ./sheets { Sheet }
import ./walks { Walk }

// Returns the old parents that each sheet stays above. A parent gives way if the nesting turns
// inside out, or if it's bound to be above the box already. The lowest boxes are looked at first.
pub fn kept(all: [Sheet]) -> List<List<Size>> {
  proved require sheets.are_in_order(all)

  claim never panics
  claim terminates
  claim result.size == all.size

  var found = List.filled(all.size, List<Size>())
  if all.all(sheet => sheet.old_parents.is_empty()) { return found }
  children = children_in_either_layout(all)
  var under = sheets_under(all)
  for id, sheet in all {
    if sheet.old_parents.is_empty() { continue }
    held = held_by(children, id)
    parents = sheet.old_parents.filter(parent => not (under[parent].has(id) or held.has(parent)))

    // Whatever is above the box is now above all that's under those parents.
    var added = BitSet()
    for parent in parents { added.add_all(under[parent]) }
    if not added.is_empty() {
      for edit each in under {
        if each.has(id) and not parents.all(parent => each.has(parent)) { each.add_all(added) }
      }
    }

    found[id] = parents
  }

  found
}

// Returns a set for each sheet, of itself and all that it rests on, directly or not. Only a box
// with an old parent can close a circle, so a sheet is omitted unless it is or rests on such a box.
fn sheets_under(all: [Sheet]) -> List<BitSet> {
  claim never panics
  claim result.size == all.size

  var under = List<BitSet>(), bases = List<Size>()
  for id, sheet in all {
    var own = BitSet()
    for lower in reverse bases {
      if not own.has(lower) and sheet.must_rest_on(all[lower]) { own.add_all(under[lower]) }
    }

    if not (sheet.old_parents.is_empty() and own.is_empty()) {
      own.add(id)
      if sheet.is_in_new_layout() { bases.push(id) }
    }

    under.push(own)
  }

  under
}

fn children_in_either_layout(all: [Sheet]) -> List<List<Size>> {
  claim never panics
  claim result.size == all.size and are_in_range(result)

  ids = sheets.positions(all)
  var children = List.filled(all.size, List<Size>())
  for _, id in ids {
    for parent in all[id].change.parents().filter_map(key => ids.get(key)) {
      children[parent].push(id)
    }
  }

  children
}

// Returns a box and all that its children lead to, taking each step in either layout.
fn held_by(children: [List<Size>], outer: Size) -> BitSet {
  proved require are_in_range(children) and outer < children.size

  claim never panics
  claim terminates

  var walk = Walk(children.size, BitSet())
  walk.add(outer)
  for _ in children {
    id = walk.next() else break
    for child in children[id] { walk.add(child) }
  }

  walk.seen
}

spec fn are_in_range(children: [List<Size>]) -> Bool {
  every list in children {
    every child in list { child < children.size }
  }
}
