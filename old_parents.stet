// Decides which boxes can stay above the parent that they leave.

import bitset { BitSet }
import ./layouts { Change }
import ./sheets { Sheet }

// Returns the old parent that each sheet stays above. A parent gives way if the nesting turns
// inside out, or if it's bound to be above the box already. The lowest boxes are looked at first.
pub fn kept(all: [Sheet], changes: Map<Text, Change>) -> List<Size?> {
  proved require sheets.are_in_order(all)

  claim never panics
  claim terminates
  claim result.size == all.size

  var under = sheets_under(all), found = List<Size?>.filled(all.size, none)
  for id, sheet in all {
    parent = sheet.old_parent else continue
    if under[parent].has(id) or is_held_by(changes, all[parent].key, sheet.key) { continue }
    found[id] = parent

    // Whatever is above the box is now above all that's under the parent.
    added = copy under[parent]
    if added.is_empty() { continue }
    for edit each in under {
      if each.has(id) and not each.has(parent) { each.add_all(added) }
    }
  }

  found
}

// Returns a set for each sheet, of itself and all that it rests on, directly or not. Only a box
// that leaves its parent can close a circle, so a sheet is left out unless it is or rests on such a
// box.
fn sheets_under(all: [Sheet]) -> List<BitSet> {
  claim never panics
  claim result.size == all.size

  var under = List<BitSet>(), bases = List<Size>()
  for id, sheet in all {
    var own = BitSet()
    for lower in reverse bases {
      if not own.has(lower) and sheet.rests_on(all[lower]) { own.add_all(under[lower]) }
    }

    if sheet.old_parent is not none or not own.is_empty() {
      own.add(id)
      if sheet.is_in_new_layout() { bases.push(id) }
    }

    under.push(own)
  }

  under
}

// Whether parents lead from one box to another, taking each step in either layout. It's written
// out since `graph.reachable` isn't proved to end.
fn is_held_by(changes: Map<Text, Change>, inner: Text, outer: Str) -> Bool {
  claim never panics
  claim terminates

  var seen = Set.of([inner]), pending: List<Text> = [inner]
  for _ in 0..changes.size {
    key = pending.pop() else break
    for parent in changes.get(key)?.parents() else [] {
      if parent == outer { return true }
      if seen.add(parent) { pending.push(parent) }
    }
  }

  false
}
