// Says what has to be drawn above what while the boxes move.
//
// In a pile of cards, every two have to be in order. So pairs are tested as they're needed, and
// are never listed.

import ./departures { Departures }
import ./layouts { Change }

// A box, or its lid. A lid is never seen. It rests on all that's nested in the box in both layouts,
// and what covers the box rests on the lid, so no test of a pair has to climb through the nesting.
pub data Sheet { key: Text, change: Change, is_lid: Bool = false, old_parents: List<Size> = [] }

// Whether this sheet has to be above another, whatever else gives way.
pub fn Sheet.rests_on(self, lower: Sheet) -> Bool {
  if @is_lid {
    return not lower.is_lid and @change.always_holds(lower.change)
  }

  @change.covers(lower.change) or (not lower.is_lid and lower.change.ends_up_holding(@change))
}

// A box that leaves isn't, and nothing rests on it.
pub fn Sheet.is_in_new_layout(self) -> Bool { @change.after is not none }

// A sheet is known by its position in this list, which is in the new layout's order.
pub fn list(changes: Map<Text, Change>, leaving: Departures) -> List<Sheet> {
  claim never panics
  claim are_listed(result, changes) and are_in_order(result)

  var all = List<Sheet>()
  for key, change in changes {
    invariant are_distinct(all) and every sheet in all {
      changes.get(sheet.key) == sheet.change and not _rest.has(sheet.key)
    }

    invariant every each, done in changes { _rest.has(each) or has_sheets(all, each, done) }

    all.push(Sheet { key, change })
    if change.is_container() { all.push(Sheet { key, change, is_lid: true }) }
  }

  all.sort_by(sheet => sheet.rank())
  with_old_parents(all, leaving)
}

// A box's old parents are the one that it leaves in this plan, and those that it was leaving
// already.
fn with_old_parents(all: [Sheet], leaving: Departures) -> List<Sheet> {
  claim never panics
  claim result.size == all.size
  claim every id, sheet in result {
    sheet == Sheet { ..all[id], old_parents: sheet.old_parents }
      and every parent in sheet.old_parents { parent < all.size }
  }

  ids = positions(all)
  starts = ids.filter_map((_, id) => {
    if all[id].change.before is none { none } else { some((all[id].change.start_level(), id)) }
  })

  all.map(sheet => {
    if sheet.is_lid { return Sheet { ..sheet, old_parents: [] } }
    var old_parents = List<Size>()
    if sheet.change.parent_left() is some(key) and ids.get(key) is some(id) { old_parents.push(id) }
    if leaving.get(sheet.key) is some(levels) {
      for (level, id) in starts {
        if levels.has(level) { old_parents.push(id) }
      }
    }

    Sheet { ..sheet, old_parents }
  })
}

// Returns the position of each box's own sheet.
pub fn positions(all: [Sheet]) -> Map<Text, Size> {
  claim never panics
  claim every _, id in result { id < all.size }

  var ids = Map<Text, Size>()
  for id, sheet in all {
    if not sheet.is_lid { ids[sheet.key] = id }
  }

  ids
}

// A box that leaves can't be seen by then, so it goes at the bottom. Of those, the one that
// starts higher comes first, and so keeps its old parent if two are leaving each other.
fn Sheet.rank(self) -> Int {
  spot = @change.after else return -1 - @change.start_level()
  if @is_lid { 2 * spot.last_nested_level + 1 } else { 2 * spot.level }
}

// There's one sheet for each box, and a lid for each container.
pub spec fn are_listed(all: [Sheet], changes: Map<Text, Change>) -> Bool {
  (every sheet in all { changes.get(sheet.key) == sheet.change })
    and are_distinct(all)
    and every key, change in changes { has_sheets(all, key, change) }
}

spec fn has_sheets(all: [Sheet], key: Str, change: Change) -> Bool {
  all.any(sheet => sheet.key == key and not sheet.is_lid)
    and if change.is_container() { all.any(sheet => sheet.key == key and sheet.is_lid) }
}

pub spec fn are_distinct(all: [Sheet]) -> Bool {
  all.all_distinct(sheet => (sheet.key, sheet.is_lid))
}

// Each sheet comes after all that it rests on, and its old parents are in the list.
pub spec fn are_in_order(all: [Sheet]) -> Bool {
  every i, upper in all {
    (every parent in upper.old_parents { parent < all.size }) and every j, lower in all {
      if upper.rests_on(lower) { j < i }
    }
  }
}
