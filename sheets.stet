// Says what has to be drawn above what while the boxes move.
//
// In a pile of cards, every two have to be in order. So pairs are tested as they're needed, and
// are never listed.

import ./layouts { Change }

// A box, or its lid. A lid is never seen. It rests on all that's nested in the box in both layouts,
// and what covers the box rests on the lid, so no test of a pair has to climb through the nesting.
pub data Sheet { key: Text, change: Change, is_lid: Bool = false, old_parent: Size? = none }

// Whether this sheet has to be above another, whatever else gives way.
pub fn Sheet.rests_on(self, lower: Sheet) -> Bool {
  if @is_lid {
    return not lower.is_lid and @change.always_holds(lower.change)
  }

  @change.covers(lower.change) or (not lower.is_lid and lower.change.ends_up_holding(@change))
}

// Nothing rests on a sheet that isn't.
pub fn Sheet.is_in_new_layout(self) -> Bool { @change.after is not none }

// A sheet is known by its position in this list, which is in the new layout's order.
pub fn list(changes: Map<Text, Change>) -> List<Sheet> {
  claim never panics

  boxes = changes.map((key, change) => Sheet { key, change })
  lids = boxes.filter(box => box.change.is_container()).map(box => Sheet { ..box, is_lid: true })
  var all = boxes + lids, ids = Map<Text, Size>()
  all.sort_by(sheet => sheet.rank())
  for id, sheet in all {
    if not sheet.is_lid { ids[sheet.key] = id }
  }

  for edit sheet in all {
    if not sheet.is_lid and sheet.change.parent_left() is some(parent) {
      sheet.old_parent = ids.get(parent)
    }
  }

  all
}

// A box that leaves can't be seen by then, so it goes at the bottom.
fn Sheet.rank(self) -> Int {
  spot = @change.after else return -1
  if @is_lid { 2 * spot.last_nested_level + 1 } else { 2 * spot.level }
}
