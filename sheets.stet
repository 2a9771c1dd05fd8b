// Says what has to be drawn above what while the boxes move.
//
// In a pile of cards, every two have to be in order. So pairs are tested as they're needed, and
// are never listed.

import ./geometry { Rect }
import ./layouts { Change, InheritedParents }

// A box, or one of its lids. A lid is never seen. It rests on what's nested in the box, and what
// covers the box rests on the lid, so no test of a pair has to climb through the nesting.
pub data Sheet {
  key: Text,
  change: Change,
  role: Role,
  is_early: Bool,  // The box is new, and appears while the others move.
  old_parents: List<Size> = [],
}

// Covering goes by the new layout alone if either box is early, which takes lids of its own. Say
// that a toast overlaps a list, but not the row that's nested in it. The toast rests on one of the
// list's lids, and that rests on the row, so the toast is above the row and is lifted with it.
pub type Role =
  | box
  | lid              // All three stay, and the row is in the list in both layouts.
  | lid_on_early     // The row is early, and the toast stays or is early too.
  | lid_under_early  // The toast is early, and the row stays or is early too.

pub fn Sheet.is_lid(self) -> Bool { @role is not :box }

pub fn Sheet.is_early_box(self) -> Bool { @is_early and not @is_lid() }

// A reason to keep one sheet above another, and whether it's then lifted along with that one.
// stacking.stet says which reason wins if they clash.
pub table Bond | shares_lift: Bool {
  required     | true   // It ends up nested in the other, or covers it.
  old_parent   | true   // It's moving out of the other.
  in_order     | false  // It starts out nested in the other, or the two end up overlapping.
  lying        | false  // It starts on top of the other, and they end up apart.
}

// Returns the first of those reasons that this sheet has to be above another.
pub fn Sheet.bond_with(self, lower: Sheet, lower_id: Size) -> Bond? {
  if @must_rest_on(lower) { return :required }
  if @is_lid() or lower.is_lid() { return none }
  if @old_parents.has(lower_id) { return :old_parent }
  (own, theirs) = (@change, lower.change)
  if theirs.starts_holding(own)
      or (own.ends_up_overlapping(theirs) and @shows_in_moves() and lower.shows_in_moves()) {
    return :in_order
  }

  if own.lies_on(theirs) { :lying } else { none }
}

// Whether this sheet has to be above another and be lifted along with it, whatever else gives way.
// `Height.rests_on` says whether it is.
pub fn Sheet.must_rest_on(self, lower: Sheet) -> Bool {
  (own, theirs) = (@change, lower.change)
  match (@role, lower.role) {
    (:box, :box) => own.covers(theirs) or theirs.ends_up_holding(own) or @covers_early(lower)
    (:box, :lid) => own.covers(theirs)
    (:lid, :box) => own.always_holds(theirs)
    (:box, :lid_on_early) => @shows_in_moves() and own.ends_up_covering(theirs)
    (:lid_on_early, :box) => lower.is_early and own.ends_up_holding(theirs)
    (:box, :lid_under_early) => @is_early and own.ends_up_covering(theirs)
    (:lid_under_early, :box) => lower.shows_in_moves() and own.ends_up_holding(theirs)
    else => false
  }
}

pub fn Sheet.lies_on(self, lower: Sheet) -> Bool {
  not (@is_lid() or lower.is_lid()) and @change.lies_on(lower.change)
}

// Whether this box covers another, and one of the two is early.
fn Sheet.covers_early(self, lower: Sheet) -> Bool {
  (@is_early or lower.is_early)
    and @shows_in_moves()
    and lower.shows_in_moves()
    and @change.ends_up_covering(lower.change)
}

// It's only asked of boxes in the new layout.
fn Sheet.shows_in_moves(self) -> Bool { @is_early or @change.before is not none }

// A box that leaves isn't, and nothing rests on it.
pub fn Sheet.is_in_new_layout(self) -> Bool { @change.after is not none }

// A sheet is known by its position in this list, which is in the new layout's order.
pub fn list(
  changes: Map<Text, Change>,
  inherited: InheritedParents,
  early: Set<Text>,
) -> List<Sheet> {
  claim never panics
  claim are_listed(result, changes, early) and are_in_order(result)

  var all = List<Sheet>()
  for key, change in changes {
    invariant are_distinct(all)
      and every sheet in all { sheet.is_from(changes, early) and not _rest.has(sheet.key) }

    // Each box so far has all of its sheets.
    invariant every each, done in changes { _rest.has(each) or has_sheets(all, each, done, early) }

    for role in Role.all {
      if role.is_needed(change, early) {
        all.push(Sheet { key, change, role, is_early: early.has(key) })
      }
    }
  }

  all.sort_by(sheet => sheet.sort_key())
  with_old_parents(all, inherited)
}

fn Role.is_needed(self, change: Change, early: Set<Text>) -> Bool {
  match self {
    :box => true
    :lid => change.is_container()
    :lid_on_early | :lid_under_early => not early.is_empty() and change.ends_up_as_container()
  }
}

// A box's old parents are the one that it moves out of in this plan, and those that it inherits.
fn with_old_parents(all: [Sheet], inherited: InheritedParents) -> List<Sheet> {
  claim never panics
  claim result.size == all.size
  claim every id, sheet in result {
    sheet == Sheet { ..all[id], old_parents: sheet.old_parents }
      and every parent in sheet.old_parents { parent < all.size }
  }

  ids = positions(all)
  starts = ids.filter_map((_, id) => {
    if all[id].change.before is none { none } else { some((all[id].change.start_level(), id)) }
  })

  all.map(sheet => {
    if sheet.is_lid() { return Sheet { ..sheet, old_parents: [] } }
    var old_parents = List<Size>()
    if sheet.change.old_parent() is some(key) and ids.get(key) is some(id) { old_parents.push(id) }
    if inherited.get(sheet.key) is some(levels) {
      for (level, id) in starts {
        if levels.has(level) { old_parents.push(id) }
      }
    }

    Sheet { ..sheet, old_parents }
  })
}

// Returns the boxes that lie on one that passes a test, which is given the upper and then the
// lower.
pub fn lying_on(all: [Sheet], passes: fn(Size, Size) -> Bool) -> List<Size> {
  claim are_ids(result, all)

  // These are much quicker to search than the sheets.
  var starts = List<(Size, Size, Rect)>()
  for id, sheet in all {
    invariant every start in starts { start.0 < all.size }

    if not sheet.is_lid() and sheet.change.before is some(spot) {
      starts.push((id, sheet.change.start_level(), spot.rect))
    }
  }

  // Two boxes can only come apart if one of them moves.
  var found = Set<Size>()
  for (id, level, rect) in starts {
    if not all[id].change.is_move() { continue }
    for (other, other_level, other_rect) in starts {
      if rect.is_beside(other_rect) { continue }
      (upper, lower) = if level > other_level { (id, other) } else { (other, id) }
      if passes(upper, lower) and all[upper].lies_on(all[lower]) { found.add(upper) }
    }
  }

  found.keys()
}

// Returns the position of each box's own sheet.
pub fn positions(all: [Sheet]) -> Map<Text, Size> {
  claim never panics
  claim every _, id in result { id < all.size }

  var ids = Map<Text, Size>()
  for id, sheet in all {
    if not sheet.is_lid() { ids[sheet.key] = id }
  }

  ids
}

// A box that leaves can't be seen by then, so it goes at the bottom. Of those, the one that
// starts higher comes first, and so keeps its old parent if each of two is the other's.
fn Sheet.sort_key(self) -> Int {
  spot = @change.after else return -1 - @change.start_level()
  if @is_lid() { 2 * spot.last_nested_rank + 1 } else { 2 * spot.rank }
}

// There's one sheet for each box, and one for each lid that it needs.
pub spec fn are_listed(all: [Sheet], changes: Map<Text, Change>, early: Set<Text>) -> Bool {
  (every sheet in all { sheet.is_from(changes, early) })
    and are_distinct(all)
    and every key, change in changes { has_sheets(all, key, change, early) }
}

spec fn Sheet.is_from(self, changes: Map<Text, Change>, early: Set<Text>) -> Bool {
  changes.get(@key) == @change and @is_early == early.has(@key)
}

spec fn has_sheets(all: [Sheet], key: Str, change: Change, early: Set<Text>) -> Bool {
  every role: Role {
    if role.is_needed(change, early) { all.any(sheet => sheet.key == key and sheet.role == role) }
  }
}

pub spec fn are_ids(ids: [Size], all: [Sheet]) -> Bool {
  every id in ids { id < all.size }
}

pub spec fn are_distinct(all: [Sheet]) -> Bool {
  all.all_distinct(sheet => (sheet.key, sheet.role))
}

// Each sheet comes after all that it rests on, and its old parents are in the list.
pub spec fn are_in_order(all: [Sheet]) -> Bool {
  every i, upper in all {
    (every parent in upper.old_parents { parent < all.size }) and every j, lower in all {
      if upper.must_rest_on(lower) { j < i }
    }
  }
}
