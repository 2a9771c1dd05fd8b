// Finds the new boxes that could only appear early by hiding another.
//
// A box is hidden if it's put behind an old parent, or behind what it lies on, though it's above
// that in the usual plan, which has no early entrances.

part of entrances

// Returns the early boxes that have to wait, given the usual tracks and some that show them all.
// They're taken from the bottom up. If a box is hidden, at least one waits.
fn culprits(all: [Sheet], usual: Map<Text, Track>, planned: Map<Text, Track>) -> Set<Text> {
  proved require sheets.are_in_order(all) and have_tracks(all, usual) and have_tracks(all, planned)

  claim never panics
  claim terminates

  if not any_is_hidden(all, usual, planned) { return Set() }
  var trial = Trial(all, usual), waiting = List<Sheet>()
  for id, sheet in all {
    if sheet.is_early_box()
        and (waiting.any(outer => outer.change.ends_up_holding(sheet.change))
          or not trial.admit(id)) {
      waiting.push(sheet)
    }
  }

  // The trial isn't the whole of stacking, so it could miss the cause. Then they all wait.
  if waiting.is_empty() { waiting = all.filter(sheet => sheet.is_early_box()) }
  Set.of(waiting.map(sheet => sheet.key))
}

fn any_is_hidden(all: [Sheet], usual: Map<Text, Track>, planned: Map<Text, Track>) -> Bool {
  proved require sheets.are_in_order(all) and have_tracks(all, usual) and have_tracks(all, planned)

  claim never panics

  levels = all.map(sheet => {
    Levels { usual: usual[sheet.key].height.level, planned: planned[sheet.key].height.level }
  })

  for id, sheet in all {
    if sheet.old_parents.any(parent => levels[id].drop_behind(levels[parent])) { return true }
  }

  not sheets.lying_on(all, (upper, lower) => levels[upper].drop_behind(levels[lower])).is_empty()
}

// A box's levels without early entrances, and with them.
data Levels { usual: Size, planned: Size }

fn Levels.drop_behind(self, other: Levels) -> Bool {
  @usual > other.usual and @planned < other.planned
}

// Adds early boxes to the usual plan one at a time, which is far quicker than stacking it all again
// for each. Each list has a set of sheets for each sheet.
type Trial {
  above: List<BitSet>,   // Those with a bond to it that has to be kept.
  riders: List<BitSet>,  // Of those, the ones that are lifted along with it.
  lying: List<BitSet>,   // Of those, the ones that lie on it.
  shown: BitSet,
  lifted: BitSet,
}

fn Trial.new(all: [Sheet], usual: Map<Text, Track>) -> Trial {
  proved require have_tracks(all, usual)

  claim never panics

  heights = heights_in(usual, all)
  var above = List.filled(all.size, BitSet()), riders = copy above, lying = copy above
  var shown = BitSet(), lifted = BitSet()
  for lower, base in all {
    if not base.is_early_box() { shown.add(lower) }
    if not (base.is_early or base.is_lid()) and heights[lower].is_lifted { lifted.add(lower) }
    for upper in 0..all.size {
      bond = bond_to_keep(all, heights, upper, lower) else continue
      above[lower].add(upper)
      if bond.shares_lift { riders[lower].add(upper) }
      if bond is :lying { lying[lower].add(upper) }
    }
  }

  Trial { lifted: reached(lifted, riders, shown), above, riders, lying, shown }
}

fn heights_in(found: Map<Text, Track>, all: [Sheet]) -> List<Height> {
  proved require have_tracks(all, found)

  claim never panics
  claim result.size == all.size

  all.map(sheet => found[sheet.key].height)
}

// A bond that isn't required has to be kept only if the usual plan keeps it.
fn bond_to_keep(all: [Sheet], usual: [Height], upper: Size, lower: Size) -> Bond? {
  proved require usual.size == all.size and upper < all.size and lower < all.size

  (sheet, base) = (all[upper], all[lower])
  if sheet.is_early or base.is_early or usual[upper].level <= usual[lower].level {
    return if sheet.must_rest_on(base) { :required } else { none }
  }

  // The rest of the usual order counts only where the new layout agrees with it, since an early box
  // can bring that order back.
  bond = try sheet.bond_with(base, lower)
  if bond is :in_order and upper < lower { none } else { bond }
}

// Returns false, and changes nothing, if the box would hide another.
fn Trial.admit(edit self, id: Size) -> Bool {
  proved require id < @above.size

  claim never panics

  var shown = copy @shown
  shown.add(id)

  // It can't be above one that has to be above it.
  if reached(@above[id], @above, shown).has(id) { return false }

  // Those that are lifted with it would pass above any that lie on them and aren't.
  if gathered(@lifted, @riders).has(id) {
    var lifted = reached(BitSet.of([id]), @riders, shown)
    lifted.add_all(@lifted)
    if not lifted.has_all(gathered(lifted, @lying)) { return false }
    @lifted = lifted
  }

  @shown = shown
  true
}

// Returns the starts and all that steps lead to from them, as if only the shown sheets were there.
fn reached(starts: BitSet, steps: [BitSet], shown: BitSet) -> BitSet {
  claim never panics

  var walk = Walk(steps.size, shown.complement(steps.size))
  walk.add_all(starts)
  for _ in steps {
    id = walk.next() else break
    walk.add_all(steps[id])
  }

  var found = copy walk.seen
  found.retain_all(shown)
  found
}

// Returns all that are in the set of any of these sheets.
fn gathered(ids: BitSet, sets: [BitSet]) -> BitSet {
  claim never panics

  var found = BitSet()
  for id, set in sets {
    if ids.has(id) { found.add_all(set) }
  }

  found
}

spec fn have_tracks(all: [Sheet], found: Map<Text, Track>) -> Bool {
  every sheet in all { found.has(sheet.key) }
}
