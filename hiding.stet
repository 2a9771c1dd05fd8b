// Finds the new boxes that could only appear early by hiding another.
//
// A box is hidden if it's put behind a parent that it's leaving, or behind what it lies on, though
// it's above that in the usual plan, which has no early entrances.

import ./sheets { Sheet, are_ids }
import ./stacking { Height }

// Returns the early boxes that have to wait, given each sheet's height in the usual plan and in one
// that has them all. They're taken from the bottom up. If a box is hidden, at least one waits.
pub fn culprits(all: [Sheet], usual: [Height], heights: [Height]) -> Set<Text> {
  proved require sheets.are_in_order(all) and usual.size == all.size and heights.size == all.size

  claim never panics
  claim terminates

  hidden = hidden_boxes(all, usual, heights)
  if hidden.is_empty() { return Set() }

  // Only the sheets under a hidden box can have a part in that, and they're usually few.
  ids = List.filled_by(all.size, id => Size(id))
  involved = reached(hidden, ids, (from, to) => keeps_above(all, usual, from, to))
  var trial = Trial(all, usual, involved), waiting = List<Size>()
  for id, sheet in all {
    invariant trial.all == all and are_ids(waiting, all)

    if sheet.is_early_box()
        and (waiting.any(outer => all[outer].change.ends_up_holding(sheet.change))
          or (involved.has(id) and not trial.admit(id))) {
      waiting.push(id)
    }
  }

  // The trial isn't the whole of stacking, so it could miss the cause. Then they all wait.
  if waiting.is_empty() { waiting = ids.filter(id => all[id].is_early_box()) }
  Set.of(waiting.map(id => all[id].key))
}

fn hidden_boxes(all: [Sheet], usual: [Height], heights: [Height]) -> List<Size> {
  proved require sheets.are_in_order(all) and usual.size == all.size and heights.size == all.size

  claim never panics
  claim are_ids(result, all)

  var found = sheets.lying_on(all, (upper, lower) => drops(usual, heights, upper, lower))
  for id, sheet in all {
    if sheet.old_parents.any(parent => drops(usual, heights, id, parent)) { found.push(id) }
  }

  found
}

fn drops(usual: [Height], heights: [Height], upper: Size, lower: Size) -> Bool {
  usual[upper].level > usual[lower].level and heights[upper].level < heights[lower].level
}

// Whether one sheet has to be above another for no box to be hidden. The rest of the usual order
// counts only where the new layout agrees with it, since an early box can bring that order back.
fn keeps_above(all: [Sheet], usual: [Height], upper: Size, lower: Size) -> Bool {
  (own, theirs) = (all[upper], all[lower])
  own.rests_on(theirs)
    or (usual[upper].level > usual[lower].level
      and not (own.is_early or theirs.is_early)
      and own.stays_above(theirs, lower)
      and (upper > lower or own.old_parents.has(lower) or own.lies_on(theirs)))
}

// Adds early boxes to the usual plan one at a time. Stacking it all again for each would take a
// time that grows with the cube of the number of boxes.
type Trial { all: [Sheet], usual: [Height], shown: List<Size>, lifted: List<Size> }
  claim @usual.size == @all.size and are_ids(@shown, @all) and are_ids(@lifted, @all)

fn Trial.new(all: [Sheet], usual: [Height], ids: [Size]) -> Trial {
  proved require usual.size == all.size and are_ids(ids, all)

  claim never panics
  claim result.all == all

  shown = ids.filter(id => not all[id].is_early_box())
  var trial = Trial { all, usual, shown, lifted: [] }
  trial.lifted = trial.lifted_with(shown.filter(id => not all[id].is_lid() and usual[id].is_lifted))
  trial
}

// Returns false, and changes nothing, if the box would hide another.
fn Trial.admit(edit self, id: Size) -> Bool {
  proved require id < @all.size

  claim never panics
  claim @all == old @all

  sheet = @all[id]
  above = reached([id], @shown, (from, to) => keeps_above(@all, @usual, to, from))
  prove are_ids(above, @all)
  if above.any(each => sheet.rests_on(@all[each])) { return false }

  // A box that's lifted with it passes above all that lie on that and aren't.
  if @lifted.any(each => sheet.rests_on(@all[each])) {
    raised = @lifted_with([id])
    for upper in above {
      if raised.has(upper) or @lifted.has(upper) { continue }
      if raised.any(lower => @keeps_lying_on(upper, lower)) { return false }
    }

    @lifted.extend(raised)
  }

  @shown.push(id)
  true
}

fn Trial.keeps_lying_on(self, upper: Size, lower: Size) -> Bool {
  proved require upper < @all.size and lower < @all.size

  claim never panics

  @all[upper].lies_on(@all[lower]) and @usual[upper].level > @usual[lower].level
}

// Returns these sheets, and those that are lifted along with them.
fn Trial.lifted_with(self, ids: [Size]) -> List<Size> {
  proved require are_ids(ids, @all)

  claim never panics
  claim are_ids(result, @all)

  reached(ids, @shown, (lower, upper) => {
    @all[upper].rests_on(@all[lower])
      or (@all[upper].old_parents.has(lower) and @usual[upper].level > @usual[lower].level)
  })
}

// Returns the starts, and all of the others that some steps lead to from those.
fn reached(starts: [Size], others: [Size], is_step: fn(Size, Size) -> Bool) -> List<Size> {
  claim every id in result { starts.has(id) or others.has(id) }

  var found = copy starts, rest = others.filter(id => not starts.has(id))
  for done in 0..starts.size + others.size {
    invariant every id in found { starts.has(id) or others.has(id) }
    invariant every id in rest { others.has(id) }

    from = found.get(done) else break
    next = rest.filter(to => is_step(from, to))
    if next.is_empty() { continue }
    rest.retain(to => not is_step(from, to))
    found.append(next)
  }

  found
}
