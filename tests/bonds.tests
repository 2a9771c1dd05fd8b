// Works out which boxes are bound to be above which, with none of the package's own code.

import relayout { Item, Plan }
import ./helpers { drawn, pose }
import ./model { bonds_in, coverings, coverings_from, holders, path }
import ./steps { Step }

// A box has to be above its new parent and all that it covers. It has to be above its old parent
// too, unless the nesting turns inside out, or that parent is bound to be above it already. The
// boxes are taken from the bottom of the new layout up.
pub fn binding(before: [Item], after: [Item]) -> List<(Text, Text)> {
  binding_with(before, after, coverings(before, after), bonds_in(before))
}

// So it is in a redirect, with the old parents that it inherits and any early boxes.
pub fn binding_in(step: Step) -> List<(Text, Text)> {
  covers = coverings_from(drawn(step.plan, 0s), step.before, step.after) + step.early_coverings()

  // Those that the new layout lacks are taken from the top of the picture down.
  old_parents = (bonds_in(step.before) + step.inherited).sorted_by(
    ((key, _)) => -pose(step.plan, key, 0s).level
  )
  binding_with(step.before, step.after, covers, old_parents)
}

fn binding_with(
  before: [Item],
  after: [Item],
  covers: [(Text, Text)],
  old_parents: [(Text, Text)],
) -> List<(Text, Text)> {
  nestings = bonds_in(before) + bonds_in(after)
  var bonds = bonds_in(after) + covers
  for (key, parent) in old_parents.sorted_by(((key, _)) => path(after, key)) {
    if not holders(nestings, parent).has(key) and not holders(bonds, parent).has(key) {
      bonds.push((key, parent))
    }
  }

  bonds
}

// Whether `upper` is bound to be above something that `lower` isn't, and the new layout doesn't put
// that below `lower`.
pub fn is_held_up(under: Map<Text, List<Text>>, plan: Plan, upper: Text, lower: Text) -> Bool {
  under[upper].any(holder => {
    not under[lower].has(holder)
      and pose(plan, holder, 1s).opacity > 0.0
      and pose(plan, holder, 1s).level >= pose(plan, lower, 1s).level
  })
}
