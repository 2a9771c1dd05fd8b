// Works out the old parents that a redirect inherits: those that boxes were still moving out of.

import bitset { BitSet }
import ./layouts { Change, InheritedParents }
import ./timing { Instant }
import ./tracks { Track }

// Returns the old parents in a picture of a plan, given those that the plan itself inherited.
pub fn at(
  earlier: InheritedParents,
  all: Map<Text, Track>,
  picture: Map<Text, Change>,
  instant: Instant,
) -> InheritedParents {
  claim never panics
  claim terminates

  match instant.stage {
    :exits => earlier  // No level has changed yet.
    :wave(_, _) => renumbered(during_moves(earlier, all), all, picture)
    :entrances => Map()
  }
}

// Adds the parents that boxes move out of in this plan. One that has faded out is skipped, for its
// own old parents.
fn during_moves(earlier: InheritedParents, all: Map<Text, Track>) -> InheritedParents {
  var found = copy earlier
  for key, track in all {
    if track.change.old_parent() is some(name) and all.get(name) is some(parent) {
      found.get_or_insert(key, BitSet()).add(parent.change.start_level())
    }
  }

  for key, track in all {
    if track.change.after is none and found.swap_remove(key) is some(outer) {
      for _, edit parents in found {
        if parents.remove(track.change.start_level()) { parents.add_all(outer) }
      }
    }
  }

  found
}

// A box in the picture, with its levels there and at the start of the plan that it's taken from.
data Seen { earlier_level: Size, level: Size, rank: Size }

// Drops the parents that can't be seen. One that's now nested in the box has given way for
// good, or else each would end up as the other's old parent, and either might be put on top.
fn renumbered(
  earlier: InheritedParents,
  all: Map<Text, Track>,
  picture: Map<Text, Change>,
) -> InheritedParents {
  seen = picture.filter_map((key, change) => {
    // One that has appeared early is no old parent, and its level at the start may be another's.
    start = (try all.get(key)).change
    if start.before is none { return none }
    Seen {
      earlier_level: start.start_level(),
      level: change.start_level(),
      rank: try change.before?.rank,
    }
  })

  var found = InheritedParents()
  for key, parents in earlier {
    own = picture.get(key)?.before else continue
    var levels = BitSet()
    for each in seen {
      if parents.has(each.earlier_level) and not (own.rank <= each.rank <= own.last_nested_rank) {
        levels.add(each.level)
      }
    }

    if not levels.is_empty() { found[key] = levels }
  }

  found
}
