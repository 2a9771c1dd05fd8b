// Remembers the parents that boxes were leaving when their plans were redirected.

import bitset { BitSet }
import ./layouts { Change }
import ./timing { Instant }
import ./tracks { Track }

// The parents that each box is still leaving as a plan starts. A box may gain one at every
// redirect, so each takes just a bit, which is numbered by the parent's level at the start.
pub type Departures = Map<Text, BitSet>

// Returns the departures in a picture of a plan, given those that the plan started with.
pub fn at(
  earlier: Departures,
  all: Map<Text, Track>,
  picture: Map<Text, Change>,
  instant: Instant,
) -> Departures {
  claim never panics
  claim terminates

  match instant.stage {
    :exits => earlier  // No level has changed yet.
    :wave(_, _) => renumbered(during_moves(earlier, all), all, picture)
    :entrances => Map()
  }
}

// Adds the parents that boxes leave in this plan. One that has faded out is skipped, for all those
// that it was in or was leaving.
fn during_moves(earlier: Departures, all: Map<Text, Track>) -> Departures {
  var found = copy earlier
  for key, track in all {
    if track.change.parent_left() is some(left) and all.get(left) is some(parent) {
      found.get_or_insert(key, BitSet()).add(parent.change.start_level())
    }
  }

  for key, track in all {
    if track.change.after is none and found.swap_remove(key) is some(outer) {
      for _, edit parents in found {
        if parents.remove(track.change.start_level()) { parents.add_all(outer) }
      }
    }
  }

  found
}

// A box in the picture, with its levels there and at the start of the plan that it's taken from.
data Seen { earlier_level: Size, level: Size, rank: Size }

// Leaves out the parents that can't be seen. One that's now nested in the box has given way for
// good, or else the two would end up leaving each other, and either might be put on top.
fn renumbered(
  earlier: Departures,
  all: Map<Text, Track>,
  picture: Map<Text, Change>,
) -> Departures {
  seen = picture.filter_map((key, change) => {
    // No box is leaving one that has appeared early, and its level at the start may be another's.
    start = (try all.get(key)).change
    if start.before is none { return none }
    Seen {
      earlier_level: start.start_level(),
      level: change.start_level(),
      rank: try change.before?.rank,
    }
  })

  var found = Departures()
  for key, parents in earlier {
    own = picture.get(key)?.before else continue
    var levels = BitSet()
    for each in seen {
      if parents.has(each.earlier_level) and not (own.rank <= each.rank <= own.last_nested_rank) {
        levels.add(each.level)
      }
    }

    if not levels.is_empty() { found[key] = levels }
  }

  found
}
