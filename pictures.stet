// Reads what a plan shows at one moment, as the old layout of another plan.

import ./layouts { Change, Spot }
import ./timing { Instant }
import ./tracks { Track }

// Returns the boxes that can be seen, with no new layout yet. Each keeps the range of levels that
// it has in the layout that it's nested by, since leaving boxes out doesn't change which hold
// which.
pub fn at(all: Map<Text, Track>, instant: Instant) -> Map<Text, Change> {
  var picture = Map<Text, Change>()
  for key, track in all {
    if not track.is_seen(instant) { continue }
    (rect, look) = track.drawn(instant)
    spot = track.nesting(instant) else panic("a box that can be seen is in that phase's layout")
    before = Spot { ..spot, rect, parent: seen_parent(all, spot, instant) }
    picture[key] = Change { before, after: none, look }
  }

  picture
}

// Returns the innermost box that holds this spot and can be seen.
fn seen_parent(all: Map<Text, Track>, spot: Spot, instant: Instant) -> Text? {
  var key = try spot.parent
  while not all[key].is_seen(instant) { key = try all[key].nesting(instant)?.parent }

  key
}
