// Reads what a plan shows at one moment, as the old layout of another plan.

import ./layouts { Change, Spot, is_sound, start_stacked }
import ./timing { Instant }
import ./tracks { Track, all_nested, all_stacked }

// Returns the boxes that can be seen, with no new layout yet. Each keeps the range of ranks that
// it has in the layout that it's nested by, since leaving boxes out doesn't change which hold
// which.
pub fn at(all: Map<Text, Track>, instant: Instant) -> Map<Text, Change> {
  proved require all_stacked(all) and all_nested(all, :before) and all_nested(all, :after)

  claim never panics
  claim terminates
  claim every key: Text { shows(result, all, key, instant) }
  claim is_sound(result, :before) and start_stacked(result)

  var picture = Map<Text, Change>()
  for key, track in all {
    invariant every each: Text {
      if _rest.has(each) { not picture.has(each) } else { shows(picture, all, each, instant) }
    }

    if not track.is_seen(instant) { continue }
    (rect, look) = track.drawn(instant)
    spot = track.nesting(instant) else panic("a box that can be seen is in that phase's layout")
    before = Spot { ..spot, rect, parent: seen_parent(all, spot, instant) }
    picture[key] = Change { before, after: none, look }
  }

  picture
}

// Returns the innermost box that holds this spot and can be seen.
fn seen_parent(all: Map<Text, Track>, spot: Spot, instant: Instant) -> Text? {
  proved require all_nested(all, :before) and all_nested(all, :after)
  proved require if spot.parent is some(key) { encloses(all, key, spot, instant) }

  claim never panics
  claim terminates
  claim if result is some(key) {
    encloses(all, key, spot, instant) and all[key].is_seen(instant)
  }

  var key = try spot.parent
  while not all[key].is_seen(instant) {
    invariant encloses(all, key, spot, instant)
    decreases all.get(key)?.nesting(instant)?.rank else 0

    key = try all[key].nesting(instant)?.parent
  }

  key
}

spec fn encloses(all: Map<Text, Track>, key: Str, spot: Spot, instant: Instant) -> Bool {
  all.get(key) is some(track) and track.nesting(instant) is some(outer) and outer.encloses(spot)
}

// The picture has the box just if it can be seen, and then has it as it's drawn and nested.
pub spec fn shows(
  picture: Map<Text, Change>,
  all: Map<Text, Track>,
  key: Str,
  instant: Instant,
) -> Bool {
  if all.get(key) is some(track) and track.is_seen(instant) {
    picture.get(key) is some(change)
      and change.after is none
      and change.before is some(spot)
      and (spot.rect, change.look) == track.drawn(instant)
      and track.nesting(instant) is some(nested)
      and (spot.rank, spot.last_nested_rank) == (nested.rank, nested.last_nested_rank)
      and if spot.parent is some(parent) {
        encloses(all, parent, spot, instant) and all[parent].is_seen(instant)
      }
  } else {
    not picture.has(key)
  }
}
