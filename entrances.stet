// Chooses when boxes fade in, in a plan with early entrances.
//
// No box changes its way for a new one, so it's the new box that has to keep clear.

import ./layouts { Change }
import ./timing { Timeline }
import ./tracks { Track }

// Returns the new boxes that aren't nested in one that moves.
pub fn candidates(changes: Map<Text, Change>) -> Set<Text> {
  movers = changes.values().filter(change => change.is_move())
  var found = Set<Text>()
  for key, change in changes {
    if change.before is none and not movers.any(outer => outer.ends_up_holding(change)) {
      found.add(key)
    }
  }

  found
}

// Gives an early fade to each partly faded box that stays, and to each of these new boxes that
// needn't wait for the entrances. A new box waits for its own place to clear, and for those of the
// new boxes that it's nested in.
pub fn bring_forward(edit all: Map<Text, Track>, early: Set<Text>, timeline: Timeline) {
  var waits = Map<Text, (Change, Duration)>()
  for key, track in all {
    if early.has(key) {
      waits[key] = (track.change, clear_time(all, track, timeline))
    }
  }

  for key, edit track in all {
    if waits.get(key) is some((_, own)) {
      var start = own
      for _, (outer, time) in waits {
        if time > start and outer.ends_up_holding(track.change) { start = time }
      }

      if start < timeline.entrances().start { track.early_fade = timeline.entrance_from(start) }
    } else if track.change.before is not none and track.change.fades_in() {
      track.early_fade = timeline.entrance_from(timeline.exits_end())
    }
  }
}

// Returns the first time, between the exits and the entrances, when a new box's place is clear for
// good.
fn clear_time(all: Map<Text, Track>, new: Track, timeline: Timeline) -> Duration {
  start = timeline.exits_end()
  first = timeline.at(start)
  in_way =
    all.filter_map((_, track) => if track.is_in_way_of(new, first) { some(track) } else { none })
  wait = (timeline.entrances().start - start).micros().partition_point(micros => {
    instant = timeline.at(start + micros * 1us)
    in_way.any(track => track.is_in_way_of(new, instant))
  })

  start + wait * 1us
}
