// Chooses when boxes fade in, in a plan with early entrances.

import ./timing { Timeline }
import ./tracks { Track }

pub fn bring_forward(edit all: Map<Text, Track>, timeline: Timeline) {
  for _, edit track in all {
    if track.change.before is not none and track.change.fades_in() {
      track.early_fade = timeline.entrance_from(timeline.exits_end())
    }
  }
}
