// Carries what's known about the tracks over to a plan's poses, at every moment.

part of relayout

proof fn Plan.keeps_apart(self) {
  claim every a, first in @tracks {
    every b, second in @tracks {
      every time: Duration {
        if a != b and first.change.must_avoid(second.change) {
          not collide(@pose(a, time), @pose(b, time))
        }
      }
    }
  } by {
    tracks.never_collide(@tracks, a, b, @timeline.at(time))
  }
}

proof fn Plan.keeps_parents_below(self) {
  claim every key, track in @tracks {
    every parent, _ in @tracks {
      every time: Duration {
        if track.change.keeps_parent(parent) { rests_on(@pose(key, time), @pose(parent, time)) }
      }
    }
  } by {
    tracks.poses_stack(@tracks, key, parent, @timeline.at(time))
  }
}
