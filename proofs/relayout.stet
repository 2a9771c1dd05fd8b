// Carries what's known about the tracks over to a plan's poses, at every moment.

part of relayout

proof fn Plan.keeps_apart(self) {
  claim every a, first in @tracks {
    every b, second in @tracks {
      every time: Duration {
        if a != b and first.change.must_avoid(second.change) {
          not collide(@pose(a, time), @pose(b, time))
        }
      }
    }
  } by {
    tracks.never_collide(@tracks, a, b, @timeline.at(time))
  }
}

proof fn Plan.keeps_parents_below(self) {
  claim every key, track in @tracks {
    every parent, _ in @tracks {
      every time: Duration {
        if track.change.keeps_parent(parent) { rests_on(@pose(key, time), @pose(parent, time)) }
      }
    }
  } by {
    tracks.poses_stack(@tracks, key, parent, @timeline.at(time))
  }
}

proof fn travelers_collide_alike(
  before: [Item],
  after: [Item],
  changes: Map<Text, Change>,
  all: [Traveler],
) {
  require layouts.changes(before, after) returns paired and identical(paired, changes)
  require travelers.are_listed(all, changes)

  claim every key: Text {
    (slide_of(before, after, key) is not none) == all.any(each => each.key == key)
  }

  claim every i, a in all {
    every j, b in all {
      (i != j and would_collide(before, after, a.key, b.key))
        == (travelers.lists_rival(all, i, j) or travelers.lists_rival(all, j, i))
    }
  } by {
    prove slide_of(before, after, a.key) == a.straight.slide(:middle)
    prove slide_of(before, after, b.key) == b.straight.slide(:middle)
    routes.straight_is_one_slide(a.straight, b.straight)
  }
}
