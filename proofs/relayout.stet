// Carries what's known about the tracks and the travelers over to the caller's own layouts.

part of relayout

proof fn Plan.no_strangers_meet(self, before: [Item], after: [Item], changes: Map<Text, Change>) {
  require follow(@tracks, changes), layouts.tells_strangers(changes, before, after)

  claim @keeps_apart(before, after)

  @tracks_keep_apart()
}

proof fn Plan.tracks_keep_apart(self) {
  claim every a, first in @tracks {
    every b, second in @tracks {
      every time: Duration {
        if a != b and first.change.must_avoid(second.change) {
          not collide(@pose(a, time), @pose(b, time))
        }
      }
    }
  } by {
    tracks.never_collide(@tracks, a, b, @timeline, time)
  }
}

proof fn Plan.no_parent_covers(self, before: [Item], after: [Item], changes: Map<Text, Change>) {
  require follow(@tracks, changes), is_sound(changes, :before), is_sound(changes, :after)
  require layouts.records(changes, :before, before), layouts.records(changes, :after, after)

  claim @keeps_parents_below(before, after)

  @tracks_keep_parents_below()
}

proof fn Plan.tracks_keep_parents_below(self) {
  claim every key, track in @tracks {
    every parent, outer in @tracks {
      every time: Duration {
        if outer.change.always_holds(track.change) {
          rests_on(@pose(key, time), @pose(parent, time))
        }
      }
    }
  } by {
    // Whichever phase it is, the two poses have that phase's heights.
    tracks.poses_stack(@tracks, key, parent, @timeline.at(time))
  }
}

proof fn Plan.nothing_comes_through(
  self,
  before: [Item],
  after: [Item],
  changes: Map<Text, Change>,
) {
  require follow(@tracks, changes), all_covered(@tracks), layouts.start_at_rest(changes)
  require layouts.records(changes, :before, before), layouts.records(changes, :after, after)

  claim @keeps_covered_below(before, after)

  prove every upper: Text {
    every outer: Text {
      if @covers(before, after, upper, outer) {
        changes.get(upper) is some(a) and changes.get(outer) is some(b) and a.covers(b)
      }
    }
  }

  nestings_are_recorded(before, after, changes)
  prove every upper, a in @tracks {
    every outer, b in @tracks {
      every lower, c in @tracks {
        every time: Duration {
          if a.change.covers(b.change) and (lower == outer or b.change.always_holds(c.change)) {
            rests_on(@pose(upper, time), @pose(lower, time))
          }
        }
      }
    }
  } by {
    tracks.poses_cover(@tracks, upper, outer, lower, @timeline.at(time))
  }
}

proof fn Plan.nothing_escapes_its_pane(
  self,
  before: [Item],
  after: [Item],
  changes: Map<Text, Change>,
) {
  require follow(@tracks, changes), all_in_panes(@tracks)
  require layouts.records(changes, :before, before), layouts.records(changes, :after, after)

  claim @keeps_within_panes(before, after)

  slides_are_recorded(before, after, changes)
  nestings_are_recorded(before, after, changes)
  @tracks_keep_to_panes()
}

proof fn Plan.tracks_keep_to_panes(self) {
  require all_in_panes(@tracks)

  claim every inner, a in @tracks {
    every outer, b in @tracks {
      every time: Duration {
        if b.change.always_holds(a.change)
            and a.change.slide() is some(own)
            and b.change.slide() is some(pane)
            and own.is_within_still(pane) {
          @pose(inner, time) is some(pose) and pane.from.contains(pose.rect)
        }
      }
    }
  } by {
    tracks.poses_keep_to_panes(@tracks, inner, outer, @timeline.at(time))
  }
}

proof fn nestings_are_recorded(before: [Item], after: [Item], changes: Map<Text, Change>) {
  require layouts.records(changes, :before, before), layouts.records(changes, :after, after)

  claim every outer, a in changes {
    every inner: Text {
      if a.stays() and is_always_nested(before, after, inner, outer) {
        changes.get(inner) is some(b) and a.always_holds(b)
      }
    }
  }
}

proof fn Plan.nothing_is_needless(self, before: [Item], after: [Item], changes: Map<Text, Change>) {
  require follow(@tracks, changes), layouts.tells_strangers(changes, before, after)
  require layouts.records(changes, :before, before), layouts.records(changes, :after, after)
  require layouts.start_at_rest(changes), if layouts.are_quiet(changes) { all_plain(@tracks) }

  claim if not any_would_collide(before, after) { @just_slides(before, after) }

  slides_are_recorded(before, after, changes)
  if not any_would_collide(before, after) {
    prove layouts.are_quiet(changes)
    @slides_if_plain(before, after)
  }
}

proof fn travelers_collide_alike(
  before: [Item],
  after: [Item],
  changes: Map<Text, Change>,
  all: [Traveler],
) {
  require layouts.changes(before, after) returns paired and identical(paired, changes)
  require travelers.are_listed(all, changes)

  claim every key: Text {
    (slide_of(before, after, key) is not none) == all.any(each => each.key == key)
  }

  claim every i, a in all {
    every j, b in all {
      (i != j and would_collide(before, after, a.key, b.key))
        == (travelers.lists_rival(all, i, j) or travelers.lists_rival(all, j, i))
    }
  } by {
    prove slide_of(before, after, a.key) == a.straight.slide(:middle)
    prove slide_of(before, after, b.key) == b.straight.slide(:middle)
    routes.straight_is_one_slide(a.straight, b.straight)
  }
}

proof fn slides_are_recorded(before: [Item], after: [Item], changes: Map<Text, Change>) {
  require layouts.records(changes, :before, before), layouts.records(changes, :after, after)

  claim every key: Text { slide_of(before, after, key) == changes.get(key)?.slide() }
}

proof fn Plan.slides_if_plain(self, before: [Item], after: [Item]) {
  require every key: Text {
    slide_of(before, after, key) == @tracks.get(key)?.change.slide()
  }

  require all_plain(@tracks), every _, track in @tracks { not track.change.starts_lifted() }

  claim @just_slides(before, after)

  prove every time: Duration {
    @shows_slides(before, after, time, tracks.plain_progress(@timeline.at(time)))
  } by {
    prove every key, track in @tracks {
      if track.change.slide() is some(slide) {
        @pose(key, time)?.rect == slide.at(tracks.plain_progress(@timeline.at(time)))
      }
    } by {
      // A straight route stands still on all but its middle leg.
      tracks.plain_boxes_slide(track, key, @timeline.at(time))
    }
  }
}
