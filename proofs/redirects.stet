// Carries what's known about a redirected plan's tracks over to the picture and the new layout.

part of relayout

// The changes start from the boxes that can be seen, as they're drawn and nested then.
spec fn Plan.is_recorded(self, time: Duration, changes: Map<Text, Change>) -> Bool {
  (every key: Text {
    if @seen(key, time) is some(pose) {
      changes.get(key) is some(change)
        and change.before?.rect == pose.rect
        and change.look.height == pose.height()
    } else {
      changes.get(key)?.before is none
    }
  })
    and every outer, a in changes {
      every inner, b in changes {
        @nests(inner, outer, time)
          == (a.before is some(theirs) and b.before is some(own) and theirs.holds(own))
      }
    }
}

proof fn Plan.picture_is_recorded(
  self,
  time: Duration,
  picture: Map<Text, Change>,
  changes: Map<Text, Change>,
) {
  require every key: Text { pictures.shows(picture, @tracks, key, @timeline.at(time)) }
  require layouts.start_from(changes, picture)

  claim @is_recorded(time, changes)
}

proof fn Plan.stayers_are_recorded(
  self,
  time: Duration,
  after: [Item],
  changes: Map<Text, Change>,
) {
  require @is_recorded(time, changes),
    layouts.records(changes, :after, after),
    is_sound(changes, :after)

  claim every key: Text { @slide_from(key, time, after) == changes.get(key)?.slide() }
  claim every inner: Text {
    every outer: Text {
      if @stays_nested(inner, outer, time, after) {
        changes.get(inner) is some(b) and changes.get(outer) is some(a) and a.always_holds(b)
      }
    }
  }
}

proof fn Plan.picture_lasts(self, first: Plan, time: Duration, changes: Map<Text, Change>) {
  require follow(@tracks, changes), first.is_recorded(time, changes), tracks.all_keep_lifts(@tracks)

  claim @holds_picture(first, time)
}

proof fn Plan.nesting_carries_on(
  self,
  first: Plan,
  time: Duration,
  after: [Item],
  changes: Map<Text, Change>,
) {
  require follow(@tracks, changes), first.is_recorded(time, changes)
  require layouts.records(changes, :after, after), is_sound(changes, :after)

  claim @is_nested_as_picture(first, time, after)
}

proof fn Plan.no_strangers_meet_from(
  self,
  first: Plan,
  time: Duration,
  after: [Item],
  changes: Map<Text, Change>,
) {
  require follow(@tracks, changes), first.is_recorded(time, changes)
  require layouts.records(changes, :after, after), is_sound(changes, :after)

  claim @keeps_apart_from(first, time, after)

  prove every a, one in changes {
    every b, other in changes {
      if first.shows_strangers(a, b, time) and layouts.are_strangers(after, a, b) {
        one.must_avoid(other)
      }
    }
  }

  @tracks_keep_apart()
}

proof fn Plan.no_parent_covers_from(
  self,
  first: Plan,
  time: Duration,
  after: [Item],
  changes: Map<Text, Change>,
) {
  require follow(@tracks, changes), first.is_recorded(time, changes)
  require layouts.records(changes, :after, after), is_sound(changes, :after)

  claim @keeps_parents_below_from(first, time, after)

  first.stayers_are_recorded(time, after, changes)
  @tracks_keep_parents_below()
}

proof fn Plan.nothing_comes_through_from(
  self,
  first: Plan,
  time: Duration,
  after: [Item],
  changes: Map<Text, Change>,
) {
  require follow(@tracks, changes), first.is_recorded(time, changes)
  require layouts.records(changes, :after, after), is_sound(changes, :after), all_covered(@tracks)

  claim @keeps_covered_below_from(first, time, after)

  first.stayers_are_recorded(time, after, changes)
  prove every upper: Text {
    every outer: Text {
      if @covers_from(first, time, after, upper, outer) {
        changes.get(upper) is some(a) and changes.get(outer) is some(b) and a.covers(b)
      }
    }
  }

  prove every upper, a in @tracks {
    every outer, b in @tracks {
      every lower, c in @tracks {
        every later: Duration {
          if a.change.covers(b.change) and (lower == outer or b.change.always_holds(c.change)) {
            @is_in_exits(later) or rests_on(@pose(upper, later), @pose(lower, later))
          }
        }
      }
    }
  } by {
    tracks.poses_cover(@tracks, upper, outer, lower, @timeline.at(later))
  }
}

proof fn Plan.nothing_escapes_its_pane_from(
  self,
  first: Plan,
  time: Duration,
  after: [Item],
  changes: Map<Text, Change>,
) {
  require follow(@tracks, changes), first.is_recorded(time, changes)
  require layouts.records(changes, :after, after), is_sound(changes, :after), all_in_panes(@tracks)

  claim @keeps_within_panes_from(first, time, after)

  first.stayers_are_recorded(time, after, changes)
  @tracks_keep_to_panes()
}
