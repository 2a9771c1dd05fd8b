// Says what the claims on a redirect mean. In each rule, the plan was made by redirecting `first`
// at `time`, and the picture is what `first` shows then.

part of relayout

// Returns a box's pose if it can be seen, which is just when it's in the frame.
spec fn Plan.seen(self, key: Str, time: Duration) -> Pose? {
  if @pose(key, time) is some(pose) and pose.opacity > 0.0 { pose } else { none }
}

spec fn Plan.sees_both(self, a: Str, b: Str, time: Duration) -> Bool {
  @seen(a, time) is not none and @seen(b, time) is not none
}

// The start counts as part of the exits, even if there are none.
spec fn Plan.is_in_exits(self, time: Duration) -> Bool { @timeline.at(time).stage is :exits }

spec fn Plan.has_ended_moves(self, time: Duration) -> Bool {
  @timeline.at(time).stage is :entrances
}

// Whether two boxes can be seen, and one is nested in the other at any depth. The next two rules
// tie this to the parents that the caller gave, however many redirects ago that was.
spec fn Plan.nests(self, inner: Str, outer: Str, time: Duration) -> Bool {
  @sees_both(inner, outer, time)
    and @tracks.get(inner)?.nesting(@timeline.at(time)) is some(own)
    and @tracks.get(outer)?.nesting(@timeline.at(time)) is some(theirs)
    and theirs.holds(own)
}

// What a plan between two layouts shows is nested as the old one is, until the exits are over.
spec fn Plan.is_nested_as(self, before: [Item], after: [Item]) -> Bool {
  every inner: Text {
    every outer: Text {
      every time: Duration {
        if @sees_both(inner, outer, time) {
          @nests(inner, outer, time)
            == if @is_in_exits(time) {
              is_nested(before, inner, outer)
            } else {
              is_nested(after, inner, outer)
            }
        }
      }
    }
  }
}

// What a redirected plan shows is nested as its picture is, until the exits are over.
spec fn Plan.is_nested_as_picture(self, first: Plan, time: Duration, after: [Item]) -> Bool {
  every inner: Text {
    every outer: Text {
      every later: Duration {
        if @sees_both(inner, outer, later) {
          @nests(inner, outer, later)
            == if @is_in_exits(later) {
              first.nests(inner, outer, time)
            } else {
              is_nested(after, inner, outer)
            }
        }
      }
    }
  }
}

// Unrelated boxes that are apart both in the picture and in the new layout overlap on the way only
// if one is lifted.
spec fn Plan.keeps_apart_from(self, first: Plan, time: Duration, after: [Item]) -> Bool {
  every a: Text {
    every b: Text {
      if a != b and first.shows_strangers(a, b, time) and layouts.are_strangers(after, a, b) {
        every later: Duration { not collide(@pose(a, later), @pose(b, later)) }
      }
    }
  }
}

spec fn Plan.shows_strangers(self, a: Str, b: Str, time: Duration) -> Bool {
  not (@nests(a, b, time) or @nests(b, a, time))
    and if @seen(a, time) is some(one) and @seen(b, time) is some(other) {
      not one.rect.overlaps(other.rect)
    }
}

// The picture's places, levels and marks last until the exits are over, and a lift lasts until the
// moves end or the box has faded out.
spec fn Plan.holds_picture(self, first: Plan, time: Duration) -> Bool {
  every key: Text {
    every later: Duration {
      if first.seen(key, time) is some(start) and @seen(key, later) is some(pose) {
        (if @is_in_exits(later) { pose.rect == start.rect and pose.height() == start.height() })
          and if start.is_lifted and not @has_ended_moves(later) { pose.is_lifted }
      }
    }
  }
}

// A box is always above one that it's nested in both in the picture and in the new layout, and is
// lifted along with it.
spec fn Plan.keeps_parents_below_from(self, first: Plan, time: Duration, after: [Item]) -> Bool {
  every inner: Text {
    every outer: Text {
      if first.stays_nested(inner, outer, time, after) {
        every later: Duration { rests_on(@pose(inner, later), @pose(outer, later)) }
      }
    }
  }
}

spec fn Plan.stays_nested(self, inner: Str, outer: Str, time: Duration, after: [Item]) -> Bool {
  @nests(inner, outer, time) and is_nested(after, inner, outer)
}

// Once the exits are over, a box is above one that it covers and all that stays nested in that. If
// any of those is lifted, so is it.
spec fn Plan.keeps_covered_below_from(self, first: Plan, time: Duration, after: [Item]) -> Bool {
  every upper: Text {
    every outer: Text {
      every lower: Text {
        if @covers_from(first, time, after, upper, outer)
            and (lower == outer or first.stays_nested(lower, outer, time, after)) {
          every later: Duration {
            @is_in_exits(later) or rests_on(@pose(upper, later), @pose(lower, later))
          }
        }
      }
    }
  }
}

// Two unrelated boxes are in the picture and the new layout, and overlap in at least one. The first
// is drawn above the second in both.
spec fn Plan.covers_from(
  self,
  first: Plan,
  time: Duration,
  after: [Item],
  upper: Str,
  lower: Str,
) -> Bool {
  first.slide_from(upper, time, after) is some(a)
    and first.slide_from(lower, time, after) is some(b)
    and (a.from.overlaps(b.from) or a.to.overlaps(b.to))
    and not (first.nests(upper, lower, time) or first.nests(lower, upper, time))
    and not (is_nested(after, upper, lower) or is_nested(after, lower, upper))
    and rests_on(first.pose(upper, time), first.pose(lower, time))
    and rests_on(@pose(upper, @duration()), @pose(lower, @duration()))
}

spec fn Plan.slide_from(self, key: Str, time: Duration, after: [Item]) -> Slide? {
  start = @seen(key, time) else return none
  last = after.first_where(item => item.key == key) else return none
  Slide { from: start.rect, to: last.rect }
}

// A box that starts and ends within a still box that it's nested in stays within it all the way.
spec fn Plan.keeps_within_panes_from(self, first: Plan, time: Duration, after: [Item]) -> Bool {
  every inner: Text {
    every outer: Text {
      if first.stays_nested(inner, outer, time, after)
          and first.slide_from(inner, time, after) is some(own)
          and first.slide_from(outer, time, after) is some(pane)
          and own.is_within_still(pane) {
        every later: Duration {
          @pose(inner, later) is some(pose) and pane.from.contains(pose.rect)
        }
      }
    }
  }
}
