// Says what the claims on `plan` and `collisions` mean.

part of relayout

// Whether two boxes must keep apart, and don't if they slide straight to their places at once.
spec fn would_collide(before: [Item], after: [Item], a: Str, b: Str) -> Bool {
  must_keep_apart(before, after, a, b)
    and slide_of(before, after, a) is some(first)
    and slide_of(before, after, b) is some(second)
    and not geometry.stay_apart(first, second)
}

spec fn slide_of(before: [Item], after: [Item], key: Str) -> Slide? {
  first = before.first_where(item => item.key == key) else return none
  last = after.first_where(item => item.key == key) else return none
  Slide { from: first.rect, to: last.rect }
}

// Every box of the layout is in its place, opaque and not lifted, and no other box can be seen.
spec fn Plan.shows(self, layout: [Item], time: Duration) -> Bool {
  (every item in layout {
    @pose(item.key, time) is some(pose)
      and pose.rect == item.rect
      and pose.opacity == 1.0
      and not pose.is_lifted
  })
    and every key: Text {
      if @pose(key, time) is some(pose) and pose.opacity != 0.0 { has_key(layout, key) }
    }
}

// Unrelated boxes that are apart in both layouts overlap on the way only if one is lifted.
spec fn Plan.keeps_apart(self, before: [Item], after: [Item]) -> Bool {
  every a: Text {
    every b: Text {
      if a != b and must_keep_apart(before, after, a, b) {
        every time: Duration { not collide(@pose(a, time), @pose(b, time)) }
      }
    }
  }
}

// A box is always above a parent that it has in both layouts, and is lifted along with it.
spec fn Plan.keeps_parents_below(self, before: [Item], after: [Item]) -> Bool {
  every first in before {
    every last in after {
      if first.key == last.key and first.parent == last.parent and last.parent is some(parent) {
        every time: Duration { rests_on(@pose(first.key, time), @pose(parent, time)) }
      }
    }
  }
}

// A box is always above one that it covers, and above all that's nested in that in both layouts. If
// any of those is lifted, so is it.
spec fn Plan.keeps_covered_below(self, before: [Item], after: [Item]) -> Bool {
  every upper: Text {
    every outer: Text {
      every lower: Text {
        if @covers(before, after, upper, outer)
            and (lower == outer or is_always_nested(before, after, lower, outer)) {
          every time: Duration { rests_on(@pose(upper, time), @pose(lower, time)) }
        }
      }
    }
  }
}

// Two unrelated boxes are in both layouts and overlap in at least one, and the first is drawn above
// the second in both.
spec fn Plan.covers(self, before: [Item], after: [Item], upper: Str, lower: Str) -> Bool {
  slide_of(before, after, upper) is some(a)
    and slide_of(before, after, lower) is some(b)
    and (a.from.overlaps(b.from) or a.to.overlaps(b.to))
    and not (is_nested(before, upper, lower) or is_nested(before, lower, upper))
    and not (is_nested(after, upper, lower) or is_nested(after, lower, upper))
    and rests_on(@pose(upper, 0s), @pose(lower, 0s))
    and rests_on(@pose(upper, @duration()), @pose(lower, @duration()))
}

// A box that starts and ends within a still box that it's nested in stays within it all the way.
spec fn Plan.keeps_within_panes(self, before: [Item], after: [Item]) -> Bool {
  every inner: Text {
    every outer: Text {
      if is_always_nested(before, after, inner, outer)
          and slide_of(before, after, inner) is some(own)
          and slide_of(before, after, outer) is some(pane)
          and own.is_within_still(pane) {
        every time: Duration {
          @pose(inner, time) is some(pose) and pane.from.contains(pose.rect)
        }
      }
    }
  }
}

spec fn is_always_nested(before: [Item], after: [Item], inner: Str, outer: Str) -> Bool {
  is_nested(before, inner, outer) and is_nested(after, inner, outer)
}

spec fn any_would_collide(before: [Item], after: [Item]) -> Bool {
  any a: Text {
    any b: Text { a != b and would_collide(before, after, a, b) }
  }
}

// No box is lifted, delayed or bent.
spec fn Plan.just_slides(self, before: [Item], after: [Item]) -> Bool {
  @lifted().is_empty() and every time: Duration {
    any progress: Progress { @shows_slides(before, after, time, progress) }
  }
}

// Each box that's in both layouts is equally far along the straight line between its places.
spec fn Plan.shows_slides(
  self,
  before: [Item],
  after: [Item],
  time: Duration,
  progress: Progress,
) -> Bool {
  every key: Text {
    if slide_of(before, after, key) is some(slide) { @pose(key, time)?.rect == slide.at(progress) }
  }
}

// Both can be seen, neither is lifted, and they overlap.
spec fn collide(first: Pose?, second: Pose?) -> Bool {
  first is some(a)
    and second is some(b)
    and tracks.seen_to_overlap(a, b)
    and not (a.is_lifted or b.is_lifted)
}

// One box is above another, and is lifted if that is.
spec fn rests_on(first: Pose?, second: Pose?) -> Bool {
  first is some(upper)
    and second is some(lower)
    and upper.level > lower.level
    and (upper.is_lifted or not lower.is_lifted)
}
