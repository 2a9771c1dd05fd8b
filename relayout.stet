// Plans how boxes travel from one layout to another, so that few pass through each other.
//
// First the boxes that leave fade out. Then the boxes that stay move. Last, the new ones fade in,
// unless their entrances are early.

pub module

part assembly, plan_rules, redirect_rules, run_rules, entrance_rules
part proofs/relayout, proofs/redirects, proofs/entrances

import ./deadlines { Deadline }
import ./entrances
import ./geometry { Progress, Slide }
import ./inherited_parents
import ./layouts {
  Change, InheritedParents, has_key, is_nested, is_sound, is_valid, must_keep_apart, start_stacked,
}
import ./looks
import ./pictures
import ./planner { Choice }
import ./routes
import ./timing { Phases, Timeline }
import ./tracks {
  Track, all_clear, all_covered, all_in_panes, all_nested, all_plain, all_stacked, follow,
}
import ./travelers { Traveler }

pub type Rect = geometry.Rect
pub type Coordinate = geometry.Coordinate
pub type Item = layouts.Item
pub type Pose = tracks.Pose
pub type Height = looks.Height

pub type BadRect = geometry.BadRect
pub type BadLayout = layouts.BadLayout
pub type Side = layouts.Side
pub type Fault = layouts.Fault

// A plan needs some time, since one moment can't show both layouts.
pub data BadDuration { duration: Duration }

BadDuration is Shown {
  fn text(self) -> Text {
    "the duration has to be more than zero, but it's {@duration}"
  }
}

pub data Options {
  // Boxes that wait for each other go in waves. There's at most one wave for each this much of the
  // time for moving, and boxes are lifted if that's too few. Zero allows any number.
  time_per_wave: Duration = 100ms,

  // Without bends, every box goes in a straight line, and more are lifted.
  may_bend: Bool = true,

  // How far a box may step out of its line, as a percentage of how far it goes along it. The
  // default lets two square tiles swap, but lifts a wide row rather than swing it out by its whole
  // width.
  max_sidestep_percent: u16 = 100,

  // With early entrances, boxes fade in while the others move, from as soon as the exits are over.
  early_entrances: Bool = false,
} where time_per_wave >= 0s

pub type Plan {
  tracks: Map<Text, Track>,
  timeline: Timeline,
  inherited: InheritedParents,
  deadline: Deadline,
}
  claim all_clear(@tracks) and all_stacked(@tracks)
  claim @timeline.playing_time == @deadline.playing_time()
  claim all_nested(@tracks, :before) and all_nested(@tracks, :after)
  claim tracks.all_fade_safely(@tracks, @timeline)

// Plans the change from one layout to another. A box is known in both by its key.
pub fn plan(
  before: [Item],
  after: [Item],
  duration: Duration,
  options: Options = Options {},
) -> Plan fails BadLayout | BadDuration {
  // Any two valid layouts get a plan.
  claim never panics
  claim terminates
  claim fails == (duration <= 0s or not is_valid(before) or not is_valid(after))

  // The plan starts exactly at the old layout, and ends exactly at the new one.
  claim if succeeds { result.shows(before, 0s) and result.shows(after, duration) }

  // Only a redirect ever hurries.
  claim if succeeds {
    result.duration() == duration and result.timeline.playing_time == duration
  }

  // There's a pose at any moment for each box, and for nothing else.
  claim if succeeds {
    every key: Text {
      every time: Duration {
        (result.pose(key, time) is not none) == (has_key(before, key) or has_key(after, key))
      }
    }
  }

  // A box that's in both layouts is opaque all the way, and if its place hasn't changed, it never
  // moves.
  claim if succeeds {
    every first in before {
      every last in after {
        if first.key == last.key {
          every time: Duration {
            result.pose(first.key, time) is some(pose)
              and pose.opacity == 1.0
              and (first.rect != last.rect or pose.rect == first.rect)
          }
        }
      }
    }
  }

  claim if succeeds { result.is_nested_as(before, after) }
  claim if succeeds { result.keeps_apart(before, after) }
  claim if succeeds { result.keeps_parents_below(before, after) }
  claim if succeeds { result.keeps_covered_below(before, after) }
  claim if succeeds { result.keeps_within_panes(before, after) }
  claim if succeeds and not any_would_collide(before, after) { result.just_slides(before, after) }
  claim if succeeds { result.holds_back_new_boxes(after, options) }
  claim if succeeds { result.stacks_new_boxes(after) }

  if duration <= 0s { fail BadDuration { duration } }
  changes = layouts.changes(before, after)
  made = plan_for(changes, InheritedParents(), Deadline(duration), options)

  proof made.no_strangers_meet(before, after, changes)
  proof made.no_parent_covers(before, after, changes)
  proof made.nothing_comes_through(before, after, changes)
  proof made.nothing_escapes_its_pane(before, after, changes)
  proof made.nothing_is_needless(before, after, changes)
  proof made.no_new_box_is_ahead(after, changes, options)
  proof made.no_new_box_is_crossed(after, changes)
  made
}

// Plans the change from what this plan shows at some time to another layout. The new plan has its
// own time from zero, and its boxes set off from rest. If redirects have been coming for over two
// durations and no plan has finished, it plays faster, and then holds the new layout.
pub fn Plan.redirect(
  self,
  time: Duration,
  after: [Item],
  duration: Duration,
  options: Options = Options {},
) -> Plan fails BadLayout | BadDuration {
  // Any plan can be redirected at any time, to any valid layout.
  claim never panics
  claim terminates
  claim fails == (duration <= 0s or not is_valid(after))

  // The new plan starts exactly at what was on screen, and ends exactly at the new layout.
  claim if succeeds {
    every key: Text { result.seen(key, 0s) == @seen(key, time) }
  }

  claim if succeeds {
    result.shows(after, duration) and result.duration() == duration
  }

  // There's a pose at any moment for each box of those two, and the rest are forgotten.
  claim if succeeds {
    every key: Text {
      every later: Duration {
        (result.pose(key, later) is not none)
          == (@seen(key, time) is not none or has_key(after, key))
      }
    }
  }

  // A box that stays and is opaque is so all the way, and one that's in its new place never moves.
  claim if succeeds {
    every last in after {
      if @seen(last.key, time) is some(first) {
        every later: Duration {
          result.pose(last.key, later) is some(pose)
            and (first.opacity != 1.0 or pose.opacity == 1.0)
            and (first.rect != last.rect or pose.rect == first.rect)
        }
      }
    }
  }

  claim if succeeds { identical(result.deadline, @next_deadline(time, duration)) }
  claim if succeeds { result.is_nested_as_picture(self, time, after) }
  claim if succeeds { result.keeps_apart_from(self, time, after) }
  claim if succeeds { result.holds_picture(self, time) }
  claim if succeeds { result.keeps_parents_below_from(self, time, after) }
  claim if succeeds { result.keeps_covered_below_from(self, time, after) }
  claim if succeeds { result.keeps_within_panes_from(self, time, after) }
  claim if succeeds { result.holds_back_new_boxes(after, options) }
  claim if succeeds { result.stacks_new_boxes(after) }

  if duration <= 0s { fail BadDuration { duration } }
  instant = @timeline.at(time)
  picture = pictures.at(@tracks, instant)
  changes = layouts.heading_for(picture, after)
  inherited = inherited_parents.at(@inherited, @tracks, picture, instant)
  made = plan_for(changes, inherited, @next_deadline(time, duration), options)

  proof @picture_is_recorded(time, picture, changes)
  proof made.picture_lasts(self, time, changes)
  proof made.nesting_carries_on(self, time, after, changes)
  proof made.no_strangers_meet_from(self, time, after, changes)
  proof made.no_parent_covers_from(self, time, after, changes)
  proof made.nothing_comes_through_from(self, time, after, changes)
  proof made.nothing_escapes_its_pane_from(self, time, after, changes)
  proof made.no_new_box_is_ahead(after, changes, options)
  proof made.no_new_box_is_crossed(after, changes)
  made
}

pub fn Plan.duration(self) -> Duration { @deadline.duration }

// Returns how to draw a box, even if it can't be seen then, or none if neither layout has its key.
// Times before the start show the old layout, and times after the end show the new one.
pub fn Plan.pose(self, key: Str, time: Duration) -> Pose? {
  claim never panics
  claim terminates

  (try @tracks.get(key)).pose(key, @timeline.at(time))
}

// Returns the boxes that can be seen, in the order to draw them.
pub fn Plan.frame(self, time: Duration) -> List<Pose> {
  claim never panics
  claim terminates

  claim every shown in result {
    shown.opacity > 0.0 and identical(@pose(shown.key, time), some(shown))
  }

  claim every key: Text {
    if @pose(key, time) is some(pose) and pose.opacity > 0.0 {
      result.any(shown => shown.key == key)
    }
  }

  // Each box is there once, the levels rise, and the lifted boxes are above all the rest.
  claim every i, upper in result {
    every lower in result[..i] {
      lower.key != upper.key
        and lower.level < upper.level
        and (upper.is_lifted or not lower.is_lifted)
    }
  }

  instant = @timeline.at(time)
  var poses = @tracks.map((key, track) => track.pose(key, instant))
  poses.retain(pose => pose.opacity > 0.0)
  prove every i, upper in poses {
    every j, lower in poses {
      i == j or (upper.key != lower.key and upper.height().can_stack_with(lower.height()))
    }
  } by {
    tracks.poses_stack(@tracks, upper.key, lower.key, instant)
  }

  poses.sort_by_int(pose => pose.level)
  poses
}

// Returns the keys of the boxes that are lifted at the start, or while the boxes move.
pub fn Plan.lifted(self) -> List<Text> {
  claim never panics
  claim every key: Text {
    every time: Duration {
      if @pose(key, time)?.is_lifted == true { result.has(key) }
    }
  }

  has_moves = @timeline.has_moves()
  @tracks.filter_map((key, track) => {
    if track.change.starts_lifted() or (has_moves and track.is_lifted()) { some(key) } else { none }
  })
}

// Returns the pairs of unrelated boxes, apart in both layouts, that would pass through each other
// if every box slid straight to its place at once. The pairs, and the keys in each, are sorted.
pub fn collisions(before: [Item], after: [Item]) -> List<(Text, Text)> fails BadLayout {
  claim never panics
  claim terminates
  claim fails == not (is_valid(before) and is_valid(after))
  claim if succeeds { result.is_sorted() and result.all_distinct(pair => pair) }
  claim if succeeds {
    every a: Text {
      every b: Text {
        result.has((a, b)) == (a < b and would_collide(before, after, a, b))
      }
    }
  }

  changes = layouts.changes(before, after)
  all = travelers.list(changes)
  var pairs = travelers.collisions(all)
  proof travelers_collide_alike(before, after, changes, all)
  pairs.sort()
  pairs
}
