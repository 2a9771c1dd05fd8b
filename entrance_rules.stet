// Says what holds of early entrances, in plans and redirects alike.

part of relayout

// Turning the option on never changes where a box is, and never makes one fainter.
pub proof fn early_plan_is_only_sooner(
  before: [Item],
  after: [Item],
  duration: Duration,
  options: Options,
) {
  claim if plan(before, after, duration, options.with_early(true)) returns early
      and plan(before, after, duration, options.with_early(false)) returns usual {
    early.is_only_sooner_than(usual)
  }

  if duration > 0s and layouts.changes(before, after) returns changes {
    only_fades_change(changes, InheritedParents(), Deadline(duration), options)
  }
}

// So it is for a redirect.
pub proof fn early_redirect_is_only_sooner(
  first: Plan,
  time: Duration,
  after: [Item],
  duration: Duration,
  options: Options,
) {
  claim if first.redirect(time, after, duration, options.with_early(true)) returns early
      and first.redirect(time, after, duration, options.with_early(false)) returns usual {
    early.is_only_sooner_than(usual)
  }

  spec instant = first.timeline.at(time)
  spec picture = pictures.at(first.tracks, instant)
  if duration > 0s and layouts.heading_for(picture, after) returns changes {
    only_fades_change(
      changes,
      inherited_parents.at(first.inherited, first.tracks, picture, instant),
      first.next_deadline(time, duration),
      options,
    )
  }
}

spec fn Options.with_early(self, early_entrances: Bool) -> Options {
  Options { ..self, early_entrances }
}

spec fn Plan.is_only_sooner_than(self, usual: Plan) -> Bool {
  every key: Text {
    every time: Duration {
      @pose(key, time)?.rect == usual.pose(key, time)?.rect
        and if @pose(key, time) is some(own) and usual.pose(key, time) is some(theirs) {
          own.opacity >= theirs.opacity
        }
    }
  }
}

// A new box can't be seen before the exits are over. Nor can it before the entrances, if they
// aren't early or it's nested in a box that moves.
spec fn Plan.holds_back_new_boxes(self, after: [Item], options: Options) -> Bool {
  every key: Text {
    every time: Duration {
      if @is_new(key) and @seen(key, time) is not none and not @has_ended_moves(time) {
        options.early_entrances and not @is_in_exits(time) and every outer in after {
          if is_nested(after, key, outer.key) and @seen(outer.key, 0s) is some(start) {
            start.rect == outer.rect
          }
        }
      }
    }
  }
}

spec fn Plan.is_new(self, key: Str) -> Bool { @seen(key, 0s) is none }

// Of two boxes that can be seen, if either is new, then one that's nested in the other or covers it
// in the new layout is above it, and is lifted if that is.
spec fn Plan.stacks_new_boxes(self, after: [Item]) -> Bool {
  every upper: Text {
    every outer: Text {
      every lower: Text {
        if (@is_new(upper) or @is_new(lower))
            and (is_nested(after, upper, lower)
              or (@ends_up_covering(after, upper, outer)
                and (lower == outer or is_nested(after, lower, outer)))) {
          every time: Duration {
            if @sees_both(upper, lower, time) { rests_on(@pose(upper, time), @pose(lower, time)) }
          }
        }
      }
    }
  }
}

// In the last frame, one box overlaps another and is above it, and isn't nested in it.
spec fn Plan.ends_up_covering(self, after: [Item], upper: Str, lower: Str) -> Bool {
  @seen(upper, @duration()) is some(a)
    and @seen(lower, @duration()) is some(b)
    and a.rect.overlaps(b.rect)
    and a.level > b.level
    and not is_nested(after, upper, lower)
}
