// Says what holds of early entrances, in plans and redirects alike.

part of relayout

// Turning the option on never changes where a box is, and never makes one fainter.
pub proof fn early_plan_is_only_sooner(
  before: [Item],
  after: [Item],
  duration: Duration,
  options: Options,
) {
  claim if plan(before, after, duration, options.with_early(true)) returns early
      and plan(before, after, duration, options.with_early(false)) returns usual {
    early.is_only_sooner_than(usual)
  }

  if duration > 0s and layouts.changes(before, after) returns changes {
    only_fades_change(changes, Departures(), duration, options)
  }
}

// So it is for a redirect.
pub proof fn early_redirect_is_only_sooner(
  first: Plan,
  time: Duration,
  after: [Item],
  duration: Duration,
  options: Options,
) {
  claim if first.redirect(time, after, duration, options.with_early(true)) returns early
      and first.redirect(time, after, duration, options.with_early(false)) returns usual {
    early.is_only_sooner_than(usual)
  }

  spec instant = first.timeline.at(time)
  spec picture = pictures.at(first.tracks, instant)
  if duration > 0s and layouts.heading_for(picture, after) returns changes {
    only_fades_change(
      changes,
      departures.at(first.leaving, first.tracks, picture, instant),
      duration,
      options,
    )
  }
}

spec fn Options.with_early(self, early_entrances: Bool) -> Options {
  Options { ..self, early_entrances }
}

spec fn Plan.is_only_sooner_than(self, usual: Plan) -> Bool {
  every key: Text {
    every time: Duration {
      @pose(key, time)?.rect == usual.pose(key, time)?.rect
        and if @pose(key, time) is some(own) and usual.pose(key, time) is some(theirs) {
          own.opacity >= theirs.opacity
        }
    }
  }
}
