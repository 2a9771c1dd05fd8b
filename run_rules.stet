// Says what holds of a run of redirects.

part of relayout

// A redirect that comes this long after the last.
data Redirect { time: Duration, after: List<Item>, options: Options }

// Start from any plan, and keep redirecting it with its duration, at least a tenth of that apart.
// Within four durations, every box has left or arrived in some plan, before that one is redirected.
pub proof fn redirects_let_boxes_arrive(first: Plan, run: [Redirect]) {
  require keep_pace(run, first.duration())

  claim first.arrives_within(4 * first.duration().micros(), run)

  first.meets_deadline(4 * first.duration().micros(), run)
}

spec fn keep_pace(run: [Redirect], duration: Duration) -> Bool {
  every each in run {
    10 * each.time.micros() >= duration.micros() and is_valid(each.after)
  }
}

spec fn Plan.arrives_within(self, micros: Int, run: [Redirect]) -> Bool {
  decreases run.size

  (any time: Duration {
    time.micros() <= micros and (run.is_empty() or time <= run[0].time) and @has_arrived(time)
  })
    or (run.first() is some(next)
      and if @redirect(next.time, next.after, @duration(), next.options) returns plan {
        plan.arrives_within(micros - next.time.micros(), run[1..])
      })
}

// Each box is in its new place and opaque, or else can't be seen, just as at the plan's end.
spec fn Plan.has_arrived(self, time: Duration) -> Bool {
  time >= 0s and every key: Text {
    @pose(key, time)?.rect == @pose(key, @duration())?.rect
      and @pose(key, time)?.opacity == @pose(key, @duration())?.opacity
  }
}

proof fn Plan.meets_deadline(self, micros: Int, run: [Redirect]) {
  require keep_pace(run, @duration())
  require micros >= @deadline.micros_left and micros >= @timeline.playing_time.micros()

  claim @arrives_within(micros, run)
  decreases run.size

  prove @has_arrived(@timeline.playing_time)

  if run.first() is some(next) and next.time < @timeline.playing_time {
    if @tracks.all((_, track) => track.change.is_idle()) {
      prove @has_arrived(0s)
    } else if @redirect(next.time, next.after, @duration(), next.options) returns plan {
      // This plan was cut short, so it played for more than a tenth of its duration, and had twice
      // that time left. The next one then has time to finish too.
      prove identical(plan.deadline, @deadline.passed_on(next.time, @duration()))
      plan.meets_deadline(micros - next.time.micros(), run[1..])
    }
  }
}
