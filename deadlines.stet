// Hurries a run of redirects, so that it can't keep boxes from leaving or arriving.
//
// Each redirect starts its exits and moves afresh, so only a plan that gets to its end is sure to
// show its layout. The plans of a run play faster as its deadline nears, until one of them does.

// A run's deadline is this many durations after its start.
const allowed_durations = 4

// A plan's duration, and the microseconds from its start to the deadline of its run.
pub type Deadline { pub readonly duration: Duration, pub readonly micros_left: Int }
  claim @duration > 0s and 0 <= @micros_left <= allowed_durations * @duration.micros()

// Starts a run.
pub fn Deadline.new(duration: Duration) -> Deadline {
  proved require duration > 0s

  Deadline { duration, micros_left: allowed_durations * duration.micros() }
}

// Passes the deadline on to a plan that starts at this time. It's as many of the new plan's
// durations away as it was of this one's, so a long plan doesn't use up a short one's time.
pub fn Deadline.passed_on(self, time: Duration, duration: Duration) -> Deadline {
  proved require duration > 0s

  claim never panics
  claim result.duration == duration
  claim if duration == @duration and time >= 0s {
    result.micros_left == max(@micros_left - time.micros(), 0)
  }

  left = max(@micros_left - max(time, 0s).micros(), 0)
  micros_left = left.mul_div(duration.micros(), @duration.micros(), :floor)
    else panic("a few durations fit in an Int")
  Deadline { duration, micros_left }
}

// A plan plays in half the time that's left, but in no more than its duration and no less than a
// tenth of that.
pub fn Deadline.playing_time(self) -> Duration {
  claim 0s < result <= @duration and result >= @duration / 10

  (@micros_left / 2 * 1us).clamp(max(@duration / 10, 1us), @duration)
}
