// Why no wave's portion is less than half of an equal share, and why a plan never runs backward.

part of timing

spec fn Portion.has_room_for(self, weight: Int) -> Bool {
  @time >= 0 and @earlier >= 0 and weight >= 0 and @total > 0 and @earlier + weight <= @total
}

// Before rounding, a wave of this weight gets at least this much time.
spec fn Portion.gives(self, weight: Int, least: Int) -> Bool {
  @has_room_for(weight) and @time * weight >= least * @total
}

proof fn rounding_keeps_least(portion: Portion, weight: Int, least: Int) {
  require portion.gives(weight, least)

  claim portion.time_for(weight) >= least
}

proof fn short_wave_gets_least(time: Int, halves: Int, weight: Int) {
  require time >= 0, halves > 0, weight > 0

  claim time * weight >= time / halves * (halves * weight)
}

// The long waves share `rest`, which holds `parts` of the least share.
proof fn long_wave_gets_least(rest: Int, least: Int, parts: Int, total: Int, weight: Int) {
  require least >= 0, weight >= 0, rest >= least * parts, weight * parts >= total

  claim rest * weight >= least * total
}

proof fn rest_is_enough(time: Int, short_count: Int, halves: Int) {
  require time >= 0, 0 <= short_count < halves

  claim time - time * short_count / halves >= time / halves * (halves - short_count)
}

// No stage comes twice or too late, or ends before an earlier one. The entrances aren't among them.
spec fn are_in_order(stages: [(Stage, Duration)]) -> Bool {
  every i, later in stages {
    later.0 is not :entrances and every j, earlier in stages {
      if j < i { earlier.0.is_before(later.0) and earlier.1 <= later.1 }
    }
  }
}

spec fn are_waves_from(stages: [(Stage, Duration)], start: Duration) -> Bool {
  every (stage, end) in stages { stage is :wave(_, _) and end >= start }
}

pub proof fn Timeline.runs_forward(self, earlier: Duration, later: Duration) {
  require earlier <= later

  claim @at(earlier).is_no_later_than(@at(later))

  if 0s < earlier and later < @playing_time {
    spec index = @stages.partition_point(((_, end)) => end <= earlier)
    spec span = Span {
      start: if index == 0 { 0s } else { @stages[index - 1].1 },
      end: @stages[index].1,
    }

    span.is_no_further(earlier, span, later)
  }
}

// Of two spans that are equally long, the one that has been going for longer is no less far along.
pub proof fn Span.is_no_further(self, time: Duration, other: Span, other_time: Duration) {
  require 0s <= @start <= @end, 0s <= other.start <= other.end, @length() == other.length()
  require time.micros() - @start.micros() <= other_time.micros() - other.start.micros()

  claim @progress(time) <= other.progress(other_time)

  if @start < time and other_time < other.end {
    spec length = @length().micros()
    easing_rises(
      share(whole, (time - @start).micros(), length),
      share(whole, (other_time - other.start).micros(), length),
    )
  }
}

proof fn shares_rise(amount: Int, less: Int, more: Int, total: Int) {
  require amount >= 0, 0 <= less <= more <= total, total > 0

  claim share(amount, less, total) <= share(amount, more, total)
}

proof fn easing_rises(less: Progress, more: Progress) {
  require less <= more

  claim eased(less) <= eased(more)

  // The two cubics differ by `more - less` times this, which is made up of the next four products.
  spec slope = 3 * whole * (less + more) - 2 * (less * less + less * more + more * more)
  mul_nonnegative(less, whole - less)
  mul_nonnegative(more, whole - more)
  mul_nonnegative(less, whole - more)
  mul_nonnegative(more, whole - less)
  mul_nonnegative(more - less, slope)
}

// An entrance that starts sooner is never behind the usual one, and is over by the end.
pub proof fn Timeline.sooner_is_ahead(self, start: Duration, time: Duration) {
  require 0s <= start <= @entrances().start, @has_entrances()

  spec instant = @at(time)

  claim if instant.stage is :entrances and @playing_time > 0s {
    instant.progress <= @entrance_from(start).progress(instant.time)
  }

  @entrances().is_no_further(time, @entrance_from(start), time)
}
