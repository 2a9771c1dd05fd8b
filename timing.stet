// Shares a plan's playing time among its stages. All that moves during a stage follows one clock,
// so easing that clock can't change which boxes meet.

part proofs/timing

import ./geometry { Length, Progress, whole }
import ./routes { Leg }

pub type Stage = exits | wave(Size, Leg) | entrances

pub fn Stage.is_before(self, other: Stage) -> Bool {
  match (self, other) {
    (:wave(own, own_leg), :wave(theirs, leg)) => (own, Int(own_leg)) < (theirs, Int(leg))
    (:entrances, _) | (_, :exits) => false
    else => true
  }
}

// A moment in a plan. Its progress has already been eased.
pub data Instant { time: Duration, stage: Stage, progress: Progress }

pub const first_instant = Instant { time: 0s, stage: :exits, progress: 0 }

pub fn last_instant(playing_time: Duration) -> Instant {
  Instant { time: playing_time, stage: :entrances, progress: whole }
}

pub data Span { start: Duration, end: Duration }

pub fn Span.length(self) -> Duration { @end - @start }

// Returns how far along the span is at some time, once that's eased.
pub fn Span.progress(self, time: Duration) -> Progress {
  claim never panics

  if time >= @end { return whole }
  if time <= @start { return 0 }
  eased(share(whole, (time - @start).micros(), @length().micros()))
}

// Each stage comes with the time when it ends, which is when the next one starts. So every
// moment is in some stage. The playing time is the plan's duration, or less if it has to hurry.
pub type Timeline { pub readonly playing_time: Duration, stages: List<(Stage, Duration)> }
  claim @stages.size >= 2 and @stages.last() == (Stage.entrances, @playing_time)
  claim @stages[0].0 is :exits and @stages[0].1 >= 0s and are_in_order(@stages[..@stages.size - 1])

// Fading is quicker to take in than moving.
const fade_weight = 1
const move_weight = 3

// What there is to show. A phase with nothing in it takes no time.
pub data Phases { has_exits: Bool, has_moves: Bool, has_entrances: Bool }

// Returns the part of the playing time in which the boxes move.
pub fn Phases.moving_span(self, playing_time: Duration) -> Span {
  proved require playing_time >= 0s

  claim 0s <= result.start <= result.end

  exits = Int(@has_exits) * fade_weight
  moves = Int(@has_moves) * move_weight
  total = max(exits + moves + Int(@has_entrances) * fade_weight, 1)
  Span {
    start: share(playing_time.micros(), exits, total) * 1us,
    end: share(playing_time.micros(), exits + moves, total) * 1us,
  }
}

// A wave, with the length of the longest slide on each of its legs.
pub data Wave { number: Size, lengths: [Length; 3] }

// The waves are in the order that they go.
pub fn Timeline.new(playing_time: Duration, moving: Span, waves: [Wave]) -> Timeline {
  proved require waves.size <= 1 << 32 and are_numbered(waves) and 0s <= moving.start <= moving.end

  claim never panics
  claim result.playing_time == playing_time

  var stages = List<(Stage, Duration)>()
  stages.push((:exits, moving.start))
  stages.append(divide(moving, waves.filter(wave => wave.weight() > 0)))
  stages.push((:entrances, playing_time))
  Timeline { playing_time, stages }
}

type Weight = Int where 0 <= it <= 1 << 26

// A stage's time goes by the square root of its length, so boxes accelerate about as hard in one
// stage as in another. The shift keeps short slides from being rounded to the same weight.
fn weight_of(length: Length) -> Weight { (length << 16).isqrt() }

fn Wave.weight(self) -> Weight { @lengths.sum(length => weight_of(length)) }

// Divides a span among the waves, and leaves out the legs in which nothing moves.
fn divide(span: Span, waves: [Wave]) -> List<(Stage, Duration)> {
  proved require waves.size <= 1 << 32 and waves.all(wave => wave.weight() > 0)
  proved require are_numbered(waves) and span.start <= span.end

  claim never panics
  claim are_in_order(result) and are_waves_from(result, span.start)

  var stages = List<(Stage, Duration)>(), start = span.start
  for i, portion in portions(span.length().micros(), waves.map(wave => wave.weight())) {
    invariant are_in_order(stages) and are_waves_from(stages, span.start) and start >= span.start
    invariant every (stage, end) in stages {
      end <= start and i > 0 and stage is :wave(number, _) and number <= waves[i - 1].number
    }

    var done = 0
    for k, leg in Leg.all {
      invariant done == waves[i].lengths[..k].sum(length => weight_of(length))
      invariant are_in_order(stages) and are_waves_from(stages, span.start)
      invariant every (stage, end) in stages {
        end <= start + portion.time_for(done) * 1us
          and stage is :wave(number, earlier)
          and (number < waves[i].number or (number == waves[i].number and Int(earlier) < k))
      }

      weight = weight_of(waves[i].lengths[Int(leg)])
      if weight == 0 { continue }
      proof shares_rise(
        portion.time,
        portion.earlier + done,
        portion.earlier + done + weight,
        portion.total,
      )
      proof shares_rise(portion.time, portion.earlier, portion.earlier + done, portion.total)
      done += weight
      stages.push((:wave(waves[i].number, leg), start + portion.time_for(done) * 1us))
    }

    start += portion.time_for(done) * 1us
  }

  stages
}

// A wave's part of some time that's shared by weight. It comes after `earlier` of the total weight.
data Portion { time: Int, earlier: Int, total: Int }

// Returns the time for this much of the wave's weight. Rounding the ends, and not the length, keeps
// errors from adding up.
fn Portion.time_for(self, weight: Int) -> Int {
  proved require @has_room_for(weight)

  claim never panics

  share(@time, @earlier + weight, @total) - share(@time, @earlier, @total)
}

// A short wave gets half of an equal share of the time, and the others share the rest by weight.
fn portions(time: Int, weights: [Weight]) -> List<Portion> {
  proved require time >= 0 and weights.size <= 1 << 32 and weights.all(weight => weight > 0)

  claim never panics
  claim terminates
  claim result.size == weights.size
  claim every i, portion in result { portion.has_room_for(weights[i]) }
  claim every i, portion in result { portion.time_for(weights[i]) >= time / (2 * weights.size) }

  if weights.is_empty() { return [] }
  cutoff = least_long_weight(weights)
  long = weights.filter(weight => weight >= cutoff)
  (halves, total) = (2 * weights.size, long.sum())
  rest = time - share(time, weights.size - long.size, halves)
  spec least = time / halves
  proof rest_is_enough(time, weights.size - long.size, halves)
  var found = List<Portion>(), short_count = 0, done = 0
  for i, weight in weights {
    invariant found.size == i and 0 <= short_count <= i
    invariant done == weights[..i].filter(each => each >= cutoff).sum()
    invariant every j, portion in found { portion.gives(weights[j], least) }

    if weight < cutoff {
      proof mul_monotonic(short_count + 1, halves, weight)
      proof short_wave_gets_least(time, halves, weight)
      found.push(Portion { time, earlier: short_count * weight, total: halves * weight })
      short_count += 1
    } else {
      prove done + weight <= total by {
        prove weights == weights[..i] + [weight] + weights[i + 1..]
      }

      proof long_wave_gets_least(rest, least, weights.size + long.size, total, weight)
      found.push(Portion { time: rest, earlier: done, total })
      done += weight
    }
  }

  prove every i, portion in found { portion.time_for(weights[i]) >= least } by {
    rounding_keeps_least(portion, weights[i], least)
  }

  found
}

// Returns the weight below which a wave is short. The time that short waves gain comes from the
// others, which may then be short too.
fn least_long_weight(weights: [Weight]) -> Int {
  proved require 1 <= weights.size <= 1 << 32

  spec kept = weights.filter(weight => weight >= result)

  claim never panics
  claim terminates
  claim result * (weights.size + kept.size) >= kept.sum()

  var cutoff = 0
  loop {
    decreases (1 << 58) - cutoff

    long = weights.filter(weight => weight >= cutoff)

    // There are two halves for each wave, and each short wave has taken one.
    needed = long.sum().ceil_div(weights.size + long.size)
    if needed <= cutoff { return cutoff }
    cutoff = needed
  }
}

fn share(amount: Int, part: Int, total: Int) -> Int {
  proved require amount >= 0 and 0 <= part <= total and total > 0

  claim never panics
  claim result == amount * part / total

  amount.mul_div(part, total, :floor) else panic("a part is no more than its total")
}

pub fn Timeline.has_moves(self) -> Bool { @stages.any(((stage, _)) => stage is :wave(_, _)) }

pub fn Timeline.has_entrances(self) -> Bool { @entrances().start < @playing_time }

pub fn Timeline.exits_end(self) -> Duration { @stages[0].1 }

pub fn Timeline.entrances(self) -> Span {
  Span { start: @stages[@stages.size - 2].1, end: @playing_time }
}

// Returns a span that's as long as the entrances, and starts at this time.
pub fn Timeline.entrance_from(self, start: Duration) -> Span {
  Span { start, end: start + @entrances().length() }
}

// Any time before the start counts as the start, and any time after the end as the end.
pub fn Timeline.at(self, time: Duration) -> Instant {
  claim never panics
  claim if result.stage is :wave(_, _) { @has_moves() }
  claim if 0s < time < @playing_time { result.time == time }
  claim if time <= 0s {
    result == first_instant
  } else if time >= @playing_time {
    result == last_instant(@playing_time)
  }

  if time <= 0s { return first_instant }
  if time >= @playing_time { return last_instant(@playing_time) }
  index = @stages.partition_point(((_, end)) => end <= time)
  start = if index == 0 { 0s } else { @stages[index - 1].1 }
  (stage, end) = @stages[index]
  Instant { time, stage, progress: Span { start, end }.progress(time) }
}

// Smoothstep, which starts and stops gently.
fn eased(progress: Progress) -> Progress {
  progress * progress * (3 * whole - 2 * progress) / (whole * whole)
}

pub spec fn are_numbered(waves: [Wave]) -> Bool {
  every i, later in waves {
    every j, earlier in waves {
      if j < i { earlier.number < later.number }
    }
  }
}

pub spec fn Instant.is_no_later_than(self, other: Instant) -> Bool {
  @stage.is_before(other.stage) or (@stage == other.stage and @progress <= other.progress)
}

// The span is that of an entrance that starts no later than usual.
pub spec fn Timeline.allows_early(self, span: Span) -> Bool {
  @has_entrances() and 0s <= span.start <= @entrances().start and span == @entrance_from(span.start)
}
