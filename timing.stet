// Shares the duration among a plan's stages. All that moves during a stage follows one clock, so
// easing that clock can't change which boxes meet.

import ./geometry { Length, Progress, whole }
import ./routes { Leg }

pub type Stage = exits | wave(Size, Leg) | entrances

// A moment in a plan. Its progress has already been eased.
pub data Instant { stage: Stage, progress: Progress }

pub const first_instant = Instant { stage: :exits, progress: 0 }
pub const last_instant = Instant { stage: :entrances, progress: whole }

pub data Span { start: Duration, end: Duration }

pub fn Span.length(self) -> Duration { @end - @start }

// Each stage comes with the time when it ends, which is when the next one starts. So every
// moment is in some stage.
pub type Timeline { pub readonly duration: Duration, stages: List<(Stage, Duration)> }
  claim @stages.last()?.1 == @duration

// Fading is quicker to take in than moving.
const fade_weight = 1
const move_weight = 3

// What there is to show. A phase with nothing in it takes no time.
pub data Phases { has_exits: Bool, has_moves: Bool, has_entrances: Bool }

// Returns the part of the duration in which the boxes move.
pub fn Phases.moving_span(self, duration: Duration) -> Span {
  exits = Int(@has_exits) * fade_weight
  moves = Int(@has_moves) * move_weight
  total = max(exits + moves + Int(@has_entrances) * fade_weight, 1)
  Span {
    start: share(duration.micros(), exits, total) * 1us,
    end: share(duration.micros(), exits + moves, total) * 1us,
  }
}

// Each stage of moving comes with the length of its longest slide. Its time goes by the square root
// of that, so boxes accelerate about as hard in one stage as in another.
pub fn Timeline.new(duration: Duration, moving: Span, lengths: [(Stage, Length)]) -> Timeline {
  proved require lengths.size <= 1 << 32

  claim never panics
  claim result.duration == duration

  var stages = List<(Stage, Duration)>()
  stages.push((:exits, moving.start))
  stages.append(divide(moving, lengths.map(((stage, length)) => (stage, weight_of(length)))))
  stages.push((:entrances, duration))
  Timeline { duration, stages }
}

type Weight = Int where 0 <= it <= 1 << 24

// The shift keeps short slides from being rounded to the same weight.
fn weight_of(length: Length) -> Weight { (length << 16).isqrt() }

// Divides a span in proportion to the weights, and leaves out the stages that have none.
fn divide(span: Span, weights: [(Stage, Weight)]) -> List<(Stage, Duration)> {
  proved require weights.size <= 1 << 32

  claim never panics

  total = weights.sum(((_, weight)) => weight)
  var stages = List<(Stage, Duration)>(), done = 0
  for i, (stage, weight) in weights {
    invariant done == weights[..i].sum(((_, each)) => each)

    if weight == 0 { continue }
    done += weight
    stages.push((stage, span.start + share(span.length().micros(), done, total) * 1us))
  }

  stages
}

fn share(amount: Int, part: Int, total: Int) -> Int {
  amount.mul_div(part, total, :floor) else panic("a part is no more than its total")
}

// Any time before the start counts as the start, and any time after the end as the end.
pub fn Timeline.at(self, time: Duration) -> Instant {
  claim never panics
  claim if time <= 0s {
    result == first_instant
  } else if time >= @duration {
    result == last_instant
  }

  if time <= 0s { return first_instant }
  if time >= @duration { return last_instant }
  index = @stages.partition_point(((_, end)) => end <= time)
  start = if index == 0 { 0s } else { @stages[index - 1].1 }
  (stage, end) = @stages[index]
  elapsed = share(whole, (time - start).micros(), (end - start).micros())
  Instant { stage, progress: eased(elapsed) }
}

// Smoothstep, which starts and stops gently.
fn eased(progress: Progress) -> Progress {
  progress * progress * (3 * whole - 2 * progress) / (whole * whole)
}
