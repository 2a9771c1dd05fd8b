// Shares the duration among a plan's stages. All that moves during a stage follows one clock, so
// easing that clock can't change which boxes meet.

import ./geometry { Progress, whole }

pub type Stage = exits | moves | entrances

// A moment in a plan. Its progress has already been eased.
pub data Instant { stage: Stage, progress: Progress }

pub data Span { start: Duration, end: Duration }

// The stages that take any time, in order and with no gaps between them.
pub type Timeline { pub readonly duration: Duration, stages: List<(Stage, Span)> }

// Fading is quicker to take in than moving.
const fade_weight = 1
const move_weight = 3

// What there is to show. A phase with nothing in it takes no time.
pub data Phases { has_exits: Bool, has_moves: Bool, has_entrances: Bool }

pub fn Timeline.new(duration: Duration, phases: Phases) -> Timeline {
  weights = [
    (Stage.exits, Int(phases.has_exits) * fade_weight),
    (Stage.moves, Int(phases.has_moves) * move_weight),
    (Stage.entrances, Int(phases.has_entrances) * fade_weight),
  ]

  Timeline { duration, stages: divide(Span { start: 0s, end: duration }, weights) }
}

// Divides a span in proportion to the weights, and leaves out the stages that have none.
fn divide(span: Span, weights: [(Stage, Int)]) -> List<(Stage, Span)> {
  total = weights.sum(((_, weight)) => weight)
  var stages = List<(Stage, Span)>(), start = span.start, done = 0
  for (stage, weight) in weights {
    if weight == 0 { continue }
    done += weight
    end = span.start + share((span.end - span.start).micros(), done, total) * 1us
    stages.push((stage, Span { start, end }))
    start = end
  }

  stages
}

fn share(amount: Int, part: Int, total: Int) -> Int {
  amount.mul_div(part, total, :floor) else panic("a part is no more than its total")
}

// Any time before the start counts as the start, and any time after the end as the end.
pub fn Timeline.at(self, time: Duration) -> Instant {
  if time <= 0s { return Instant { stage: :exits, progress: 0 } }
  current = @stages.partition_point(((_, span)) => span.end <= time)
  if time >= @duration or current == @stages.size {
    return Instant { stage: :entrances, progress: whole }
  }

  (stage, span) = @stages[current]
  elapsed = share(whole, (time - span.start).micros(), (span.end - span.start).micros())
  Instant { stage, progress: eased(elapsed) }
}

// Smoothstep, which starts and stops gently.
fn eased(progress: Progress) -> Progress {
  progress * progress * (3 * whole - 2 * progress) / (whole * whole)
}
