// Holds the time that each stage gets to a plain model of the rule.

import random

// The lengths of the three legs of each wave. They differ widely, and many are zero.
fn any_waves(edit rng: random.Rng) -> List<[Length; 3]> {
  most_bits = rng.between(1, 30)
  var waves = List.filled(rng.between(1, 9), [Length(0); 3])
  for edit wave in waves {
    for edit length in wave {
      if rng.chance(0.5) { length = rng.below(1 << rng.between(0, most_bits)) }
    }
  }

  waves
}

// Returns the microseconds that each leg of each wave gets.
fn stage_times(waves: [[Length; 3]], time: u32) -> List<[Int; 3]> {
  numbered = List.filled_by(waves.size, number => Wave { number, lengths: waves[number] })
  moving = Span { start: 1s, end: 1s + Int(time) * 1us }
  var times = List.filled(waves.size, [0, 0, 0]), start = 0s
  for (stage, end) in Timeline(moving.end + 1s, moving, numbered).stages {
    if stage is :wave(number, leg) { times[number][Int(leg)] = (end - start).micros() }
    start = end
  }

  times
}

// Gives the least share to one wave after another, until none would get less.
fn fair_times(weights: [Int], time: F64, least: F64) -> List<F64> {
  var short = Set<Int>()
  loop {
    total = weights.sum() - short.keys().sum(i => weights[i])
    rest = time - F64(short.size) * least
    times = List.filled_by(weights.size, i => {
      if short.has(i) { least } else { rest * F64(weights[i]) / F64(total) }
    })

    next =
      List.filled_by(weights.size, i => i).first_where(i => weights[i] > 0 and times[i] < least)
    short.add(next else return times)
  }
}

test "each wave gets at least half of an equal share, and the rest goes by the weights" (
  seed: u32,
  time: u32,
) {
  var rng = random.new(seed)
  waves = any_waves(edit rng)
  weights = waves.map(wave => wave.sum(length => weight_of(length)))
  wave_count = weights.count(weight => weight > 0)
  if wave_count == 0 { return }
  least = F64(time) / F64(2 * wave_count)
  fair = fair_times(weights, F64(time), least)
  times = stage_times(waves, time)
  expect times.sum(legs => legs.sum()) == time
  for i, legs in times {
    if weights[i] == 0 {
      expect legs.sum() == 0
      continue
    }

    expect F64(legs.sum()) > least - 1.0

    // The time of a wave that isn't short is rounded twice: once in the rest, and once by itself.
    error = if fair[i] == least { 1.0 } else { 2.0 }
    expect (F64(legs.sum()) - fair[i]).abs() < error
    for leg, length in waves[i] {
      expect (F64(legs[leg]) - fair[i] * F64(weight_of(length)) / F64(weights[i])).abs() < error
    }
  }
}

test "if no wave is short, each stage ends just where its weight puts it" (seed: u32, time: u32) {
  var rng = random.new(seed)
  waves: List<[Length; 3]> = List.filled_by(rng.between(1, 9), _ => {
    [rng.between(100, 400), rng.between(100, 400), rng.between(100, 400)]
  })

  total = waves.sum(wave => wave.sum(length => weight_of(length)))
  var done = 0, end = 0
  for i, legs in stage_times(waves, time) {
    for leg, length in waves[i] {
      done += weight_of(length)
      end += legs[leg]
      expect end == Int(time) * done / total
    }
  }
}
