// Why no wave's portion is less than half of an equal share.

part of timing

spec fn Portion.has_room_for(self, weight: Int) -> Bool {
  @time >= 0 and @earlier >= 0 and weight >= 0 and @total > 0 and @earlier + weight <= @total
}

// Before rounding, a wave of this weight gets at least this much time.
spec fn Portion.gives(self, weight: Int, least: Int) -> Bool {
  @has_room_for(weight) and @time * weight >= least * @total
}

proof fn rounding_keeps_least(portion: Portion, weight: Int, least: Int) {
  require portion.gives(weight, least)

  claim portion.time_for(weight) >= least
}

proof fn short_wave_gets_least(time: Int, halves: Int, weight: Int) {
  require time >= 0, halves > 0, weight > 0

  claim time * weight >= time / halves * (halves * weight)
}

// The long waves share `rest`, which holds `parts` of the least share.
proof fn long_wave_gets_least(rest: Int, least: Int, parts: Int, total: Int, weight: Int) {
  require least >= 0, weight >= 0, rest >= least * parts, weight * parts >= total

  claim rest * weight >= least * total
}

proof fn rest_is_enough(time: Int, short_count: Int, halves: Int) {
  require time >= 0, 0 <= short_count < halves

  claim time - time * short_count / halves >= time / halves * (halves - short_count)
}
