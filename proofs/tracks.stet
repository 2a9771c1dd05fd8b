// Carries what's known about the tracks over to their poses, at any instant.

part of tracks

pub proof fn plain_boxes_slide(track: Track, key: Str, instant: Instant) {
  require track.is_plain()

  spec pose = track.pose(key, instant)

  claim if not track.change.starts_lifted() { not pose.is_lifted }
  claim if track.change.slide() is some(slide) { pose.rect == slide.at(plain_progress(instant)) }
}

pub proof fn poses_stack(tracks: Map<Text, Track>, a: Str, b: Str, instant: Instant) {
  require all_stacked(tracks), tracks.has(a), tracks.has(b)

  spec one = tracks[a].pose(a, instant)
  spec other = tracks[b].pose(b, instant)

  claim if a != b and one.opacity > 0.0 and other.opacity > 0.0 {
    one.height().can_stack_with(other.height())
  }

  claim if tracks[b].change.always_holds(tracks[a].change) { one.height().rests_on(other.height()) }
}

pub proof fn rules_carry_over(
  tracks: Map<Text, Track>,
  changes: Map<Text, Change>,
  choices: Map<Text, Choice>,
  heights: Map<Text, Height>,
) {
  require follow(tracks, changes), carry_out(tracks, choices, heights)
  require stacking.are_covered(heights, changes), planner.stay_in_panes(choices, changes)

  claim all_covered(tracks)
  claim all_in_panes(tracks)
}

pub proof fn poses_cover(tracks: Map<Text, Track>, a: Str, b: Str, c: Str, instant: Instant) {
  require all_covered(tracks), tracks.has(a), tracks.has(b), tracks.has(c)
  require tracks[a].change.covers(tracks[b].change)
  require c == b or tracks[b].change.always_holds(tracks[c].change)

  claim if instant.stage is not :exits
      or tracks[a].change.look.height.rests_on(tracks[c].change.look.height) {
    tracks[a].pose(a, instant).height().rests_on(tracks[c].pose(c, instant).height())
  }
}

pub proof fn poses_keep_to_panes(
  tracks: Map<Text, Track>,
  inner: Str,
  outer: Str,
  instant: Instant,
) {
  require all_in_panes(tracks), tracks.has(inner), tracks.has(outer)

  claim if tracks[outer].change.always_holds(tracks[inner].change)
      and tracks[inner].change.slide() is some(own)
      and tracks[outer].change.slide() is some(pane)
      and own.is_within_still(pane) {
    pane.from.contains(tracks[inner].pose(inner, instant).rect)
  }

  if instant.stage is :wave(_, leg)
      and tracks[inner].trip is some(trip)
      and tracks[outer].change.slide() is some(pane) {
    geometry.stays_within(trip.route.slide(leg), pane.from, instant.progress)
  }
}

pub proof fn never_collide(tracks: Map<Text, Track>, a: Str, b: Str, instant: Instant) {
  require all_clear(tracks), tracks.has(a), tracks.has(b), a != b
  require tracks[a].change.must_avoid(tracks[b].change)

  spec one = tracks[a].pose(a, instant)
  spec other = tracks[b].pose(b, instant)

  claim if seen_to_overlap(one, other) { one.is_lifted or other.is_lifted }

  if instant.stage is :wave(wave, leg)
      and tracks[a].trip is some(first)
      and tracks[b].trip is some(second) {
    trips_never_meet(first, second, wave, leg, instant.progress)
    trips_never_meet(second, first, wave, leg, instant.progress)
  }
}

proof fn trips_never_meet(a: Trip, b: Trip, wave: Size, leg: Leg, progress: Progress) {
  spec are_apart = not a.route.from.overlaps(b.route.from) and not a.route.to.overlaps(b.route.to)
  spec stand_still = a.route.from == a.route.to and b.route.from == b.route.to

  claim if are_apart and (stand_still or a.route.safe_orders(b.route).allow(a.wave, b.wave)) {
    not a.rect(wave, leg, progress).overlaps(b.rect(wave, leg, progress))
  }

  routes.orders_are_safe(a.route, b.route, leg, progress)
}
