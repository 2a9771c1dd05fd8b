// Carries what's known about the tracks over to their poses, at any instant.

part of tracks

pub proof fn plain_boxes_slide(track: Track, key: Str, instant: Instant) {
  require track.is_plain()

  spec pose = track.pose(key, instant)

  claim if not track.change.starts_lifted() { not pose.is_lifted }
  claim if track.change.slide() is some(slide) { pose.rect == slide.at(plain_progress(instant)) }
}

pub proof fn poses_stack(tracks: Map<Text, Track>, a: Str, b: Str, instant: Instant) {
  require all_stacked(tracks), tracks.has(a), tracks.has(b)

  spec one = tracks[a].pose(a, instant)
  spec other = tracks[b].pose(b, instant)

  claim if a != b and one.opacity > 0.0 and other.opacity > 0.0 {
    one.height().can_stack_with(other.height())
  }

  claim if tracks[b].change.always_holds(tracks[a].change) { one.height().rests_on(other.height()) }
}

proof fn rules_carry_over(
  tracks: Map<Text, Track>,
  changes: Map<Text, Change>,
  choices: Map<Text, Choice>,
  heights: Map<Text, Height>,
) {
  require follow(tracks, changes), carry_out(tracks, choices, heights)
  require stacking.are_covered(heights, changes), planner.stay_in_panes(choices, changes)

  claim all_covered(tracks)
  claim all_in_panes(tracks)
}

pub proof fn poses_cover(tracks: Map<Text, Track>, a: Str, b: Str, c: Str, instant: Instant) {
  require all_covered(tracks), tracks.has(a), tracks.has(b), tracks.has(c)
  require tracks[a].change.covers(tracks[b].change)
  require c == b or tracks[b].change.always_holds(tracks[c].change)

  claim if instant.stage is not :exits
      or tracks[a].change.look.height.rests_on(tracks[c].change.look.height) {
    tracks[a].pose(a, instant).height().rests_on(tracks[c].pose(c, instant).height())
  }
}

pub proof fn poses_keep_to_panes(
  tracks: Map<Text, Track>,
  inner: Str,
  outer: Str,
  instant: Instant,
) {
  require all_in_panes(tracks), tracks.has(inner), tracks.has(outer)

  claim if tracks[outer].change.always_holds(tracks[inner].change)
      and tracks[inner].change.slide() is some(own)
      and tracks[outer].change.slide() is some(pane)
      and own.is_within_still(pane) {
    pane.from.contains(tracks[inner].pose(inner, instant).rect)
  }

  if instant.stage is :wave(_, leg)
      and tracks[inner].trip is some(trip)
      and tracks[outer].change.slide() is some(pane) {
    geometry.stays_within(trip.route.slide(leg), pane.from, instant.progress)
  }
}

pub proof fn never_collide(
  tracks: Map<Text, Track>,
  a: Str,
  b: Str,
  timeline: Timeline,
  time: Duration,
) {
  require all_clear(tracks), all_stacked(tracks), all_fade_safely(tracks, timeline)
  require tracks.has(a), tracks.has(b), a != b, tracks[a].change.must_avoid(tracks[b].change)

  spec instant = timeline.at(time)
  spec one = tracks[a].pose(a, instant)
  spec other = tracks[b].pose(b, instant)

  claim if seen_to_overlap(one, other) { one.is_lifted or other.is_lifted }

  if instant.stage is :wave(wave, leg)
      and tracks[a].trip is some(first)
      and tracks[b].trip is some(second) {
    trips_never_meet(first, second, wave, leg, instant.progress)
    trips_never_meet(second, first, wave, leg, instant.progress)
  }

  keeps_out_of_way(tracks[a], tracks[b], instant)
  keeps_out_of_way(tracks[b], tracks[a], instant)
}

proof fn keeps_out_of_way(track: Track, new: Track, instant: Instant) {
  claim if instant.stage is :wave(wave, leg)
      and track.trip is some(trip)
      and new.change.after is some(spot)
      and track.change.must_avoid(new.change)
      and trip.has_passed(spot.rect, instant) {
    not trip.rect(wave, leg, instant.progress).overlaps(spot.rect)
  }

  if instant.stage is :wave(wave, leg)
      and track.trip is some(trip)
      and new.change.after is some(spot) {
    spec (slide, progress) = if wave == trip.wave {
      (trip.route.slide(leg), instant.progress)
    } else {
      (trip.route.slide(:outward), 0)
    }

    geometry.stays_within(slide, trip.route.hull, progress)
    if slide.has_passed(spot.rect, progress) {
      geometry.passes_for_good(slide, spot.rect, progress, progress)
    }
  }
}

// A box that's out of a new one's way never gets back in it.
pub proof fn stays_out_of_way(track: Track, new: Track, timeline: Timeline, start: Duration) {
  require not track.is_in_way_of(new, timeline.at(start))

  claim every time: Duration {
    if time >= start { not track.is_in_way_of(new, timeline.at(time)) }
  } by {
    if time >= start
        and track.trip is some(trip)
        and new.change.after is some(spot)
        and trip.has_passed(spot.rect, timeline.at(start)) {
      timeline.runs_forward(start, time)
      trip_passes_for_good(trip, spot.rect, timeline.at(start), timeline.at(time))
    }
  }
}

proof fn trip_passes_for_good(trip: Trip, place: Rect, now: Instant, later: Instant) {
  require trip.has_passed(place, now), now.is_no_later_than(later)

  claim trip.has_passed(place, later)

  spec progress = if now.stage == later.stage { now.progress } else { 0 }
  if later.stage is :wave(_, leg) and trip.route.slide(leg).has_passed(place, progress) {
    geometry.passes_for_good(trip.route.slide(leg), place, progress, later.progress)
  }
}

proof fn trips_never_meet(a: Trip, b: Trip, wave: Size, leg: Leg, progress: Progress) {
  spec are_apart = not a.route.from.overlaps(b.route.from) and not a.route.to.overlaps(b.route.to)
  spec stand_still = a.route.from == a.route.to and b.route.from == b.route.to

  claim if are_apart and (stand_still or a.route.safe_orders(b.route).allow(a.wave, b.wave)) {
    not a.rect(wave, leg, progress).overlaps(b.rect(wave, leg, progress))
  }

  routes.orders_are_safe(a.route, b.route, leg, progress)
}

pub proof fn poses_are_sooner(
  early: Map<Text, Track>,
  usual: Map<Text, Track>,
  key: Str,
  timeline: Timeline,
  time: Duration,
) {
  require go_alike(early, usual), all_fade_safely(early, timeline), none_are_early(usual)
  require early.has(key), usual.has(key), timeline.playing_time > 0s

  spec instant = timeline.at(time)
  spec own = early[key].pose(key, instant)
  spec theirs = usual[key].pose(key, instant)

  claim own.rect == theirs.rect and own.opacity >= theirs.opacity

  if early[key].early_fade is some(span) {
    timeline.sooner_is_ahead(span.start, time)
    looks.fades_up(
      early[key].change.look.opacity,
      if instant.stage is :entrances { instant.progress } else { 0 },
      span.progress(instant.time),
    )
  }

  looks.fractions_rise(usual[key].drawn(instant).1.opacity, early[key].drawn(instant).1.opacity)
}

proof fn early_covers_carry_over(
  tracks: Map<Text, Track>,
  changes: Map<Text, Change>,
  choices: Map<Text, Choice>,
  heights: Map<Text, Height>,
  early: Set<Text>,
) {
  require follow(tracks, changes),
    carry_out(tracks, choices, heights),
    stacking.are_covered_early(heights, changes, early)

  claim are_stacked_for(tracks, early)
}

pub proof fn new_poses_stack(tracks: Map<Text, Track>, a: Str, b: Str, c: Str, instant: Instant) {
  require all_stacked(tracks),
    all_cover_early(tracks),
    all_nested(tracks, :after),
    tracks.has(a),
    tracks.has(b),
    tracks.has(c)

  spec (upper, outer, lower) = (tracks[a].change, tracks[b].change, tracks[c].change)

  claim if (upper.before is none or lower.before is none)
      and tracks[a].is_seen(instant)
      and tracks[c].is_seen(instant)
      and (lower.ends_up_holding(upper)
        or (upper.ends_up_covering(outer) and (c == b or outer.ends_up_holding(lower)))) {
    tracks[a].pose(a, instant).height().rests_on(tracks[c].pose(c, instant).height())
  }
}
