// What one box does over the whole of a plan.

part proofs/tracks

import ./geometry { Length, Progress, Rect, whole }
import ./layouts { Change, InheritedParents, Spot, is_above, is_sound, start_stacked }
import ./looks { Height, Look, Opacity, fade, opaque }
import ./planner { Choice, are_safe }
import ./routes { Leg, Route }
import ./stacking { are_stacked }
import ./timing { Instant, Span, Stage, Timeline, Wave, first_instant, last_instant }

// How to draw a box at one moment.
pub data Pose {
  key: Text,
  rect: Rect,
  opacity: F64,     // From 0.0, which can't be seen, to 1.0.
  level: Size,      // A higher level is drawn above a lower one.
  is_lifted: Bool,  // It's above the rest, and may pass over them.
}

// The move of a box that's in both layouts.
data Trip { route: Route, wave: Size }

fn Trip.rect(self, wave: Size, leg: Leg, progress: Progress) -> Rect {
  if wave < @wave { return @route.from }
  if wave > @wave { return @route.to }
  @route.slide(leg).at(progress)
}

// Whether the box keeps clear of a place on all the legs that it has yet to finish.
fn Trip.has_passed(self, place: Rect, instant: Instant) -> Bool {
  @route.hull.is_beside(place) or Leg.all.all(leg => {
    stage = Stage.wave(@wave, leg)
    progress = if stage == instant.stage { instant.progress } else { 0 }
    stage.is_before(instant.stage) or @route.slide(leg).has_passed(place, progress)
  })
}

pub type Track {
  pub readonly change: Change,
  trip: Trip?,
  pub readonly height: Height,   // Where it's stacked while the boxes move, if it can be seen then.
  pub early_fade: Span? = none,  // When it fades in, if that's before the entrances.
}
  // A box has a trip if it's in both layouts, and it leads from the old place to the new.
  claim if @change.before is some(before) and @change.after is some(after) {
    @trip is some(trip) and trip.route.from == before.rect and trip.route.to == after.rect
  } else {
    @trip is none
  }

// Returns a track for each box, with no early fades yet. They're stacked so that the new boxes in
// `early` can be given those.
pub fn make(
  changes: Map<Text, Change>,
  choices: Map<Text, Choice>,
  inherited: InheritedParents,
  early: Set<Text>,
) -> Map<Text, Track> {
  proved require is_sound(changes, :after) and start_stacked(changes)
  proved require planner.suit(choices, changes)

  claim never panics
  claim terminates
  claim keep_rules(result, changes, choices) and none_are_early(result)
  claim are_stacked_for(result, early)

  heights = stacking.heights(changes, inherited, early, choices)
  planned = lay_out(changes, choices, heights)
  proof rules_carry_over(planned, changes, choices, heights)
  proof early_covers_carry_over(planned, changes, choices, heights, early)
  if not are_clear(planned) { panic("the planner let two boxes collide") }
  planned
}

fn lay_out(
  changes: Map<Text, Change>,
  choices: Map<Text, Choice>,
  heights: Map<Text, Height>,
) -> Map<Text, Track> {
  proved require is_sound(changes, :after) and start_stacked(changes)
  proved require are_stacked(heights, changes) and are_safe(choices, changes)
  proved require every key, height in heights {
    height.is_lifted or planner.layer_of(choices, key) == 0
  }

  claim never panics
  claim follow(result, changes)
  claim all_stacked(result) and all_clear(result)
  claim carry_out(result, choices, heights) and none_are_early(result)
  claim if (every _, choice in choices { choice == planner.plain })
      and (every _, height in heights { not height.is_lifted }) {
    all_plain(result)
  }

  var tracks = Map<Text, Track>()
  for key, change in changes { tracks[key] = Track(change, choices.get(key), heights[key]) }

  prove every key: Text { tracks.get(key)?.change == changes.get(key) }
  prove carry_out(tracks, choices, heights)
  tracks
}

fn Track.new(change: Change, choice: Choice?, height: Height) -> Track {
  proved require if change.stays() { choice is some(chosen) and chosen.route(change) is not none }

  claim never panics
  claim result.change == change and result.height == height and result.early_fade is none
  claim if result.trip is some(trip) { trip.follows(choice, change) }

  before = change.before else return Track { change, trip: none, height }
  after = change.after else return Track { change, trip: none, height }
  chosen = choice else panic("the planner places every box that's in both layouts")
  route = Route.straight(before.rect, after.rect).bent(chosen.bend)
    else panic("the planner has tried this bend")
  Track { change, trip: Trip { route, wave: chosen.wave }, height }
}

pub fn Track.shows_in_moves(self) -> Bool { @trip is not none or @early_fade is not none }

pub fn Track.is_lifted(self) -> Bool { @shows_in_moves() and @height.is_lifted }

// Whether this box has yet to leave or cross the place of a new one that it must keep apart from.
pub fn Track.is_in_way_of(self, new: Track, instant: Instant) -> Bool {
  @trip is some(trip)
    and new.change.after is some(spot)
    and not (@height.is_lifted or new.height.is_lifted)
    and not trip.has_passed(spot.rect, instant)
    and @change.must_avoid(new.change)
}

pub fn Track.pose(self, key: Str, instant: Instant) -> Pose {
  claim result.key == key
  claim if instant == first_instant { shows_start(result, @change) }
  claim if instant == last_instant(instant.time) and @has_faded_in_by(instant.time) {
    shows_spot(result, @change.after)
  }

  claim if @change.stays() and @change.look.opacity == opaque { result.opacity == 1.0 }
  claim if @change.before is some(spot) and @change.after?.rect == spot.rect {
    result.rect == spot.rect
  }

  (rect, look) = @drawn(instant)
  Height { level, is_lifted } = look.height
  Pose { key, rect, opacity: looks.fraction(look.opacity), level, is_lifted }
}

pub fn Track.is_seen(self, instant: Instant) -> Bool { @drawn(instant).1.opacity > 0 }

// Returns the spot that says how the box is nested at this instant.
pub fn Track.nesting(self, instant: Instant) -> read Spot? {
  if instant.stage is :exits { @change.before } else { @change.after }
}

pub fn Track.drawn(self, instant: Instant) -> (Rect, Look) {
  start = @change.look
  match instant.stage {
    :exits if @change.before is some(spot) => {
      opacity = if @trip is none { fade(start.opacity, 0, instant.progress) } else { start.opacity }
      (spot.rect, Look { ..start, opacity })
    }
    :wave(wave, leg) if @shows_in_moves() and @change.after is some(spot) => {
      rect = @trip?.rect(wave, leg, instant.progress) else spot.rect
      (rect, Look { height: @height, opacity: @fade_in(instant) })
    }
    :entrances if @change.after is some(spot) =>
      (spot.rect, Look.at_rest(spot.rank, @fade_in(instant)))
    else => {
      spot = @change.before else @change.after else panic("every box is in a layout")
      (spot.rect, Look.at_rest(start.height.level, 0))
    }
  }
}

// Returns the opacity of a box that's in the new layout, once the exits are over.
fn Track.fade_in(self, instant: Instant) -> Opacity {
  usual = if instant.stage is :entrances { instant.progress } else { 0 }
  fade(@change.look.opacity, opaque, @early_fade?.progress(instant.time) else usual)
}

// Whether every two boxes that must avoid each other do, unless one is lifted. The planner is
// proved to pass this. It still runs, to catch a slip in a build that hasn't been proved.
fn are_clear(tracks: Map<Text, Track>) -> Bool {
  claim never panics
  claim result == all_clear(tracks)

  for key, a in tracks {
    if a.is_lifted() or not a.change.is_move() { continue }
    for other, b in tracks {
      if not a.is_clear_of(b) and key != other { return false }
    }
  }

  true
}

fn Track.is_clear_of(self, other: Track) -> Bool {
  own = @trip else return true
  theirs = other.trip else return true
  own.route.hull.is_beside(theirs.route.hull)
    or @height.is_lifted
    or other.height.is_lifted
    or not @change.must_avoid(other.change)
    or own.route.safe_orders(theirs.route).allow(own.wave, theirs.wave)
}

// Returns the waves in the order that they go.
pub fn waves(tracks: Map<Text, Track>) -> List<Wave> {
  claim never panics
  claim result.size <= 1 << 32 and timing.are_numbered(result)

  var longest = Map<Size, [Length; 3]>()
  for _, track in tracks {
    trip = track.trip else continue
    edit lengths = longest.get_or_insert(trip.wave, [0; 3])
    for leg in Leg.all {
      lengths[Int(leg)] = max(lengths[Int(leg)], trip.route.slide(leg).length())
    }
  }

  longest.map((number, lengths) => Wave { number, lengths }).sorted_by(wave => wave.number)
}

// What holds of a plan's tracks, whenever they fade in.
pub spec fn keep_rules(
  tracks: Map<Text, Track>,
  changes: Map<Text, Change>,
  choices: Map<Text, Choice>,
) -> Bool {
  follow(tracks, changes)
    and take_ways(tracks, choices)
    and all_clear(tracks)
    and all_stacked(tracks)
    and all_covered(tracks)
    and all_in_panes(tracks)
    and all_keep_lifts(tracks)
    and if layouts.are_quiet(changes) { all_plain(tracks) }
}

spec fn Trip.follows(self, choice: Choice?, change: Change) -> Bool {
  choice is some(chosen) and @wave == chosen.wave and @route == chosen.route(change)
}

spec fn carry_out(
  tracks: Map<Text, Track>,
  choices: Map<Text, Choice>,
  heights: Map<Text, Height>,
) -> Bool {
  take_ways(tracks, choices) and every key, track in tracks { track.height == heights.get(key) }
}

pub spec fn take_ways(tracks: Map<Text, Track>, choices: Map<Text, Choice>) -> Bool {
  every key, track in tracks {
    if track.trip is some(trip) { trip.follows(choices.get(key), track.change) }
  }
}

// There's one track for each change.
pub spec fn follow(tracks: Map<Text, Track>, changes: Map<Text, Change>) -> Bool {
  every key: Text { tracks.get(key)?.change == changes.get(key) }
}

pub spec fn none_are_early(tracks: Map<Text, Track>) -> Bool {
  every _, track in tracks { track.early_fade is none }
}

// The two have the same boxes, and each takes the same way in both.
pub spec fn go_alike(tracks: Map<Text, Track>, others: Map<Text, Track>) -> Bool {
  every key: Text {
    tracks.get(key)?.change == others.get(key)?.change
      and tracks.get(key)?.trip == others.get(key)?.trip
  }
}

pub spec fn differ_only_in_fades(tracks: Map<Text, Track>, others: Map<Text, Track>) -> Bool {
  go_alike(tracks, others)
    and every key: Text { tracks.get(key)?.height == others.get(key)?.height }
}

// An early fade is an entrance that starts sooner, and a new box's place is clear from then on.
pub spec fn all_fade_safely(tracks: Map<Text, Track>, timeline: Timeline) -> Bool {
  every _, track in tracks {
    if track.early_fade is some(span) {
      timeline.allows_early(span)
        and track.change.after is not none
        and if track.change.before is none { is_clear_from(tracks, track, timeline, span.start) }
    }
  }
}

pub spec fn is_clear_from(
  tracks: Map<Text, Track>,
  new: Track,
  timeline: Timeline,
  start: Duration,
) -> Bool {
  every _, other in tracks {
    every time: Duration {
      if time >= start { not other.is_in_way_of(new, timeline.at(time)) }
    }
  }
}

pub spec fn all_plain(tracks: Map<Text, Track>) -> Bool {
  every _, track in tracks { track.is_plain() }
}

// The box isn't bent, delayed or lifted.
spec fn Track.is_plain(self) -> Bool {
  not @height.is_lifted
    and if @trip is some(trip) {
      trip.route == Route.straight(trip.route.from, trip.route.to) and trip.wave == 0
    }
}

// How far along its slide a plain box is.
pub spec fn plain_progress(instant: Instant) -> Progress {
  match instant.stage {
    :exits | :wave(0, :outward) => 0
    :wave(0, :middle) => instant.progress
    else => whole
  }
}

pub spec fn Track.has_faded_in_by(self, time: Duration) -> Bool {
  if @early_fade is some(span) { span.end <= time }
}

pub spec fn shows_start(pose: Pose, change: Change) -> Bool {
  if change.before is some(spot) {
    pose.rect == spot.rect
      and pose.height() == change.look.height
      and pose.opacity == looks.fraction(change.look.opacity)
  } else {
    pose.opacity == 0.0
  }
}

pub spec fn shows_spot(pose: Pose, spot: Spot?) -> Bool {
  if spot is some(at) {
    pose.rect == at.rect and pose.opacity == 1.0 and not pose.is_lifted
  } else {
    pose.opacity == 0.0
  }
}

pub spec fn all_clear(tracks: Map<Text, Track>) -> Bool {
  every key, a in tracks {
    every other, b in tracks {
      if key != other and a.change.is_move() { a.is_clear_of(b) }
    }
  }
}

// In each phase, every box that can be seen has its own level, the lifted ones are on top, and a
// box is above all that it's nested in then.
pub spec fn all_stacked(tracks: Map<Text, Track>) -> Bool {
  every key, a in tracks {
    a.change.is_seen_if_there() and every other, b in tracks {
      (key == other or a.can_stack_with(b))
        and if b.change.ends_up_holding(a.change) { a.rests_on(b) }
    }
  }
}

// In each layout, every box has its own rank, and its range of ranks is in its parent's.
pub spec fn all_nested(tracks: Map<Text, Track>, side: layouts.Side) -> Bool {
  every key, track in tracks {
    if track.change.on(side) is some(spot) {
      (every other, each in tracks { key == other or each.change.on(side)?.rank != spot.rank })
        and if spot.parent is some(parent) {
          tracks.get(parent) is some(outer)
            and outer.change.on(side) is some(below)
            and below.encloses(spot)
        }
    }
  }
}

// Once the exits are over, a box is above one that it covers and all that's nested in that.
pub spec fn all_covered(tracks: Map<Text, Track>) -> Bool {
  every _, a in tracks {
    every outer, b in tracks {
      every lower, c in tracks {
        if a.change.covers(b.change) and (lower == outer or b.change.always_holds(c.change)) {
          a.rests_on(c)
        }
      }
    }
  }
}

// The heights are right for these new boxes to appear early.
pub spec fn are_stacked_for(tracks: Map<Text, Track>, early: Set<Text>) -> Bool {
  every upper, a in tracks {
    every outer, b in tracks {
      every lower, c in tracks {
        if stacking.meet_early(early.has(upper), a.change, early.has(lower), c.change)
            and a.change.ends_up_covering(b.change)
            and (lower == outer or b.change.ends_up_holding(c.change)) {
          a.height.rests_on(c.height)
        }
      }
    }
  }
}

// They're right for the new boxes that do appear early.
pub spec fn all_cover_early(tracks: Map<Text, Track>) -> Bool {
  every _, a in tracks {
    every outer, b in tracks {
      every lower, c in tracks {
        if stacking.meet_early(a.appears_early(), a.change, c.appears_early(), c.change)
            and a.change.ends_up_covering(b.change)
            and (lower == outer or b.change.ends_up_holding(c.change)) {
          a.height.rests_on(c.height)
        }
      }
    }
  }
}

pub spec fn all_wait_for_movers(tracks: Map<Text, Track>) -> Bool {
  every _, track in tracks {
    every _, outer in tracks {
      if outer.change.is_move() and outer.change.ends_up_holding(track.change) {
        not track.appears_early()
      }
    }
  }
}

spec fn Track.appears_early(self) -> Bool { @change.before is none and @early_fade is not none }

// A box that starts out lifted is still lifted while the boxes move.
pub spec fn all_keep_lifts(tracks: Map<Text, Track>) -> Bool {
  every _, track in tracks {
    if track.change.starts_lifted() and track.trip is not none { track.height.is_lifted }
  }
}

pub spec fn all_in_panes(tracks: Map<Text, Track>) -> Bool {
  every _, own in tracks {
    every _, pane in tracks {
      if own.trip is some(trip) { planner.keeps_to(trip.route, own.change, pane.change) }
    }
  }
}

spec fn Track.can_stack_with(self, other: Track) -> Bool {
  @change.starts_stacked_with(other.change)
    and (if @change.after is some(own) and other.change.after is some(theirs) {
      own.rank != theirs.rank
    })
    and @height.can_stack_with(other.height)
}

// Whenever both can be seen after the exits, this box is above the other, and is lifted if that is.
spec fn Track.rests_on(self, lower: Track) -> Bool {
  is_above(@change.after, lower.change.after) and @height.rests_on(lower.height)
}

pub spec fn Pose.height(self) -> Height { Height { level: @level, is_lifted: @is_lifted } }

pub spec fn seen_to_overlap(a: Pose, b: Pose) -> Bool {
  a.opacity != 0.0 and b.opacity != 0.0 and a.rect.overlaps(b.rect)
}
