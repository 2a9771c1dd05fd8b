// What one box does over the whole of a plan.

import ./geometry { Progress, Rect, whole }
import ./layouts { Change, Spot }
import ./routes { Leg, Route }
import ./stacking { Height }
import ./timing { Instant, Stage }

// How to draw a box at one moment.
pub data Pose {
  key: Text,
  rect: Rect,
  opacity: F64,     // From 0.0, which can't be seen, to 1.0.
  level: Size,      // A higher level is drawn above a lower one.
  is_lifted: Bool,  // It's above the rest, and may pass over them.
}

// The move of a box that's in both layouts.
pub data Trip { route: Route, wave: Size, height: Height }

fn Trip.rect(self, wave: Size, leg: Leg, progress: Progress) -> Rect {
  if wave < @wave { return @route.from }
  if wave > @wave { return @route.to }
  @route.slide(leg).at(progress)
}

// A box has a trip if it's in both layouts.
pub data Track { change: Change, trip: Trip? }

pub fn Track.is_lifted(self) -> Bool { @trip is some(trip) and trip.height.is_lifted }

pub fn Track.pose(self, key: Str, instant: Instant) -> Pose {
  match instant.stage {
    :exits if @change.before is some(spot) => {
      standing(key, spot, if @trip is none { opacity(whole - instant.progress) } else { 1.0 })
    }
    :wave(wave, leg) if @trip is some(trip) => Pose {
      key,
      rect: trip.rect(wave, leg, instant.progress),
      opacity: 1.0,
      level: trip.height.level,
      is_lifted: trip.height.is_lifted,
    }
    :entrances if @change.after is some(spot) => {
      standing(key, spot, if @trip is none { opacity(instant.progress) } else { 1.0 })
    }
    else =>
      standing(key, @change.before else @change.after else panic("every box is in a layout"), 0.0)
  }
}

fn standing(key: Str, spot: Spot, opacity: F64) -> Pose {
  Pose { key, rect: spot.rect, opacity, level: spot.level, is_lifted: false }
}

fn opacity(progress: Progress) -> F64 { F64(progress) / F64(whole) }

// Returns the stages of moving in order, each with the length of its longest slide.
pub fn stage_lengths(tracks: Map<Text, Track>) -> List<(Stage, Int)> {
  var longest = Map<(Size, Leg), Int>()
  for _, track in tracks {
    trip = track.trip else continue
    for leg in Leg.all {
      edit length = longest.get_or_insert((trip.wave, leg), 0)
      length = max(length, trip.route.slide(leg).length())
    }
  }

  longest.entry_list()
    .sorted_by(entry => (entry.key.0, Int(entry.key.1)))
    .map(entry => (Stage.wave(entry.key.0, entry.key.1), entry.value))
}
