// What one box does over the whole of a plan.

import ./geometry { Progress, Rect, Slide, whole }
import ./layouts { Change, Spot }
import ./stacking { Height }
import ./timing { Instant, Stage }

// How to draw a box at one moment.
pub data Pose {
  key: Text,
  rect: Rect,
  opacity: F64,     // From 0.0, which can't be seen, to 1.0.
  level: Size,      // A higher level is drawn above a lower one.
  is_lifted: Bool,  // It's above the rest, and may pass over them.
}

pub type Track { pub readonly change: Change, wave: Size, height: Height }

pub fn Track.new(take change: Change, wave: Size, height: Height) -> Track {
  Track { change, wave, height }
}

pub fn Track.is_lifted(self) -> Bool {
  @height.is_lifted and @change.before is not none and @change.after is not none
}

pub fn Track.pose(self, key: Str, instant: Instant) -> Pose {
  match (@change.before, @change.after) {
    (some(before), some(after)) => match instant.stage {
      :exits => standing(key, before, 1.0)
      :wave(wave) => Pose {
        key,
        rect: if wave < @wave {
          before.rect
        } else if wave > @wave {
          after.rect
        } else {
          Slide { from: before.rect, to: after.rect }.at(instant.progress)
        },
        opacity: 1.0,
        level: @height.level,
        is_lifted: @height.is_lifted,
      }
      :entrances => standing(key, after, 1.0)
    }
    (some(before), none) => standing(
      key,
      before,
      if instant.stage is :exits { opacity(whole - instant.progress) } else { 0.0 },
    )
    (none, some(after)) => standing(
      key,
      after,
      if instant.stage is :entrances { opacity(instant.progress) } else { 0.0 },
    )
    (none, none) => panic("every box is in one of the layouts")
  }
}

// Returns the stages of moving in order, each with the length of its longest slide.
pub fn stage_lengths(tracks: Map<Text, Track>) -> List<(Stage, Int)> {
  var longest = List<Int>()
  for _, track in tracks {
    before = track.change.before else continue
    after = track.change.after else continue
    longest.grow_to(max(longest.size, track.wave + 1), 0)
    edit length = longest[track.wave]
    length = max(length, Slide { from: before.rect, to: after.rect }.length())
  }

  List.filled_by(longest.size, wave => (Stage.wave(wave), longest[wave]))
}

fn standing(key: Str, spot: Spot, opacity: F64) -> Pose {
  Pose { key, rect: spot.rect, opacity, level: spot.level, is_lifted: false }
}

fn opacity(progress: Progress) -> F64 { F64(progress) / F64(whole) }
