// Chooses when boxes fade in, in a plan with early entrances.
//
// No box changes its way for a new one, so it's the new box that has to keep clear. It waits for
// any box that it's nested in, for its place to be free, and so as not to hide another box.

part hiding

import bitset { BitSet }
import ./layouts { Change, InheritedParents, is_sound, start_stacked }
import ./looks { Height }
import ./planner { Choice }
import ./sheets { Bond, Sheet }
import ./timing { Instant, Timeline }
import ./tracks { Track, all_fade_safely, differ_only_in_fades, is_clear_from, none_are_early }
import ./walks { Walk }

// Returns the tracks of a plan with early entrances, given the usual ones, which have none.
//
// Which new boxes have to wait depends on what's lifted, and that on which are there to cover the
// rest. So any that turn out to wait for the entrances, for their places or so as not to hide a
// box, are dropped, and the rest stacked again.
pub fn early_tracks(
  changes: Map<Text, Change>,
  choices: Map<Text, Choice>,
  inherited: InheritedParents,
  timeline: Timeline,
  usual: Map<Text, Track>,
) -> Map<Text, Track> {
  proved require is_sound(changes, :after) and start_stacked(changes) and timeline.has_entrances()
  proved require planner.suit(choices, changes) and tracks.follow(usual, changes)

  claim never panics
  claim terminates
  claim tracks.keep_rules(result, changes, choices) and all_fade_safely(result, timeline)
  claim tracks.all_wait_for_movers(result) and tracks.all_cover_early(result)

  var early = candidates(changes)
  loop {
    invariant are_candidates(early, changes)
    decreases early.size

    var planned = tracks.make(changes, choices, inherited, early)
    bring_forward(edit planned, early, timeline)
    count = early.size
    early.retain(key => planned[key].shows_in_moves())
    if early.size < count { continue }

    waiting = culprits(sheets.list(changes, inherited, early), usual, planned)
    early.retain(key => not waiting.has(key))
    if early.size == count { return planned }
  }
}

// Returns the new boxes that aren't nested in one that moves.
fn candidates(changes: Map<Text, Change>) -> Set<Text> {
  claim never panics
  claim are_candidates(result, changes)

  movers = changes.values().filter(change => change.is_move())
  var found = Set<Text>()
  for key, change in changes {
    if change.before is none and not movers.any(outer => outer.ends_up_holding(change)) {
      found.add(key)
    }
  }

  found
}

// Gives an early fade to each partly faded box that stays, and to each of these new boxes that
// needn't wait for the entrances.
fn bring_forward(edit all: Map<Text, Track>, early: Set<Text>, timeline: Timeline) {
  proved require none_are_early(all) and timeline.has_entrances()

  claim never panics
  claim terminates
  claim differ_only_in_fades(all, old all) and all_fade_safely(all, timeline)
  claim every key, track in all {
    if track.change.before is none and track.early_fade is not none { early.has(key) }
  }

  spec late = all
  starts = start_times(all, early, timeline)
  for key, start in starts {
    invariant differ_only_in_fades(all, late)
    invariant every each, track in all {
      if track.early_fade is some(span) {
        starts.get(each) is some(time) and span == timeline.entrance_from(time)
      }
    }

    all[key].early_fade = timeline.entrance_from(start)
  }
}

// A new box waits for its own place to clear, and for those of the new boxes that it's nested in.
fn start_times(all: Map<Text, Track>, early: Set<Text>, timeline: Timeline) -> Map<Text, Duration> {
  claim never panics
  claim terminates
  claim every key, start in result { may_start(all, early, timeline, key, start) }

  var waits = Map<Text, (Change, Duration)>()
  for key, track in all {
    invariant every each, (_, time) in waits {
      early.has(each)
        and all.has(each)
        and time >= 0s
        and if time < timeline.entrances().start { is_clear_from(all, all[each], timeline, time) }
    }

    if early.has(key) {
      waits[key] = (track.change, clear_time(all, track, timeline))
    }
  }

  var starts = Map<Text, Duration>()
  for key, track in all {
    if not track.change.fades_in() { continue }
    if track.change.before is not none { starts[key] = timeline.exits_end() }
    (_, own) = waits.get(key) else continue
    var start = own
    for _, (outer, time) in waits {
      invariant start >= own

      if time > start and outer.ends_up_holding(track.change) { start = time }
    }

    if start < timeline.entrances().start { starts[key] = start }
  }

  starts
}

// Returns the first time, between the exits and the entrances, when a new box's place is clear for
// good.
fn clear_time(all: Map<Text, Track>, new: Track, timeline: Timeline) -> Duration {
  claim never panics
  claim terminates
  claim result >= 0s
  claim if result < timeline.entrances().start { is_clear_from(all, new, timeline, result) }

  start = timeline.exits_end()
  first = timeline.at(start)
  var in_way = List<Track>()
  for _, track in all {
    invariant every key, each in all {
      if not _rest.has(key) and each.is_in_way_of(new, first) { in_way.has(each) }
    }

    if track.is_in_way_of(new, first) { in_way.push(track) }
  }

  wait = (timeline.entrances().start - start).micros()
    .partition_point(micros => { is_blocked(new, in_way, timeline.at(start + micros * 1us)) })

  end = start + wait * 1us
  prove if end < timeline.entrances().start { not is_blocked(new, in_way, timeline.at(end)) }
  prove every _, track in all {
    every time: Duration {
      if end <= time and end < timeline.entrances().start {
        not track.is_in_way_of(new, timeline.at(time))
      }
    }
  } by {
    if end < timeline.entrances().start {
      tracks.stays_out_of_way(
        track,
        new,
        timeline,
        if track.is_in_way_of(new, first) { end } else { start },
      )
    }
  }

  end
}

fn is_blocked(new: Track, others: [Track], instant: Instant) -> Bool {
  others.any(track => track.is_in_way_of(new, instant))
}

spec fn are_candidates(early: Set<Text>, changes: Map<Text, Change>) -> Bool {
  every key in early {
    changes.get(key) is some(change)
      and change.before is none
      and every _, outer in changes { not (outer.is_move() and outer.ends_up_holding(change)) }
  }
}

spec fn may_start(
  all: Map<Text, Track>,
  early: Set<Text>,
  timeline: Timeline,
  key: Str,
  start: Duration,
) -> Bool {
  all.get(key) is some(track)
    and track.change.after is not none
    and 0s <= start <= timeline.entrances().start
    and if track.change.before is none {
      early.has(key) and is_clear_from(all, track, timeline, start)
    }
}
