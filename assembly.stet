// Puts a plan together. The planner chooses each box's way, the tracks add its height, and the
// timeline gives the waves their times. Last, entrances are brought forward if they're early.

part of relayout

fn plan_for(
  changes: Map<Text, Change>,
  take inherited: InheritedParents,
  deadline: Deadline,
  options: Options,
) -> Plan {
  proved require is_sound(changes, :before) and is_sound(changes, :after) and start_stacked(changes)

  spec span = moving_span(changes, deadline.playing_time())
  spec ways = planner.choose(changes, options.limits(span.length(), changes.size))

  claim never panics
  claim terminates
  claim identical(result.deadline, deadline) and follow(result.tracks, changes)
  claim all_covered(result.tracks)
    and all_in_panes(result.tracks)
    and tracks.all_keep_lifts(result.tracks)
  claim if layouts.are_quiet(changes) { all_plain(result.tracks) }
  claim identical(result.inherited, old inherited)
  claim options.early_entrances or tracks.none_are_early(result.tracks)
  claim tracks.all_wait_for_movers(result.tracks) and tracks.all_cover_early(result.tracks)

  // The ways and the timeline are the same whether entrances are early or not.
  claim tracks.take_ways(result.tracks, ways)
  claim identical(
    result.timeline,
    Timeline(
      deadline.playing_time(),
      span,
      tracks.waves(tracks.make(changes, ways, result.inherited, Set())),
    ),
  )

  playing_time = deadline.playing_time()
  moving = moving_span(changes, playing_time)
  choices = planner.choose(changes, options.limits(moving.length(), changes.size))
  var planned = tracks.make(changes, choices, inherited, Set())
  timeline = Timeline(playing_time, moving, tracks.waves(planned))
  if options.early_entrances and timeline.has_entrances() {
    planned = entrances.early_tracks(changes, choices, inherited, timeline, planned)
  }

  Plan { tracks: planned, timeline, inherited, deadline }
}

fn moving_span(changes: Map<Text, Change>, playing_time: Duration) -> timing.Span {
  proved require playing_time > 0s

  phases = Phases {
    has_exits: changes.any((_, change) => change.after is none),
    has_moves: changes.any((_, change) => change.is_move()),
    has_entrances: changes.any((_, change) => change.fades_in()),
  }

  phases.moving_span(playing_time)
}

fn Options.limits(self, moving_time: Duration, box_count: Size) -> planner.Limits {
  waves = if @time_per_wave == 0s { box_count } else { moving_time / @time_per_wave }
  planner.Limits {
    waves: max(1, min(waves, box_count)),
    may_bend: @may_bend,
    max_sidestep_percent: @max_sidestep_percent,
  }
}

// A run of redirects ends with a plan that has finished, or in which nothing happens.
fn Plan.next_deadline(self, time: Duration, duration: Duration) -> Deadline {
  proved require duration > 0s

  if time >= @timeline.playing_time or @tracks.all((_, track) => track.change.is_idle()) {
    Deadline(duration)
  } else {
    @deadline.passed_on(time, duration)
  }
}
