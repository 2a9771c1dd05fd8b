// Carries what's known about early entrances over from the tracks to the poses.

part of relayout

proof fn only_fades_change(
  changes: Map<Text, Change>,
  leaving: Departures,
  duration: Duration,
  options: Options,
) {
  require is_sound(changes, :before),
    is_sound(changes, :after),
    start_stacked(changes),
    duration > 0s

  spec early = plan_for(changes, leaving, duration, options.with_early(true))
  spec usual = plan_for(changes, leaving, duration, options.with_early(false))

  claim early.is_only_sooner_than(usual)

  prove early.timeline == usual.timeline and tracks.go_alike(early.tracks, usual.tracks)
  early.fades_sooner(usual)
}

proof fn Plan.fades_sooner(self, usual: Plan) {
  require @timeline == usual.timeline,
    tracks.go_alike(@tracks, usual.tracks),
    tracks.none_are_early(usual.tracks)

  claim @is_only_sooner_than(usual)

  prove every key, _ in @tracks {
    every time: Duration {
      @pose(key, time) is some(own)
        and usual.pose(key, time) is some(theirs)
        and own.rect == theirs.rect
        and own.opacity >= theirs.opacity
    }
  } by {
    tracks.poses_are_sooner(@tracks, usual.tracks, key, @timeline, time)
  }
}
