// Carries what's known about early entrances over from the tracks to the poses.

part of relayout

proof fn only_fades_change(
  changes: Map<Text, Change>,
  inherited: InheritedParents,
  deadline: Deadline,
  options: Options,
) {
  require is_sound(changes, :before), is_sound(changes, :after), start_stacked(changes)

  spec early = plan_for(changes, inherited, deadline, options.with_early(true))
  spec usual = plan_for(changes, inherited, deadline, options.with_early(false))

  claim early.is_only_sooner_than(usual)

  prove early.timeline == usual.timeline
  prove tracks.go_alike(early.tracks, usual.tracks)
  early.fades_sooner(usual)
}

proof fn Plan.fades_sooner(self, usual: Plan) {
  require @timeline == usual.timeline,
    tracks.go_alike(@tracks, usual.tracks),
    tracks.none_are_early(usual.tracks)

  claim @is_only_sooner_than(usual)

  prove every key, _ in @tracks {
    every time: Duration {
      @pose(key, time) is some(own)
        and usual.pose(key, time) is some(theirs)
        and own.rect == theirs.rect
        and own.opacity >= theirs.opacity
    }
  } by {
    tracks.poses_are_sooner(@tracks, usual.tracks, key, @timeline, time)
  }
}

proof fn Plan.no_new_box_is_ahead(
  self,
  after: [Item],
  changes: Map<Text, Change>,
  options: Options,
) {
  require follow(@tracks, changes), layouts.records(changes, :after, after)
  require tracks.all_wait_for_movers(@tracks),
    options.early_entrances or tracks.none_are_early(@tracks)

  claim @holds_back_new_boxes(after, options)
}

proof fn Plan.no_new_box_is_crossed(self, after: [Item], changes: Map<Text, Change>) {
  require follow(@tracks, changes),
    layouts.records(changes, :after, after),
    tracks.all_cover_early(@tracks)

  claim @stacks_new_boxes(after)

  prove every upper: Text {
    every outer: Text {
      if @ends_up_covering(after, upper, outer) {
        changes.get(upper) is some(a) and changes.get(outer) is some(b) and a.ends_up_covering(b)
      }
    }
  }

  prove every inner: Text {
    every outer: Text {
      if is_nested(after, inner, outer) and changes.get(outer) is some(a) and a.after is not none {
        changes.get(inner) is some(b) and a.ends_up_holding(b)
      }
    }
  }

  prove every upper, a in @tracks {
    every outer, b in @tracks {
      every lower, c in @tracks {
        every time: Duration {
          if (a.change.before is none or c.change.before is none)
              and @sees_both(upper, lower, time)
              and (c.change.ends_up_holding(a.change)
                or (a.change.ends_up_covering(b.change)
                  and (lower == outer or b.change.ends_up_holding(c.change)))) {
            rests_on(@pose(upper, time), @pose(lower, time))
          }
        }
      }
    }
  } by {
    tracks.new_poses_stack(@tracks, upper, outer, lower, @timeline.at(time))
  }
}
