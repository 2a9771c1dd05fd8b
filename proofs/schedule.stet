// What holds while the schedule takes in a box.

part of schedule

spec fn Schedule.is_in_range(self) -> Bool {
  @waves.size == @links.size
    and @wave_limit >= 1
    and @wave_count <= @wave_limit
    and every wave in @waves { wave < @wave_limit }
}

// Each link is kept by both its boxes.
spec fn are_mutual(links: [List<Link>]) -> Bool {
  links.size < 1 << 56 and every id, list in links {
    every link in list {
      link.other < links.size and link.other != id and links[link.other].has(link.mirrored(id))
    }
  }
}

// Every link holds, unless one of its boxes is yet to be looked at.
spec fn hold_except(links: [List<Link>], waves: [Size], pending: [Size]) -> Bool {
  every id, list in links {
    every link in list {
      link.holds(waves, id) or pending.has(id) or pending.has(link.other)
    }
  }
}

// Each other box has its earlier links, and then one for each of these that names it.
spec fn extends(all: [List<Link>], earlier: [List<Link>], id: Int, links: [Link]) -> Bool {
  all.size == earlier.size and every other, list in earlier {
    other == id
      or (list.is_prefix_of(all[other])
        and all[other].size == list.size + links.count(link => link.other == other))
  }
}

// The log has each box that has been delayed, and undoing it gives the waves that there were first.
spec fn are_delays(log: [(Size, Size)], first: [Size], waves: [Size]) -> Bool {
  waves.size == first.size
    and undone(waves, log) == first
    and (every each in log { each.0 < waves.size })
    and every id, wave in waves { wave == first[id] or log.any(each => each.0 == id) }
}

spec fn undone(waves: [Size], log: [(Size, Size)]) -> [Size] {
  (id, wave) = log.last() else return waves
  if id >= waves.size { return waves }
  undone(waves.with_item_at(id, wave), log[..log.size - 1])
}
