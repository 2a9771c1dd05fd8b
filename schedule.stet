// Sorts boxes into waves. The waves run one after another, and each box makes its move in one.

part proofs/schedule

import ./routes { Orders }

// What another box, which is already in the schedule, allows this one.
pub data Link { other: Size, orders: Orders }

pub type Schedule {
  wave_limit: Size,
  pub readonly waves: List<Size>,
  links: List<List<Link>>,
  wave_count: Size = 0,
}

pub fn Schedule.new(box_count: Size, wave_limit: Size) -> Schedule {
  require wave_limit >= 1

  claim result.is_sound() and result.waves == List.filled(box_count, Size(0))
  claim every id in 0..box_count { result.links_of(id) == [] }

  Schedule {
    wave_limit,
    waves: List.filled(box_count, Size(0)),
    links: List.filled(box_count, List<Link>()),
  }
}

// Gives a box a wave that suits all its links, and delays other boxes only if it has to. Returns
// false, and changes nothing, if there's a deadlock or it would take too many waves.
pub fn Schedule.add(edit self, id: Size, links: [Link]) -> Bool {
  proved require @is_sound() and id < @waves.size and @links_of(id) == []
  proved require every link in links { link.other < @waves.size and link.other != id }

  claim never panics
  claim terminates
  claim @is_sound() and @waves.size == old @waves.size
  claim if result { @has_joined(old self, id, links) } else { @has_links_of(old self) }

  // Nobody is delayed if the box can join a wave that there is already.
  claim every wave in [0] + old @waves {
    if fits(links, old @waves, wave) {
      result and @waves[id] <= wave and @waves == (old @waves).with_item_at(id, @waves[id])
    }
  }

  @waves[id] = @free_wave(links) else 0
  spec start = self
  @link(id, links)
  if @settle(id) { return true }

  @unlink(id, links, proof_only(start.links))
  false
}

fn Schedule.link(edit self, id: Size, links: [Link]) {
  proved require are_mutual(@links) and id < @links.size and @links[id] == []
  proved require every link in links { link.other < @links.size and link.other != id }

  claim never panics
  claim identical(self, Schedule { ..old self, links: @links })
  claim are_mutual(@links)
    and @has_joined(old self, id, links)
    and extends(@links, old @links, id, links)

  @links[id] = copy links
  for i, link in links {
    invariant @links.size == old @links.size and @links[id] == links
    invariant extends(@links, old @links, id, links[..i])
    invariant every each in links[..i] { @links[each.other].has(each.mirrored(id)) }
    invariant every other, list in @links {
      every each in list {
        other == id
          or (old @links)[other].has(each)
          or (each.other == id and links.has(each.mirrored(other)))
      }
    }

    @links[link.other].push(link.mirrored(id))
  }
}

// Undoes `link`.
fn Schedule.unlink(edit self, id: Size, links: [Link], earlier: ProofOnly<List<List<Link>>>) {
  proved require extends(@links, earlier, id, links) and id < @links.size and earlier[id] == []
  proved require every link in links { link.other < @links.size and link.other != id }

  claim never panics
  claim identical(self, Schedule { ..old self, links: @links }) and @links == earlier

  for i, link in links {
    invariant extends(@links, earlier, id, links[i..])

    _ = @links[link.other].pop()
  }

  @links[id] = []
}

// Returns the same link, as the other box sees it.
fn Link.mirrored(self, own: Size) -> Link { Link { other: own, orders: @orders.reversed() } }

fn Schedule.free_wave(self, links: [Link]) -> Size? {
  proved require every link in links { link.other < @waves.size }

  claim never panics
  claim if result is some(wave) { wave < @wave_limit and fits(links, @waves, wave) }
  claim every wave in 0..min(@wave_count + 1, @wave_limit) {
    if fits(links, @waves, wave) { result is some(found) and found <= wave }
  }

  for wave in 0..min(@wave_count + 1, @wave_limit) {
    if links.all(link => link.orders.allow(wave, @waves[link.other])) { return wave }
  }

  none
}

// Delays boxes, starting from a new one, until every link is satisfied. Boxes that wait for each
// other in a circle would be delayed forever, so they reach the limit, and the delays are undone.
fn Schedule.settle(edit self, new_id: Size) -> Bool {
  proved require @is_in_range() and are_mutual(@links) and new_id < @waves.size
  proved require hold_except(@links, @waves, [new_id])
  proved require every id, wave in @waves { id == new_id or wave < max(@wave_count, 1) }

  claim never panics
  claim terminates
  claim @links == old @links and @wave_limit == old @wave_limit and @waves.size == old @waves.size
  claim if result { @is_sound() } else { identical(self, old self) }
  claim if fits(@links[new_id], old @waves, (old @waves)[new_id]) {
    result and @waves == old @waves
  }

  // At worst the new box joins two chains of boxes that wait, each as long as the longest so far.
  limit = min(@wave_limit, 2 * @wave_count + 1)
  var earlier_waves = List<(Size, Size)>(), pending = Deque<Size>()
  pending.push_back(new_id)
  spec is_easy = fits(@links[new_id], @waves, @waves[new_id])
  while pending.pop_front() is some(id) {
    invariant @is_in_range() and are_delays(earlier_waves, old @waves, @waves)
    invariant every each in pending { each < @waves.size }
    invariant hold_except(@links, @waves, pending.items())
    invariant if is_easy {
      @waves == old @waves and every each in pending { each == new_id }
    }

    decreases (@waves.sum(wave => @wave_limit - wave), pending.size)

    spec room = @waves.sum(wave => @wave_limit - wave)
    spec queued = pending.size
    for i, link in @links[id] {
      invariant @is_in_range() and are_delays(earlier_waves, old @waves, @waves)
      invariant hold_except(@links, @waves, pending.items() + [id])
      invariant every done in @links[id][..i] {
        done.holds(@waves, id) or pending.items().has(id) or pending.items().has(done.other)
      }

      invariant if is_easy {
        @waves == old @waves and every each in pending { each == new_id }
      }

      invariant @waves.sum(wave => @wave_limit - wave) + pending.size == room + queued
        or @waves.sum(wave => @wave_limit - wave) < room
      invariant @waves.sum(wave => @wave_limit - wave) <= room

      if link.orders.allow(@waves[id], @waves[link.other]) { continue }
      (delayed, wave) = @remedy(id, link)
      if wave >= limit {
        undo(edit @waves, earlier_waves)
        return false
      }

      delay(edit @waves, edit earlier_waves, delayed, wave, proof_only(old @waves))
      pending.push_back(delayed)
    }
  }

  @wave_count = max(@wave_count, @waves[new_id] + 1)
  for (id, _) in earlier_waves {
    invariant @wave_count >= old @wave_count and @waves[new_id] < @wave_count <= @wave_limit

    @wave_count = max(@wave_count, @waves[id] + 1)
  }

  true
}

fn delay(
  edit waves: List<Size>,
  edit earlier_waves: List<(Size, Size)>,
  id: Size,
  wave: Size,
  first: ProofOnly<List<Size>>,
) {
  proved require id < waves.size and are_delays(earlier_waves, first, waves)

  claim never panics
  claim waves == (old waves).with_item_at(id, wave) and are_delays(earlier_waves, first, waves)

  earlier_waves.push((id, waves[id]))
  waves[id] = wave
}

fn undo(edit waves: List<Size>, earlier_waves: [(Size, Size)]) {
  proved require every each in earlier_waves { each.0 < waves.size }

  claim never panics
  claim waves == undone(old waves, earlier_waves)

  for (id, earlier) in reverse earlier_waves { waves[id] = earlier }
}

// Returns which of two boxes to delay so that a broken link holds, and its new wave.
fn Schedule.remedy(self, id: Size, link: Link) -> (Size, Size) {
  proved require @is_in_range() and id < @waves.size and link.other < @waves.size
  proved require not link.holds(@waves, id)

  claim never panics
  claim (result.0 == id or result.0 == link.other) and result.1 > @waves[result.0]

  own = @waves[id]
  other = @waves[link.other]
  step = Size(Int(not link.orders.together))
  if own < other or (own == other and not link.orders.first) {
    (id, other + step)
  } else {
    (link.other, own + step)
  }
}

// Every link holds, and no box is in a wave beyond the limit.
pub spec fn Schedule.is_sound(self) -> Bool {
  @is_in_range()
    and are_mutual(@links)
    and hold_except(@links, @waves, [])
    and every wave in @waves { wave < max(@wave_count, 1) }
}

pub spec fn Schedule.links_of(self, id: Int) -> [Link] { @links.get(id) else [] }

pub spec fn Schedule.has_links_of(self, other: Schedule) -> Bool { @links == other.links }

// The box has these links, no link is lost, and no other box that had none has any unless it's
// named.
pub spec fn Schedule.has_joined(self, earlier: Schedule, id: Int, links: [Link]) -> Bool {
  @links.size == earlier.links.size
    and @links_of(id) == links
    and every other, list in earlier.links {
      (every link in list { @links[other].has(link) })
        and (other == id or @links[other] == list or links.any(link => link.other == other))
    }
}

pub spec fn fits(links: [Link], waves: [Size], wave: Size) -> Bool {
  every link in links {
    waves.get(link.other) is some(other) and link.orders.allow(wave, other)
  }
}

pub spec fn Link.holds(self, waves: [Size], id: Int) -> Bool {
  waves.get(id) is some(own) and waves.get(@other) is some(other) and @orders.allow(own, other)
}
