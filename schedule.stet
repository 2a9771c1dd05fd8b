// Sorts boxes into waves. The waves run one after another, and each box makes its move in one.

import ./routes { Orders }

// What another box, which is already in the schedule, allows this one.
pub data Link { other: Size, orders: Orders }

pub type Schedule {
  wave_limit: Size,
  pub readonly waves: List<Size>,
  links: List<List<Link>>,
  wave_count: Size = 0,
}

pub fn Schedule.new(box_count: Size, wave_limit: Size) -> Schedule {
  require wave_limit >= 1

  Schedule {
    wave_limit,
    waves: List.filled(box_count, Size(0)),
    links: List.filled(box_count, List<Link>()),
  }
}

// Gives a box a wave that suits all its links, and delays other boxes only if it has to. Returns
// false, and changes nothing, if there's a deadlock or it would take too many waves.
pub fn Schedule.add(edit self, id: Size, links: [Link]) -> Bool {
  @waves[id] = @free_wave(links) else 0
  @links[id] = copy links
  for link in links {
    @links[link.other].push(Link { other: id, orders: link.orders.reversed() })
  }

  if @settle(id) { return true }

  for link in links { _ = @links[link.other].pop() }
  @links[id] = []
  false
}

fn Schedule.free_wave(self, links: [Link]) -> Size? {
  for wave in 0..min(@wave_count + 1, @wave_limit) {
    if links.all(link => link.orders.allow(wave, @waves[link.other])) { return wave }
  }

  none
}

// Delays boxes, starting from a new one, until every link is satisfied. Boxes that wait for each
// other in a circle would be delayed forever, so they reach the limit, and the delays are undone.
fn Schedule.settle(edit self, new_id: Size) -> Bool {
  // At worst the new box joins two chains of boxes that wait, each as long as the longest so far.
  limit = min(@wave_limit, 2 * @wave_count + 1)
  var earlier_waves = List<(Size, Size)>(), pending = Deque<Size>()
  pending.push_back(new_id)
  while pending.pop_front() is some(id) {
    for link in @links[id] {
      if link.orders.allow(@waves[id], @waves[link.other]) { continue }
      (delayed, wave) = @remedy(id, link)
      if wave >= limit {
        for (each, earlier) in reverse earlier_waves { @waves[each] = earlier }
        return false
      }

      earlier_waves.push((delayed, @waves[delayed]))
      @waves[delayed] = wave
      pending.push_back(delayed)
    }
  }

  @wave_count = max(@wave_count, @waves[new_id] + 1)
  for (id, _) in earlier_waves { @wave_count = max(@wave_count, @waves[id] + 1) }
  true
}

// Returns which of two boxes to delay so that a broken link holds, and its new wave.
fn Schedule.remedy(self, id: Size, link: Link) -> (Size, Size) {
  own = @waves[id]
  other = @waves[link.other]
  step = Size(Int(not link.orders.together))
  if own < other or (own == other and not link.orders.first) {
    (id, other + step)
  } else {
    (link.other, own + step)
  }
}
