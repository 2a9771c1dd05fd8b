const first = Orders { first: true, together: false, second: false }
const second = Orders { first: false, together: false, second: true }
const apart = Orders { first: true, together: false, second: true }

test "a box that has to go first delays the whole queue" {
  var schedule = Schedule(3, 9)
  expect schedule.add(0, [])
  expect schedule.add(1, [Link { other: 0, orders: second }])
  expect schedule.add(2, [Link { other: 0, orders: first }])
  expect schedule.waves == [1, 2, 0]
}

test "a box waits rather than delay another" {
  var schedule = Schedule(2, 9)
  expect schedule.add(0, []) and schedule.add(1, [Link { other: 0, orders: apart }])
  expect schedule.waves == [0, 1]
}

test "a circle of boxes that wait is refused, and leaves no trace" {
  var schedule = Schedule(3, 1_000_000_000)
  expect schedule.add(0, []) and schedule.add(1, [Link { other: 0, orders: second }])
  expect not schedule.add(2, [Link { other: 0, orders: first }, Link { other: 1, orders: second }])
  expect schedule.waves[..2] == [0, 1] and schedule.links.map(links => links.size) == [1, 1, 0]
}

type Limit = Int where 1 <= it <= 4

// Tries every way to give four boxes their waves.
fn can_be_met(pairs: [(Size, Link)], limit: Int) -> Bool {
  for code in 0..limit.pow(4) {
    waves = List.filled_by(4, id => Size(code / limit.pow(id) % limit))
    if pairs.all(((id, link)) => link.orders.allow(waves[id], waves[link.other])) { return true }
  }

  false
}

test "links always hold, and a box is refused only if no waves would do" (
  table: [[Orders; 4]; 4],
  limit: Limit,
) {
  var schedule = Schedule(4, limit), added = List<Size>(), kept = List<(Size, Link)>()
  for id in 0..4 {
    links = added.map(other => Link { other, orders: table[id][other] })
    wanted = kept + links.map(link => (Size(id), link))
    if schedule.add(id, links) {
      added.push(id)
      kept = wanted
    } else if not wanted.any(((_, link)) => link.orders == apart) {
      // With such links it's graph coloring, where the schedule only makes a guess.
      expect not can_be_met(wanted, limit)
    }

    expect kept.all(
      ((each, link)) => link.orders.allow(schedule.waves[each], schedule.waves[link.other])
    )
    expect added.all(each => schedule.waves[each] < limit)
  }
}
