// The boxes that are in both layouts. They're the only ones that can collide, since those that
// leave are gone before anything moves, and a new box waits until its place is clear.

import ./geometry { Rect }
import ./layouts { Change, Spot, is_sound }
import ./routes { Route }

pub data Traveler {
  key: Text,
  change: Change,
  straight: Route,
  carrier: Carrier?,
  // It stands still, or carries a box that does, which a bend would leave behind.
  is_anchored: Bool,
}

// The innermost box that a traveler is nested in from start to end.
pub data Carrier { id: Size, tie: Tie }

pub type Tie =
  | riding  // The traveler goes when its carrier does, and the same way.
  | inside  // It may go at any time that keeps it within its carrier.
  | loose   // It overflows a carrier whose top left corner stays put, and may go at any time.

// A traveler is known by its position in this list, where it comes after its carrier.
pub fn list(changes: Map<Text, Change>) -> List<Traveler> {
  proved require is_sound(changes, :after)

  claim never panics
  claim terminates
  claim are_listed(result, changes) and follow_carriers(result)

  keys = changes.keys().sorted_by(each => changes[each].after?.rank else -1)
  var all = List<Traveler>(), ids = Map<Text, Size>()
  prove every key: Text { keys.has(key) == changes.has(key) }
  for i, key in keys {
    invariant follow_carriers(all) and all.all_distinct(each => each.key)
    invariant every each in all { keys[..i].has(each.key) and each.is_from(changes) }
    invariant every each in keys[..i] {
      if changes[each].stays() { ids.has(each) }
    }

    invariant every each, id in ids { id < all.size and all[id].key == each }

    change = changes[key]
    before = change.before else continue
    after = change.after else continue
    straight = Route.straight(before.rect, after.rect)
    outer_key = carrier_key(changes, key, before)
    carrier = outer_key.map(outer => {
      Carrier { id: ids[outer], tie: tie(straight, all[ids[outer]].straight) }
    })

    ids[key] = all.size
    all.push(Traveler { key, change, straight, carrier, is_anchored: not change.is_move() })
  }

  prove every key, change in changes {
    if change.stays() { all[ids[key]].key == key }
  }

  anchor_carriers(edit all)

  all
}

fn anchor_carriers(edit all: [Traveler]) {
  proved require follow_carriers(all)

  claim never panics
  claim all.size == (old all).size
  claim every id, each in all {
    each == Traveler { ..(old all)[id], is_anchored: each.is_anchored }
  }

  for id in reverse 0..all.size {
    if all[id].is_anchored and all[id].carrier is some(carrier) {
      all[carrier.id].is_anchored = true
    }
  }
}

fn carrier_key(changes: Map<Text, Change>, inner: Str, before: Spot) -> Text? {
  proved require is_sound(changes, :after) and changes.has(inner)

  claim never panics
  claim terminates
  claim if result is some(outer) { is_under(changes, outer, inner) and changes[outer].stays() }

  var key = try changes[inner].after?.parent
  while not (changes[key].before is some(outer) and outer.holds(before)) {
    invariant is_under(changes, key, inner)
    decreases changes.get(key)?.after?.rank else 0

    key = try changes[key].after?.parent
  }

  key
}

fn tie(own: Route, carrier: Route) -> Tie {
  shift = corner_shift(carrier)
  if shift != (0, 0) and (corner_shift(own) == shift or not is_inside(own, carrier)) {
    return :riding
  }

  if is_inside(own, carrier) { return :inside }

  // A carrier that only changes its size takes along what sits on its edge, such as a badge. What
  // overflows it is left free to wait and bend, or resizing a window would lift far more.
  is_attached = is_on_edge(own.from, carrier.from) and is_on_edge(own.to, carrier.to)
  if is_attached and carrier.from != carrier.to { :riding } else { :loose }
}

// Whether a box sticks out of another, and overlaps or touches it.
fn is_on_edge(own: Rect, outer: Rect) -> Bool {
  not outer.contains(own)
    and max(own.left, outer.left) <= min(own.right, outer.right)
    and max(own.top, outer.top) <= min(own.bottom, outer.bottom)
}

pub fn is_inside(own: Route, carrier: Route) -> Bool {
  carrier.from.contains(own.from) and carrier.to.contains(own.to)
}

fn corner_shift(route: Route) -> (Int, Int) {
  (route.to.left - route.from.left, route.to.top - route.from.top)
}

pub fn Traveler.moves(self) -> Bool { @straight.from != @straight.to }

// A box that starts out lifted never goes back to the ground, which is layer 0.
pub fn Traveler.lowest_layer(self) -> Size {
  if @change.starts_lifted() { 1 } else { 0 }
}

// Returns the keys of each two travelers that collide, with the smaller key first.
pub fn collisions(all: [Traveler]) -> List<(Text, Text)> {
  proved require all.all_distinct(each => each.key)

  claim never panics
  claim are_collisions(result, all, all.size, 0)

  all_hulls = hulls(all)
  var pairs = List<(Text, Text)>()
  for i, own in all {
    invariant are_collisions(pairs, all, i, 0)

    if not own.moves() { continue }
    for j, other in all {
      invariant are_collisions(pairs, all, i, j)

      if is_rival(all, all_hulls, i, j) { pairs.push(pair_of(own, other)) }
    }
  }

  pairs
}

pub fn pair_of(a: Traveler, b: Traveler) -> (Text, Text) {
  if a.key < b.key { (a.key, b.key) } else { (b.key, a.key) }
}

// The pairs are the collisions that are found before this row and column, and each is there once.
pub spec fn are_collisions(pairs: [(Text, Text)], all: [Traveler], row: Int, column: Int) -> Bool {
  pairs.all_distinct(pair => pair)
    and (every pair in pairs {
      any i in 0..all.size {
        any j in 0..all.size {
          (i < row or (i == row and j < column))
            and lists_rival(all, i, j)
            and pair == pair_of(all[i], all[j])
        }
      }
    })
    and every i in 0..all.size {
      every j in 0..all.size {
        if (i < row or (i == row and j < column)) and lists_rival(all, i, j) {
          pairs.has(pair_of(all[i], all[j]))
        }
      }
    }
}

// The hulls are kept in a list of their own, which is much quicker to search than the travelers.
pub fn hulls(all: [Traveler]) -> List<Rect> { all.map(each => each.straight.hull) }

// Whether two travelers must avoid each other, and wouldn't if both went straight at once. So that
// each collision counts once, the first has to move, and be the earlier if both do.
pub fn is_rival(all: [Traveler], hulls: [Rect], i: Size, j: Size) -> Bool {
  proved require i < all.size and j < all.size and hulls == all.map(each => each.straight.hull)

  claim never panics
  claim result == lists_rival(all, i, j)

  if i == j or hulls[j].is_beside(hulls[i]) { return false }
  a = all[i]
  b = all[j]
  a.moves() and (i < j or not b.moves()) and a.collides_with(b)
}

fn Traveler.collides_with(self, other: Traveler) -> Bool {
  @change.must_avoid(other.change) and not @straight.can_go_with(other.straight)
}

pub spec fn lists_rival(all: [Traveler], i: Int, j: Int) -> Bool {
  all.get(i) is some(a)
    and all.get(j) is some(b)
    and i != j
    and a.moves()
    and (i < j or not b.moves())
    and a.collides_with(b)
}

// There's one traveler for each box that's in both layouts.
pub spec fn are_listed(all: [Traveler], changes: Map<Text, Change>) -> Bool {
  all.all_distinct(each => each.key)
    and (every each in all { each.is_from(changes) })
    and every key, change in changes {
      if change.stays() { all.any(each => each.key == key) }
    }
}

pub spec fn Traveler.is_from(self, changes: Map<Text, Change>) -> Bool {
  changes.get(@key) == @change and @is_straight()
}

pub spec fn Traveler.is_straight(self) -> Bool {
  @change.before is some(before)
    and @change.after is some(after)
    and @straight == Route.straight(before.rect, after.rect)
}

// Each traveler comes after its carrier, and one that's tied inside it starts and ends there.
pub spec fn follow_carriers(all: [Traveler]) -> Bool {
  every id, own in all {
    if own.carrier is some(carrier) {
      carrier.id < id
        and (carrier.tie is not :inside or is_inside(own.straight, all[carrier.id].straight))
    }
  }
}

// Whether one box is drawn before another in the new layout.
spec fn is_under(changes: Map<Text, Change>, lower: Str, upper: Str) -> Bool {
  changes.get(lower)?.after is some(a) and changes.get(upper)?.after is some(b) and a.rank < b.rank
}
