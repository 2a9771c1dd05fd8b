// The boxes that are in both layouts. They're the only ones that can collide, since the others
// can't be seen while anything moves.

import ./layouts { Change, Spot }
import ./routes { Route }

pub data Traveler {
  key: Text,
  change: Change,
  straight: Route,
  carrier: Carrier?,
  // It stands still, or carries a box that does, which a bend would leave behind.
  is_anchored: Bool,
}

// The innermost box that a traveler is nested in from start to end.
pub data Carrier { id: Size, tie: Tie }

pub type Tie =
  | riding  // The traveler goes when its carrier does, and the same way.
  | inside  // It may go at any time that keeps it within its carrier.
  | loose   // It sticks out of a carrier that stays in place, so there's nothing to keep to.

// A traveler is known by its position in this list, where it comes after its carrier.
pub fn list(changes: Map<Text, Change>) -> List<Traveler> {
  var all = List<Traveler>(), ids = Map<Text, Size>()
  for key in changes.keys().sorted_by(each => changes[each].after?.level else -1) {
    change = changes[key]
    before = change.before else continue
    after = change.after else continue
    straight = Route.straight(before.rect, after.rect)
    carrier = carrier_key(changes, before, after).map(outer => {
      Carrier { id: ids[outer], tie: tie(straight, all[ids[outer]].straight) }
    })

    ids[key] = all.size
    all.push(Traveler { key, change, straight, carrier, is_anchored: not change.is_move() })
  }

  for id in reverse 0..all.size {
    if all[id].is_anchored and all[id].carrier is some(carrier) {
      all[carrier.id].is_anchored = true
    }
  }

  all
}

fn carrier_key(changes: Map<Text, Change>, before: Spot, after: Spot) -> Text? {
  var key = try after.parent
  while not (changes[key].before is some(outer) and outer.holds(before)) {
    key = try changes[key].after?.parent
  }

  key
}

fn tie(own: Route, carrier: Route) -> Tie {
  is_inside = carrier.from.contains(own.from) and carrier.to.contains(own.to)
  shift = corner_shift(carrier)
  if shift != (0, 0) and (corner_shift(own) == shift or not is_inside) { return :riding }
  if is_inside { :inside } else { :loose }
}

fn corner_shift(route: Route) -> (Int, Int) {
  (route.to.left - route.from.left, route.to.top - route.from.top)
}

pub fn Traveler.moves(self) -> Bool { @straight.from != @straight.to }

// Visits each pair of travelers that must avoid each other, and wouldn't if all went straight at
// once. The first of the pair is one that moves.
pub fn each_collision(all: [Traveler], visit: fn(Size, Size)) {
  hulls = all.map(each => each.straight.hull)
  for i, a in all {
    if not a.moves() { continue }
    for j, hull in hulls {
      if i == j or hull.is_beside(hulls[i]) { continue }
      b = all[j]
      if j < i and b.moves() { continue }
      if a.change.must_avoid(b.change) and not a.straight.can_go_with(b.straight) { visit(i, j) }
    }
  }
}
