// The boxes that are in both layouts. They're the only ones that can collide, since the others
// can't be seen while anything moves.

import ./layouts { Change }
import ./routes { Route }

pub data Traveler { key: Text, change: Change, straight: Route }

// A traveler is known by its position in this list.
pub fn list(changes: Map<Text, Change>) -> List<Traveler> {
  changes.filter_map((key, change) => {
    Traveler {
      key,
      change,
      straight: Route.straight((try change.before).rect, (try change.after).rect),
    }
  })
}

pub fn Traveler.moves(self) -> Bool { @straight.from != @straight.to }

// Visits each pair of travelers that must avoid each other, and wouldn't if all went straight at
// once. The first of the pair is one that moves.
pub fn each_collision(all: [Traveler], visit: fn(Size, Size)) {
  hulls = all.map(each => each.straight.hull)
  for i, a in all {
    if not a.moves() { continue }
    for j, hull in hulls {
      if i == j or hull.is_beside(hulls[i]) { continue }
      b = all[j]
      if j < i and b.moves() { continue }
      if a.change.must_avoid(b.change) and not a.straight.can_go_with(b.straight) { visit(i, j) }
    }
  }
}
