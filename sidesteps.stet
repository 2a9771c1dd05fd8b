// Proposes ways for a box to step out of its line, pass what's in its way, and step back.

import ./geometry { Rect }
import ./routes { Bend, Route }

// Each try goes past all that blocked the last. In a crowd that could go on for a long time, and
// would seldom find a way.
const tries_per_direction = 3

table Direction | x: Int | y: Int {
  up            | 0      | -1
  down          | 0      | 1
  left          | -1     | 0
  right         | 1      | 0
}

fn Direction.step(self, distance: Int) -> Bend { :sidestep(@x * distance, @y * distance) }

// Returns how far `own` has to go in this direction to be wholly past `obstacle`.
fn Direction.distance_past(self, own: Rect, obstacle: Rect) -> Int {
  match self {
    :up => own.bottom - obstacle.top
    :down => obstacle.bottom - own.top
    :left => own.right - obstacle.left
    :right => obstacle.right - own.left
  }
}

// Returns sidesteps that are worth trying, with the shorter ones first. None is longer than
// `max_percent` of how far the box goes. `obstacles` returns a rectangle that covers all that's in
// a route's way, or none if nothing is.
pub fn propose(straight: Route, max_percent: u16, obstacles: fn(Route) -> Rect?) -> List<Bend> {
  (across, down) = straight.travel()
  margin = min(straight.from.width(), straight.from.height()) / 8
  first_obstacle = obstacles(straight) else return []
  var found = List<(Int, Bend)>()
  for direction in Direction.all {
    reach = (if direction.x == 0 { across } else { down }) * Int(max_percent) / 100
    var distance = direction.distance_past(straight.hull, first_obstacle)
    for _ in 0..tries_per_direction {
      if distance <= 0 or distance > reach { break }

      // Passing with a little room looks better than brushing past, so that's tried first.
      if margin > 0 and distance + margin <= reach {
        found.push((distance, direction.step(distance + margin)))
      }

      found.push((distance, direction.step(distance)))
      route = straight.bent(direction.step(distance)) else break
      obstacle = obstacles(route) else break
      further = direction.distance_past(straight.hull, obstacle)
      if further <= distance { break }
      distance = further
    }
  }

  found.sorted_by(((distance, _)) => distance).map(((_, bend)) => bend)
}
