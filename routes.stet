// The way that a box takes, and whether two boxes' ways are clear of each other.

import ./geometry { Rect, Slide, stay_apart }

// The hull covers the whole route, and is a quick way to rule out most collisions.
pub type Route { pub readonly from: Rect, pub readonly to: Rect, pub readonly hull: Rect }

pub fn Route.straight(from: Rect, to: Rect) -> Route { Route { from, to, hull: from.hull(to) } }

pub fn Route.slide(self) -> Slide { Slide { from: @from, to: @to } }

// Whether two boxes stay apart if they set off together.
pub fn Route.can_go_with(self, other: Route) -> Bool {
  @hull.is_beside(other.hull) or stay_apart(@slide(), other.slide())
}
