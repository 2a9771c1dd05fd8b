// The way that a box takes, and whether two boxes' ways are clear of each other.

import ./geometry { Rect, Slide, stay_apart }

// The hull covers the whole route, and is a quick way to rule out most collisions.
pub type Route { pub readonly from: Rect, pub readonly to: Rect, pub readonly hull: Rect }

pub fn Route.straight(from: Rect, to: Rect) -> Route { Route { from, to, hull: from.hull(to) } }

pub fn Route.slide(self) -> Slide { Slide { from: @from, to: @to } }

// Whether two boxes stay apart if they set off together.
pub fn Route.can_go_with(self, other: Route) -> Bool {
  @hull.is_beside(other.hull) or stay_apart(@slide(), other.slide())
}

// The orders in which a box may make its move: before another's, along with it, or after it.
pub data Orders { first: Bool, together: Bool, second: Bool }

pub const any_order = Orders { first: true, together: true, second: true }
pub const only_together = Orders { first: false, together: true, second: false }
pub const no_order = Orders { first: false, together: false, second: false }

pub fn Orders.allow(self, own_wave: Size, other_wave: Size) -> Bool {
  if own_wave < other_wave { @first } else if own_wave == other_wave { @together } else { @second }
}

// Returns the same orders, as the other box sees them.
pub fn Orders.reversed(self) -> Orders {
  Orders { first: @second, together: @together, second: @first }
}

// Returns the orders in which two boxes stay apart.
pub fn Route.safe_orders(self, other: Route) -> Orders {
  if @hull.is_beside(other.hull) { return any_order }
  Orders {
    first: @passes(other.from) and other.passes(@to),
    together: @can_go_with(other),
    second: other.passes(@from) and @passes(other.to),
  }
}

// Whether the route is clear of a box that stands still.
fn Route.passes(self, obstacle: Rect) -> Bool {
  @hull.is_beside(obstacle) or stay_apart(@slide(), Slide { from: obstacle, to: obstacle })
}

// Returns the orders in which a box stays within another, given that it starts and ends there.
pub fn Route.enclosed_orders(self, outer: Route) -> Orders {
  Orders {
    first: outer.from.contains(@hull) and outer.always_contains(@to),
    together: true,
    second: outer.always_contains(@from) and outer.to.contains(@hull),
  }
}

fn Route.always_contains(self, inner: Rect) -> Bool {
  @from.contains(inner) and @to.contains(inner)
}
