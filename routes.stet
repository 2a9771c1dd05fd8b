// The way that a box takes, and whether two boxes' ways are clear of each other.

import ./geometry { Progress, Rect, Slide, stay_apart }

pub type Bend =
  | straight
  | across_first  // The box goes sideways, and then up or down.
  | down_first
  | sidestep(Int, Int)  // It steps by this x and y, makes its move, and steps back.

// Each wave has three legs. Straight moves are made in the middle one, so a box that bends can get
// out of their way first, and reach its place after they've passed.
pub type Leg = outward | middle | inward

// The turns are where the box is between legs. The hull covers the whole route, and is a quick way
// to rule out most collisions.
pub type Route {
  pub readonly from: Rect,
  first_turn: Rect,
  second_turn: Rect,
  pub readonly to: Rect,
  pub readonly hull: Rect,
}
  claim @hull.contains(@from)
    and @hull.contains(@first_turn)
    and @hull.contains(@second_turn)
    and @hull.contains(@to)
  claim if @from == @to { @first_turn == @from and @second_turn == @from }

pub fn Route.straight(from: Rect, to: Rect) -> Route { through(from, from, to, to) }

// Returns none if the bend would leave the range of coordinates.
pub fn Route.bent(self, bend: Bend) -> Route? {
  claim if result is some(route) { route.from == @from and route.to == @to }

  if @from == @to { return self }  // A box whose place hasn't changed never moves.
  match bend {
    :straight => Route.straight(@from, @to)
    :across_first | :down_first => {
      (x, y) = if bend is :across_first { (@to, @from) } else { (@from, @to) }
      corner = Rect { left: x.left, top: y.top, right: x.right, bottom: y.bottom }
      through(@from, corner, corner, @to)
    }
    :sidestep(x, y) => through(@from, try @from.shifted(x, y), try @to.shifted(x, y), @to)
  }
}

fn through(from: Rect, first_turn: Rect, second_turn: Rect, to: Rect) -> Route {
  proved require if from == to { first_turn == from and second_turn == from }

  Route {
    from,
    first_turn,
    second_turn,
    to,
    hull: from.hull(first_turn).hull(second_turn).hull(to),
  }
}

pub fn Route.slide(self, leg: Leg) -> Slide {
  match leg {
    :outward => Slide { from: @from, to: @first_turn }
    :middle => Slide { from: @first_turn, to: @second_turn }
    :inward => Slide { from: @second_turn, to: @to }
  }
}

// Returns how far the box as a whole goes across and down. Growing from one edge doesn't count.
pub fn Route.travel(self) -> (Int, Int) {
  (
    min((@to.left - @from.left).abs(), (@to.right - @from.right).abs()),
    min((@to.top - @from.top).abs(), (@to.bottom - @from.bottom).abs()),
  )
}

// Whether two boxes stay apart if they go in the same wave.
pub fn Route.can_go_with(self, other: Route) -> Bool {
  @hull.is_beside(other.hull) or every_leg(leg => stay_apart(@slide(leg), other.slide(leg)))
}

// The middle leg comes first, as it's the likeliest to fail.
fn every_leg(holds: fn(Leg) -> Bool) -> Bool {
  holds(:middle) and holds(:outward) and holds(:inward)
}

// The orders in which a box may make its move: before another's, along with it, or after it.
pub data Orders { first: Bool, together: Bool, second: Bool }

pub const any_order = Orders { first: true, together: true, second: true }
pub const only_together = Orders { first: false, together: true, second: false }
pub const no_order = Orders { first: false, together: false, second: false }

pub fn Orders.allow(self, own_wave: Size, other_wave: Size) -> Bool {
  if own_wave < other_wave { @first } else if own_wave == other_wave { @together } else { @second }
}

// Returns the same orders, as the other box sees them.
pub fn Orders.reversed(self) -> Orders {
  Orders { first: @second, together: @together, second: @first }
}

// Returns the orders in which two boxes stay apart.
pub fn Route.safe_orders(self, other: Route) -> Orders {
  if @hull.is_beside(other.hull) { return any_order }
  Orders {
    first: @passes(other.from) and other.passes(@to),
    together: @can_go_with(other),
    second: other.passes(@from) and @passes(other.to),
  }
}

// Whether the route is clear of a box that stands still.
fn Route.passes(self, obstacle: Rect) -> Bool {
  still = Slide { from: obstacle, to: obstacle }
  @hull.is_beside(obstacle) or every_leg(leg => stay_apart(@slide(leg), still))
}

// Returns the orders in which a box stays within another, given that it starts and ends there.
pub fn Route.enclosed_orders(self, outer: Route) -> Orders {
  Orders {
    first: outer.from.contains(@hull) and outer.always_contains(@to),
    together: outer.first_turn.contains(@first_turn) and outer.second_turn.contains(@second_turn),
    second: outer.always_contains(@from) and outer.to.contains(@hull),
  }
}

fn Route.always_contains(self, inner: Rect) -> Bool {
  [@from, @first_turn, @second_turn, @to].all(rect => rect.contains(inner))
}

pub spec fn Route.is_within(self, outer: Rect) -> Bool {
  outer.contains(@from)
    and outer.contains(@first_turn)
    and outer.contains(@second_turn)
    and outer.contains(@to)
}

// In each order that's called safe, the box that's moving is clear of the other, whether that one
// is waiting, moving too, or has arrived.
pub proof fn orders_are_safe(a: Route, b: Route, leg: Leg, progress: Progress) {
  spec orders = a.safe_orders(b)
  spec a_now = a.slide(leg).at(progress)
  spec b_now = b.slide(leg).at(progress)

  claim if orders.first {
    not a_now.overlaps(b.from) and not a.to.overlaps(b.from) and not a.to.overlaps(b_now)
  }

  claim if orders.together { not a_now.overlaps(b_now) }
  claim if orders.second {
    not a.from.overlaps(b_now) and not a.from.overlaps(b.to) and not a_now.overlaps(b.to)
  }

  passes_safely(a, b.from, leg, progress)
  passes_safely(a, b.to, leg, progress)
  passes_safely(b, a.from, leg, progress)
  passes_safely(b, a.to, leg, progress)
  if a.hull.is_beside(b.hull) or stay_apart(a.slide(leg), b.slide(leg)) {
    geometry.never_meet(a.slide(leg), b.slide(leg), progress)
  }
}

proof fn passes_safely(route: Route, obstacle: Rect, leg: Leg, progress: Progress) {
  claim if route.passes(obstacle) {
    not route.slide(leg).at(progress).overlaps(obstacle) and not route.to.overlaps(obstacle)
  }

  if route.passes(obstacle) {
    geometry.never_meet(route.slide(leg), Slide { from: obstacle, to: obstacle }, progress)
  }
}

// Of two boxes that start and end apart and don't bend, only the middle leg matters.
pub proof fn straight_is_one_slide(a: Route, b: Route) {
  require a == Route.straight(a.from, a.to), b == Route.straight(b.from, b.to)

  spec are_apart = stay_apart(a.slide(:middle), b.slide(:middle))

  claim are_apart == stay_apart(b.slide(:middle), a.slide(:middle))
  claim if not a.from.overlaps(b.from) and not a.to.overlaps(b.to) {
    a.can_go_with(b) == are_apart
      and b.can_go_with(a) == are_apart
      and (are_apart or a.from != a.to or b.from != b.to)
  }
}

pub proof fn orders_are_mutual(a: Route, b: Route) {
  claim a.safe_orders(b) == b.safe_orders(a).reversed()

  prove every leg: Leg {
    stay_apart(a.slide(leg), b.slide(leg)) == stay_apart(b.slide(leg), a.slide(leg))
  }
}

// A box that starts and ends within another can take the same bend, and stays within it.
pub proof fn bends_within(inner: Route, outer: Route, bend: Bend) {
  claim if outer.from.contains(inner.from)
      and outer.to.contains(inner.to)
      and inner.from != inner.to
      and outer.bent(bend) is some(around) {
    if outer.from != outer.to or bend is :straight {
      inner.bent(bend) is some(route) and route.enclosed_orders(around).together
    }
  }
}
