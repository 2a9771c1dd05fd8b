// Chooses how each box travels.
//
// Boxes are placed one at a time, each in a wave that keeps it clear of the others on its layer.
// Layer 0 is the ground. A box that doesn't fit there tries to bend, and failing that is lifted to
// the lowest layer where it does fit. So the boxes that come last are the ones that give way.

import ./geometry { Rect }
import ./layouts { Change, is_sound }
import ./routes { Bend, Orders, Route, any_order, no_order, only_together }
import ./schedule { Link, Schedule }
import ./sidesteps
import ./travelers { Carrier, Traveler }

pub data Limits { waves: Size, may_bend: Bool, max_sidestep_percent: u16 }
pub data Choice { bend: Bend, wave: Size, layer: Size }

// Returns a choice for each box that's in both layouts. It tries two orders, as each often beats
// the other: a box that's in the way of many is the best to lift, and one that goes far has room to
// bend.
pub fn choose(changes: Map<Text, Change>, limits: Limits) -> Map<Text, Choice> {
  proved require is_sound(changes, :after)

  all = travelers.list(changes)
  var best = place_all(all, obstruction(all), limits)
  if lift_count(best) > 0 {
    other = place_all(all, all.map(each => each.straight.slide(:middle).length()), limits)
    if lift_count(other) < lift_count(best) { best = other }
  }

  Map.of_pairs(List.filled_by(all.size, id => (all[id].key, best[id])))
}

fn lift_count(choices: [Choice]) -> Size { choices.count(choice => choice.layer > 0) }

// Scores each traveler by how many others it's in the way of.
fn obstruction(all: [Traveler]) -> List<Int> {
  var scores = List.filled(all.size, 0)
  hulls = travelers.hulls(all)
  for i, own in all {
    if not own.moves() { continue }
    for j in 0..all.size {
      if not travelers.is_rival(all, hulls, i, j) { continue }

      // A collision that no delay can prevent counts for more than any number of others.
      weight = if own.straight.safe_orders(all[j].straight) == no_order { all.size } else { 1 }
      scores[i] += weight
      scores[j] += weight
    }
  }

  scores
}

// The travelers with the highest scores are the ones that give way.
fn place_all(all: [Traveler], take scores: List<Int>, limits: Limits) -> List<Choice> {
  var planner = Planner(all, limits)

  // Every box that can go without a detour of its own is placed first, so no detour takes its room.
  var stuck = List<Size>()
  for id in placing_order(all, scores) {
    if not planner.follow_carrier(id) { stuck.push(id) }
  }

  for id in stuck {
    if not planner.follow_carrier(id) and not planner.bend(id) { planner.lift(id) }
  }

  List.filled_by(all.size, id => planner.choice(id))
}

// Lists the travelers that move. Of two with the same score, the larger comes first, since it would
// cover more if it were lifted.
fn placing_order(all: [Traveler], take scores: List<Int>) -> List<Size> {
  // Carriers come before what they carry, so that it can follow their lead.
  for id, traveler in all {
    if traveler.carrier is some(carrier) { scores[id] += scores[carrier.id] + 1 }
  }

  var order = List.filled_by(all.size, id => Size(id))
  order.retain(id => all[id].moves())
  order.sort_by(id => (scores[id], -all[id].straight.to.area()))
  order
}

data Course { bend: Bend = :straight, layer: Size = 0 }

// A box that's on a layer.
data Occupant { id: Size, route: Route, is_bent: Bool = false }

type Planner {
  all: [Traveler],
  limits: Limits,
  placed: List<(Course, Route)?>,
  layers: List<List<Occupant>>,
  schedule: Schedule,
}

// The boxes that don't move start out on the ground.
fn Planner.new(all: [Traveler], limits: Limits) -> Planner {
  var placed = List<(Course, Route)?>(), ground = List<Occupant>()
  for id, traveler in all {
    placed.push(if traveler.moves() { none } else { (Course {}, traveler.straight) })
    if not traveler.moves() { ground.push(Occupant { id, route: traveler.straight }) }
  }

  Planner { limits, placed, layers: [ground], schedule: Schedule(all.size, limits.waves), all }
}

fn Planner.placement(self, id: Size) -> (Course, Route) {
  @placed[id] else panic("a box is placed before what it carries, and before the plan is read")
}

fn Planner.choice(self, id: Size) -> Choice {
  (course, _) = @placement(id)
  Choice { bend: course.bend, wave: @schedule.waves[id], layer: course.layer }
}

// Returns the course of a box's carrier, which is the one that the box would rather take.
fn Planner.carried_course(self, id: Size) -> Course {
  carrier = @all[id].carrier else return Course {}
  (course, _) = @placement(carrier.id)

  // A box that sticks out of its carrier may have no room for the same bend.
  if @all[id].straight.bent(course.bend) is none { Course { layer: course.layer } } else { course }
}

fn Planner.follow_carrier(edit self, id: Size) -> Bool {
  if @all[id].carrier is some(carrier) and @placed[carrier.id] is none { return false }
  @place(id, @carried_course(id))
}

fn Planner.bend(edit self, id: Size) -> Bool {
  if not @limits.may_bend or @all[id].is_anchored or @all[id].carrier?.tie == :riding {
    return false
  }

  layer = @carried_course(id).layer
  straight = @all[id].straight
  (across, down) = straight.travel()
  var bends: List<Bend> = if across > 0 and down > 0 { [:across_first, :down_first] } else { [] }
  bends.append(
    sidesteps.propose(straight, @limits.max_sidestep_percent, route => @obstacles(id, route, layer))
  )
  for bend in bends {
    if @place(id, Course { bend, layer }) { return true }
  }

  false
}

// Returns a rectangle that covers the routes of all the boxes that this one would run into. Boxes
// that bend are left out, or each detour would go around the last, ever further from the layout.
fn Planner.obstacles(self, id: Size, route: Route, layer: Size) -> Rect? {
  var cover: Rect? = none
  for other in @layers[layer] {
    if not other.is_bent and @must_watch(id, route, other) and not route.can_go_with(other.route) {
      cover = other.route.hull.hull(cover else other.route.hull)
    }
  }

  cover
}

// Whether a box on this route comes near one that it must avoid.
fn Planner.must_watch(self, id: Size, route: Route, other: Occupant) -> Bool {
  not route.hull.is_beside(other.route.hull) and @all[id].change.must_avoid(@all[other.id].change)
}

fn Planner.lift(edit self, id: Size) {
  course = @carried_course(id)
  for layer in course.layer + 1..@layers.size {
    if @place(id, Course { ..course, layer }) { return }
  }

  @layers.push([])
  if not @place(id, Course { ..course, layer: @layers.size - 1 }) {
    panic("a new layer has nothing to avoid, and a box can always go with its carrier")
  }
}

// Returns false, and changes nothing, if the box doesn't fit.
fn Planner.place(edit self, id: Size, course: Course) -> Bool {
  route = @all[id].straight.bent(course.bend) else return false
  links = @links(id, route, course.layer) else return false
  if not @schedule.add(id, links) { return false }
  @layers[course.layer].push(Occupant { id, route, is_bent: course.bend != :straight })
  @placed[id] = (course, route)
  true
}

// Returns what a box's carrier and the others on a layer allow it, or none if it's blocked in any
// order.
fn Planner.links(self, id: Size, route: Route, layer: Size) -> List<Link>? {
  var links = List<Link>()
  if @all[id].carrier is some(carrier) {
    orders = @carried_orders(route, carrier)
    if orders == no_order { return none }
    if orders != any_order { links.push(Link { other: carrier.id, orders }) }
  }

  for other in @layers[layer] {
    if not @must_watch(id, route, other) { continue }
    orders = route.safe_orders(other.route)
    if orders == no_order { return none }
    if orders != any_order { links.push(Link { other: other.id, orders }) }
  }

  links
}

fn Planner.carried_orders(self, route: Route, carrier: Carrier) -> Orders {
  (course, outer) = @placement(carrier.id)
  match carrier.tie {
    :riding => only_together
    :loose => any_order
    :inside => {
      // A box that copies its carrier's bend would look lost if it did so in another wave.
      orders = route.enclosed_orders(outer)
      if course.bend == :straight {
        orders
      } else {
        Orders { ..no_order, together: orders.together }
      }
    }
  }
}
