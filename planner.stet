// Chooses how each box travels.
//
// Boxes are placed one at a time, each in a wave that keeps it clear of the others on its layer.
// Layer 0 is the ground. A box that doesn't fit there tries to bend, and failing that is lifted to
// the lowest layer where it does fit. So the boxes that come last are the ones that give way.
// A box that's lifted already starts from layer 1, so those on the ground needn't mind it.

part proofs/planner

import ./fences { Fence }
import ./geometry { Rect }
import ./layouts { Change, are_quiet, is_sound }
import ./routes { Bend, Orders, Route, any_order, no_order, only_together }
import ./schedule { Link, Schedule }
import ./sidesteps
import ./travelers { Carrier, Traveler, follow_carriers }

pub data Limits { waves: Size, may_bend: Bool, max_sidestep_percent: u16 }
pub data Choice { bend: Bend, wave: Size, layer: Size }

// The choice of a box that isn't bent, delayed or lifted.
pub const plain = Choice { bend: :straight, wave: 0, layer: 0 }

// Returns a choice for each box that's in both layouts. It tries two orders, as each often beats
// the other: a box that's in the way of many is the best to lift, and one that goes far has room to
// bend.
pub fn choose(changes: Map<Text, Change>, limits: Limits) -> Map<Text, Choice> {
  proved require is_sound(changes, :after) and limits.waves >= 1

  claim never panics
  claim terminates
  claim are_safe(result, changes) and stay_in_panes(result, changes)
  claim keep_lifts(result, changes)
  claim if are_quiet(changes) {
    every _, choice in result { choice == plain }
  }

  all = travelers.list(changes)
  proof quiet_boxes_go_together(all, changes)
  proof pigeonhole(all, each => each.key, changes.keys())
  var best = place_all(all, obstruction(all), limits)
  if lift_count(all, best) > 0 {
    other = place_all(all, all.map(each => Score(each.straight.slide(:middle).length())), limits)
    if lift_count(all, other) < lift_count(all, best) { best = other }
  }

  var choices = Map<Text, Choice>()
  for id, each in all {
    invariant every k in 0..id { choices.get(all[k].key) == best[k] }

    choices[each.key] = best[id]
  }

  choices
}

// A box that's in only one layout has no choice, and is on the ground.
pub fn layer_of(choices: Map<Text, Choice>, key: Str) -> Size { choices.get(key)?.layer else 0 }

// Counts the boxes that are lifted, and weren't at the start.
fn lift_count(all: [Traveler], choices: [Choice]) -> Size {
  proved require choices.size == all.size

  var count: Size = 0
  for id, choice in choices {
    if choice.layer > 0 and not all[id].change.starts_lifted() { count += 1 }
  }

  count
}

// A score can reach the cube of the number of boxes, which may not fit in an Int.
type Score = i128

// A Map has fewer entries than this.
const max_boxes = 1 << 32

// Scores each traveler by how many others it's in the way of.
fn obstruction(all: [Traveler]) -> List<Score> {
  proved require all.size <= max_boxes

  claim never panics
  claim are_scores(result, all)

  var scores = List.filled(all.size, Score(0))
  hulls = travelers.hulls(all)
  for i, own in all {
    if not own.moves() { continue }
    for j in 0..all.size {
      invariant scores.size == all.size and are_counted(scores, i, j)

      if not travelers.is_rival(all, hulls, i, j) { continue }
      if own.lowest_layer() != all[j].lowest_layer() { continue }

      // A collision that no delay can prevent counts for more than any number of others.
      weight = if own.straight.safe_orders(all[j].straight) == no_order { all.size } else { 1 }
      scores[i] += weight
      scores[j] += weight
    }
  }

  scores
}

// The travelers with the highest scores are the ones that give way.
fn place_all(all: [Traveler], scores: [Score], limits: Limits) -> List<Choice> {
  proved require are_travelers(all) and are_scores(scores, all) and limits.waves >= 1

  claim never panics
  claim terminates
  claim keep_apart(all, result) and keep_to_panes(all, result) and stay_lifted(all, result)
  claim if can_go_together(all) { result.all(choice => choice == plain) }

  var planner = Planner(all, limits)
  order = placing_order(all, scores)

  // Every box that can go without a detour of its own is placed first, so no detour takes its room.
  var stuck = List<Size>()
  for i, id in order {
    invariant planner.all == all and planner.has_yet_to_place(stuck + order[i..])
    invariant if can_go_together(all) { planner.is_plain() and stuck.is_empty() }

    if not planner.follow_carrier(id) { stuck.push(id) }
  }

  for i, id in stuck {
    invariant planner.all == all and planner.has_yet_to_place(stuck[i..])

    if not planner.follow_carrier(id) and not planner.bend(id) { planner.lift(id) }
  }

  planner.choices()
}

// The lowest sort key is placed first. It's a score, and then the area negated: of two with the
// same score, the larger comes first, since it would cover more if it were lifted.
type SortKey = (Score, Int)

const lowest_sort_key: SortKey = (0, Int.min_value())

// Lists the travelers that move.
fn placing_order(all: [Traveler], scores: [Score]) -> List<Size> {
  proved require follow_carriers(all) and are_scores(scores, all)

  claim never panics
  claim has_carriers_first(result, all)
  claim every id, each in all { result.has(id) == each.moves() }

  // Carriers come before what they carry, so that it can follow their lead. One that stands still
  // is in its place already, so it adds nothing to their sort keys.
  var sort_keys = List<SortKey>()
  for id, traveler in all {
    invariant every k, sort_key in sort_keys { 0 <= sort_key.0 <= (k + 1) * max_score }
    invariant every k in 0..id {
      if all[k].carrier is some(carrier) { sort_keys[k] >= sort_keys[carrier.id] }
    }

    carried = if traveler.carrier is some(carrier) {
      sort_keys[carrier.id]
    } else {
      lowest_sort_key
    }

    own = (carried.0 + scores[id], -traveler.straight.to.area())
    sort_keys.push(if traveler.moves() and own > carried { own } else { carried })
  }

  var order = List.filled_by(all.size, id => Size(id))
  order.retain(id => all[id].moves())
  order.sort_by(id => sort_keys[id])
  order
}

data Course { bend: Bend = :straight, layer: Size = 0 }

fn Course.lowest(traveler: Traveler) -> Course { Course { layer: traveler.lowest_layer() } }

// A box that's on a layer.
data Occupant { id: Size, route: Route, is_bent: Bool = false }

type Planner {
  all: [Traveler],
  limits: Limits,
  fences: List<Fence>,
  placed: List<(Course, Route)?>,
  layers: List<List<Occupant>>,
  schedule: Schedule,
}
  claim are_travelers(@all) and @schedule.is_sound()
  claim @placed.size == @all.size and @schedule.waves.size == @all.size
  claim fences.are_fences(@fences, @all) and are_fenced(@placed, @fences)
  claim are_placed(@all, @placed, @layers)
  claim are_linked(@all, @placed, @schedule)

// The boxes that don't move start out in place, each on its lowest layer.
fn Planner.new(all: [Traveler], limits: Limits) -> Planner {
  proved require are_travelers(all) and limits.waves >= 1

  claim never panics
  claim result.all == all and if can_go_together(all) { result.is_plain() }
  claim every id, each in all { (result.placed[id] is none) == each.moves() }

  var placed = List<(Course, Route)?>(), layers = List.filled(2, List<Occupant>())
  for id, traveler in all {
    invariant every k, each in placed {
      each == if all[k].moves() { none } else { some((Course.lowest(all[k]), all[k].straight)) }
    }

    course = Course.lowest(traveler)
    placed.push(if traveler.moves() { none } else { (course, traveler.straight) })
    if not traveler.moves() {
      layers[course.layer].push(Occupant { id, route: traveler.straight })
    }
  }

  Planner {
    limits,
    fences: fences.list(all),
    placed,
    layers,
    schedule: Schedule(all.size, limits.waves),
    all,
  }
}

fn Planner.placement(self, id: Size) -> (Course, Route) {
  @placed[id] else panic("a box is placed before what it carries, and before the plan is read")
}

fn Planner.choices(self) -> List<Choice> {
  proved require @placed.all(each => each is not none)

  claim never panics
  claim keep_apart(@all, result) and keep_to_panes(@all, result) and stay_lifted(@all, result)
  claim if @is_plain() { result.all(choice => choice == plain) }

  found = List.filled_by(@all.size, id => {
    (course, _) = @placement(id)
    Choice { bend: course.bend, wave: @schedule.waves[id], layer: course.layer }
  })

  proof @links_keep_apart(found)
  proof @fences_keep_to_panes(found)
  found
}

// Returns the course of a box's carrier, which is the one that the box would rather take.
fn Planner.carried_course(self, id: Size) -> Course {
  carrier = @all[id].carrier else return Course.lowest(@all[id])
  (course, _) = @placement(carrier.id)
  layer = max(course.layer, @all[id].lowest_layer())

  // A box that sticks out of its carrier may have no room for the same bend.
  if @all[id].straight.bent(course.bend) is none {
    Course { layer }
  } else {
    Course { ..course, layer }
  }
}

fn Planner.follow_carrier(edit self, id: Size) -> Bool {
  proved require id < @placed.size and @placed[id] is none

  claim never panics
  claim terminates
  claim @has_tried(old self, id, result)
  claim if can_go_together(@all) and (old self).is_plain() and (old self).is_next(id) {
    result and @is_plain()
  }

  if @all[id].carrier is some(carrier) and @placed[carrier.id] is none { return false }
  @place(id, @carried_course(id))
}

fn Planner.bend(edit self, id: Size) -> Bool {
  proved require @is_next(id)

  claim never panics
  claim terminates
  claim @has_tried(old self, id, result)

  if not @limits.may_bend or @all[id].is_anchored or @all[id].carrier?.tie == :riding {
    return false
  }

  // A box that's lifted apart from its carrier waits for others that are, or passes above them.
  layer = if @all[id].carrier is some(carrier) { @placement(carrier.id).0.layer } else { 0 }
  if layer < @all[id].lowest_layer() { return false }
  straight = @all[id].straight
  (across, down) = straight.travel()
  var bends: List<Bend> = if across > 0 and down > 0 { [:across_first, :down_first] } else { [] }
  bends.append(
    sidesteps.propose(straight, @limits.max_sidestep_percent, route => @obstacles(id, route, layer))
  )
  bends.retain(bend => @fences[id].allows(bend))
  for bend in bends {
    invariant @has_tried(old self, id, false)

    if @place(id, Course { bend, layer }) { return true }
  }

  false
}

// Returns a rectangle that covers the routes of all the boxes that this one would run into. Boxes
// that bend are left out, or each detour would go around the last, ever further from the layout.
fn Planner.obstacles(self, id: Size, route: Route, layer: Size) -> Rect? {
  var cover: Rect? = none
  for other in @layers[layer] {
    if not other.is_bent and @must_watch(id, route, other) and not route.can_go_with(other.route) {
      cover = other.route.hull.hull(cover else other.route.hull)
    }
  }

  cover
}

// Whether a box on this route comes near one that it must avoid.
fn Planner.must_watch(self, id: Size, route: Route, other: Occupant) -> Bool {
  not route.hull.is_beside(other.route.hull) and @all[id].change.must_avoid(@all[other.id].change)
}

fn Planner.lift(edit self, id: Size) {
  proved require @is_next(id)

  claim never panics
  claim terminates
  claim @all == old @all and @has_placed(old self, id)

  course = @carried_course(id)
  for layer in course.layer + 1..@layers.size {
    invariant @has_tried(old self, id, false)

    if @place(id, Course { ..course, layer }) { return }
  }

  @layers.push([])
  proof @can_follow_carrier(id)
  if not @place(id, Course { ..course, layer: @layers.size - 1 }) {
    panic("a new layer has nothing to avoid, and a box can always go with its carrier")
  }
}

// Returns false, and changes nothing, if the box doesn't fit.
fn Planner.place(edit self, id: Size, course: Course) -> Bool {
  proved require @is_next(id) and @all[id].lowest_layer() <= course.layer < @layers.size
  proved require @fences[id].in_panes.allows(course.bend)

  claim never panics
  claim terminates
  claim @has_tried(old self, id, result)
  claim if (old @layers)[course.layer].is_empty()
      and (old self).can_go_with_carrier(id, course.bend) {
    result
  }

  claim if can_go_together(@all) and (old self).is_plain() and course == Course {} {
    result and @is_plain()
  }

  route = @all[id].straight.bent(course.bend) else return false
  links = @links(id, route, course.layer) else return false
  spec earlier = self
  if not @schedule.add(id, links) { return false }
  proof earlier.links_are_kept(id, course, route, links, @schedule)
  @layers[course.layer].push(Occupant { id, route, is_bent: course.bend != :straight })
  @placed[id] = (course, route)
  true
}

// Returns what a box's carrier and the others on a layer allow it, or none if it's blocked in any
// order.
fn Planner.links(self, id: Size, route: Route, layer: Size) -> List<Link>? {
  proved require @is_next(id) and layer < @layers.size

  claim never panics
  claim if result is some(found) {
    (every link in found {
      link.other < @placed.size and @placed[link.other] is not none
    }) and every other in @layers[layer] { @is_minded(id, route, other, found) }
  }

  claim if @layers[layer].is_empty() and @suits_carrier(id, route) {
    result is some(found)
      and every link in found { link.orders.together and link.other == @all[id].carrier?.id }
  }

  claim if can_go_together(@all) and @is_plain() and route == @all[id].straight {
    result is some(found) and found.all(link => link.orders.together)
  }

  var links = List<Link>()
  if @all[id].carrier is some(carrier) {
    orders = @carried_orders(route, carrier)
    if orders == no_order { return none }
    if orders != any_order { links.push(Link { other: carrier.id, orders }) }
  }

  for other in @layers[layer] {
    invariant if can_go_together(@all) and @is_plain() and route == @all[id].straight {
      links.all(link => link.orders.together)
    }

    if not @must_watch(id, route, other) { continue }
    orders = route.safe_orders(other.route)
    if orders == no_order { return none }
    if orders != any_order { links.push(Link { other: other.id, orders }) }
  }

  links
}

fn Planner.carried_orders(self, route: Route, carrier: Carrier) -> Orders {
  (course, outer) = @placement(carrier.id)
  match carrier.tie {
    :riding => only_together
    :loose => any_order
    :inside => {
      // A box that copies its carrier's bend would look lost if it did so in another wave.
      orders = route.enclosed_orders(outer)
      if course.bend == :straight {
        orders
      } else {
        Orders { ..no_order, together: orders.together }
      }
    }
  }
}

// All that `choose` promises.
pub spec fn suit(choices: Map<Text, Choice>, changes: Map<Text, Change>) -> Bool {
  are_safe(choices, changes)
    and stay_in_panes(choices, changes)
    and keep_lifts(choices, changes)
    and if are_quiet(changes) {
      every _, choice in choices { choice == plain }
    }
}

// Each box that's in both layouts has a bend that it can take, and boxes on the same layer go in an
// order that keeps them apart if they must be.
pub spec fn are_safe(choices: Map<Text, Choice>, changes: Map<Text, Change>) -> Bool {
  (every key, change in changes {
    if change.stays() {
      choices.get(key) is some(choice) and choice.route(change) is not none
    }
  })
    and every key, a in changes {
      every other, b in changes {
        if key != other and choices.get(key) is some(own) and choices.get(other) is some(theirs) {
          are_safe_pair(a, own, b, theirs)
        }
      }
    }
}

pub spec fn are_safe_pair(a: Change, own: Choice, b: Change, theirs: Choice) -> Bool {
  if a.is_move()
      and a.must_avoid(b)
      and own.layer == theirs.layer
      and own.route(a) is some(first)
      and theirs.route(b) is some(second) {
    first.safe_orders(second).allow(own.wave, theirs.wave)
  }
}

pub spec fn keep_lifts(choices: Map<Text, Choice>, changes: Map<Text, Change>) -> Bool {
  every key, change in changes {
    if change.starts_lifted() and choices.get(key) is some(choice) { choice.layer > 0 }
  }
}

pub spec fn stay_in_panes(choices: Map<Text, Choice>, changes: Map<Text, Change>) -> Bool {
  every key, own in changes {
    every _, pane in changes {
      if choices.get(key) is some(choice) { choice.keeps_to(own, pane) }
    }
  }
}

spec fn Choice.keeps_to(self, own: Change, pane: Change) -> Bool {
  if @route(own) is some(route) { keeps_to(route, own, pane) }
}

// If a box starts and ends within a still box that it's nested in, its whole route is within that.
pub spec fn keeps_to(route: Route, own: Change, pane: Change) -> Bool {
  if pane.always_holds(own)
      and pane.slide() is some(place)
      and own.slide() is some(slide)
      and slide.is_within_still(place) {
    route.is_within(place.from)
  }
}

pub spec fn Choice.route(self, change: Change) -> Route? {
  before = change.before else return none
  after = change.after else return none
  Route.straight(before.rect, after.rect).bent(@bend)
}
