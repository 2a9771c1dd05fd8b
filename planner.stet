// Chooses how each box travels.
//
// Boxes are placed one at a time, each in a wave that keeps it clear of the others on its layer.
// Layer 0 is the ground, and a box that doesn't fit there is lifted to the lowest layer where it
// does. The boxes that are in the way of the most others come last, so they're the ones that give
// way.

import ./layouts { Change }
import ./routes { any_order, no_order, only_together }
import ./schedule { Link, Schedule }
import ./travelers { Traveler }

pub data Choice { wave: Size = 0, layer: Size = 0 }

// Returns a choice for each box that's in both layouts.
pub fn choose(changes: Map<Text, Change>, wave_limit: Size) -> Map<Text, Choice> {
  var planner = Planner(travelers.list(changes), wave_limit)
  for id in placing_order(planner.all) { planner.place_anywhere(id) }
  Map.of_pairs(List.filled_by(planner.all.size, id => (planner.all[id].key, planner.choice(id))))
}

// Lists the travelers that move. Of two that are equally in the way, the larger comes first, since
// it would cover more if it were lifted.
fn placing_order(all: [Traveler]) -> List<Size> {
  var obstructed = List.filled(all.size, 0)
  travelers.each_collision(all, (i, j) => {
    // A collision that no delay can prevent counts for more than any number of others.
    weight = if all[i].straight.safe_orders(all[j].straight) == no_order { all.size } else { 1 }
    obstructed[i] += weight
    obstructed[j] += weight
  })

  // Carriers come before what they carry, so that it can follow their lead.
  for id, traveler in all {
    if traveler.carrier is some(carrier) { obstructed[id] += obstructed[carrier.id] + 1 }
  }

  var order = List.filled_by(all.size, id => Size(id))
  order.retain(id => all[id].moves())
  order.sort_by(id => (obstructed[id], -all[id].straight.to.area()))
  order
}

type Planner {
  all: List<Traveler>,
  layer_of: List<Size>,
  layers: List<List<Size>>,
  schedule: Schedule,
}

fn Planner.choice(self, id: Size) -> Choice {
  Choice { wave: @schedule.waves[id], layer: @layer_of[id] }
}

// The boxes that don't move start out on the ground.
fn Planner.new(take all: List<Traveler>, wave_limit: Size) -> Planner {
  var ground = List<Size>()
  for id, traveler in all {
    if not traveler.moves() { ground.push(id) }
  }

  Planner {
    layer_of: List.filled(all.size, Size(0)),
    layers: [ground],
    schedule: Schedule(all.size, wave_limit),
    all,
  }
}

// This always ends, as a new layer has nothing to avoid, and a box can always go with its carrier.
fn Planner.place_anywhere(edit self, id: Size) {
  var layer = if @all[id].carrier is some(carrier) { @layer_of[carrier.id] } else { 0 }
  while not @place(id, layer) {
    layer += 1
    if layer == @layers.size { @layers.push([]) }
  }
}

// Returns false, and changes nothing, if the box doesn't fit.
fn Planner.place(edit self, id: Size, layer: Size) -> Bool {
  links = @links(id, layer) else return false
  if not @schedule.add(id, links) { return false }
  @layers[layer].push(id)
  @layer_of[id] = layer
  true
}

// Returns what a box's carrier and the others on a layer allow it, or none if it's blocked in any
// order.
fn Planner.links(self, id: Size, layer: Size) -> List<Link>? {
  own = @all[id]
  var links = List<Link>()
  if own.carrier is some(carrier) and @all[carrier.id].moves() {
    orders = match carrier.tie {
      :riding => only_together
      :inside => own.straight.enclosed_orders(@all[carrier.id].straight)
      :loose => any_order
    }

    links.push(Link { other: carrier.id, orders })
  }

  for other_id in @layers[layer] {
    other = @all[other_id]
    orders = own.straight.safe_orders(other.straight)
    if orders == any_order or not own.change.must_avoid(other.change) { continue }
    if orders == no_order { return none }
    links.push(Link { other: other_id, orders })
  }

  links
}
