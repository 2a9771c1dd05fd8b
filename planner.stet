// Chooses how each box travels.
//
// Boxes are placed one at a time, each so that it's clear of those already on its layer. Layer 0 is
// the ground, and a box that doesn't fit there is lifted to the lowest layer where it does. The
// boxes that are in the way of the most others come last, so they're the ones that give way.

import ./layouts { Change }
import ./travelers { Traveler }

pub data Choice { layer: Size = 0 }

// Returns a choice for each box that's in both layouts.
pub fn choose(changes: Map<Text, Change>) -> Map<Text, Choice> {
  var planner = Planner(travelers.list(changes))
  for id in placing_order(planner.all) { planner.place_anywhere(id) }
  Map.of_pairs(List.filled_by(planner.all.size, id => (planner.all[id].key, planner.choices[id])))
}

// Lists the travelers that move. Of two that are equally in the way, the larger comes first, since
// it would cover more if it were lifted.
fn placing_order(all: [Traveler]) -> List<Size> {
  var obstructed = List.filled(all.size, 0)
  travelers.each_collision(all, (i, j) => {
    obstructed[i] += 1
    obstructed[j] += 1
  })

  var order = List.filled_by(all.size, id => Size(id))
  order.retain(id => all[id].moves())
  order.sort_by(id => (obstructed[id], -all[id].straight.to.area()))
  order
}

type Planner { all: List<Traveler>, choices: List<Choice>, layers: List<List<Size>> }

// The boxes that don't move start out on the ground.
fn Planner.new(take all: List<Traveler>) -> Planner {
  var ground = List<Size>()
  for id, traveler in all {
    if not traveler.moves() { ground.push(id) }
  }

  Planner { choices: List.filled(all.size, Choice {}), layers: [ground], all }
}

// This always ends, as there's nothing to avoid on a new layer.
fn Planner.place_anywhere(edit self, id: Size) {
  var layer = Size(0)
  while not @place(id, layer) {
    layer += 1
    if layer == @layers.size { @layers.push([]) }
  }
}

// Returns false, and changes nothing, if the box doesn't fit.
fn Planner.place(edit self, id: Size, layer: Size) -> Bool {
  own = @all[id]
  for other_id in @layers[layer] {
    other = @all[other_id]
    if not own.straight.can_go_with(other.straight) and own.change.must_avoid(other.change) {
      return false
    }
  }

  @layers[layer].push(id)
  @choices[id] = Choice { layer }
  true
}
