// Decides what's drawn above what while the boxes move.
//
// Neither layout's order will do. A card on its way from one column to another has to be above
// both, and each layout only puts it above one.

part proofs/stacking

import ./layouts { Change, is_sound }
import ./old_parents
import ./sheets { Sheet }

pub data Height { level: Size, is_lifted: Bool }

// Stacks the boxes by the layers that they're on. A box is raised to the layers of its parents
// and of all that it covers, or those would hide it if they were lifted.
pub fn heights(changes: Map<Text, Change>, layer_of: fn(Str) -> Size) -> Map<Text, Height> {
  proved require is_sound(changes, :after)

  claim never panics
  claim terminates
  claim are_stacked(result, changes)
  claim every key, height in result {
    if layer_of(key) > 0 { height.is_lifted }
  }

  claim if every key, _ in changes { layer_of(key) == 0 } {
    every _, height in result { not height.is_lifted }
  }

  all = sheets.list(changes)
  order = moving_order(all, old_parents.kept(all, changes))
  layers = raised_layers(all, order, layer_of)
  boxes = order.filter(id => not all[id].is_lid).sorted_by(id => layers[id])
  var found = Map<Text, Height>()
  for level, id in boxes {
    found[all[id].key] = Height { level, is_lifted: layers[id] > 0 }
  }

  found
}

fn raised_layers(all: [Sheet], order: [Size], layer_of: fn(Str) -> Size) -> List<Size> {
  var layers = List.filled(all.size, Size(0)), lifted = List<Size>()
  for id in order {
    sheet = all[id]
    var layer = layer_of(sheet.key)
    if sheet.old_parent is some(parent) { layer = max(layer, layers[parent]) }
    for lower in lifted {
      if layers[lower] > layer and sheet.rests_on(all[lower]) { layer = layers[lower] }
    }

    layers[id] = layer
    if layer > 0 { lifted.push(id) }
  }

  layers
}

// Returns the sheets from the bottom up. They're in the new layout's order, except that a box is
// held back until its old parent has been drawn too, and so is all that rests on it.
fn moving_order(all: [Sheet], kept_parents: [Size?]) -> List<Size> {
  var order = Set<Size>(), waiting_for = Map<Size, List<Size>>(), held = List<Size>()
  for next, sheet in all {
    draw_or_hold(edit order, edit waiting_for, next, held, all, kept_parents)
    if not order.has(next) and sheet.is_in_new_layout() { held.push(next) }
  }

  // No sheets wait in a circle, so this finds none left to draw. That's only tested, and this loop
  // is how the proof knows that every sheet is drawn.
  for id in 0..all.size { order.add(id) }

  order.keys()
}

// Draws a sheet if all that goes under it has been drawn, and then those that were waiting for it,
// in the new layout's order. `held` has the earlier sheets that had to wait.
fn draw_or_hold(
  edit order: Set<Size>,
  edit waiting_for: Map<Size, List<Size>>,
  next: Size,
  held: [Size],
  all: [Sheet],
  kept_parents: [Size?],
) {
  var ready = Heap<Size>()
  ready.push(next, is_lower)
  while ready.pop(is_lower) is some(id) {
    awaited = if kept_parents[id] is some(parent) and not order.has(parent) {
      some(parent)
    } else {
      held.last_where(lower => all[id].rests_on(all[lower]) and not order.has(lower))
    }

    if awaited is some(lower) {
      waiting_for.get_or_insert(lower, []).push(id)
    } else {
      order.add(id)
      for upper in waiting_for.swap_remove(id) else [] { ready.push(upper, is_lower) }
    }
  }
}

fn is_lower(a: Size, b: Size) -> Bool { a < b }

// Each box has its own level, the lifted ones are above the rest, and each box is above its new
// parent and is lifted along with it.
pub spec fn are_stacked(found: Map<Text, Height>, changes: Map<Text, Change>) -> Bool {
  (every key: Text { found.has(key) == changes.has(key) }) and every key, own in found {
    every other, theirs in found {
      (key == other or own.can_stack_with(theirs))
        and if new_parent(changes, key) == other { own.rests_on(theirs) }
    }
  }
}

pub spec fn Height.can_stack_with(self, other: Height) -> Bool {
  @level != other.level and if @is_lifted and not other.is_lifted { @level > other.level }
}

pub spec fn Height.rests_on(self, parent: Height) -> Bool {
  @level > parent.level and (@is_lifted or not parent.is_lifted)
}

spec fn new_parent(changes: Map<Text, Change>, key: Str) -> Text? {
  changes.get(key)?.after?.parent
}
