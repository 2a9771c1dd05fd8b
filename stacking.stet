// Decides what's drawn above what while the boxes move.
//
// Neither layout's order will do. A card on its way from one column to another has to be above
// both, and each layout only puts it above one. So `heights` builds an order in these steps:
//
// 1. List the sheets in the new layout's order, which keeps every required bond.
// 2. Hold each box back until its old parents are drawn, except those that have to give way.
// 3. Raise each sheet to the highest layer of all that it rests on or is held back for. Those above
//    layer 0 are lifted, and go above the rest.
// 4. Raise each box above what it lies on, if both are lifted or neither is (piles.stet).
// 5. Number the boxes from the bottom up.
//
// If rules clash, the first of these wins:
//
// - A box is above all that it ends up nested in or covers, and is lifted along with that.
// - A box is above its old parents, and is lifted along with them.
// - A lifted box is above all that aren't.
// - Two boxes with any bond, if they're in order after step 3, stay so.
// - A box is above what it lies on. If only one of two can be, it's the one that starts higher.
// - Lifted boxes are in the order of their layers, and then all are in the new layout's order.

part piles, proofs/stacking

import bitset { BitSet }
import ./layouts { Change, InheritedParents, is_sound }
import ./looks { Height }
import ./old_parents
import ./planner { Choice, layer_of }
import ./sheets { Sheet }

// Returns each box's height, given the layers that the planner chose. The early boxes are the new
// ones that appear while the others move.
//
// This and `raised_layers` take no closure, or the claims on `plan` would be proved "only for the
// closures and arguments that this program passes".
pub fn heights(
  changes: Map<Text, Change>,
  inherited: InheritedParents,
  early: Set<Text>,
  choices: Map<Text, Choice>,
) -> Map<Text, Height> {
  proved require is_sound(changes, :after)

  claim never panics
  claim terminates
  claim are_stacked(result, changes) and are_covered(result, changes)
  claim are_covered_early(result, changes, early)
  claim every key, height in result {
    if layer_of(choices, key) > 0 { height.is_lifted }
  }

  claim if every key, _ in changes { layer_of(choices, key) == 0 } {
    every _, height in result { not height.is_lifted }
  }

  all = sheets.list(changes, inherited, early)
  unlifted = moving_order(all, old_parents.kept(all))

  // A lid is lifted only with what it rests on, which needn't include its own box.
  chosen: List<Size> =
    all.map(sheet => if sheet.is_lid() { 0 } else { layer_of(choices, sheet.key) })
  layers = raised_layers(all, unlifted, chosen)
  is_lifted = layers.map(layer => layer > 0)
  order = with_piles_kept(all, unlifted.sorted_by(id => layers[id]), is_lifted)
  found = stack(all, order, is_lifted)
  proof sheets_stack(found, changes, early, all, order, is_lifted)
  found
}

// Gives the boxes their levels: in this order, but with the lifted ones above the rest.
fn stack(all: [Sheet], order: [Size], is_lifted: [Bool]) -> Map<Text, Height> {
  proved require sheets.are_distinct(all) and is_lifted.size == all.size
  proved require order.all_distinct(id => id) and every id in order { id < all.size }

  claim never panics
  claim follow_order(result, all, order, is_lifted)

  boxes = order.filter(id => not all[id].is_lid()).sorted_by(id => is_lifted[id])
  var found = Map<Text, Height>()
  for level, id in boxes {
    invariant every j in 0..level {
      found.get(all[boxes[j]].key) == Height { level: j, is_lifted: is_lifted[boxes[j]] }
    }

    invariant every key, _ in found { boxes[..level].any(each => all[each].key == key) }

    found[all[id].key] = Height { level, is_lifted: is_lifted[id] }
  }

  found
}

// Returns each sheet's layer. An old parent that has given way, and so comes later, doesn't count.
fn raised_layers(all: [Sheet], order: [Size], chosen: [Size]) -> List<Size> {
  proved require sheets.are_in_order(all) and is_drawing_order(order, all)
  proved require chosen.size == all.size

  claim never panics
  claim are_raised(result, all)
  claim every id, layer in chosen { result[id] >= layer }
  claim if chosen.all(layer => layer == 0) { result.all(layer => layer == 0) }

  var layers = List.filled(all.size, Size(0)), lifted = List<Size>()
  for i, id in order {
    invariant every each, layer in layers { layer == 0 or lifted.has(each) }
    invariant every done in order[..i] {
      layers[done] >= chosen[done] and every lower, base in all {
        if all[done].must_rest_on(base) { layers[lower] <= layers[done] }
      }
    }

    sheet = all[id]
    var layer = chosen[id]
    for parent in sheet.old_parents { layer = max(layer, layers[parent]) }
    for j, lower in lifted {
      invariant layer >= chosen[id]
      invariant every each in lifted[..j] {
        if sheet.must_rest_on(all[each]) { layers[each] <= layer }
      }

      if layers[lower] > layer and sheet.must_rest_on(all[lower]) { layer = layers[lower] }
    }

    layers[id] = layer
    if layer > 0 { lifted.push(id) }
  }

  layers
}

// Returns the sheets from the bottom up. They're in the new layout's order, except that a box is
// held back until its old parents have been drawn too, and so is all that rests on it.
fn moving_order(all: [Sheet], kept_parents: [List<Size>]) -> List<Size> {
  proved require sheets.are_in_order(all) and kept_parents.size == all.size

  claim never panics
  claim terminates
  claim is_drawing_order(result, all)

  var order = Set<Size>(), waiting_for = Map<Size, List<Size>>(), held = List<Size>()
  for next, sheet in all {
    draw_or_hold(edit order, edit waiting_for, next, held, all, kept_parents)
    if not order.has(next) and sheet.is_in_new_layout() { held.push(next) }
  }

  // No sheets wait in a circle, so this finds none left to draw. That's only tested, and this loop
  // is how the proof knows that every sheet is drawn.
  for id in 0..all.size {
    invariant has_bases_first(order.keys(), all) and every each in 0..id { order.has(each) }

    draw(edit order, id, all)
  }

  order.keys()
}

// Draws a sheet if all that goes under it has been drawn, and then those that were waiting for it,
// in the new layout's order. `held` has the earlier sheets that had to wait.
fn draw_or_hold(
  edit order: Set<Size>,
  edit waiting_for: Map<Size, List<Size>>,
  next: Size,
  held: [Size],
  all: [Sheet],
  kept_parents: [List<Size>],
) {
  proved require sheets.are_in_order(all) and kept_parents.size == all.size and next < all.size
  proved require is_partly_ordered(all, order, waiting_for, next)
  proved require are_drawn_or_held(all, order, held, next)

  claim never panics
  claim terminates
  claim is_partly_ordered(all, order, waiting_for, next + 1)
  claim are_drawn_or_held(all, order, held, next)

  var ready = Heap<Size>()
  ready.push(next, is_lower)
  while ready.pop(is_lower) is some(id) {
    invariant is_partly_ordered(all, order, waiting_for, next + 1)
    invariant are_drawn_or_held(all, order, held, next)
    invariant every each in ready.items() { each <= next }
    decreases (all.size - order.size, ready.items().size)

    proof pigeonhole_in_range(order.keys(), each => each, 0, all.size)
    awaited = kept_parents[id].last_where(parent => not order.has(parent))
      else held.last_where(lower => all[id].must_rest_on(all[lower]) and not order.has(lower))

    if awaited is some(lower) {
      waiting_for.get_or_insert(lower, []).push(id)
    } else {
      draw(edit order, id, all)
      for upper in waiting_for.swap_remove(id) else [] { ready.push(upper, is_lower) }
    }
  }
}

fn is_lower(a: Size, b: Size) -> Bool { a < b }

fn draw(edit order: Set<Size>, id: Size, all: [Sheet]) {
  proved require id < all.size and has_bases_first(order.keys(), all)
  proved require every lower, sheet in all {
    if all[id].must_rest_on(sheet) { order.has(lower) }
  }

  claim has_bases_first(order.keys(), all)
  claim every each: Size { order.has(each) == (each == id or (old order).has(each)) }

  order.add(id)
}

// Each box has its own level, the lifted ones are above the rest, and each box is above all that
// it ends up nested in, and is lifted along with that.
pub spec fn are_stacked(found: Map<Text, Height>, changes: Map<Text, Change>) -> Bool {
  (every key: Text { found.has(key) == changes.has(key) }) and every key, own in found {
    every other, theirs in found {
      (key == other or own.can_stack_with(theirs))
        and if ends_up_in(changes, key, other) { own.rests_on(theirs) }
    }
  }
}

// Each box is above one that it covers and all that's nested in that, and is lifted along with
// them.
pub spec fn are_covered(found: Map<Text, Height>, changes: Map<Text, Change>) -> Bool {
  every upper, a in changes {
    every outer, b in changes {
      every lower, c in changes {
        if a.covers(b) and (lower == outer or b.always_holds(c)) {
          is_stacked_on(found, upper, lower)
        }
      }
    }
  }
}

// So it is by the new layout alone, if one of the two is early and the other is early or stays.
pub spec fn are_covered_early(
  found: Map<Text, Height>,
  changes: Map<Text, Change>,
  early: Set<Text>,
) -> Bool {
  every upper, a in changes {
    every outer, b in changes {
      every lower, c in changes {
        if meet_early(early.has(upper), a, early.has(lower), c)
            and a.ends_up_covering(b)
            and (lower == outer or b.ends_up_holding(c)) {
          is_stacked_on(found, upper, lower)
        }
      }
    }
  }
}

pub spec fn meet_early(is_early: Bool, own: Change, is_other_early: Bool, other: Change) -> Bool {
  (is_early and (is_other_early or other.stays())) or (is_other_early and own.stays())
}

spec fn is_stacked_on(found: Map<Text, Height>, upper: Str, lower: Str) -> Bool {
  found.get(upper) is some(own) and found.get(lower) is some(theirs) and own.rests_on(theirs)
}

spec fn ends_up_in(changes: Map<Text, Change>, inner: Str, outer: Str) -> Bool {
  changes.get(inner) is some(a) and changes.get(outer) is some(b) and b.ends_up_holding(a)
}
