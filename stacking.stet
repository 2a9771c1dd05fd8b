// Decides what's drawn above what while the boxes move.
//
// Neither layout's order will do. A card on its way from one column to another has to be above
// both, and each layout only puts it above one.

part proofs/stacking

import ./layouts { Change, is_sound }

pub data Height { level: Size, is_lifted: Bool }

// Stacks the boxes by the layers that they're on. A box is raised to its parents' layers, or a
// lifted parent would hide it.
pub fn heights(changes: Map<Text, Change>, layer_of: fn(Str) -> Size) -> Map<Text, Height> {
  proved require is_sound(changes, :after)

  claim never panics
  claim terminates
  claim are_stacked(result, changes)
  claim every key, height in result {
    if layer_of(key) > 0 { height.is_lifted }
  }

  claim if every key, _ in changes { layer_of(key) == 0 } {
    every _, height in result { not height.is_lifted }
  }

  order = moving_order(changes)
  var layers = Map<Text, Size>()
  for i, key in order {
    invariant layers.keys() == order[..i]
    invariant if every each, _ in changes { layer_of(each) == 0 } {
      every _, layer in layers { layer == 0 }
    }

    invariant every each, layer in layers { layer >= layer_of(each) }
    invariant every each, layer in layers {
      if new_parent(changes, each) is some(parent) {
        layers.get(parent) is some(under) and under <= layer
      }
    }

    inherited = changes[key].parents().filter_map(parent => layers.get(parent)).max() else 0
    layers[key] = max(layer_of(key), inherited)
  }

  entries = layers.entry_list().sorted_by(each => each.value)
  var found = Map<Text, Height>()
  for level, entry in entries {
    invariant every j in 0..level {
      found.get(entries[j].key) == Height { level: j, is_lifted: entries[j].value > 0 }
    }

    invariant every key, _ in found { entries[..level].any(each => each.key == key) }

    found[entry.key] = Height { level, is_lifted: entry.value > 0 }
  }

  found
}

// Returns the keys from the bottom up. They're in the new layout's order, except that a box is held
// back until its old parent has been drawn too.
fn moving_order(changes: Map<Text, Change>) -> List<Text> {
  proved require is_sound(changes, :after)

  claim never panics
  claim terminates
  claim result.all_distinct(key => key)
  claim every key: Text { result.has(key) == changes.has(key) }
  claim has_parents_first(result, changes)

  wanted = changes.keys().sorted_by(key => new_level(changes, key))
  prove every key: Text { wanted.has(key) == changes.has(key) }
  var order = Set<Text>(), waiting_for = Map<Text, List<Text>>()
  for next in wanted { draw_or_hold(edit order, edit waiting_for, next, changes) }

  // No boxes wait in a circle, so this finds none left to draw. That's only tested, and this loop
  // is how the proof knows that every box is drawn.
  for i, key in wanted {
    invariant every each in order { changes.has(each) }
    invariant every each in wanted[..i] { order.has(each) }

    prove if new_parent(changes, key) is some(parent) { wanted[..i].has(parent) }
    draw(edit order, key, changes)
  }

  order.keys()
}

// A box that leaves can't be seen by then, so it goes at the bottom.
fn new_level(changes: Map<Text, Change>, key: Str) -> Int { changes.get(key)?.after?.level else -1 }

// Draws a box if its parents have been drawn, and then those that were waiting for it, in the new
// layout's order.
fn draw_or_hold(
  edit order: Set<Text>,
  edit waiting_for: Map<Text, List<Text>>,
  next: Text,
  changes: Map<Text, Change>,
) {
  proved require changes.has(next) and is_partly_ordered(changes, order, waiting_for)

  claim never panics
  claim terminates
  claim is_partly_ordered(changes, order, waiting_for)

  var ready = Heap<Ready>()
  ready.push((new_level(changes, next), next), is_lower)
  while ready.pop(is_lower) is some((_, key)) {
    invariant is_partly_ordered(changes, order, waiting_for)
    invariant every each in ready.items() { changes.has(each.1) }
    decreases (changes.size - order.size, ready.items().size)

    proof pigeonhole(order.keys(), each => each, changes.keys())
    if awaited_parent(changes, order, key) is some(parent) {
      waiting_for.get_or_insert(parent, []).push(key)
    } else {
      draw(edit order, key, changes)
      for child in waiting_for.swap_remove(key) else [] {
        ready.push((new_level(changes, child), child), is_lower)
      }
    }
  }
}

// Returns a parent that has to be drawn before this box can be. If the nesting turns inside out,
// the old parent is waiting for the box, and then the new nesting wins.
fn awaited_parent(changes: Map<Text, Change>, order: Set<Text>, key: Text) -> Text? {
  proved require changes.has(key)

  claim never panics
  claim terminates
  claim if result is some(parent) {
    not order.has(parent)
  } else if new_parent(changes, key) is some(parent) {
    order.has(parent)
  }

  change = changes[key]
  if change.after?.parent is some(parent) and not order.has(parent) { return parent }
  old_parent = try change.before?.parent
  if order.has(old_parent) or is_held_by(changes, old_parent, key) { none } else { old_parent }
}

// Whether parents lead from one box to another, taking each step in either layout. It's written
// out since `graph.reachable` isn't proved to end.
fn is_held_by(changes: Map<Text, Change>, inner: Text, outer: Str) -> Bool {
  claim never panics
  claim terminates

  var seen = Set.of([inner]), pending: List<Text> = [inner]
  for _ in 0..changes.size {
    key = pending.pop() else break
    for parent in changes.get(key)?.parents() else [] {
      if parent == outer { return true }
      if seen.add(parent) { pending.push(parent) }
    }
  }

  false
}

// A box's new level and its key.
type Ready = (Int, Text)

fn is_lower(a: Ready, b: Ready) -> Bool { a.0 < b.0 }

fn draw(edit order: Set<Text>, key: Text, changes: Map<Text, Change>) {
  proved require has_parents_first(order.keys(), changes)
  proved require if new_parent(changes, key) is some(parent) { order.has(parent) }

  claim has_parents_first(order.keys(), changes)
  claim every each: Text { order.has(each) == (each == key or (old order).has(each)) }

  order.add(key)
}

// Each box has its own level, the lifted ones are above the rest, and each box is above its new
// parent and is lifted along with it.
pub spec fn are_stacked(found: Map<Text, Height>, changes: Map<Text, Change>) -> Bool {
  (every key: Text { found.has(key) == changes.has(key) }) and every key, own in found {
    every other, theirs in found {
      (key == other or own.can_stack_with(theirs))
        and if new_parent(changes, key) == other { own.rests_on(theirs) }
    }
  }
}

pub spec fn Height.can_stack_with(self, other: Height) -> Bool {
  @level != other.level and if @is_lifted and not other.is_lifted { @level > other.level }
}

pub spec fn Height.rests_on(self, parent: Height) -> Bool {
  @level > parent.level and (@is_lifted or not parent.is_lifted)
}

spec fn new_parent(changes: Map<Text, Change>, key: Str) -> Text? {
  changes.get(key)?.after?.parent
}
