// Reads the two layouts, and pairs up their boxes by key.

import ./geometry { Rect }
import ./nesting { Levels }

// A box in a layout. Its rectangle is in the layout's coordinates, and not its parent's. It's drawn
// above its parent, and above the siblings that are listed before it.
pub data Item { key: Text, rect: Rect, parent: Text? = none }

pub type Side = before | after
pub type Fault = duplicate_key | unknown_parent | nested_in_itself
pub data BadLayout { side: Side, key: Text, fault: Fault }

BadLayout is Shown {
  fn text(self) -> Text {
    layout = match @side {
      :before => "old"
      :after => "new"
    }

    fault = match @fault {
      :duplicate_key => "is listed twice"
      :unknown_parent => "has a parent that isn't listed"
      :nested_in_itself => "is nested in itself"
    }

    "in the {layout} layout, \"{@key}\" {fault}"
  }
}

// Where a box is in one layout. Levels count up from 0 in drawing order, so the boxes that are
// nested in this one have the levels from just above its own to `last_nested_level`.
pub data Spot { rect: Rect, parent: Text?, level: Size, last_nested_level: Size }

// A box's spots in the two layouts.
pub data Change { before: Spot?, after: Spot? } where before is not none or after is not none

// Returns the old layout's boxes in the order given, and then those that enter.
pub fn changes(before: [Item], after: [Item]) -> Map<Text, Change> fails BadLayout {
  claim never panics
  claim terminates
  claim if succeeds {
    records(result, :before, before) and records(result, :after, after)
  }

  old_spots = spots(before, :before)
  new_spots = spots(after, :after)
  var paired = Map<Text, Change>()
  for key, spot in old_spots {
    invariant every each: Text {
      paired.get(each)
        == if old_spots.has(each) and not _rest.has(each) {
          some(Change { before: old_spots.get(each), after: new_spots.get(each) })
        } else {
          none
        }
    }

    paired[key] = Change { before: spot, after: new_spots.get(key) }
  }

  for key, spot in new_spots {
    invariant every each: Text {
      paired.get(each)
        == if old_spots.has(each) or (new_spots.has(each) and not _rest.has(each)) {
          some(Change { before: old_spots.get(each), after: new_spots.get(each) })
        } else {
          none
        }
    }

    if not old_spots.has(key) { paired[key] = Change { before: none, after: spot } }
  }

  paired
}

fn spots(items: [Item], side: Side) -> Map<Text, Spot> fails BadLayout {
  claim never panics
  claim terminates
  claim if succeeds {
    every item in items { result.get(item.key)?.rect == item.rect }
  }

  claim if succeeds {
    every key, _ in result { items.any(item => item.key == key) }
  }

  parents = parent_positions(items, side)
  levels = nesting.levels(parents) catch cycle {
    fail BadLayout { side, key: items[cycle.position].key, fault: :nested_in_itself }
  }

  var found = Map<Text, Spot>()
  for i, item in items {
    if found.has(item.key) {
      fail BadLayout { side, key: item.key, fault: :duplicate_key }
    }

    Levels { level, last_nested_level } = levels[i]
    found[item.key] = Spot { rect: item.rect, parent: item.parent, level, last_nested_level }
  }

  found
}

fn parent_positions(items: [Item], side: Side) -> List<Size?> fails BadLayout {
  claim fails == items.any(item => item.parent is some(parent) and not has_key(items, parent))
  claim if succeeds { are_parents(result, items) }

  var positions = Map<Text, Size>()
  for i, item in items {
    invariant every key, position in positions { position < i and items[position].key == key }
    invariant every earlier in items[..i] { positions.has(earlier.key) }

    if not positions.has(item.key) { positions[item.key] = i }
  }

  items.map(item => {
    parent = item.parent else return none
    some(positions.get(parent) else fail BadLayout { side, key: item.key, fault: :unknown_parent })
  })
}

spec fn are_parents(parents: [Size?], items: [Item]) -> Bool {
  parents.size == items.size and every i, item in items {
    if parents[i] is some(position) {
      position < items.size and item.parent == items[position].key
    } else {
      item.parent is none
    }
  }
}

// Returns the box's parent in each layout where it has one.
pub fn Change.parents(self) -> List<Text> {
  [@before, @after].filter_map(spot => (try spot).parent)
}

pub fn Change.is_move(self) -> Bool {
  @before is some(before) and @after is some(after) and before.rect != after.rect
}

// Whether one box is nested in the other, at any depth, in either layout.
pub fn Change.is_related_to(self, other: Change) -> Bool {
  are_nested(@before, other.before) or are_nested(@after, other.after)
}

fn are_nested(first: Spot?, second: Spot?) -> Bool {
  first is some(a) and second is some(b) and (a.holds(b) or b.holds(a))
}

pub fn Spot.holds(self, other: Spot) -> Bool { @level < other.level <= @last_nested_level }

// Whether the boxes are unrelated, and overlap in neither layout.
pub fn Change.must_avoid(self, other: Change) -> Bool {
  not (@is_related_to(other) or overlap(@before, other.before) or overlap(@after, other.after))
}

fn overlap(first: Spot?, second: Spot?) -> Bool {
  first is some(a) and second is some(b) and a.rect.overlaps(b.rect)
}

// On one side, the changes have the layout's rectangles, and no others.
pub spec fn records(paired: Map<Text, Change>, side: Side, layout: [Item]) -> Bool {
  (every item in layout {
    paired.get(item.key) is some(change)
      and change.on(side) is some(spot)
      and spot.rect == item.rect
  })
    and every key, change in paired {
      change.on(side) is none or layout.any(item => item.key == key)
    }
}

pub spec fn Change.on(self, side: Side) -> Spot? {
  if side is :before { @before } else { @after }
}

pub spec fn has_key(layout: [Item], key: Str) -> Bool { layout.any(item => item.key == key) }
