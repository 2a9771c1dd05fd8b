// Reads the two layouts, and pairs up their boxes by key.

part proofs/layouts

import bitset { BitSet }
import ./geometry { Rect, Slide, stay_apart }
import ./looks { Look, opaque }
import ./nesting { Ranks }

// A box in a layout. Its rectangle is in the layout's coordinates, and not its parent's. It's drawn
// above its parent, and above the siblings that are listed before it.
pub data Item { key: Text, rect: Rect, parent: Text? = none }

pub type Side = before | after
pub type Fault = duplicate_key | unknown_parent | nested_in_itself
pub data BadLayout { side: Side, key: Text, fault: Fault }

BadLayout is Shown {
  fn text(self) -> Text {
    layout = match @side {
      :before => "old"
      :after => "new"
    }

    fault = match @fault {
      :duplicate_key => "is listed twice"
      :unknown_parent => "has a parent that isn't listed"
      :nested_in_itself => "is nested in itself"
    }

    "in the {layout} layout, \"{@key}\" {fault}"
  }
}

// Where a box is in one layout. Ranks count up from 0 in that layout's order, so the boxes that are
// nested in this one have the ranks from just above its own to `last_nested_rank`. A layout at rest
// draws each box at the level of its rank. In a picture, the ranks only give the nesting.
pub data Spot { rect: Rect, parent: Text?, rank: Size, last_nested_rank: Size }

// A box's spots in the two layouts, and how it's drawn at the start.
pub data Change { before: Spot?, after: Spot?, look: Look }
  where before is not none or after is not none

// The old parents that each box brings to a redirect from earlier plans. A box may gain one at
// every redirect, so each takes just a bit, which is numbered by the parent's level at the start.
pub type InheritedParents = Map<Text, BitSet>

// Returns the old layout's boxes in the order given, and then those that enter.
pub fn changes(before: [Item], after: [Item]) -> Map<Text, Change> fails BadLayout {
  claim never panics
  claim terminates
  claim fails == not (is_valid(before) and is_valid(after))
  claim if succeeds {
    records(result, :before, before) and records(result, :after, after)
  }

  claim if succeeds { is_sound(result, :before) and is_sound(result, :after) }
  claim if succeeds { start_at_rest(result) and start_stacked(result) }
  claim if succeeds { tells_strangers(result, before, after) }

  var start = Map<Text, Change>()
  old_spots = spots(before, :before)
  for key, spot in old_spots {
    invariant every each: Text {
      start.get(each)
        == if _rest.has(each) { none } else { old_spots.get(each).map(at => at_rest(at)) }
    }

    start[key] = at_rest(spot)
  }

  heading_for(start, after)
}

fn at_rest(spot: Spot) -> Change {
  Change { before: spot, after: none, look: Look.at_rest(spot.rank, opaque) }
}

// Gives a new layout to some boxes that have only an old one, and adds those that enter.
pub fn heading_for(start: Map<Text, Change>, after: [Item]) -> Map<Text, Change> fails BadLayout {
  proved require every _, change in start { change.after is none }
  proved require is_sound(start, :before) and start_stacked(start)

  claim never panics
  claim terminates
  claim fails == not is_valid(after)
  claim if succeeds { start_from(result, start) and records(result, :after, after) }
  claim if succeeds {
    is_sound(result, :before) and is_sound(result, :after) and start_stacked(result)
  }

  new_spots = spots(after, :after)
  var paired = copy start
  for key, spot in new_spots {
    invariant every each: Text {
      paired.get(each)
        == if new_spots.get(each) is some(at) and not _rest.has(each) {
          some(arriving(start.get(each), at))
        } else {
          start.get(each)
        }
    }

    paired[key] = arriving(start.get(key), spot)
  }

  paired
}

fn arriving(start: Change?, spot: Spot) -> Change {
  Change { before: start?.before, after: spot, look: start?.look else Look.at_rest(spot.rank, 0) }
}

fn spots(items: [Item], side: Side) -> Map<Text, Spot> fails BadLayout {
  claim never panics
  claim terminates
  claim fails == not is_valid(items)
  claim if succeeds {
    every item in items { result.get(item.key) is some(spot) and spot.is_for(item) }
  }

  claim if succeeds {
    every key, _ in result { has_key(items, key) }
  }

  claim if succeeds {
    every key, outer in result {
      every other, inner in result {
        outer.holds(inner) == is_nested(items, other, key)
          and (key == other or outer.rank != inner.rank)
      }
    }
  }

  claim if succeeds {
    every _, spot in result {
      if spot.parent is some(parent) { result.get(parent) is some(outer) and outer.encloses(spot) }
    }
  }

  parents = parent_positions(items, side)
  proof climbs_alike(items, parents, items.size)
  ranks = nesting.ranks(parents) catch cycle {
    fail BadLayout { side, key: items[cycle.position].key, fault: :nested_in_itself }
  }

  var found = Map<Text, Spot>()
  for i, item in items {
    invariant items[..i].all_distinct(each => each.key)
    invariant every j in 0..i { found.get(items[j].key) == spot_of(items[j], ranks[j]) }
    invariant every key, _ in found { has_key(items[..i], key) }

    if found.has(item.key) {
      fail BadLayout { side, key: item.key, fault: :duplicate_key }
    }

    found[item.key] = spot_of(item, ranks[i])
  }

  proof ranks_show_nesting(items, parents, ranks, items.size)
  found
}

fn spot_of(item: Item, ranks: Ranks) -> Spot {
  Ranks { rank, last_nested_rank } = ranks
  Spot { rect: item.rect, parent: item.parent, rank, last_nested_rank }
}

fn parent_positions(items: [Item], side: Side) -> List<Size?> fails BadLayout {
  claim fails == items.any(item => item.parent is some(parent) and not has_key(items, parent))
  claim if succeeds { are_parents(result, items) }

  var positions = Map<Text, Size>()
  for i, item in items {
    invariant every key, position in positions { position < i and items[position].key == key }

    if not positions.has(item.key) { positions[item.key] = i }
  }

  items.map(item => {
    parent = item.parent else return none
    some(positions.get(parent) else fail BadLayout { side, key: item.key, fault: :unknown_parent })
  })
}

spec fn are_parents(parents: [Size?], items: [Item]) -> Bool {
  parents.size == items.size and every i, item in items {
    if parents[i] is some(position) {
      position < items.size and item.parent == items[position].key
    } else {
      item.parent is none
    }
  }
}

// Returns the box's parent in each layout where it has one.
pub fn Change.parents(self) -> List<Text> {
  claim every key: Text {
    result.has(key) == (@before?.parent == key or @after?.parent == key)
  }

  [@before, @after].filter_map(spot => (try spot).parent)
}

// Returns the parent that the box moves out of, if it has one and doesn't keep it.
pub fn Change.old_parent(self) -> Text? {
  if @before?.parent == @after?.parent { none } else { @before?.parent }
}

pub fn Change.is_move(self) -> Bool {
  @before is some(before) and @after is some(after) and before.rect != after.rect
}

pub fn Change.start_level(self) -> Size { @look.height.level }

pub fn Change.starts_lifted(self) -> Bool { @look.height.is_lifted }

pub fn Change.fades_in(self) -> Bool { @after is not none and @look.opacity < opaque }

// Whether the box is in its place and opaque from the start.
pub fn Change.is_idle(self) -> Bool { @after is not none and not (@is_move() or @fades_in()) }

// Whether one box is nested in the other, at any depth, in either layout.
pub fn Change.is_related_to(self, other: Change) -> Bool {
  are_nested(@before, other.before) or are_nested(@after, other.after)
}

fn are_nested(first: Spot?, second: Spot?) -> Bool {
  first is some(a) and second is some(b) and (a.holds(b) or b.holds(a))
}

pub fn Spot.holds(self, other: Spot) -> Bool { @rank < other.rank <= @last_nested_rank }

// Whether the other box is nested in this one, at any depth, in both layouts.
pub fn Change.always_holds(self, other: Change) -> Bool {
  @ends_up_holding(other) and @starts_holding(other)
}

pub fn Change.starts_holding(self, other: Change) -> Bool {
  @before is some(outer) and other.before is some(inner) and outer.holds(inner)
}

pub fn Change.ends_up_holding(self, other: Change) -> Bool {
  @after is some(outer) and other.after is some(inner) and outer.holds(inner)
}

// Whether the box is in both layouts, and has something nested in it in each.
pub fn Change.is_container(self) -> Bool {
  [@before, @after].all(spot => spot is some(at) and at.rank < at.last_nested_rank)
}

pub fn Change.ends_up_as_container(self) -> Bool {
  @after is some(spot) and spot.rank < spot.last_nested_rank
}

// Whether the boxes are unrelated and overlap in some layout, and this one is above in both.
pub fn Change.covers(self, other: Change) -> Bool {
  is_above(@after, other.after)
    and @starts_above(other)
    and (overlap(@before, other.before) or overlap(@after, other.after))
    and not @is_related_to(other)
}

// Whether the boxes are unrelated and both stay, and this one starts on top of the other but ends
// apart from it.
pub fn Change.lies_on(self, other: Change) -> Bool {
  overlap(@before, other.before)
    and @starts_above(other)
    and @after is not none
    and other.after is not none
    and not (@ends_up_overlapping(other) or @is_related_to(other))
}

pub fn Change.ends_up_overlapping(self, other: Change) -> Bool { overlap(@after, other.after) }

// Whether this box covers the other, going by the new layout alone.
pub fn Change.ends_up_covering(self, other: Change) -> Bool {
  is_above(@after, other.after) and overlap(@after, other.after) and not other.ends_up_holding(self)
}

pub fn Change.starts_above(self, other: Change) -> Bool {
  @before is not none and other.before is not none and @start_level() > other.start_level()
}

pub fn is_above(upper: Spot?, lower: Spot?) -> Bool {
  upper is some(a) and lower is some(b) and a.rank > b.rank
}

// Whether the boxes are unrelated, and overlap in neither layout.
pub fn Change.must_avoid(self, other: Change) -> Bool {
  not (@is_related_to(other) or overlap(@before, other.before) or overlap(@after, other.after))
}

fn overlap(first: Spot?, second: Spot?) -> Bool {
  first is some(a) and second is some(b) and a.rect.overlaps(b.rect)
}

// On one side, the changes have the layout's boxes and no others, and their ranks show its
// nesting.
pub spec fn records(paired: Map<Text, Change>, side: Side, layout: [Item]) -> Bool {
  (every item in layout {
    paired.get(item.key) is some(change) and change.on(side) is some(spot) and spot.is_for(item)
  })
    and (every key, change in paired { change.on(side) is none or has_key(layout, key) })
    and every key, outer in paired {
      every other, inner in paired {
        if outer.on(side) is some(a) and inner.on(side) is some(b) {
          a.holds(b) == is_nested(layout, other, key)
        }
      }
    }
}

// The ranks and rectangles say which boxes must keep apart, just as the caller's layouts do.
pub spec fn tells_strangers(paired: Map<Text, Change>, before: [Item], after: [Item]) -> Bool {
  every key, a in paired {
    every other, b in paired {
      a.must_avoid(b) == must_keep_apart(before, after, key, other)
    }
  }
}

// On one side, each box has its own rank, and its range of ranks is in its parent's.
pub spec fn is_sound(paired: Map<Text, Change>, side: Side) -> Bool {
  every key, change in paired {
    if change.on(side) is some(spot) {
      (every other, each in paired { key == other or each.on(side)?.rank != spot.rank })
        and if spot.parent is some(parent) {
          paired.get(parent) is some(outer)
            and outer.on(side) is some(below)
            and below.encloses(spot)
        }
    }
  }
}

// The boxes that can be seen at the start are those of the old layout. Each has its own level, the
// lifted ones are on top, and each is above all that it's nested in and is lifted along with that.
pub spec fn start_stacked(paired: Map<Text, Change>) -> Bool {
  every key, a in paired {
    a.is_seen_if_there() and every other, b in paired { key == other or a.starts_stacked_with(b) }
  }
}

pub spec fn Change.is_seen_if_there(self) -> Bool {
  if @before is none { @look.opacity == 0 and not @starts_lifted() } else { @look.opacity > 0 }
}

pub spec fn Change.starts_stacked_with(self, other: Change) -> Bool {
  if @before is some(own) and other.before is some(theirs) {
    @look.height.can_stack_with(other.look.height)
      and if theirs.holds(own) { @look.height.rests_on(other.look.height) }
  }
}

// The old layout's boxes start out opaque, in its order, and not lifted.
pub spec fn start_at_rest(paired: Map<Text, Change>) -> Bool {
  every _, change in paired {
    not change.starts_lifted()
      and if change.before is some(spot) { change.look == Look.at_rest(spot.rank, opaque) }
  }
}

// The old layout has just these boxes, with these spots and looks.
pub spec fn start_from(paired: Map<Text, Change>, start: Map<Text, Change>) -> Bool {
  every key: Text {
    paired.get(key)?.before == start.get(key)?.before
      and if start.get(key) is some(first) { paired.get(key)?.look == first.look }
  }
}

pub spec fn Spot.encloses(self, other: Spot) -> Bool {
  @holds(other) and other.last_nested_rank <= @last_nested_rank
}

pub spec fn Spot.is_for(self, item: Item) -> Bool { @rect == item.rect and @parent == item.parent }

pub spec fn Change.stays(self) -> Bool { @before is not none and @after is not none }

pub spec fn Change.slide(self) -> Slide? {
  first = @before else return none
  last = @after else return none
  Slide { from: first.rect, to: last.rect }
}

// No box starts out lifted, and no two that must avoid each other would collide if all slid
// straight at once.
pub spec fn are_quiet(paired: Map<Text, Change>) -> Bool {
  every key, a in paired {
    not a.starts_lifted() and every other, b in paired {
      if key != other
          and a.must_avoid(b)
          and a.slide() is some(first)
          and b.slide() is some(second) {
        stay_apart(first, second)
      }
    }
  }
}

pub spec fn Change.on(self, side: Side) -> Spot? {
  if side is :before { @before } else { @after }
}

pub spec fn has_key(layout: [Item], key: Str) -> Bool { layout.any(item => item.key == key) }

spec fn parent_of(layout: [Item], key: Str) -> Text? {
  layout.first_where(item => item.key == key)?.parent
}

// No key is listed twice, every parent is listed, and no chain of parents goes on forever.
pub spec fn is_valid(layout: [Item]) -> Bool {
  layout.all_distinct(item => item.key)
    and (every item in layout {
      if item.parent is some(parent) { has_key(layout, parent) }
    })
    and every item in layout { reaches_top(layout, item.key, layout.size) }
}

// Whether a box is at most this many parents away from one that has none.
spec fn reaches_top(layout: [Item], key: Str, steps: Int) -> Bool {
  decreases steps

  parent = parent_of(layout, key) else return true
  steps > 0 and reaches_top(layout, parent, steps - 1)
}

// Whether two boxes are unrelated, and apart in both layouts.
pub spec fn must_keep_apart(before: [Item], after: [Item], a: Str, b: Str) -> Bool {
  are_strangers(before, a, b) and are_strangers(after, a, b)
}

pub spec fn are_strangers(layout: [Item], a: Str, b: Str) -> Bool {
  not is_nested(layout, a, b) and not is_nested(layout, b, a) and every first in layout {
    every second in layout {
      if first.key == a and second.key == b { not first.rect.overlaps(second.rect) }
    }
  }
}

// Whether one box is nested in another at any depth, going by the parents that the caller gave.
pub spec fn is_nested(layout: [Item], inner: Str, outer: Str) -> Bool {
  reaches(layout, inner, outer, layout.size)
}

spec fn reaches(layout: [Item], inner: Str, outer: Str, steps: Int) -> Bool {
  claim if result {
    has_key(layout, inner) and layout.any(item => item.parent == outer)
  }

  decreases steps

  parent = parent_of(layout, inner) else return false
  steps > 0 and (parent == outer or reaches(layout, parent, outer, steps - 1))
}
