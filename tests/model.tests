// Says what the rules mean, slowly and with none of the package's own code.

import relayout { Item, Plan, Rect }
import ./helpers { pose }

pub fn find(layout: [Item], key: Str) -> Item? { layout.first_where(item => item.key == key) }

pub fn is_inside(layout: [Item], key: Str, outer: Str) -> Bool {
  find(layout, key)?.parent is some(parent)
    and (parent == outer or is_inside(layout, parent, outer))
}

pub fn is_always_inside(before: [Item], after: [Item], key: Str, outer: Str) -> Bool {
  is_inside(before, key, outer) and is_inside(after, key, outer)
}

pub fn is_within(inner: Rect, outer: Rect) -> Bool {
  outer.left <= inner.left
    and inner.right <= outer.right
    and outer.top <= inner.top
    and inner.bottom <= outer.bottom
}

pub fn share_area(a: Rect, b: Rect) -> Bool {
  max(a.left, b.left) < min(a.right, b.right) and max(a.top, b.top) < min(a.bottom, b.bottom)
}

pub fn are_strangers(layout: [Item], a: Str, b: Str) -> Bool {
  first = find(layout, a) else return true
  second = find(layout, b) else return true
  not (is_inside(layout, a, b) or is_inside(layout, b, a) or share_area(first.rect, second.rect))
}

// Whether two boxes are unrelated, and apart in both layouts.
pub fn must_keep_apart(before: [Item], after: [Item], a: Str, b: Str) -> Bool {
  a != b and are_strangers(before, a, b) and are_strangers(after, a, b)
}

// The positions of all that a box is nested in, from the outside in, and then its own. Boxes are
// drawn in the order of these.
pub fn path(layout: [Item], key: Text?) -> List<Int> {
  at = layout.find_where(item => item.key == key) else return []
  path(layout, layout[at].parent) + [at]
}

// Returns each box that covers another, with each one that it covers.
pub fn coverings(before: [Item], after: [Item]) -> List<(Text, Text)> {
  coverings_from(before.map(item => item.key).sorted_by(key => path(before, key)), before, after)
}

// The boxes start in this order, from the bottom up.
pub fn coverings_from(order: [Text], before: [Item], after: [Item]) -> List<(Text, Text)> {
  all = moves(before, after)
  var found = Set<(Text, Text)>()
  for upper in all {
    for lower in all {
      is_above = order[..order.find(upper.key) else panic("a box is missing")].has(lower.key)
        and path(after, upper.key) > path(after, lower.key)
        and not [before, after].any(layout => is_inside(layout, upper.key, lower.key))

      if is_above and (share_area(upper.from, lower.from) or share_area(upper.to, lower.to)) {
        for each in all {
          if each == lower or is_always_inside(before, after, each.key, lower.key) {
            found.add((upper.key, each.key))
          }
        }
      }
    }
  }

  found.keys()
}

// Each box with each of its parents.
pub fn bonds_in(layout: [Item]) -> List<(Text, Text)> {
  layout.filter_map(item => (item.key, try item.parent))
}

// Returns the boxes that one is bound to be above, and those under them, and so on.
pub fn holders(bonds: [(Text, Text)], key: Text) -> List<Text> {
  var found = List<Text>(), size = -1
  while size < found.size {
    size = found.size
    for (child, parent) in bonds {
      if child == key or found.has(child) { found.push_unique(parent) }
    }
  }

  found
}

pub data Move { key: Text, from: Rect, to: Rect }

// Returns a move for each box that's in both layouts, even if it goes nowhere.
pub fn moves(before: [Item], after: [Item]) -> List<Move> {
  before.filter_map(item => Move {
    key: item.key,
    from: item.rect,
    to: try find(after, item.key)?.rect,
  })
}

// The rectangles share some area just when all of these are positive.
fn reaches(a: Rect, b: Rect) -> List<Int> {
  across = [a.right, b.right].flat_map(right => [right - a.left, right - b.left])
  across + [a.bottom, b.bottom].flat_map(bottom => [bottom - a.top, bottom - b.top])
}

// Whether two boxes overlap at some moment as they slide together. Each reach is positive for a
// stretch of time, whose ends are exact fractions, and this looks for a moment that's in them all.
pub fn meet(a: Move, b: Move) -> Bool {
  ends = reaches(a.to, b.to)
  var earliest = (0, 1), latest = (1, 1)
  for i, start in reaches(a.from, b.from) {
    end = ends[i]
    if start <= 0 and end <= 0 { return false }
    if start <= 0 and is_less(earliest, (-start, end - start)) { earliest = (-start, end - start) }
    if end <= 0 and is_less((start, start - end), latest) { latest = (start, start - end) }
  }

  is_less(earliest, latest)
}

fn is_less(a: (Int, Int), b: (Int, Int)) -> Bool { i128(a.0) * b.1 < i128(b.0) * a.1 }

pub fn collisions(before: [Item], after: [Item]) -> List<(Text, Text)> {
  all = moves(before, after).sorted_by(move => move.key)
  var pairs = List<(Text, Text)>()
  for i, a in all {
    for b in all[i + 1..] {
      if must_keep_apart(before, after, a.key, b.key) and meet(a, b) { pairs.push((a.key, b.key)) }
    }
  }

  pairs
}

fn edges(rect: Rect) -> List<Int> { [rect.left, rect.top, rect.right, rect.bottom] }

// Whether the box is ever further from its straight line than rounding could put it.
pub fn is_bent(plan: Plan, move: Move) -> Bool {
  (from, to) = (edges(move.from), edges(move.to))
  ways = List.filled_by(4, i => to[i] - from[i])
  lead = ways.find_max_by(way => way.abs()) else panic("there are four edges")
  for n in 0..=200 {
    now = edges(pose(plan, move.key, plan.duration() * n / 200).rect)
    for i in 0..4 {
      error = (now[i] - from[i]) * ways[lead] - (now[lead] - from[lead]) * ways[i]
      if error.abs() > ways[lead].abs() { return true }
    }
  }

  false
}

// How far along a stage is, once it's eased.
pub fn eased(time: Duration, start: Duration, end: Duration) -> F64 {
  if time <= 0s or time < start { return 0.0 }
  if time >= end { return 1.0 }
  part = (time - start).float_seconds() / (end - start).float_seconds()
  part * part * (3.0 - 2.0 * part)
}
