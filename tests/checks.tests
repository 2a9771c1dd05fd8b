// Checks that several subjects share. What's expected is worked out from the layouts, with none of
// the package's own code.

import relayout { Item, Plan, Pose }
import ./helpers { drawn, pose }
import ./model { are_strangers, find, is_inside, is_within, path, share_area }

pub fn expect_shows(frame: [Pose], layout: [Item]) {
  expect frame.size == layout.size
  for item in layout {
    shown = frame.first_where(each => each.key == item.key) else panic("a box is missing")
    expect shown.rect == item.rect and shown.opacity == 1.0 and not shown.is_lifted
    for other in frame {
      if other.key == item.parent { expect other.level < shown.level }
    }
  }
}

// How different two poses are. A unit of movement counts the same as a hundredth of opacity.
pub fn difference(a: Pose, b: Pose) -> Int {
  (from, to) = (a.rect, b.rect)
  fade = ((a.opacity - b.opacity).abs() * 100.0).to_int() else panic("an opacity is a number")
  across = max((from.left - to.left).abs(), (from.right - to.right).abs())
  max(fade, max(across, max((from.top - to.top).abs(), (from.bottom - to.bottom).abs())))
}

// Narrows each stretch of time down to the microsecond in which the box changes the most.
pub fn expect_no_jumps(plan: Plan, key: Str) {
  for n in 0..20 {
    var start = plan.duration() * n / 20, end = plan.duration() * (n + 1) / 20
    while end - start > 1us {
      middle = (start + end) / 2
      halfway = pose(plan, key, middle)
      if difference(pose(plan, key, start), halfway) > difference(halfway, pose(plan, key, end)) {
        end = middle
      } else {
        start = middle
      }
    }

    expect difference(pose(plan, key, start), pose(plan, key, end)) <= 1
  }
}

// Holds evenly spaced frames to the rules that must always hold, and the last to the new layout.
// For a redirect, `before` is the picture.
pub fn expect_frames(plan: Plan, before: [Item], after: [Item], frame_count: Int) {
  expect_shows(plan.frame(plan.duration()), after)
  expect drawn(plan, plan.duration())
    == after.map(item => item.key).sorted_by(key => path(after, key))
  for n in 0..=frame_count {
    time = plan.duration() * n / frame_count
    frame = plan.frame(time)
    expect before.all(
      item => find(after, item.key) is none or frame.any(each => each.key == item.key)
    )
    for i, upper in frame {
      expect plan.pose(upper.key, time) == upper and upper.opacity <= 1.0
      old_rect = find(before, upper.key)?.rect
      if old_rect == find(after, upper.key)?.rect { expect upper.rect == old_rect }
      expect_stays_inside(before, after, frame, upper)
      for lower in frame[..i] { expect_pair(before, after, lower, upper) }
    }
  }
}

// Returns a box's parent, if the box lies within it.
fn enclosing_parent(layout: [Item], key: Str) -> Text? {
  item = try find(layout, key)
  parent = try find(layout, try item.parent)
  if is_within(item.rect, parent.rect) { parent.key } else { none }
}

fn expect_stays_inside(before: [Item], after: [Item], frame: [Pose], inner: Pose) {
  parent = enclosing_parent(before, inner.key) else return
  if enclosing_parent(after, inner.key) == parent {
    expect frame.any(outer => outer.key == parent and is_within(inner.rect, outer.rect))
  }
}

fn expect_pair(before: [Item], after: [Item], lower: Pose, upper: Pose) {
  expect lower.level < upper.level
  expect upper.is_lifted or not lower.is_lifted
  expect not (is_inside(before, lower.key, upper.key) and is_inside(after, lower.key, upper.key))
  if share_area(lower.rect, upper.rect) and not upper.is_lifted {
    expect not are_strangers(before, lower.key, upper.key)
      or not are_strangers(after, lower.key, upper.key)
  }
}
