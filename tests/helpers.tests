import relayout { Item, Options, Plan, Pose, Rect }

pub const early = Options { early_entrances: true }

pub fn box(key: Str, x: Int, y: Int, width: Int, height: Int, parent: Text? = none) -> Item {
  Item { key, rect: Rect(x, y, width, height), parent }
}

// A box of 10 by 10.
pub fn tile(key: Str, x: Int, y: Int, parent: Text? = none) -> Item {
  box(key, x, y, 10, 10, parent)
}

pub fn pose(plan: Plan, key: Str, time: Duration) -> Pose {
  plan.pose(key, time) else panic("the plan has no box with that key")
}

pub fn corner(plan: Plan, key: Str, time: Duration) -> (Int, Int) {
  rect = pose(plan, key, time).rect
  (rect.left, rect.top)
}

pub fn drawn(plan: Plan, time: Duration) -> List<Text> { plan.frame(time).map(each => each.key) }

// Wide rows that touch, from the top down, with a key for each word.
pub fn rows(keys: Str) -> List<Item> {
  var layout = List<Item>()
  for key in keys.words() { layout.push(box(key, 0, layout.size * 10, 300, 10)) }
  layout
}

// Rows of 300 by 40, from the top down, with a key for each word.
pub fn tall_rows(keys: Str, parent: Text? = none) -> List<Item> {
  rows(keys).map(row => box(row.key, 0, row.rect.top * 4, 300, 40, parent))
}
