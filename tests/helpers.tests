import relayout { Item, Options, Plan, Pose, Rect }

pub const early = Options { early_entrances: true }

pub fn box(key: Str, x: Int, y: Int, width: Int, height: Int, parent: Text? = none) -> Item {
  Item { key, rect: Rect(x, y, width, height), parent }
}

// A box of 10 by 10.
pub fn tile(key: Str, x: Int, y: Int, parent: Text? = none) -> Item {
  box(key, x, y, 10, 10, parent)
}

pub fn pose(plan: Plan, key: Str, time: Duration) -> Pose {
  plan.pose(key, time) else panic("the plan has no box with that key")
}

pub fn corner(plan: Plan, key: Str, time: Duration) -> (Int, Int) {
  rect = pose(plan, key, time).rect
  (rect.left, rect.top)
}

pub fn drawn(plan: Plan, time: Duration) -> List<Text> { plan.frame(time).map(each => each.key) }

// Wide rows that touch, from the top down, with a key for each word.
pub fn rows(keys: Str) -> List<Item> {
  var layout = List<Item>()
  for key in keys.words() { layout.push(box(key, 0, layout.size * 10, 300, 10)) }
  layout
}

// Rows of 300 by 40, from the top down, with a key for each word.
pub fn tall_rows(keys: Str, parent: Text? = none) -> List<Item> {
  rows(keys).map(row => box(row.key, 0, row.rect.top * 4, 300, 40, parent))
}

// Two rows change places in 400 ms. Halfway through the moves both are at 20, and milk is lifted.
// Each layout's other boxes are listed after them.
pub fn swap_rows(before: [Item], after: [Item], options: Options = Options {}) -> Plan {
  relayout.plan(tall_rows("milk eggs") + before, tall_rows("eggs milk") + after, 400ms, options)
}

// Nests a whole layout in a new box.
pub fn nested(layout: [Item], key: Text, rect: Rect) -> List<Item> {
  [Item { key, rect }] + layout.map(item => Item { ..item, parent: item.parent else key })
}

// Adds a tile that's far from the rest. It has no reason to wait, so giving it two places makes
// sure that something moves, and shows how far the first wave has gone.
pub fn with_pacer(layout: [Item], x: Int) -> List<Item> { layout + [tile("pacer", x, 9000)] }
