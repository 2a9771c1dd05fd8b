// Times the planner on large layouts, and counts what it lifts. Its arguments, if it has any, are
// the numbers of boxes to try.

import random
import relayout { Item, Rect }

type BadCount {}

BadCount is Shown {
  fn text(self) -> Text { "each argument has to be a number of boxes, 4 or more" }
}

fn grid(order: [Int], per_row: Int, width: Int) -> List<Item> {
  List.filled_by(order.size, i => {
    Item {
      key: "box {order[i]}",
      rect: Rect(i % per_row * (width + 8), i / per_row * 48, width, 40),
    }
  })
}

// Cards that each cover all the earlier ones, in one of two columns.
fn pile(count: Int, column: Int) -> List<Item> {
  List.filled_by(2, i => Item { key: "column {i}", rect: Rect(i * 100, 0, 100, 100) })
    + List.filled_by(count - 2, i => {
      Item { key: "card {i}", rect: Rect(column * 100, 0, 80, 80), parent: "column {column}" }
    })
}

fn measure(title: Str, before: [Item], after: [Item]) {
  start = Clock.monotonic()
  plan = relayout.plan(before, after, 1s)
  planned = Clock.monotonic()
  drawn = plan.frame(500ms).size
  Console.print(
    "{title}: {drawn} boxes, {plan.lifted().size} lifted, {planned - start} to plan, {Clock.monotonic() - planned} a frame"
  )
}

fn main() {
  var rng = random.new(1), counts = Env.args().map(arg => arg.to_int() else fail BadCount {})
  if counts.any(count => count < 4) { fail BadCount {} }
  if counts.is_empty() { counts = [100, 1_000, 10_000] }
  for count in counts {
    order = List.filled_by(count, i => i)
    var shuffled = copy order
    rng.shuffle(edit shuffled)
    side = count.isqrt()
    list = grid(order, 1, 300)
    tiles = grid(order, side, 40)
    measure("list, last to first", list, grid([count - 1] + order[..count - 1], 1, 300))
    measure("list, shuffled", list, grid(shuffled, 1, 300))
    measure("list, reversed", list, grid(order.reversed(), 1, 300))
    measure("grid, first removed", tiles, grid(order[1..], side, 40))
    measure("grid, narrowed", tiles, grid(order, side - 1, 40))
    measure("grid, shuffled", tiles, grid(shuffled, side, 40))
    measure("pile, moved to another column", pile(count, 1), pile(count, 0))
    cards = pile(count - 2, 0)
    measure("pile, over rows that swap", grid([0, 1], 1, 300) + cards, grid([1, 0], 1, 300) + cards)
  }
}
