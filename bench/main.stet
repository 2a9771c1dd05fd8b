// Times plans and redirects on large layouts, and counts the lifts. Its arguments, if it has any,
// are the numbers of boxes to try.

import random
import relayout { Item, Options, Rect }

type BadCount {}

BadCount is Shown {
  fn text(self) -> Text { "each argument has to be a number of boxes, 4 or more" }
}

fn grid(order: [Int], per_row: Int, width: Int) -> List<Item> {
  List.filled_by(order.size, i => {
    Item {
      key: "box {order[i]}",
      rect: Rect(i % per_row * (width + 8), i / per_row * 48, width, 40),
    }
  })
}

// Cards that each cover all the earlier ones, in one of two columns.
fn pile(count: Int, column: Int) -> List<Item> {
  List.filled_by(2, i => Item { key: "column {i}", rect: Rect(i * 100, 0, 100, 100) })
    + List.filled_by(count - 2, i => {
      Item { key: "card {i}", rect: Rect(column * 100, 0, 80, 80), parent: "column {column}" }
    })
}

// Lays boxes out side by side, in the order given and with no nesting.
fn dealt(boxes: [Item]) -> List<Item> {
  List.filled_by(boxes.size, i => Item { key: boxes[i].key, rect: Rect(i * 100, 200, 80, 80) })
}

// Cards in one of two columns. In the left one, each has a tip that reaches under the right one.
fn board(count: Int, column: Int) -> List<Item> {
  var layout =
    List.filled_by(2, i => Item { key: "column {i}", rect: Rect(i * 100, 0, 100, count * 50) })
  for i in 0..count / 2 - 1 {
    parent = "column {column}"
    layout.push(Item { key: "card {i}", rect: Rect(column * 100 + 10, i * 100, 80, 40), parent })
    if column == 0 {
      layout.push(Item { key: "tip {i}", rect: Rect(60, i * 100 + 30, 50, 20), parent })
    }
  }

  layout
}

// Boxes that overlap many others, in any order. Half are nested in any of the earlier ones.
fn tangle(count: Int) -> List<Item> {
  var rng = random.new(count), numbers = List.filled_by(count, i => i), layout = List<Item>()
  rng.shuffle(edit numbers)
  for number in numbers {
    parent = if rng.chance(0.5) { rng.choice(layout)?.key } else { none }
    rect = Rect(rng.below(300), rng.below(300), 40, 40)
    layout.push(Item { key: "box {number}", rect, parent })
  }

  layout
}

fn measure(title: Str, before: [Item], after: [Item]) {
  start = Clock.monotonic()
  plan = relayout.plan(before, after, 1s)
  planned = Clock.monotonic()
  drawn = plan.frame(500ms).size
  Console.print(
    "{title}: {drawn} boxes, {plan.lifted().size} lifted, {planned - start} to plan, {Clock.monotonic() - planned} a frame"
  )

  redirected = Clock.monotonic()
  back = plan.redirect(500ms, before, 1s)
  Console.print(
    "{title}, sent back: {back.lifted().size} lifted, {Clock.monotonic() - redirected} to redirect"
  )
}

// Counts the boxes that can be seen halfway through, which includes the new ones that are early.
fn measure_early(title: Str, before: [Item], after: [Item]) {
  start = Clock.monotonic()
  plan = relayout.plan(before, after, 1s, Options { early_entrances: true })
  time = Clock.monotonic() - start
  Console.print(
    "{title}, early entrances: {plan.frame(500ms).size} boxes, {plan.lifted().size} lifted, {time} to plan"
  )
}

// Half of the boxes are columns, and the rest are cards that are each in any of those.
fn scattered(count: Int, edit rng: random.Rng) -> List<Item> {
  var layout = List.filled_by(count / 2, i => {
    Item { key: "column {i}", rect: Rect(i * 100, 0, 100, count * 50) }
  })

  for i in 0..count / 2 {
    column = layout[rng.below(count / 2)]
    rect = Rect(column.rect.left, i * 50, 80, 40)
    layout.push(Item { key: "card {i}", rect, parent: column.key })
  }

  layout
}

// The redirects come so fast that no plan's moves ever end, even once they hurry. So each card
// comes to have nearly every column as an old parent.
fn measure_in_a_row(count: Int) {
  var rng = random.new(1), times = List<Duration>()
  first = scattered(count, edit rng)
  var plan = relayout.plan(first, scattered(count, edit rng), 1s)
  for _ in 0..1_000 {
    after = scattered(count, edit rng)
    start = Clock.monotonic()
    plan = plan.redirect(50ms, after, 1s)
    times.push(Clock.monotonic() - start)
  }

  Console.print(
    "{count} boxes, redirected in a row: {plan.lifted().size} lifted, {times[0]} for the first, {times[999]} for the thousandth"
  )
}

fn main() {
  var rng = random.new(1), counts = Env.args().map(arg => arg.to_int() else fail BadCount {})
  if counts.any(count => count < 4) { fail BadCount {} }
  if counts.is_empty() { counts = [100, 1_000, 10_000] }
  for count in counts {
    order = List.filled_by(count, i => i)
    var shuffled = copy order
    rng.shuffle(edit shuffled)
    side = count.isqrt()
    list = grid(order, 1, 300)
    tiles = grid(order, side, 40)
    measure("list, last to first", list, grid([count - 1] + order[..count - 1], 1, 300))
    measure("list, shuffled", list, grid(shuffled, 1, 300))
    measure("list, reversed", list, grid(order.reversed(), 1, 300))
    measure("grid, first removed", tiles, grid(order[1..], side, 40))
    measure("grid, narrowed", tiles, grid(order, side - 1, 40))
    measure("grid, shuffled", tiles, grid(shuffled, side, 40))
    measure("pile, moved to another column", pile(count, 1), pile(count, 0))
    measure("pile, dealt from the top", pile(count, 0), dealt(pile(count, 0).reversed()))
    cards = pile(count - 2, 0)
    measure("pile, over rows that swap", grid([0, 1], 1, 300) + cards, grid([1, 0], 1, 300) + cards)
    half = order[..count / 2]
    measure_early("list, pushed down", grid(half, 1, 300), grid(order[count / 2..] + half, 1, 300))
    measure_early("grid, shuffled and doubled", grid(half, side, 40), grid(shuffled, side, 40))
    measure_early("pile, over rows that swap", grid([0, 1], 1, 300), grid([1, 0], 1, 300) + cards)
    measure_early("board, with tips that have to wait", board(count, 1), board(count, 0))
    measure_early("tangle, shuffled and doubled", tangle(count / 2), tangle(count))
  }

  measure_in_a_row(300)
}
