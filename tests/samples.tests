// Makes layouts at random.

import random
import relayout { Item }
import ./helpers { box }
import ./model { find }

// Boxes of any size in any place, nested at random. A third of them are as they were in `earlier`.
pub fn clutter(edit rng: random.Rng, earlier: [Item]) -> List<Item> {
  var keys = List.filled_by(9, i => "k{i}"), layout = List<Item>()
  rng.shuffle(edit keys)
  for key in keys[..rng.between(6, 9)] {
    parent = if rng.chance(0.3) { rng.choice(layout)?.key } else { none }
    var item =
      box(key, rng.below(60), rng.below(60), rng.between(1, 15), rng.between(1, 15), parent)
    if rng.chance(0.3) and find(earlier, key) is some(same) { item.rect = same.rect }
    layout.push(item)
  }

  layout
}

// Cards that each have two parts, in the cells of a grid, on a board.
pub fn board(edit rng: random.Rng) -> List<Item> {
  var cells = List.filled_by(12, i => i), layout = List<Item>()
  layout.push(box("board", 0, 0, 160 + rng.below(2), 120))
  rng.shuffle(edit cells)
  for i, cell in cells[..rng.between(3, 7)] {
    (x, y) = (cell % 4 * 40, cell / 4 * 40)
    side = rng.below(2) * 20
    layout.push(box("card{i}", x, y, 30 + rng.below(2) * 10, 40, "board"))
    layout.push(box("icon{i}", x + side, y, 10, 10, "card{i}"))
    layout.push(box("text{i}", x + 20 - side, y, 10, 10, "card{i}"))
  }

  layout
}

// Boxes on a coarse grid, so that many touch, graze or have no area. They're nested deeply and
// listed in any order. Half keep the parent that they had in `earlier`, if they can.
pub fn thicket(edit rng: random.Rng, earlier: [Item]) -> List<Item> {
  var keys = List.filled_by(10, i => "k{i}"), layout = List<Item>()
  if rng.chance(0.5) { rng.shuffle(edit keys) }
  for key in keys {
    if rng.chance(0.1) { continue }
    parent = if rng.chance(0.7) { rng.choice(layout)?.key } else { none }
    var item =
      box(key, rng.below(6) * 8, rng.below(6) * 8, rng.below(4) * 8, rng.below(4) * 8, parent)
    if find(earlier, key) is some(same) {
      if rng.chance(0.2) { item.rect = same.rect }
      if rng.chance(0.5) and layout.any(other => other.key == same.parent) {
        item.parent = same.parent
      }
    }

    layout.push(item)
  }

  rng.shuffle(edit layout)
  layout
}

pub type Kind = clutter | board | thicket

// Returns an old layout and a new one.
pub fn sample(kind: Kind, edit rng: random.Rng) -> (List<Item>, List<Item>) {
  before = layout_of(kind, edit rng, [])
  after = layout_of(kind, edit rng, before)
  (before, after)
}

pub fn layout_of(kind: Kind, edit rng: random.Rng, earlier: [Item]) -> List<Item> {
  match kind {
    :clutter => clutter(edit rng, earlier)
    :board => board(edit rng)
    :thicket => thicket(edit rng, earlier)
  }
}
