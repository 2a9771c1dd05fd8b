// Some changes of layout that interfaces often make. Each fits in 200 by 200.

import relayout { Item, Rect }

pub data Scene { title: Text, before: List<Item>, after: List<Item> }

pub fn all() -> List<Scene> {
  [
    Scene {
      title: "Two tiles swap, and one steps aside",
      before: tiles("A B C", 4, 80),
      after: tiles("B A C", 4, 80),
    },
    Scene {
      title: "A row jumps the queue, and is lifted",
      before: rows("A B C D E"),
      after: rows("D A B C E"),
    },
    Scene {
      title: "A leaves, the rest close up, and H enters",
      before: tiles("A B C D E F G", 3, 30),
      after: tiles("B C D E F G H", 3, 30),
    },
    Scene {
      title: "A grid gets narrower",
      before: tiles("A B C D E F G H", 4, 30),
      after: tiles("A B C D E F G H", 3, 30),
    },
    Scene {
      title: "Cards change columns",
      before: board(["A B C", "D", "E F"]),
      after: board(["B C", "F D", "E A"]),
    },
  ]
}

fn window() -> Item { Item { key: "window", rect: Rect(0, 0, 200, 200) } }

fn tiles(keys: Str, per_row: Int, top: Int) -> List<Item> {
  var layout: List<Item> = [window()]
  for i, key in keys.words().list() {
    rect = Rect(8 + i % per_row * 48, top + i / per_row * 48, 40, 40)
    layout.push(Item { key, rect, parent: "window" })
  }

  layout
}

fn rows(keys: Str) -> List<Item> {
  var layout: List<Item> = [window()]
  for i, key in keys.words().list() {
    layout.push(Item { key, rect: Rect(10, 12 + i * 36, 180, 32), parent: "window" })
  }

  layout
}

fn board(columns: [Str]) -> List<Item> {
  var layout: List<Item> = [window()]
  for c, keys in columns {
    column = "column {c}"
    layout.push(Item { key: column, rect: Rect(5 + c * 65, 8, 60, 184), parent: "window" })
    for i, key in keys.words().list() {
      layout.push(Item { key, rect: Rect(10 + c * 65, 14 + i * 46, 50, 40), parent: column })
    }
  }

  layout
}
