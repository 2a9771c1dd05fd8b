fn item(key: Str, parent: Text? = none, x: Int = 0) -> Item {
  Item { key, rect: Rect(x, 0, 10, 10), parent }
}

test "a box is drawn above its parent and below its parent's next sibling, however it's listed" {
  found = spots([item("b1", "b"), item("a"), item("b"), item("a1", "a"), item("a2", "a")], :before)
  expect found.map((key, spot) => "{key}:{spot.rank}-{spot.last_nested_rank}").join(" ")
    == "b1:4-4 a:0-2 b:3-4 a1:1-1 a2:2-2"
}

test "boxes are paired by key" {
  paired = changes([item("goes"), item("stays")], [item("comes"), item("stays", x: 5)])
  expect paired.keys() == ["goes", "stays", "comes"]
  expect paired["goes"].after is none and paired["comes"].before is none
  expect paired["stays"].before?.rect.left == 0 and paired["stays"].after?.rect.left == 5
}

test "a bad layout is refused, and the box at fault is named" {
  expect changes([item("a"), item("a")], []) fails BadLayout {
    side: :before,
    key: "a",
    fault: :duplicate_key,
  }

  expect changes([item("a"), item("a", "a")], []) fails BadLayout { fault: :duplicate_key, .. }
  expect changes([item("b")], [item("a", "b")]) fails BadLayout {
    side: :after,
    key: "a",
    fault: :unknown_parent,
  }

  expect changes([], [item("root"), item("leaf", "loop"), item("loop", "loop")]) fails BadLayout {
    side: :after,
    key: "loop",
    fault: :nested_in_itself,
  }

  expect changes([item("a", "b"), item("b", "a")], []) fails BadLayout {
    fault: :nested_in_itself,
    ..,
  }

  expect "{BadLayout { side: :after, key: "a", fault: :duplicate_key }}"
    == "in the new layout, \"a\" is listed twice"
}

test "a box needn't avoid what holds it in either layout, or what it overlaps in either" {
  paired = changes(
    [
      item("old"),
      item("new", x: 20),
      item("card", "old", 40),
      item("text", "card", 60),
      item("pin", x: 80),
    ],
    [
      item("old"),
      item("new", x: 20),
      item("card", "new", 40),
      item("text", "card", 60),
      item("pin", x: 5),
    ],
  )

  expect not paired["text"].must_avoid(paired["old"])
    and not paired["new"].must_avoid(paired["text"])
  expect not paired["pin"].must_avoid(paired["old"])
  expect paired["old"].must_avoid(paired["new"]) and paired["pin"].must_avoid(paired["text"])
}

test "nesting may be very deep" {
  chain = List.filled_by(100_000, i => item("{i}", if i == 0 { none } else { "{i - 1}" }))
  found = spots(chain, :before)
  expect found["0"].holds(found["99999"])
}
