import ./layouts { Item }

// Two tiles whose ways cross, with the waves and heights given.
fn crossing(second_wave: Size, is_lifted: Bool, second_end: Int = 100) -> Map<Text, Track> {
  changes = layouts.changes(
    [Item { key: "a", rect: Rect(0, 50, 10, 10) }, Item { key: "b", rect: Rect(50, 0, 10, 10) }],
    [
      Item { key: "a", rect: Rect(100, 50, 10, 10) },
      Item { key: "b", rect: Rect(50, second_end, 10, 10) },
    ],
  )

  first = Choice { bend: :straight, wave: 1, layer: 0 }
  lay_out(
    changes,
    Map.of_pairs([("a", first), ("b", Choice { ..first, wave: second_wave })]),
    Map.of_pairs([
      ("a", Height { level: 0, is_lifted: false }),
      ("b", Height { level: 1, is_lifted }),
    ]),
  )
}

test "the last check of a plan rejects a collision that the planner let through" {
  expect not are_clear(crossing(1, false))
  expect are_clear(crossing(each(0, 2), false)) and are_clear(crossing(1, true))

  // Here "b" stops in the way of "a", so it has to go second.
  expect not are_clear(crossing(0, false, 50)) and are_clear(crossing(2, false, 50))
}
