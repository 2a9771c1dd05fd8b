import relayout { Item }
import ./helpers { box, drawn, tile }

test "a card is above both columns as it moves between them, in either direction" {
  (from, to) = each(("left", "right"), ("right", "left"))
  columns = [box("left", 0, 0, 50, 50), box("right", 50, 0, 50, 50)]
  x = if from == "left" { 20 } else { 70 }
  plan = relayout.plan(
    columns[..] + [tile("card", x, 20, from), tile("text", x, 20, "card")],
    columns[..] + [tile("card", 90 - x, 20, to), tile("text", 90 - x, 20, "card")],
    1s,
  )

  expect drawn(plan, 500ms) == ["left", "right", "card", "text"]
}

// A queen lies on a king, and covers its face.
fn fan(pile: Str) -> List<Item> {
  x = if pile == "left" { 0 } else { 60 }
  [
    box("left", 0, 0, 50, 200),
    box("right", 60, 0, 50, 200),
    box("king", x, 0, 50, 70, pile),
    box("face", x + 5, 25, 40, 40, "king"),
    box("queen", x, 20, 50, 70, pile),
  ]
}

test "cards that change piles together keep their order, in either direction" {
  (from, to) = each(("left", "right"), ("right", "left"))
  plan = relayout.plan(fan(from), fan(to), 1s)
  expect drawn(plan, 500ms) == ["left", "right", "king", "face", "queen"]
}

test "a window's contents stay under the window in front of it" {
  plan = relayout.plan(
    [box("back", 0, 0, 50, 50), box("front", 5, 5, 50, 50), tile("icon", 10, 10, "back")],
    [box("back", 1, 0, 50, 50), box("front", 5, 5, 50, 50), tile("icon", 11, 10, "back")],
    1s,
  )

  expect drawn(plan, each(0s, 500ms, 1s)) == ["back", "icon", "front"]
}

test "if the nesting turns inside out, the new parent goes underneath as the boxes move" {
  plan = relayout.plan(
    [box("a", 0, 0, 50, 50), tile("b", 5, 5, "a")],
    [tile("a", 5, 5, "b"), box("b", 0, 0, 50, 50)],
    1s,
  )

  expect drawn(plan, 0s) == ["a", "b"]
  expect drawn(plan, each(500ms, 1s)) == ["b", "a"]
}

test "boxes whose nesting turns inside out stay under a dialog" {
  dialog = box("dialog", 0, 0, 100, 100)
  plan = relayout.plan(
    [box("a", 0, 0, 50, 50), tile("b", 5, 5, "a"), dialog],
    [tile("a", 5, 5, "b"), box("b", 0, 0, 50, 50), dialog],
    1s,
  )

  expect drawn(plan, 500ms) == ["b", "a", "dialog"]
}
