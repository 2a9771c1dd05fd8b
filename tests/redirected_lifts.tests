import relayout { Item, Plan }
import ./helpers { box, corner, drawn, pose, swap_rows, tall_rows, tile }
import ./model { share_area }

fn marked(plan: Plan, time: Duration) -> List<Text> {
  plan.frame(time).filter(each => each.is_lifted).map(each => each.key)
}

fn tops(plan: Plan, time: Duration) -> List<(Text, Int)> {
  plan.frame(time).map(each => (each.key, Int(each.rect.top)))
}

test "a lifted row that's sent back stays above the one that it was passing" {
  plan = swap_rows([], []).redirect(200ms, tall_rows("milk eggs"), 400ms)
  expect tops(plan, 0s) == [("eggs", 20), ("milk", 20)] and marked(plan, 0s) == ["milk"]
  expect tops(plan, 200ms) == [("eggs", 30), ("milk", 10)] and marked(plan, 200ms) == ["milk"]
  expect tops(plan, 400ms) == [("milk", 0), ("eggs", 40)] and marked(plan, 400ms).is_empty()
  expect plan.lifted() == ["milk"]
}

test "a lift lasts through the exits and the moves" {
  first = swap_rows([], [box("tea", 0, 80, 300, 40)])
  plan = first.redirect(150ms, tall_rows("milk"), 400ms)
  expect plan.pose("tea", each(0s, 400ms)) is none
  expect tops(plan, 50ms) == [("eggs", 20), ("milk", 20)] and marked(plan, 50ms) == ["milk"]
  expect pose(plan, "eggs", 50ms).opacity == 0.5
  expect tops(plan, 250ms) == [("milk", 10)] and marked(plan, 250ms) == ["milk"]
  expect tops(plan, 400ms) == [("milk", 0)] and marked(plan, 400ms).is_empty()
}

fn list_and_dialog(keys: Str, x: Int, others: [Item] = []) -> List<Item> {
  [box("list", 0, 0, 300, 80)][..]
    + tall_rows(keys, "list")
    + [box("dialog", x, 10, 200, 200)]
    + others
}

test "a dialog rises above a lifted row that it comes to cover" {
  first = relayout.plan(list_and_dialog("milk eggs", 400), list_and_dialog("eggs milk", 400), 400ms)
  plan = first.redirect(200ms, list_and_dialog("eggs milk", 50), 400ms)
  expect drawn(plan, 0s) == ["list", "eggs", "dialog", "milk"] and marked(plan, 0s) == ["milk"]
  expect tops(plan, 200ms) == [("list", 0), ("eggs", 10), ("milk", 30), ("dialog", 10)]
  expect corner(plan, "dialog", 200ms) == (225, 10) and marked(plan, 200ms) == ["milk", "dialog"]
}

test "a dialog that comes to cover a lifted row doesn't rise until the exits are over" {
  first = relayout.plan(
    list_and_dialog("milk eggs", 400, [tile("goes", 0, 500)]),
    list_and_dialog("eggs milk", 400, [tile("goes", 0, 500)]),
    400ms,
  )

  plan = first.redirect(200ms, list_and_dialog("eggs milk", 50), 400ms)
  expect drawn(plan, 99ms) == ["list", "eggs", "dialog", "goes", "milk"]
  expect drawn(plan, 100ms) == ["list", "eggs", "milk", "dialog"]
}

test "a lifted box that leaves is lifted until it has faded out" {
  plan = swap_rows([], []).redirect(200ms, tall_rows("eggs"), 400ms)
  expect marked(plan, 99ms) == ["milk"] and not pose(plan, "milk", 100ms).is_lifted
  expect plan.lifted() == ["milk"]
}

test "a lifted box that stands still stays lifted, with what comes to be nested in it" {
  still = [tile("pin", 0, 500)]
  first = swap_rows(still, still)
  after = [box("milk", 0, 20, 300, 40), tile("pin", 0, 500, "milk"), box("eggs", 0, 90, 300, 40)]
  plan = first.redirect(200ms, after, 400ms)
  expect marked(plan, 0s) == ["milk"] and marked(plan, 399ms) == ["milk", "pin"]
  expect plan.lifted() == ["milk", "pin"]
}

test "if nothing moves, a lift ends with the exits, and takes nothing along" {
  still = [tile("pin", 0, 500)]
  first = swap_rows(still, still)
  plan = first.redirect(200ms, [box("milk", 0, 20, 300, 40), tile("pin", 0, 500, "milk")], 400ms)
  expect marked(plan, 399ms) == ["milk"] and marked(plan, 400ms).is_empty()
  expect plan.lifted() == ["milk"]
}

test "nothing is lifted, delayed or bent for a box that's lifted already" {
  still = [box("tea", 0, 100, 300, 40)]
  first = swap_rows(still, still)
  milk_top = each(20, 100)
  after = [box("milk", 0, milk_top, 300, 40), box("tea", 0, -100, 300, 40)]
  plan = first.redirect(200ms, after, 400ms)
  expect plan.lifted() == ["milk"]
  expect tops(plan, 250ms) == [("tea", 0), ("milk", (20 + milk_top) / 2)]
}

// Two tiles that are lifted over a wall, and are halfway across at 200 ms.
fn over_wall(ends: [Item]) -> Plan {
  wall = box("wall", 45, -1000, 20, 2000)
  relayout.plan(
    [wall, tile("a", 0, 0), tile("b", 0, 50)],
    [wall, tile("a", 100, 0), tile("b", 100, 50)],
    400ms,
  ).redirect(200ms, [wall][..] + ends, 400ms)
}

test "boxes that are lifted already wait for each other where they can" {
  plan = over_wall([tile("a", 0, 50), tile("b", 0, 0)])
  for n in 0..40 {
    (a, b) = (pose(plan, "a", n * 10ms), pose(plan, "b", n * 10ms))
    expect a.is_lifted and b.is_lifted and not share_area(a.rect, b.rect)
  }
}

test "if two lifted boxes can't wait for each other, one passes above the other with no bend" {
  plan = over_wall([tile("a", 50, 50), tile("b", 50, 0)])
  expect marked(plan, 200ms) == ["a", "b"] and corner(plan, each("a", "b"), 200ms) == (50, 25)
}
