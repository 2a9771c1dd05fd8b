import relayout { Item, Options, Plan }
import ./helpers { box, corner, drawn, pose, tall_rows, tile }

const early = Options { early_entrances: true }

fn opacities(plan: Plan, key: Str, times: [Duration]) -> List<F64> {
  times.map(time => pose(plan, key, time).opacity)
}

test "a partly faded box that's kept fades up as it travels, once the exits are over" {
  first = relayout.plan([tile("a", 0, 0), tile("goes", 0, 50)], [], 400ms)
  plan = first.redirect(200ms, [tile("a", 100, 0)], 500ms, early)
  expect opacities(plan, "a", [0s, 100ms, 150ms, 200ms, 450ms]) == [0.5, 0.5, 0.75, 1.0, 1.0]
  expect corner(plan, "a", 250ms) == (50, 0)
}

test "so does one that's nested in a box that moves" {
  first = relayout.plan([], [tile("card", 0, 0), tile("label", 0, 0, "card")], 400ms)
  plan = first.redirect(200ms, [tile("card", 90, 0), tile("label", 90, 0, "card")], 400ms, early)
  expect opacities(plan, each("card", "label"), [0s, 50ms, 100ms]) == [0.5, 0.75, 1.0]
}
