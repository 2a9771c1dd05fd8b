import relayout { BadDuration, BadLayout, Plan, Rect }
import ./helpers { box, corner, drawn, pose, tile }

fn replacement(duration: Duration) -> Plan {
  relayout.plan(
    [tile("goes", 100, 0), tile("moves", 0, 0)],
    [tile("moves", 100, 0), tile("comes", 0, 0)],
    duration,
  )
}

test "exits come first, then moves, then entrances" {
  plan = replacement(1s)
  expect pose(plan, "goes", 100ms).opacity == 0.5 and corner(plan, "moves", 100ms) == (0, 0)
  expect drawn(plan, 200ms) == ["moves"] and corner(plan, "moves", 200ms) == (0, 0)
  expect corner(plan, "moves", 500ms) == (50, 0)
  expect drawn(plan, 800ms) == ["moves"] and corner(plan, "moves", 800ms) == (100, 0)
  expect pose(plan, "comes", 900ms).opacity == 0.5
}

test "a plan starts and ends at its layouts, however short or long it is" {
  duration = each(1us, 2us, 7us, 1s, 300_000_000h)
  plan = replacement(duration)
  expect plan.duration() == duration
  for time in [-1h, 0s] {
    expect drawn(plan, time) == ["goes", "moves"] and corner(plan, "moves", time) == (0, 0)
  }

  for time in [duration, duration + 1h] {
    expect drawn(plan, time) == ["moves", "comes"] and corner(plan, "moves", time) == (100, 0)
  }

  expect drawn(plan, duration / 2).has("moves")
}

test "a phase with nothing in it takes no time, and a move starts gently" {
  plan = relayout.plan([box("a", 0, 0, 10, 10)], [box("a", 320, 0, 30, 50)], 1s)
  expect pose(plan, "a", 500ms).rect == Rect(160, 0, 20, 30)
  expect corner(plan, "a", 250ms) == (50, 0)
  expect pose(relayout.plan([], [tile("a", 0, 0)], 1s), "a", 500ms).opacity == 0.5
}

test "a box that can't be seen still has a pose, and an unknown key has none" {
  plan = replacement(1s)
  expect pose(plan, "comes", 0s).opacity == 0.0 and corner(plan, "comes", 0s) == (0, 0)
  expect pose(plan, "goes", 1s).opacity == 0.0 and corner(plan, "goes", 1s) == (100, 0)
  expect plan.pose("other", 0s) is none
}

test "layouts may be empty or the same" {
  expect relayout.plan([], [], 1s).frame(500ms).is_empty()
  same = relayout.plan([tile("a", 3, 4)], [tile("a", 3, 4)], 1s)
  expect same.frame(500ms) == same.frame(0s)
}

test "a bad duration or layout is refused" {
  expect replacement(each(0s, -1ms)) fails BadDuration { .. }
  expect relayout.plan([tile("a", 0, 0, "b")], [], 1s) fails BadLayout { key: "a", .. }
}
