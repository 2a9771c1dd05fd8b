// A new box waits for the entrances if it could only be shown by hiding another.

import random
import relayout { Item, Options, Plan }
import ./helpers { box, corner, drawn, early, pose }
import ./runs { Run, early_runs }
import ./samples { Kind, sample }

// A card goes from R, or from on top of R, to L. Some boxes enter there, listed after it.
fn card_to_left(from: Text?, entering: [Item], options: Options = early) -> Plan {
  columns = [box("L", 0, 0, 100, 300), box("R", 100, 0, 100, 300)]
  relayout.plan(
    columns[..] + [box("card", 110, 10, 80, 40, from)],
    columns[..] + [box("card", 10, 10, 80, 40, "L")] + entering,
    400ms,
    options,
  )
}

fn tip() -> Item { box("tip", 60, 40, 50, 20, "L") }

test "a tip waits if it would put a card behind the column that it's leaving or lies on" {
  plan = card_to_left(each(some("R"), none), [tip()], each(early, Options {}))
  expect drawn(plan, 150ms) == ["L", "R", "card"] and corner(plan, "card", 150ms) == (60, 10)
  expect pose(plan, "tip", 350ms).opacity == 0.5
}

// Returns a plan in which some large boxes enter, anywhere in the order and the nesting.
pub fn crowded(seed: u32, kind: Kind) -> Run {
  var rng = random.new(seed)
  var (before, after) = sample(kind, edit rng)
  for i in 0..4 {
    parent = if rng.chance(0.5) { rng.choice(after)?.key } else { none }
    new = box("new{i}", rng.below(50), rng.below(50), rng.below(40), rng.below(40), parent)
    after.insert(rng.between(0, after.size), new)
  }

  Run.between(before, after, early)
}

test "early entrances put no box behind a parent that it's leaving, or behind what it lies on" (
  seed: u32,
  kind: Kind,
) {
  for run in early_runs(seed, kind) + [crowded(seed, kind)] {
    (start, end) = run.moving()
    if start == end { continue }
    (order, usual) = (drawn(run.plan, end - 1us), drawn(run.usual, end - 1us))
    for (upper, lower) in run.departures() + run.lying() {
      if usual.find(upper) is some(place) and usual[..place].has(lower) {
        expect order[..order.find(upper) else panic("a box is missing")].has(lower)
      }
    }
  }
}
