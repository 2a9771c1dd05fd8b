import random
import relayout { Item, Plan, Rect }
import ./helpers { box, corner, nested, pose, tile }
import ./model { is_always_inside, is_within, moves }
import ./samples { Kind, sample }

// Two tiles swap places near the top of a pane, in content that's scrolled.
fn swap_in_pane(height: Int) -> Plan {
  still = [
    box("window", 0, 0, 800, 600),
    box("pane", 0, 100, 200, height, "window"),
    box("content", 0, 0, 200, 1000, "pane"),
  ]

  relayout.plan(
    still[..] + [box("a", 20, 105, 50, 50, "content"), box("b", 80, 105, 50, 50, "content")],
    still[..] + [box("b", 20, 105, 50, 50, "content"), box("a", 80, 105, 50, 50, "content")],
    400ms,
  )
}

test "a tile steps down, rather than out of the top of the pane that clips it" {
  plan = swap_in_pane(200)
  expect plan.lifted().is_empty()
  expect ["a", "b"].map(each => corner(plan, each, 200ms).1).sorted() == [105, 161]
  key = each("a", "b")
  for n in 0..=40 {
    rect = pose(plan, key, n * 10ms).rect
    expect rect.left >= 0 and rect.right <= 200 and rect.top >= 100 and rect.bottom <= 300
  }
}

test "a tile is lifted if its pane has no room for a detour" {
  plan = swap_in_pane(60)
  expect plan.lifted().size == 1
  for n in 0..=40 {
    expect corner(plan, "a", n * 10ms).1 == 105 and corner(plan, "b", n * 10ms).1 == 105
  }
}

test "a detour doesn't carry a part that sticks out beyond the pane" {
  still = [
    box("window", -500, -500, 1000, 1000),
    box("pane", 0, -11, 200, 100, "window"),
    tile("post", 50, 0, "pane"),
  ]
  plan = relayout.plan(
    still[..] + [tile("a", 0, 0, "pane"), box("tag", 0, -5, 5, 5, "a")],
    still[..] + [tile("a", 100, 0, "pane"), box("tag", 100, -5, 5, 5, "a")],
    1s,
  )

  expect corner(plan, "a", 500ms) == (50, 11)
}

test "a pane holds a box in, even if the box's carrier is in it in only one layout" {
  post = tile("post", 50, 0)
  plan = relayout.plan(
    [post, tile("a", 0, 0), box("pane", 0, 0, 200, 100, "a"), box("tag", 0, 0, 5, 5, "pane")],
    [post, box("pane", 0, 0, 200, 100), tile("a", 100, 0, "pane"), box("tag", 100, 0, 5, 5, "a")],
    1s,
  )

  expect corner(plan, "tag", 500ms) == (50, 11)
}

fn far_and_wide() -> Rect { Rect(-1000, -1000, 2000, 2000) }

// Puts a layout in content that reaches far beyond each of these panes, from the inside out.
fn in_panes(layout: [Item], panes: [Rect]) -> List<Item> {
  var all = copy layout
  for i, pane in panes {
    all = nested(nested(all, "content{i}", far_and_wide()), "pane{i}", pane)
  }

  all
}

fn any_pane(edit rng: random.Rng) -> Rect {
  Rect(rng.between(-8, 8), rng.between(-8, 8), rng.between(50, 160), rng.between(50, 120))
}

test "a box that starts and ends within a still box that it's nested in stays within that" (
  seed: u32,
  kind: Kind,
) {
  var rng = random.new(seed)
  for _ in 0..10 {
    (first, last) = sample(kind, edit rng)
    panes = [any_pane(edit rng), any_pane(edit rng), far_and_wide()]
    (before, after) = (in_panes(first, panes), in_panes(last, panes))
    plan = relayout.plan(before, after, 1s)
    all = moves(before, after)
    for pane in all.filter(move => move.from == move.to) {
      for move in all {
        if is_within(move.from, pane.from)
            and is_within(move.to, pane.to)
            and is_always_inside(before, after, move.key, pane.key) {
          for n in 0..=20 {
            expect is_within(pose(plan, move.key, n * 50ms).rect, pane.from)
          }
        }
      }
    }
  }
}

test "a still pane allows just the detours that it would if it were the window" (
  seed: u32,
  kind: Kind,
) {
  var rng = random.new(seed)
  for _ in 0..10 {
    (first, last) = sample(kind, edit rng)
    pane = any_pane(edit rng)
    (before, after) = (in_panes(first, [pane]), in_panes(last, [pane]))
    inner = relayout.plan(
      nested(before, "window", far_and_wide()),
      nested(after, "window", far_and_wide()),
      1s,
    )

    // The number of boxes has a say in who gives way, so this one stands in for the window.
    spare = [tile("spare", 9000, 0)]
    outer = relayout.plan(before + spare, after + spare, 1s)
    for move in moves(first, last) {
      for n in 0..=10 {
        expect pose(inner, move.key, n * 100ms).rect == pose(outer, move.key, n * 100ms).rect
      }
    }
  }
}
