// Shows the limits that README.md lists. A change that overcomes one should update both.

import relayout { Item, Plan }
import ./checks { expect_shows }
import ./helpers { box, corner, drawn, early, pose, tall_rows, tile }

fn with_bar(keys: Str, width: Int) -> List<Item> {
  tall_rows(keys) + [box("bar", 400, 0, width, 10)]
}

test "a change that comes late in a run is hurried, though no redirect follows it" {
  var plan = relayout.plan(with_bar("a b", 1), with_bar("a b", 2), 400ms)
  for n in 1..=11 { plan = plan.redirect(100ms, with_bar("a b", n + 2), 400ms) }
  after = with_bar("b a", 14)
  plan = plan.redirect(100ms, after, 400ms)
  expect plan.lifted() == ["a"] and pose(plan, "a", 199ms).is_lifted
  expect corner(plan, "a", 100ms) == (0, 20) and corner(plan, "b", 100ms) == (0, 20)
  expect drawn(plan, 200ms) == ["b", "a", "bar"]
  expect_shows(plan.frame(200ms), after)
}

// Each row overlaps the one before by a unit.
fn bordered_rows(keys: Str) -> List<Item> {
  tall_rows(keys).map(row => box(row.key, 0, row.rect.top / 40 * 39, 300, 40))
}

test "rows that share a border are lifted all the way down" {
  (before, after) = ("a b c d e f", "b c d a e f")
  expect relayout.plan(tall_rows(before), tall_rows(after), 400ms).lifted() == ["a"]
  expect relayout.plan(bordered_rows(before), bordered_rows(after), 400ms).lifted()
    == ["a", "e", "f"]
}

test "a shuffle can lift three rows where two would do" {
  plan = relayout.plan(tall_rows("a b c d e"), tall_rows("c e a b d"), 400ms)
  expect plan.lifted() == ["a", "b", "e"]
}

fn highest_top(plan: Plan, key: Str) -> Int? {
  List.filled_by(401, n => corner(plan, key, n * 1ms).1).min()
}

test "a redirect can nearly double a detour" {
  after = [box("b", 0, 0, 40, 40), box("a", 48, 0, 40, 40)]
  plan = relayout.plan([box("a", 0, 0, 40, 40), box("b", 48, 0, 40, 40)], after, 400ms)
  expect highest_top(plan, "a") == -45
  expect highest_top(plan.redirect(100ms, after, 400ms), "a") == -83
}

test "a short move can be over within a frame, if a box in its wave bends a long way" {
  post = box("post", 24_000, 24_000, 40, 40)
  plan = relayout.plan(
    [box("far", 0, 0, 40, 40), post, box("row", -500, 0, 300, 40)],
    [box("far", 48_000, 48_000, 40, 40), post, box("row", -500, 40, 300, 40)],
    400ms,
  )

  expect corner(plan, "row", 197ms) == (-500, 0) and corner(plan, "row", 203ms) == (-500, 40)
}

// A row moves down and a note enters, in a window that goes from 600 wide to this width.
fn note_in_window(width: Int) -> Plan {
  relayout.plan(
    [box("window", 0, 0, 600, 400), box("a", 0, 0, 300, 40, "window")],
    [
      box("window", 0, 0, width, 400),
      box("a", 0, 40, 300, 40, "window"),
      box("note", 400, 0, 100, 40, "window"),
    ],
    400ms,
    early,
  )
}

test "a window that changes size holds back what's new in it" {
  expect pose(note_in_window(600), "note", 50ms).opacity == 0.5
  widening = note_in_window(601)
  expect not drawn(widening, 300ms).has("note") and pose(widening, "note", 350ms).opacity == 0.5
}

test "a box can bend while it holds a still one, if the nesting turns inside out" {
  post = tile("post", 50, 50)
  plan = relayout.plan(
    [tile("A", 0, 0), tile("B", 0, 0, "A"), box("x", 0, 0, 5, 5, "B"), post],
    [tile("B", 100, 100), tile("A", 0, 0, "B"), box("x", 0, 0, 5, 5, "A"), post],
    400ms,
  )

  expect plan.lifted().is_empty() and corner(plan, "B", 200ms) == (100, 0)
  expect corner(plan, each("A", "x"), 200ms) == (0, 0)
}
