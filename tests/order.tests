// Holds the drawing order of generated plans to NOTES.md: while boxes move, they're in the new
// layout's order, except as far as it takes to keep them above what holds them and what they
// cover.

import random
import relayout { Item, Options, Plan }
import ./helpers { box, drawn, early, pose, tile, with_pacer }
import ./model { bonds_in, coverings, coverings_from, find, holders, path }
import ./samples { Kind, sample }
import ./steps { Step, early_steps, first_step, redirects }

// Nests boxes at random. Most keep the parent that they had in `earlier`, and a few are left out.
// The boxes in each lane lie on one another.
fn forest(edit rng: random.Rng, earlier: [Item], lane_count: Int) -> List<Item> {
  var numbers = List.filled_by(12, i => i), layout = List<Item>()
  if rng.chance(0.5) { rng.shuffle(edit numbers) }
  for number in numbers {
    key = "k{number}"
    if rng.chance(0.1) { continue }
    var parent = if rng.chance(0.8) { rng.choice(layout)?.key } else { none }
    if rng.chance(0.6) and find(layout, find(earlier, key)?.parent else "") is some(kept) {
      parent = kept.key
    }

    // They all slide alike, so none is lifted.
    layout.push(tile(key, earlier.size, number % lane_count * 10, parent))
  }

  rng.shuffle(edit layout)
  layout
}

// A box has to be above its new parent and all that it covers. It has to be above its old parent
// too, unless the nesting turns inside out, or that parent is bound to be above it already. The
// boxes are taken from the bottom of the new layout up.
fn binding(before: [Item], after: [Item]) -> List<(Text, Text)> {
  binding_with(before, after, coverings(before, after), bonds_in(before))
}

fn binding_with(
  before: [Item],
  after: [Item],
  covers: [(Text, Text)],
  old_parents: [(Text, Text)],
) -> List<(Text, Text)> {
  nestings = bonds_in(before) + bonds_in(after)
  var bonds = bonds_in(after) + covers
  for (key, parent) in old_parents.sorted_by(((key, _)) => path(after, key)) {
    if not holders(nestings, parent).has(key) and not holders(bonds, parent).has(key) {
      bonds.push((key, parent))
    }
  }

  bonds
}

// Whether `upper` is bound to be above something that `lower` isn't, and the new layout doesn't put
// that below `lower`.
fn is_held_up(under: Map<Text, List<Text>>, plan: Plan, upper: Text, lower: Text) -> Bool {
  under[upper].any(holder => {
    not under[lower].has(holder)
      and pose(plan, holder, 1s).opacity > 0.0
      and pose(plan, holder, 1s).level >= pose(plan, lower, 1s).level
  })
}

test "boxes move in the new layout's order, except to stay above what holds them or they cover" (
  seed: u32,
) {
  var rng = random.new(seed)
  for lane_count in [1, 4, 12] {
    before = forest(edit rng, [], lane_count)
    after = forest(edit rng, before, lane_count)
    expect_order(relayout.plan(before, after, 1s), 500ms, binding(before, after))
  }
}

fn expect_order(plan: Plan, time: Duration, bonds: [(Text, Text)]) {
  order = drawn(plan, time)
  under = Map.of(order, key => (key, holders(bonds, key)))
  for i, lower in order {
    for upper in order[i + 1..] {
      expect not under[lower].has(upper)
      expect pose(plan, lower, 1s).level < pose(plan, upper, 1s).level
        or is_held_up(under, plan, upper, lower)
    }
  }
}

test "lifts keep a box above an old parent too, unless that has to give way" (
  seed: u32,
  kind: Kind,
) {
  var rng = random.new(seed)
  for _ in 0..10 {
    (before, after) = sample(kind, edit rng)

    // If nothing moved, there would be no time between the two layouts' orders.
    plan = relayout.plan(with_pacer(before, 0), with_pacer(after, 9), 1s)
    order = drawn(plan, 500ms)
    for (upper, lower) in binding(before, after) {
      if order.find(upper) is some(own) and order.find(lower) is some(theirs) {
        expect own > theirs
      }
    }
  }
}

test "only a lifted box comes above a dialog that's on top in both layouts" (
  seed: u32,
  kind: Kind,
) {
  var rng = random.new(seed)
  (before, after) = sample(kind, edit rng)
  dialog = box("dialog", 0, 0, 200, 200)
  plan = relayout.plan(before + [dialog], after + [dialog], 1s)
  for n in 0..=10 {
    level = pose(plan, "dialog", n * 100ms).level
    expect plan.frame(n * 100ms).all(each => each.is_lifted or each.level <= level)
  }
}

fn Step.binding(self) -> List<(Text, Text)> {
  covers = coverings_from(drawn(@plan, 0s), @before, @after) + @early_coverings()

  // Those that the new layout lacks are taken from the top of the picture down.
  old_parents =
    (bonds_in(@before) + @inherited).sorted_by(((key, _)) => -pose(@plan, key, 0s).level)
  binding_with(@before, @after, covers, old_parents)
}

fn expect_redirected_order(seed: u32, options: Options = Options {}) {
  var rng = random.new(seed)
  for lane_count in [1, 4, 12] {
    before = forest(edit rng, [], lane_count)
    var step = Step.between(before, forest(edit rng, before, lane_count), options)
    for n in 1..=6 {
      next = forest(edit rng, step.after, lane_count)
        .map(item => { tile(item.key, n * 1000, item.rect.top, item.parent) })

      step = step.redirect(rng.below(900) * 1ms, next)
      expect step.plan.lifted().is_empty()
      expect_order(step.plan, step.playing_time() / 2, step.binding())
    }
  }
}

test "redirected boxes move in that order too, and above the old parents that they inherit" (
  seed: u32,
) {
  expect_redirected_order(seed)
}

test "so they do with early entrances" (seed: u32) { expect_redirected_order(seed, early) }

test "so they do if two boxes that fade out are each other's old parents" {
  expect_redirected_order(2643780842)
}

fn expect_bonds(steps: [Step]) {
  for step in steps {
    (start, end) = step.moving()
    if start == end { continue }
    frame = step.plan.frame((start + end) / 2)
    bonds = step.binding()
    for i, upper in frame {
      under = holders(bonds, upper.key)
      expect not frame[i + 1..].any(each => under.has(each.key))
      expect upper.is_lifted or not frame.any(each => each.is_lifted and under.has(each.key))
    }
  }
}

test "a redirected box is above all that it's bound to be, and is lifted with that" (
  seed: u32,
  kind: Kind,
) {
  expect_bonds(redirects(seed, kind))
  expect_bonds(early_steps(seed, kind))
}

fn expect_still_lifts(steps: [Step]) {
  for step in steps {
    lifted = step.plan.lifted()
    bonds = step.binding() + step.old_parents()
    for each in step.picture {
      if find(step.after, each.key)?.rect == each.rect and lifted.has(each.key) {
        expect each.is_lifted
          or holders(bonds, each.key).any(key => key != each.key and lifted.has(key))
      }
    }
  }
}

test "a redirected box that stands still is lifted only if it was, or along with another" (
  seed: u32,
  kind: Kind,
) {
  expect_still_lifts(redirects(seed, kind) + early_steps(seed, kind))
}

// Returns two layouts with some pins that stand still, and are at the top or the bottom of each.
fn pinned(kind: Kind, edit rng: random.Rng) -> (List<Item>, List<Item>) {
  var (before, after) = sample(kind, edit rng)
  for i in 0..4 {
    pin = tile("pin{i}", rng.below(80), rng.below(80))
    before.insert(rng.below(2) * before.size, pin)
    after.insert(rng.below(2) * after.size, pin)
  }

  (before, after)
}

test "so it is with early entrances if it changes its place in the order" (seed: u32, kind: Kind) {
  var rng = random.new(seed)
  for _ in 0..10 {
    (before, after) = pinned(kind, edit rng)
    expect_still_lifts([Step.between(before, after + [tile("note", 0, 9000)], early)])
  }
}

test "a box that enters far from the rest changes nothing for them by being early" (
  seed: u32,
  kind: Kind,
) {
  var rng = random.new(seed)
  for _ in 0..10 {
    (some_before, some_after) = pinned(kind, edit rng)
    entering = some_after.filter(item => find(some_before, item.key) is none)

    // The note is the only box that enters.
    before = with_pacer(some_before + entering, 0)
    after = with_pacer(some_after, 9) + [tile("note", 0, 8000)]
    (plan, usual) = (relayout.plan(before, after, 1s, early), relayout.plan(before, after, 1s))
    expect plan.lifted() == usual.lifted()
    expect drawn(plan, 500ms).filter(key => key != "note") == drawn(usual, 500ms)
  }
}

test "a new box is lifted only along with another" (seed: u32, kind: Kind) {
  for step in early_steps(seed, kind) {
    lifted = step.plan.lifted()
    bonds = step.binding()
    for key in lifted.filter(each => step.start(each) is none) {
      expect holders(bonds, key).any(lower => lifted.has(lower))
    }
  }
}

// Returns a plan between two layouts and some redirects, with early entrances and without.
fn all_steps(seed: u32, kind: Kind) -> List<Step> {
  var rng = random.new(seed)
  redirects(seed, kind) + early_steps(seed, kind) + [first_step(kind, edit rng)]
}

fn expect_on_top(steps: [Step]) {
  for step in steps {
    (start, end) = step.moving()
    if start == end { continue }
    lifted = step.plan.lifted()
    bonds = step.binding() + step.kept_pairs(drawn(step.plan, end - 1us))
    for (upper, lower) in step.lying() {
      expect pose(step.plan, upper, end - 1us).level > pose(step.plan, lower, end - 1us).level
        or (lifted.has(lower) and not lifted.has(upper))
        or holders(bonds, lower).has(upper)
    }
  }
}

test "a box drops behind what it lies on only for a lift, or a chain of boxes that keep their order" (
  seed: u32,
  kind: Kind,
) {
  expect_on_top(all_steps(seed, kind))
}

test "that chain may have a box whose old parent could have given way" {
  expect_on_top(all_steps(2529169547, :thicket))
}

test "what a box lies on never changes the order of two that overlap in the new layout" (
  seed: u32,
  kind: Kind,
) {
  for step in all_steps(seed, kind) {
    (start, end) = step.moving()
    if start == end { continue }
    ground = step.plan.frame(end - 1us).filter(each => not each.is_lifted).map(each => each.key)
    bonds = step.binding()
    under = Map.of(ground, key => (key, holders(bonds, key)))
    for i, upper in ground {
      for lower in ground[..i].filter(each => step.overlap_at_end(upper, each)) {
        expect path(step.after, upper) > path(step.after, lower)
          or is_held_up(under, step.plan, upper, lower)
      }
    }
  }
}
