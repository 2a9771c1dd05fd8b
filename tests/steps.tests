// Makes runs of redirects at random, and works out from README.md what each plan starts from.

import random
import relayout { Item, Options, Plan, Pose }
import ./helpers { box, drawn, early }
import ./model { are_strangers, coverings, find, is_inside, moves, share_area }
import ./samples { Kind, layout_of, sample }

// One plan of a run, with what the model knows of it. Its duration is 1 s.
pub data Step {
  plan: Plan,
  usual: Plan,  // The same plan, but with no early entrances.
  picture: List<Pose>,
  before: List<Item>,             // The picture, as a layout.
  inherited: List<(Text, Text)>,  // Each box with each old parent from earlier plans.
  after: List<Item>,
  options: Options,
  age: Duration = 0s,  // How long redirects have been coming with no plan finishing.
}

pub fn Step.playing_time(self) -> Duration { ((4s - @age) / 2).clamp(100ms, 1s) }

// Returns when the moves start and end.
pub fn Step.moving(self) -> (Duration, Duration) {
  (exits, moving, entrances) = @weights()
  total = max(exits + moving + entrances, 1)
  (@playing_time() * exits / total, @playing_time() * (exits + moving) / total)
}

fn Step.weights(self) -> (Int, Int, Int) {
  exits = Int(@before.any(item => find(@after, item.key) is none))
  moving = 3 * Int(moves(@before, @after).any(move => move.from != move.to))
  entrances = Int(@after.any(item => @start(item.key)?.opacity != 1.0))
  (exits, moving, entrances)
}

pub fn Step.start(self, key: Str) -> Pose? { @picture.first_where(each => each.key == key) }

pub fn Step.redirect(self, time: Duration, after: [Item]) -> Step {
  picture = @plan.frame(time)
  seen = picture.map(each => each.key)
  (start, end) = @moving()
  is_in_exits = time <= 0s or time < start
  before = picture.map(each => Item {
    key: each.key,
    rect: each.rect,
    parent: seen_parent(if is_in_exits { @before } else { @after }, seen, each.key),
  })

  inherited = if is_in_exits { @inherited } else if time < end { @passed_on(seen) } else { [] }
  plan = @plan.redirect(time, after, 1s, @options)
  usual = @plan.redirect(time, after, 1s, Options { ..@options, early_entrances: false })
  is_over = time >= @playing_time() or @weights() == (0, 0, 0)
  age = if is_over { 0s } else { @age + max(time, 0s) }
  Step { plan, usual, picture, before, inherited, after, options: @options, age }
}

fn seen_parent(layout: [Item], seen: [Text], key: Str) -> Text? {
  parent = try find(layout, key)?.parent
  if seen.has(parent) { parent } else { seen_parent(layout, seen, parent) }
}

// Returns each box with each of its old parents, from this plan or an earlier one.
pub fn Step.old_parents(self) -> List<(Text, Text)> {
  changed = @before.filter(item => item.parent != find(@after, item.key)?.parent)
  changed.filter_map(item => (item.key, try item.parent)) + @inherited
}

// Returns each box that lies on another, with that one. They're unrelated and both stay, and they
// overlap in the picture but not in the new layout.
pub fn Step.lying(self) -> List<(Text, Text)> {
  var found = List<(Text, Text)>()
  for i, upper in @picture {
    for lower in @picture[..i] {
      if share_area(upper.rect, lower.rect)
          and not is_inside(@before, upper.key, lower.key)
          and [upper.key, lower.key].all(key => find(@after, key) is not none)
          and are_strangers(@after, upper.key, lower.key) {
        found.push((upper.key, lower.key))
      }
    }
  }

  found
}

pub fn Step.overlap_at_end(self, a: Str, b: Str) -> Bool {
  find(@after, a) is some(one)
    and find(@after, b) is some(other)
    and share_area(one.rect, other.rect)
}

// Returns the pairs, with the upper first, that are to stay as they are in this order from the
// bottom up. The upper has the lower as an old parent, starts out nested in it, lies on it or ends
// up overlapping it.
pub fn Step.kept_pairs(self, order: [Text]) -> List<(Text, Text)> {
  lying = @lying()
  var found = @old_parents().filter(((upper, lower)) => {
    not (order.find(lower) is some(place) and order[..place].has(upper))
  })

  for i, upper in order {
    for lower in order[..i] {
      if lying.has((upper, lower))
          or @overlap_at_end(upper, lower)
          or is_inside(@before, upper, lower) {
        found.push((upper, lower))
      }
    }
  }

  found
}

// If either box is new, covering goes by the new layout alone, among the boxes that can be seen.
pub fn Step.early_coverings(self) -> List<(Text, Text)> {
  seen = drawn(@plan, @moving().1 - 1us)
  coverings(@after, @after).filter(((upper, lower)) => {
    seen.has(upper) and seen.has(lower) and (@start(upper) is none or @start(lower) is none)
  })
}

fn Step.passed_on(self, seen: [Text]) -> List<(Text, Text)> {
  all = @old_parents()
  var found = Set.of(all), size = 0
  while size < found.size {
    size = found.size
    for (key, gone) in found.keys().filter(((_, parent)) => not seen.has(parent)) {
      found.extend(all.filter(((child, _)) => child == gone).map(((_, outer)) => (key, outer)))
    }
  }

  found.keys().filter(((key, parent)) => {
    seen.has(key) and seen.has(parent) and key != parent and not is_inside(@after, parent, key)
  })
}

pub fn first_step(kind: Kind, edit rng: random.Rng, options: Options = Options {}) -> Step {
  (before, after) = sample(kind, edit rng)
  Step.between(before, after, options)
}

pub fn Step.between(before: [Item], after: [Item], options: Options = Options {}) -> Step {
  plan = relayout.plan(before, after, 1s, options)
  usual = relayout.plan(before, after, 1s, Options { ..options, early_entrances: false })
  Step { picture: plan.frame(0s), plan, usual, before, inherited: [], after, options }
}

// Returns some redirects in a row. A few go to the same layout again, or to just what's on screen.
pub fn redirects(seed: u32, kind: Kind, options: Options = Options {}) -> List<Step> {
  var rng = random.new(seed), found = List<Step>()
  var step = first_step(kind, edit rng, options)
  for _ in 0..6 {
    (start, end) = step.moving()
    edges = [-1ms, 0s, start - 1us, start, end - 1us, end, end + 1ms, 1s]
    time = if rng.chance(0.3) { edges[rng.below(edges.size)] } else { rng.below(1000) * 1ms }
    after = match rng.below(8) {
      0 => step.after
      1 => step.redirect(time, []).before
      else => layout_of(kind, edit rng, step.redirect(time, []).before)
    }

    step = step.redirect(time, after)
    found.push(step)
  }

  found
}

// Returns a plan between two layouts and some redirects of it, all with early entrances.
pub fn early_steps(seed: u32, kind: Kind) -> List<Step> {
  var rng = random.new(seed)
  redirects(seed, kind, early) + [first_step(kind, edit rng, early)]
}

// Returns a plan in which some large boxes enter, anywhere in the order and the nesting.
pub fn crowded(seed: u32, kind: Kind) -> Step {
  var rng = random.new(seed)
  var (before, after) = sample(kind, edit rng)
  for i in 0..4 {
    parent = if rng.chance(0.5) { rng.choice(after)?.key } else { none }
    new = box("new{i}", rng.below(50), rng.below(50), rng.below(40), rng.below(40), parent)
    after.insert(rng.between(0, after.size), new)
  }

  Step.between(before, after, early)
}
