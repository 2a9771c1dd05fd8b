// Checks on generated layouts that a box isn't lifted, bent or delayed without need.

import random
import relayout { Item, Options, Rect }
import ./helpers { box, pose, tile, with_pacer }
import ./model { Move, coverings, find, is_bent, meet, moves, must_keep_apart }
import ./samples { Kind, sample }
import ./steps { Step }

// Returns the boxes that haven't set out when a pacer is well on its way.
fn delayed(before: [Item], after: [Item], options: Options) -> List<Text> {
  plan = relayout.plan(with_pacer(before, 0), with_pacer(after, 900), 1s, options)
  var time = 0s
  while pose(plan, "pacer", time).rect.left < 450 { time += 1ms }
  moves(before, after)
    .filter(move => move.from != move.to and pose(plan, move.key, time).rect == move.from)
    .map(move => move.key)
}

fn staying(move: Move, rect: Rect) -> Move { Move { key: move.key, from: rect, to: rect } }

// Whether two boxes stay apart if they go straight, in these waves.
fn can_go(a: Move, a_wave: Int, b: Move, b_wave: Int) -> Bool {
  if a_wave > b_wave { return can_go(b, b_wave, a, a_wave) }
  if a_wave == b_wave { return not meet(a, b) }
  not meet(a, staying(b, b.from)) and not meet(staying(a, a.to), b)
}

// Whether nothing could be in a box's way, whenever it went, nor in the way of what holds it, nor
// of what these pairs put under those.
fn has_free_way(before: [Item], after: [Item], key: Str, pairs: [(Text, Text)] = []) -> Bool {
  all = moves(before, after)
  var keys: List<Text> = [key], done = 0
  while done < keys.size {
    for layout in [before, after] {
      if find(layout, keys[done])?.parent is some(parent) { keys.push_unique(parent) }
    }

    for (upper, lower) in pairs {
      if upper == keys[done] { keys.push_unique(lower) }
    }

    done += 1
  }

  all.filter(a => keys.has(a.key)).all(a => all.all(b => {
    not must_keep_apart(before, after, a.key, b.key) or [0, 1, 2].all(wave => can_go(a, wave, b, 1))
  }))
}

test "a box with a free way goes straight, and is lifted only to stay above what it covers" (
  seed: u32,
  kind: Kind,
  options: Options,
) {
  var rng = random.new(seed)
  (before, after) = sample(kind, edit rng)
  step = Step.between(before, after, options)
  plan = step.plan
  pairs = coverings(before, after) + step.early_coverings()
  for move in moves(before, after) {
    if has_free_way(before, after, move.key) { expect not is_bent(plan, move) }
    if has_free_way(before, after, move.key, pairs) { expect not plan.lifted().has(move.key) }
  }
}

fn scattered(edit rng: random.Rng, count: Int) -> List<Item> {
  List.filled_by(
    count,
    i => box(
      "k{i}",
      rng.below(6) * 8,
      rng.below(6) * 8,
      rng.between(1, 2) * 8,
      rng.between(1, 2) * 8,
    ),
  )
}

// Six cells of a small grid, and then each box one step on. These often have to wait in a chain.
fn queue(edit rng: random.Rng) -> List<Item> {
  var cells = List.filled_by(9, i => i)
  rng.shuffle(edit cells)
  cells[..6].map(cell => box("k{cell}", cell % 3 * 8, cell / 3 * 8, 8, 8))
}

fn stepped(edit rng: random.Rng, layout: [Item]) -> List<Item> {
  layout.map(item => {
    (x, y) = [(8, 0), (0, 8)][rng.below(2)]
    box(item.key, item.rect.left + x, item.rect.top + y, 8, 8)
  })
}

// Tries every way to put the boxes in waves, and returns those in which none collide.
fn schedules(before: [Item], after: [Item], wave_count: Int) -> List<List<Int>> {
  all = moves(before, after)
  var found: List<List<Int>> = [[]]
  for a in all {
    found = found
      .flat_map(waves => List.filled_by(wave_count, wave => waves + [wave]))
      .filter(waves => {
        List.filled_by(waves.size, j => j).all(j => {
          not must_keep_apart(before, after, a.key, all[j].key)
            or can_go(a, waves[waves.size - 1], all[j], waves[j])
        })
      })
  }

  found
}

// Whether some two boxes can't go together, but either may go first. The planner picks one order,
// and doesn't go back on that.
fn has_free_choice(before: [Item], after: [Item]) -> Bool {
  all = moves(before, after)
  all.any(a => all.any(b => {
    must_keep_apart(before, after, a.key, b.key)
      and meet(a, b)
      and can_go(a, 0, b, 1)
      and can_go(a, 1, b, 0)
  }))
}

test "if waiting is enough then none is lifted or bent, and only those that must wait do" (
  seed: u32,
  is_queue: Bool,
) {
  var rng = random.new(seed)
  (count, wave_count) = (rng.between(2, 5), rng.between(1, 4))
  before = if is_queue { queue(edit rng) } else { scattered(edit rng, count) }
  after = if is_queue { stepped(edit rng, before) } else { scattered(edit rng, count) }
  options = Options { time_per_wave: 1s / wave_count }
  plan = relayout.plan(before, after, 1s, options)
  ways = schedules(before, after, wave_count)
  if ways.is_empty() {
    expect not relayout.plan(before, after, 1s, Options { ..options, may_bend: false })
      .lifted()
      .is_empty()
  } else if not has_free_choice(before, after) {
    expect plan.lifted().is_empty() and not moves(before, after).any(move => is_bent(plan, move))
    waiting = delayed(before, after, options)
    for i, item in before {
      expect waiting.has(item.key) == ways.all(waves => waves[i] > 0)
    }
  }
}

test "of two boxes that collide, just one gives way, and it's lifted only if waiting won't do" (
  seed: u32,
) {
  var rng = random.new(seed), before = List<Item>(), after = List<Item>()
  while model.collisions(before, after).is_empty() {
    before = scattered(edit rng, 2)
    after = scattered(edit rng, 2)
  }

  plan = relayout.plan(before, after, 1s)
  bent = moves(before, after).count(move => is_bent(plan, move))
  if schedules(before, after, 2).is_empty() {
    expect plan.lifted().size + bent == 1
  } else {
    expect plan.lifted().is_empty() and bent == 0 and delayed(before, after, Options {}).size == 1
  }
}

test "a box among posts is lifted only if neither corner is free" (seed: u32) {
  var rng = random.new(seed)
  posts = scattered(edit rng, 4)
  (from, to) = (Rect(-8, -8, 8, 8), Rect(rng.between(1, 6) * 8, rng.between(1, 6) * 8, 8, 8))
  (before, after) =
    (posts[..] + [Item { key: "a", rect: from }], posts[..] + [Item { key: "a", rect: to }])
  has_free_corner = [Rect(to.left, -8, 8, 8), Rect(-8, to.top, 8, 8)].any(turn => {
    posts.all(post => {
      still = Move { key: post.key, from: post.rect, to: post.rect }
      not must_keep_apart(before, after, "a", post.key)
        or not (meet(Move { key: "a", from, to: turn }, still)
          or meet(Move { key: "a", from: turn, to }, still))
    })
  })

  lifted = relayout.plan(before, after, 1s).lifted()
  expect lifted.is_empty() or (lifted == ["a"] and not has_free_corner)
}

// Nests some of the boxes in groups that stand still, have no area, and leave the order as it was.
fn grouped(layout: [Item], keys: [Text]) -> List<Item> {
  layout.flat_map(item => {
    if not keys.has(item.key) { return [item] }
    group = "{item.key}.group"
    [box(group, 0, 0, 0, 0), Item { ..item, parent: group }]
  })
}

test "how deeply a box is nested has no say in who gives way" (seed: u32) {
  var rng = random.new(seed)
  (before, after) = (scattered(edit rng, 6), scattered(edit rng, 6))
  keys = before.map(item => item.key).filter(_ => rng.chance(0.5))
  flat = relayout.plan(before, after, 1s)
  nested = relayout.plan(grouped(before, keys), grouped(after, keys), 1s)
  expect nested.lifted() == flat.lifted()
  for item in before {
    for n in 0..=20 {
      expect pose(nested, item.key, n * 50ms).rect == pose(flat, item.key, n * 50ms).rect
    }
  }
}

// The search is greedy, so no rule says just how many are needed. These are today's counts, and a
// change that lowers one should lower it here too.
test "over many layouts, no more boxes are lifted than there used to be" {
  (kind, most) = each((Kind.clutter, 34), (Kind.board, 621), (Kind.thicket, 183))
  var rng = random.new(1), lifted = 0
  for _ in 0..200 {
    (before, after) = sample(kind, edit rng)
    lifted += relayout.plan(before, after, 1s).lifted().size
  }

  expect lifted <= most
}
