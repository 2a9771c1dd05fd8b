// Boxes leave and arrive while redirects keep coming.

import random
import relayout { Item, Options, Plan, Pose }
import ./checks { expect_no_jumps, expect_shows }
import ./helpers { box, corner, early, tall_rows }
import ./model { find, path }
import ./samples { Kind, layout_of }

// Redirects every 100 ms for a minute, and returns a frame for each 20 ms from `start` on. The
// layouts are numbered from 0, which is the first old one.
fn frames_from(
  start: Duration,
  duration: Duration,
  options: Options,
  layout: fn(Int) -> List<Item>,
) -> List<List<Pose>> {
  var plan = relayout.plan(layout(0), layout(1), duration, options), frames = List<List<Pose>>()
  for n in 0..600 {
    if n * 100ms >= start { frames.append(List.filled_by(5, i => plan.frame(i * 20ms))) }
    plan = plan.redirect(100ms, layout(n + 2), duration, options)
  }

  frames
}

fn with_note(keys: Str) -> List<Item> { tall_rows(keys) + [box("note", 400, 0, 100, 40)] }

fn bar(n: Int) -> Item { box("bar", 400, 0, n + 1, 10) }

fn keys(frame: [Pose]) -> List<Text> { frame.map(each => each.key) }

test "a removed row goes, and the rest follow" {
  after = with_note("b c d")
  options = each(early, Options {})
  frames = frames_from(3s, 600ms, options, n => if n == 0 { tall_rows("a b c d") } else { after })
  for frame in frames {
    expect keys(frame) == ["b", "c", "d", "note"]
    expect_shows(frame, after)
  }
}

test "a removed row goes and a note appears, even if the other rows keep changing places" {
  frames = frames_from(3s, 600ms, early, n => {
    if n == 0 { tall_rows("a b c d") } else { with_note(["d c b", "b c d"][n % 2]) }
  })

  for frame in frames {
    expect not keys(frame).has("a")
      and frame.any(each => each.key == "note" and each.opacity == 1.0)
  }
}

test "a removed row doesn't hold back a note if nothing moves" {
  after = with_note("a b c")
  for frame in frames_from(2s, 400ms, early, n => if n == 0 {
    tall_rows("a b c d")
  } else {
    after
  }) {
    expect keys(frame) == ["a", "b", "c", "note"]
    expect_shows(frame, after)
  }
}

fn tiles(left: Str, right: Str) -> List<Item> {
  [box(left, 0, 0, 40, 40), box(right, 48, 0, 40, 40)]
}

test "rows and tiles that swap get to their places, whether or not a bar keeps growing" {
  (before, after) = each((tall_rows("a b"), tall_rows("b a")), (tiles("a", "b"), tiles("b", "a")))
  has_bar = each(true, false)
  frames = frames_from(5s, 1s, Options {}, n => {
    (if n == 0 { before } else { after }) + (if has_bar { [bar(n)][..] } else { [] })
  })

  for frame in frames { expect_shows(frame.filter(each => each.key != "bar"), after) }
}

fn scaled(layout: [Item], scale: Int) -> List<Item> {
  layout.map(item => {
    rect = item.rect
    box(item.key, rect.left * scale, rect.top * scale, rect.width() * scale, rect.height() * scale)
  })
}

test "rows make room for a new one, which then appears, whatever the units" {
  scale = each(1, 64)
  frames = frames_from(2s, 400ms, early, n => {
    scaled(tall_rows(if n == 0 { "a b" } else { "new a b" }) + [bar(n)], scale)
  })

  for frame in frames {
    expect_shows(frame.filter(each => each.key != "bar"), scaled(tall_rows("new a b"), scale))
  }
}

// A tile that's sent somewhere else, far away, each time.
fn sent(n: Int) -> List<Item> { [box("tile", n * 100_000_000 % 900_000_007, 0, 10, 10)] }

// Returns how long the tile takes to get there, to the millisecond.
fn arrival(plan: Plan) -> Int {
  end = corner(plan, "tile", plan.duration())
  plan.duration().ms().partition_point(ms => corner(plan, "tile", ms * 1ms) != end)
}

// Returns the times that the first plan and its redirects take.
fn arrivals(pace: Duration, count: Int) -> List<Int> {
  var plan = relayout.plan(sent(0), sent(1), 400ms), found = List<Int>()
  for n in 0..count {
    expect plan.duration() == 400ms
    found.push(arrival(plan))
    plan = plan.redirect(pace, sent(n + 2), 400ms)
  }

  found
}

test "a plan plays in half the time that its run has left, and one that finishes ends the run" {
  expect arrivals(200ms, 9) == [400, 400, 400, 400, 400, 300, 200, 400, 400]
}

test "no plan plays in less than a tenth of its duration, however fast redirects come" {
  times = arrivals(20ms, 200)
  expect times[..41].all(ms => ms == 400) and times[76..].all(ms => ms == 40)
}

test "redirects that come at once don't hurry a plan" {
  expect arrivals(each(0s, -1s), 50).all(ms => ms == 400)
}

test "redirects in which nothing happens don't hurry a later plan" {
  var plan = relayout.plan(sent(0), sent(0), 400ms)
  for _ in 0..50 {
    expect arrival(plan.redirect(100ms, sent(1), 400ms)) == 400
    plan = plan.redirect(100ms, sent(0), 400ms)
  }
}

test "each plan's time counts against its own duration" {
  long = relayout.plan(sent(0), sent(1), 10s).redirect(9s, sent(2), 10s)
  expect arrival(long.redirect(9s, sent(3), 400ms)) == 400
  expect arrival(long.redirect(9s, sent(3), 10s).redirect(7s, sent(4), 400ms)) == 300
}

test "nothing jumps in a plan that hurries, or from one plan to the next" (seed: u32, kind: Kind) {
  var rng = random.new(seed)
  var layout = layout_of(kind, edit rng, [])
  var plan = relayout.plan([], layout, 1s)
  for n in 1..=40 {
    picture = plan.frame(100ms)
    layout = layout_of(kind, edit rng, layout)
    plan = plan.redirect(100ms, layout, 1s)
    expect plan.frame(0s) == picture
    if n < 37 { continue }
    for key in keys(picture) + layout.map(item => item.key) { expect_no_jumps(plan, key) }
  }
}

// What keeps changing, far from the other boxes.
type Churn = nothing | bar | ticker | ranking

fn Churn.boxes(self, n: Int) -> List<Item> {
  boxes: List<Item> = match self {
    :nothing => []
    :bar => [bar(n)]
    :ticker => tall_rows("line{n} line{n + 1} line{n + 2}")
    :ranking => tall_rows(["x y z", "z x y", "y x z"][n % 3])
  }

  boxes.map(item => Item { ..item, rect: item.rect.shifted(0, 9000) else panic("it's in range") })
}

test "within four durations, a run of redirects shows all that has stopped changing" (
  seed: u32,
  kind: Kind,
  churn: Churn,
  options: Options,
) {
  var rng = random.new(seed)
  duration = [7us, 95us, 400ms, 1s, 1000h][rng.below(5)]
  least = (duration + 9us) / 10
  pace = if rng.chance(0.3) { least } else { least + duration * rng.below(100) / 100 }
  scale = 1 << rng.below(15)
  var layout = layout_of(kind, edit rng, [])
  var plan = relayout.plan([], scaled(layout + churn.boxes(0), scale), duration, options)

  // The last real change may come at any point of a run.
  last_change = rng.between(1, 40)
  for n in 1..=last_change + duration * 7 / pace {
    if n == last_change or (n < last_change and rng.chance(0.3)) {
      layout = layout_of(kind, edit rng, layout)
    }

    plan = plan.redirect(pace, scaled(layout + churn.boxes(n), scale), duration, options)
    time = pace * rng.below(100) / 100
    if pace * (n - last_change) + time < duration * 4 { continue }
    frame = plan.frame(time)
    settled = scaled(layout, scale)

    // Only the ticker's latest lines may still be fading out.
    lately = List.filled_by(duration * 4 / pace + 2, ago => churn.boxes(max(n - ago, 0)))
    expect frame.all(each => {
      find(settled, each.key) is not none or lately.any(boxes => find(boxes, each.key) is not none)
    })

    for item in settled {
      shown = plan.pose(item.key, time) else panic("a box is missing")
      expect shown.rect == item.rect and (shown.opacity == 1.0 or not options.early_entrances)
    }

    if churn is :nothing {
      expect_shows(frame, settled)
      expect keys(frame) == settled.map(item => item.key).sorted_by(key => path(settled, key))
    }
  }
}
