// Boxes leave and arrive while redirects keep coming.

import relayout { Item, Options, Pose }
import ./helpers { box, early, tall_rows }
import ./rules { expect_shows }

// Redirects every 100 ms for a minute, and returns a frame for each 20 ms from `start` on. The
// layouts are numbered from 0, which is the first old one.
fn frames_from(
  start: Duration,
  duration: Duration,
  options: Options,
  layout: fn(Int) -> List<Item>,
) -> List<List<Pose>> {
  var plan = relayout.plan(layout(0), layout(1), duration, options), frames = List<List<Pose>>()
  for n in 0..600 {
    if n * 100ms >= start { frames.append(List.filled_by(5, i => plan.frame(i * 20ms))) }
    plan = plan.redirect(100ms, layout(n + 2), duration, options)
  }

  frames
}

fn with_note(keys: Str) -> List<Item> { tall_rows(keys) + [box("note", 400, 0, 100, 40)] }

fn bar(n: Int) -> Item { box("bar", 400, 0, n + 1, 10) }

fn keys(frame: [Pose]) -> List<Text> { frame.map(each => each.key) }

test "a removed row goes, and the rest follow" {
  after = with_note("b c d")
  options = each(early, Options {})
  frames = frames_from(3s, 600ms, options, n => if n == 0 { tall_rows("a b c d") } else { after })
  for frame in frames {
    expect keys(frame) == ["b", "c", "d", "note"]
    expect_shows(frame, after)
  }
}

test "it goes, and a note appears, even if the rest keep changing places" {
  frames = frames_from(3s, 600ms, early, n => {
    if n == 0 { tall_rows("a b c d") } else { with_note(["d c b", "b c d"][n % 2]) }
  })

  for frame in frames {
    expect not keys(frame).has("a")
      and frame.any(each => each.key == "note" and each.opacity == 1.0)
  }
}

test "a removed row doesn't hold back a note if nothing moves" {
  after = with_note("a b c")
  for frame in frames_from(2s, 400ms, early, n => if n == 0 {
    tall_rows("a b c d")
  } else {
    after
  }) {
    expect keys(frame) == ["a", "b", "c", "note"]
    expect_shows(frame, after)
  }
}

fn tiles(left: Str, right: Str) -> List<Item> {
  [box(left, 0, 0, 40, 40), box(right, 48, 0, 40, 40)]
}

test "rows and tiles that swap get to their places, whether or not a bar keeps growing" {
  (before, after) = each((tall_rows("a b"), tall_rows("b a")), (tiles("a", "b"), tiles("b", "a")))
  has_bar = each(true, false)
  frames = frames_from(5s, 1s, Options {}, n => {
    (if n == 0 { before } else { after }) + (if has_bar { [bar(n)][..] } else { [] })
  })

  for frame in frames { expect_shows(frame.filter(each => each.key != "bar"), after) }
}

fn scaled(layout: [Item], scale: Int) -> List<Item> {
  layout.map(item => {
    rect = item.rect
    box(item.key, rect.left * scale, rect.top * scale, rect.width() * scale, rect.height() * scale)
  })
}

test "rows make room for a new one, which then appears, whatever the units" {
  scale = each(1, 64)
  frames = frames_from(2s, 400ms, early, n => {
    scaled(tall_rows(if n == 0 { "a b" } else { "new a b" }) + [bar(n)], scale)
  })

  for frame in frames {
    expect_shows(frame.filter(each => each.key != "bar"), scaled(tall_rows("new a b"), scale))
  }
}
