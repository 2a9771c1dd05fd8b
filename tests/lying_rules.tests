// Holds generated plans to the rule that a box stays above what it lies on, and to its exceptions.

import random
import ./bonds { binding_in, is_held_up }
import ./helpers { drawn, pose, tile }
import ./model { holders, path }
import ./samples { Kind }
import ./steps { Step, early_steps, first_step, redirects }

// Returns a plan between two layouts and some redirects, with early entrances and without.
fn all_steps(seed: u32, kind: Kind) -> List<Step> {
  var rng = random.new(seed)
  redirects(seed, kind) + early_steps(seed, kind) + [first_step(kind, edit rng)]
}

fn expect_on_top(steps: [Step]) {
  for step in steps {
    (start, end) = step.moving()
    if start == end { continue }
    lifted = step.plan.lifted()
    bonds = binding_in(step) + step.kept_pairs(drawn(step.plan, end - 1us))
    for (upper, lower) in step.lying() {
      expect pose(step.plan, upper, end - 1us).level > pose(step.plan, lower, end - 1us).level
        or (lifted.has(lower) and not lifted.has(upper))
        or holders(bonds, lower).has(upper)
    }
  }
}

test "a box drops behind what it lies on only for a lift, or a chain of boxes that keep their order" (
  seed: u32,
  kind: Kind,
) {
  expect_on_top(all_steps(seed, kind))
}

test "a box isn't put behind an old parent that could give way, so that another can rise" {
  // The tray lies on the mat, and the card is caught moving out of the tray.
  still = [tile("mat", 0, 0), tile("tray", 0, 0), tile("badge", 50, 20)]
  clip = tile("clip", 0, 40, "card")
  first = Step.between(
    still[..] + [tile("card", 0, 20, "tray"), clip],
    still[..] + [tile("card", 50, 20), clip],
  )

  // The tray could give way, since it ends up in the clip, which was in the card. But the card
  // covers the clip's badge, so it's above the clip, and the new layout has it above the tray too.
  // The mat ends up in the card, so the tray could only stay above the mat by passing the card.
  step = first.redirect(500ms, [
    tile("clip", 0, 40),
    tile("tray", 0, 0, "clip"),
    tile("badge", 50, 20, "clip"),
    tile("card", 50, 20),
    tile("mat", 50, 0, "card"),
  ])

  expect step.lying() == [("tray", "mat")] and step.inherited == [("card", "tray")]
  expect not binding_in(step).has(("card", "tray"))
  expect drawn(step.plan, 500ms) == ["clip", "tray", "badge", "card", "mat"]
  expect_on_top([step])
}

test "what a box lies on never changes the order of two that overlap in the new layout" (
  seed: u32,
  kind: Kind,
) {
  for step in all_steps(seed, kind) {
    (start, end) = step.moving()
    if start == end { continue }
    ground = step.plan.frame(end - 1us).filter(each => not each.is_lifted).map(each => each.key)
    bonds = binding_in(step)
    under = Map.of(ground, key => (key, holders(bonds, key)))
    for i, upper in ground {
      for lower in ground[..i].filter(each => step.overlap_at_end(upper, each)) {
        expect path(step.after, upper) > path(step.after, lower)
          or is_held_up(under, step.plan, upper, lower)
      }
    }
  }
}
