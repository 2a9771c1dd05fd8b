// Rectangles, and whether two of them meet as they slide.
//
// Coordinates are whole numbers, so that boxes that only touch are never taken to overlap because
// of rounding.

// With this limit, the product of two distances fits in an Int.
const max_coordinate = 1_000_000_000

pub type Coordinate = Int where -max_coordinate <= it <= max_coordinate

// y grows downward, so the top is the smaller number.
pub data Rect { left: Coordinate, top: Coordinate, right: Coordinate, bottom: Coordinate }
  where left <= right and top <= bottom

pub data BadRect { x: Int, y: Int, width: Int, height: Int }

BadRect is Shown {
  fn text(self) -> Text {
    reason = if @width < 0 or @height < 0 {
      "has a negative size"
    } else {
      "has an edge more than {max_coordinate} from the origin"
    }

    "the {@width} by {@height} rectangle at ({@x}, {@y}) {reason}"
  }
}

pub fn Rect.new(x: Int, y: Int, width: Int, height: Int) -> Rect fails BadRect {
  rect_at(x, y, width, height) else fail BadRect { x, y, width, height }
}

fn rect_at(x: Int, y: Int, width: Int, height: Int) -> Rect? {
  if width < 0 or height < 0 { return none }
  Rect {
    left: try Coordinate.of(x),
    top: try Coordinate.of(y),
    right: try Coordinate.of(try x.checked_add(width)),
    bottom: try Coordinate.of(try y.checked_add(height)),
  }
}

pub fn Rect.width(self) -> Int { @right - @left }

pub fn Rect.height(self) -> Int { @bottom - @top }

pub fn Rect.area(self) -> Int { @width() * @height() }

pub fn Rect.contains(self, inner: Rect) -> Bool {
  @left <= inner.left and inner.right <= @right and @top <= inner.top and inner.bottom <= @bottom
}

// Returns none if an edge would be out of range.
pub fn Rect.shifted(self, x: Int, y: Int) -> Rect? {
  rect_at(try @left.checked_add(x), try @top.checked_add(y), @width(), @height())
}

// Returns the smallest rectangle that covers both.
pub fn Rect.hull(self, other: Rect) -> Rect {
  Rect {
    left: min(@left, other.left),
    top: min(@top, other.top),
    right: max(@right, other.right),
    bottom: max(@bottom, other.bottom),
  }
}

// Whether the rectangles share some area. Those that only touch don't, and nor do those with none.
pub fn Rect.overlaps(self, other: Rect) -> Bool {
  claim result
    == (max(@left, other.left) < min(@right, other.right)
      and max(@top, other.top) < min(@bottom, other.bottom))

  not @is_beside(other)
    and @left < @right
    and @top < @bottom
    and other.left < other.right
    and other.top < other.bottom
}

// Whether one is wholly to the left of the other, or wholly above it.
pub fn Rect.is_beside(self, other: Rect) -> Bool {
  @right <= other.left or other.right <= @left or @bottom <= other.top or other.bottom <= @top
}

// How far along something is, from 0 to `whole`.
pub type Progress = Int where 0 <= it <= whole

pub const whole = 1 << 20

// A move in a straight line, during which the size may change too.
pub data Slide { from: Rect, to: Rect }

// Each edge is rounded by itself. Rounding a position and a size could push a box into its
// neighbor.
pub fn Slide.at(self, progress: Progress) -> Rect {
  claim if progress == 0 { result == @from }
  claim if progress == whole or @from == @to { result == @to }

  Rect {
    left: between(@from.left, @to.left, progress),
    top: between(@from.top, @to.top, progress),
    right: between(@from.right, @to.right, progress),
    bottom: between(@from.bottom, @to.bottom, progress),
  }
}

pub type Length = Int where 0 <= it <= 2 * max_coordinate

// How far the edge that moves the most has to go.
pub fn Slide.length(self) -> Length {
  across = max((@to.left - @from.left).abs(), (@to.right - @from.right).abs())
  down = max((@to.top - @from.top).abs(), (@to.bottom - @from.bottom).abs())
  max(across, down)
}

fn between(from: Coordinate, to: Coordinate, progress: Progress) -> Coordinate {
  (from * (whole - progress) + to * progress + whole / 2).floor_div(whole)
}

// The room between an edge of one box and the facing edge of another, as a slide starts and as it
// ends. The boxes are apart whenever one of their four gaps isn't negative.
data Gap { start: Distance, end: Distance }

type Distance = Int where -2 * max_coordinate <= it <= 2 * max_coordinate

fn gaps(a: Slide, b: Slide) -> [Gap; 4] {
  [
    Gap { start: b.from.left - a.from.right, end: b.to.left - a.to.right },
    Gap { start: a.from.left - b.from.right, end: a.to.left - b.to.right },
    Gap { start: b.from.top - a.from.bottom, end: b.to.top - a.to.bottom },
    Gap { start: a.from.top - b.from.bottom, end: a.to.top - b.to.bottom },
  ]
}

// Whether `first` is open from the start, and `second` to the end, with no moment between them when
// both are closed. They may be the same gap.
fn hands_over(first: Gap, second: Gap) -> Bool {
  first.start >= 0
    and second.end >= 0
    and (first.end >= 0
      or second.start >= 0
      or first.end * second.start <= first.start * second.end)
}

// Whether two boxes stay apart if they slide at the same time. It's worked out and not sampled, so
// a fast box can't slip through a thin one.
pub fn stay_apart(a: Slide, b: Slide) -> Bool {
  sides = gaps(a, b)
  sides.any(first => sides.any(second => hands_over(first, second))) or a.is_flat() or b.is_flat()
}

// Whether the box keeps clear of a place from this point of its slide on.
pub fn Slide.has_passed(self, place: Rect, progress: Progress) -> Bool {
  @is_beyond(place, progress) or @misses(place)
}

// Whether the rest of the slide is all to one side of a place.
fn Slide.is_beyond(self, place: Rect, progress: Progress) -> Bool {
  @at(progress).hull(@to).is_beside(place)
}

// Whether the box never overlaps a place. It may clip a corner by so little that it's rounded off,
// and then it's to one side of the place right up until it's beyond it.
fn Slide.misses(self, place: Rect) -> Bool {
  stay_apart(self, Slide { from: place, to: place })
    or @from.hull(@at(@last_short_of(place))).is_beside(place)
}

// Returns the last point of the slide before the box is beyond a place.
fn Slide.last_short_of(self, place: Rect) -> Progress {
  claim result == whole or @is_beyond(place, result + 1)

  whole.partition_point(progress => not @is_beyond(place, progress + 1))
}

// Whether the box has no area all the way.
fn Slide.is_flat(self) -> Bool {
  (@from.width() == 0 and @to.width() == 0) or (@from.height() == 0 and @to.height() == 0)
}

// The other box stands still, and this one starts and ends within it.
pub spec fn Slide.is_within_still(self, outer: Slide) -> Bool {
  outer.from == outer.to and outer.from.contains(@from) and outer.from.contains(@to)
}

// A gap's size partway through a slide, times `whole`, before any rounding.
spec fn Gap.at(self, progress: Progress) -> Int { @start * (whole - progress) + @end * progress }

// Rounding can bring two edges together, but can't swap them.
proof fn keeps_order(
  low_from: Coordinate,
  low_to: Coordinate,
  high_from: Coordinate,
  high_to: Coordinate,
  progress: Progress,
) {
  claim if (high_from - low_from) * (whole - progress) + (high_to - low_to) * progress >= 0 {
    between(low_from, low_to, progress) <= between(high_from, high_to, progress)
  }
}

// A box that starts and ends a slide within a rectangle is within it all the way.
pub proof fn stays_within(slide: Slide, outer: Rect, progress: Progress) {
  claim if outer.contains(slide.from) and outer.contains(slide.to) {
    outer.contains(slide.at(progress))
  }
}

// Each edge goes one way, so the box is always between where it was and where it will be.
proof fn stays_between(slide: Slide, first: Progress, now: Progress, last: Progress) {
  require first <= now <= last

  claim slide.at(first).hull(slide.at(last)).contains(slide.at(now))

  goes_one_way(slide.from.left, slide.to.left, first, now, last)
  goes_one_way(slide.from.top, slide.to.top, first, now, last)
  goes_one_way(slide.from.right, slide.to.right, first, now, last)
  goes_one_way(slide.from.bottom, slide.to.bottom, first, now, last)
}

proof fn goes_one_way(
  from: Coordinate,
  to: Coordinate,
  first: Progress,
  now: Progress,
  last: Progress,
) {
  require first <= now <= last

  spec (start, end) = (between(from, to, first), between(from, to, last))

  claim min(start, end) <= between(from, to, now) <= max(start, end)
}

// A box that has passed a place doesn't overlap it, and doesn't come back.
pub proof fn passes_for_good(slide: Slide, place: Rect, now: Progress, later: Progress) {
  require slide.has_passed(place, now), now <= later

  claim slide.has_passed(place, later) and not slide.at(later).overlaps(place)

  stays_between(slide, now, later, whole)
  if stay_apart(slide, Slide { from: place, to: place }) {
    never_meet(slide, Slide { from: place, to: place }, later)
  } else {
    spec last = slide.last_short_of(place)
    if later <= last {
      stays_between(slide, 0, later, last)
    } else {
      stays_between(slide, last + 1, later, whole)
    }
  }
}

proof fn one_is_open(first: Gap, second: Gap, progress: Progress) {
  claim if hands_over(first, second) { first.at(progress) >= 0 or second.at(progress) >= 0 }

  if hands_over(first, second) and first.end < 0 and second.start < 0 {
    cross_multiply(first.start, -first.end, -second.start, second.end, progress, whole - progress)
  }
}

proof fn cross_multiply(a: Int, b: Int, c: Int, d: Int, done: Int, left: Int) {
  require a >= 0, d >= 0, done >= 0, left >= 0, b * c <= a * d

  claim a * left >= b * done or d * done >= c * left

  // If both gaps were closed, the product of those two inequalities would contradict `hands_over`.
  if a * left < b * done and d * done < c * left {
    mul_nonnegative(a, left)
    mul_nonnegative(d, done)
    mul_nonnegative(done, left)
    mul_monotonic(a * left, b * done, d * done)
    mul_monotonic(d * done + 1, c * left, b * done)
    mul_monotonic(b * c, a * d, done * left)
  }
}

// If `stay_apart` says so, then the boxes don't overlap at any moment, even after rounding.
pub proof fn never_meet(a: Slide, b: Slide, progress: Progress) {
  require stay_apart(a, b)

  claim not a.at(progress).overlaps(b.at(progress))

  spec sides = gaps(a, b)
  prove every i in 0..4 {
    every j in 0..4 {
      if hands_over(sides[i], sides[j]) { sides[i].at(progress) >= 0 or sides[j].at(progress) >= 0 }
    }
  } by {
    one_is_open(sides[i], sides[j], progress)
  }

  keeps_order(a.from.right, a.to.right, b.from.left, b.to.left, progress)
  keeps_order(b.from.right, b.to.right, a.from.left, a.to.left, progress)
  keeps_order(a.from.bottom, a.to.bottom, b.from.top, b.to.top, progress)
  keeps_order(b.from.bottom, b.to.bottom, a.from.top, a.to.top, progress)
}
