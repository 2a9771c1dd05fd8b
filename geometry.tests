test "a rectangle is refused if its size is negative or an edge is out of range" {
  expect Rect(1, 2, 3, 4) == Rect { left: 1, top: 2, right: 4, bottom: 6 }
  expect Rect(-1_000_000_000, 0, 2_000_000_000, 0).right == 1_000_000_000
  expect Rect(0, 0, -1, 5) fails BadRect { width: -1, .. }
  expect Rect(0, 0, 5, -1) fails BadRect { height: -1, .. }
  expect Rect(1_000_000_000, 0, 1, 1) fails BadRect { .. }
  expect Rect(0, -1_000_000_001, 1, 1) fails BadRect { .. }
  expect Rect(1, 1, Int.max_value(), 1) fails BadRect { .. }
  expect "{BadRect { x: 1, y: 2, width: -3, height: 4 }}"
    == "the -3 by 4 rectangle at (1, 2) has a negative size"
}

test "rectangles that touch don't overlap" {
  expect not Rect(0, 0, 10, 10).overlaps(Rect(10, 0, 10, 10))
  expect not Rect(0, 10, 10, 10).overlaps(Rect(0, 0, 10, 10))
  expect Rect(0, 0, 10, 10).overlaps(Rect(9, 9, 10, 10))
}

test "a box that slides keeps its size" (progress: Progress) {
  rect = Slide { from: Rect(-7, 3, 11, 5), to: Rect(100, -58, 11, 5) }.at(progress)
  expect rect.width() == 11 and rect.height() == 5
}

fn still(rect: Rect) -> Slide { Slide { from: rect, to: rect } }

test "a fast box can't slip through a thin one" {
  dart = Slide { from: Rect(-1_000_000_000, 0, 1, 1), to: Rect(999_999_999, 0, 1, 1) }
  expect not stay_apart(dart, still(Rect(12_345, -1_000_000_000, 1, 2_000_000_000)))
}

test "a box may graze a corner, but not cut it" {
  diagonal = Slide { from: Rect(0, 0, 10, 10), to: Rect(100, 100, 10, 10) }
  expect stay_apart(diagonal, still(Rect(60, 40, 10, 10)))
  expect not stay_apart(diagonal, still(Rect(59, 40, 10, 10)))
}

type Small = Int where 0 <= it <= 4

// At this scale, the samples below are exact, and can't miss an overlap.
fn scaled(numbers: [Small; 4]) -> Rect {
  Rect(numbers[0] * 1024, numbers[1] * 1024, numbers[2] * 1024, numbers[3] * 1024)
}

test "whether two slides stay apart agrees with watching them" (rects: [[Small; 4]; 4]) {
  a = Slide { from: scaled(rects[0]), to: scaled(rects[1]) }
  b = Slide { from: scaled(rects[2]), to: scaled(rects[3]) }
  var has_met = false
  for progress in 0..=whole by whole / 1024 {
    if a.at(progress).overlaps(b.at(progress)) { has_met = true }
  }

  expect stay_apart(a, b) == not has_met
}
