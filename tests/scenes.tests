// Random rows for tests.

import random { Rng }
import strips { Clearance, Length, Mark, Row, Shape, Spacing }

pub data Scene { rows: List<Row>, spacing: Spacing }

// Up to `count` rows, each with up to `count` shapes and marks, within `reach` of the origin. A
// small reach makes ties and near misses common, and a large one tries the arithmetic.
pub fn random_scene(seed: Int, count: Int, reach: Int) -> Scene {
  var rng = random.new(seed), rows = List<Row>()
  for _ in 0..rng.below(count + 1) {
    var row = Row { shapes: [], baseline: rng.below(reach) - reach / 2, stretch: u32(rng.below(4)) }
    if rng.chance(0.5) { row.min_distance = rng.below(reach) }
    for _ in 0..rng.below(count + 1) { row.shapes.push(random_shape(edit rng, reach)) }
    for _ in 0..rng.below(count + 1) { row.marks.push(random_mark(edit rng, reach)) }
    rows.push(row)
  }

  between_rows = random_clearance(edit rng, reach)
  Scene { rows, spacing: Spacing { between_rows, around_marks: random_clearance(edit rng, reach) } }
}

// Up to `count` rows of one or two narrow shapes, with close baselines. The first hangs and most of
// the others stand, so a later row is often the highest, and packing isn't the shortest layout.
pub fn ragged_scene(seed: Int, count: Int, reach: Int) -> Scene {
  var rng = random.new(seed), rows = List<Row>()
  narrow = reach / count + 1
  for index in 0..=rng.below(count) {
    var row = Row { shapes: [], baseline: rng.below(narrow), stretch: u32(rng.below(3)) }
    if rng.chance(0.3) { row.min_distance = rng.below(narrow) }
    for _ in 0..=rng.below(2) {
      left = rng.below(2 * reach - narrow) - reach
      is_hanging = index == 0 or rng.chance(0.3)
      (y1, y2) = (rng.below(narrow), rng.below(reach + 1) - if is_hanging { 0 } else { reach })
      (first, last) = if rng.chance(0.5) { (y1, y2) } else { (y2, y1) }
      row.shapes.push(Shape.slope(left, first, left + rng.below(narrow), last, rng.below(narrow)))
    }

    if rng.chance(0.3) { row.marks.push(random_mark(edit rng, narrow + 1)) }
    rows.push(row)
  }

  between_rows = random_clearance(edit rng, 2 * narrow)
  Scene {
    rows,
    spacing: Spacing { between_rows, around_marks: random_clearance(edit rng, narrow) },
  }
}

// Gives about half of the marks a distance of up to `furthest`. A quarter of those are 0.
pub fn with_distances(take scene: Scene, seed: Int, furthest: Length) -> Scene {
  var rng = random.new(~seed)
  for edit row in scene.rows {
    for edit mark in row.marks {
      if rng.chance(0.5) { continue }
      mark.distance = if rng.chance(0.25) { 0 } else { rng.below(furthest + 1) }
    }
  }

  scene
}

fn random_shape(edit rng: Rng, reach: Int) -> Shape {
  (left, right) = random_span(edit rng, reach)
  y1 = rng.below(2 * reach + 1) - reach
  y2 = rng.below(2 * reach + 1) - reach
  match rng.below(3) {
    0 => Shape.box(left, y1, right, y2)
    1 => Shape.slope(left, y1, right, y2)
    else => Shape.slope(left, y1, right, y2, thickness: rng.below(reach))
  }
}

fn random_mark(edit rng: Rng, reach: Int) -> Mark {
  (left, right) = random_span(edit rng, reach)
  height = rng.below(reach / 2)
  Mark {
    left,
    right,
    height,
    side: if rng.chance(0.5) { :above } else { :below },
    priority: rng.below(3),
  }
}

// Most spans are short, so that outlines have gaps for other rows to reach through.
fn random_span(edit rng: Rng, reach: Int) -> (Int, Int) {
  longest = if rng.chance(0.7) { reach / 3 } else { 2 * reach }
  width = rng.below(longest + 1)
  left = rng.below(2 * reach - width + 1) - reach
  (left, left + width)
}

fn random_clearance(edit rng: Rng, reach: Int) -> Clearance {
  vertical = rng.below(reach / 4 + 1)
  Clearance { vertical, horizontal: if rng.chance(0.3) { 0 } else { rng.below(reach / 4 + 1) } }
}
