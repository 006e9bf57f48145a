// Small rows and shorthands that several files of tests use.

import strips { Clearance, Coordinate, Mark, Row, Shape, Spacing, stack }

pub const touching = Spacing { between_rows: Clearance(0) }

pub fn square_row(marks: [Mark] = []) -> Row { Row { shapes: [Shape.box(0, 0, 10, 10)], marks } }

// The tallest is in the middle, and stands beside the other two.
pub fn hills() -> List<Row> { [hill(0, 40), hill(200, 100), hill(50, 60)] }

fn hill(left: Coordinate, height: Coordinate) -> Row {
  Row {
    shapes: [
      Shape.slope(left, 0, left + 50, -height),
      Shape.slope(left + 50, -height, left + 100, 0),
    ],
    min_distance: 12,
  }
}

// The baselines and the height that `stack` gives.
pub fn packed(rows: [Row], spacing: Spacing = touching) -> (List<Int>, Int) {
  layout = stack(rows, spacing)
  (layout.baselines, layout.height)
}
