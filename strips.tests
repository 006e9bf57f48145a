import ./outline/samples { Sample, lowest, parts_per_unit }

type Margin = Int where 0 <= it <= 4

fn slopes_of(samples: [Sample]) -> List<Shape> {
  samples.map(each => Shape.slope(each.x1, each.y1, each.x2, each.y2, thickness: 2))
}

test "the lower skyline follows the bottoms" {
  outline = lower_skyline([Shape.box(0, 0, 4, 3), Shape.slope(2, 0, 8, 6, thickness: 1)], 0)
  expect [0, 4, 5, 8].map(x => lowest(outline, x))
    == [3, 3, 4, 7].map(y => some(y * parts_per_unit))
  expect lowest(outline, 9) is none
}

test "the upper skyline has the highest top that's near" (samples: List<Sample>, margin: Margin) {
  shapes = slopes_of(samples)
  exact = lower_skyline(shapes.map(shape => shape.flipped()), 0)
  grown = upper_skyline(shapes, 0, Clearance { vertical: 3, horizontal: margin })
  for x in -17..=17 {
    nearby = List.filled_by(2 * margin + 1, step => x - margin + step)
    highest = nearby.filter_map(column => lowest(exact, column)).max()
    expect lowest(grown, x) == highest.map(y => y + 3 * parts_per_unit)
  }
}
