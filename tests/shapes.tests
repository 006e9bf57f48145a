import strips { Shape }

test "a box's corners may come in any order" {
  box = Shape.box(1, 2, 7, 5)
  expect (box.left, box.right, box.top(), box.bottom()) == (1, 7, 2, 5)
  expect Shape.box(7, 5, 1, 2) == box and Shape.box(1, 5, 7, 2) == box
}

test "a slope's ends may come in either order" {
  slope = Shape.slope(0, 9, 4, 1)
  expect (slope.left, slope.top_left, slope.right, slope.top_right) == (0, 9, 4, 1)
  expect Shape.slope(4, 1, 0, 9) == slope
}

test "a slope's thickness lies below its line" {
  beam = Shape.slope(0, 9, 4, 1, thickness: 2)
  expect (beam.top(), beam.bottom()) == (1, 11)
}

test "an upright slope is a box with no width" {
  expect Shape.slope(3, 8, 3, 2) == Shape.box(3, 2, 3, 8)
  expect Shape.slope(3, 8, 3, 2, thickness: 1) == Shape.box(3, 2, 3, 9)
}
