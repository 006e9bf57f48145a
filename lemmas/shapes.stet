// The algebra that ties a shape's corners to its `top_at`.

part of strips

spec fn width_of(shape: Shape) -> Int { max(shape.right - shape.left, 1) }

spec fn top_numerator(shape: Shape, x: Int) -> Int {
  shape.top_left * width_of(shape) + (shape.top_right - shape.top_left) * (x - shape.left)
}

spec fn Shape.is_flipped(self, other: Shape) -> Bool {
  @left == other.left
    and @right == other.right
    and @thickness == other.thickness
    and every x: Int { @top_at(x) == -other.bottom_at(x) }
}

proof fn line_is_bottom(shape: Shape, line: Line, x: Int) {
  require line.x == shape.left, line.y == shape.top_left + shape.thickness
  require line.rise == shape.top_right - shape.top_left, line.run == width_of(shape)
  claim line.y_at(x) == shape.bottom_at(x)

  fractions.addition_is_kept(top_numerator(shape, x), width_of(shape), shape.thickness)
}

proof fn flipping_negates(shape: Shape, flipped: Shape) {
  require flipped.left == shape.left,
    flipped.right == shape.right,
    flipped.thickness == shape.thickness
  require flipped.top_left == -(shape.top_left + shape.thickness)
  require flipped.top_right == -(shape.top_right + shape.thickness)
  claim every x: Int { flipped.top_at(x) == -shape.bottom_at(x) } by {
    fractions.addition_is_kept(top_numerator(shape, x), width_of(shape), shape.thickness)
  }
}

// A shape's top goes through its corners, and never turns back.
proof fn top_is_straight(shape: Shape) {
  claim shape.top_at(shape.left) == parts(shape.top_left)
  claim shape.top_at(shape.right) == parts(shape.top_right)
  claim every a: Int, b: Int {
    if (shape.top_left <= shape.top_right and a <= b)
        or (shape.top_left >= shape.top_right and a >= b) {
      shape.top_at(a) <= shape.top_at(b)
    }
  } by {
    top_keeps_direction(shape, a, b)
  }

  fractions.addition_is_kept(0, width_of(shape), shape.top_right)
}

proof fn top_keeps_direction(shape: Shape, a: Int, b: Int) {
  claim if (shape.top_left <= shape.top_right and a <= b)
      or (shape.top_left >= shape.top_right and a >= b) {
    shape.top_at(a) <= shape.top_at(b)
  }

  width = width_of(shape)
  fractions.order_is_kept(top_numerator(shape, a), width, top_numerator(shape, b), width)
}

proof fn box_is_level(box: Shape) {
  claim every x: Int {
    if box.top_left == box.top_right { box.top_at(x) == parts(box.top_left) }
  }

  top_is_straight(box)
}

proof fn corners_bound_shape(shape: Shape, limit: Int) {
  claim every x: Int {
    if shape.is_within(limit) and shape.spans(x) {
      -parts(limit) <= shape.top_at(x) and shape.bottom_at(x) <= parts(limit)
    }
  }

  top_is_straight(shape)
}
