// The boxes and slopes that rows are made of.

part of strips

// These ranges let two slopes be compared exactly in 128 bits, however tall the stack grows.
pub type Coordinate = Int where -1_000_000_000 <= it <= 1_000_000_000
pub type Length = Int where 0 <= it <= 2_000_000_000

// A solid with upright sides. Its top runs straight from (left, top_left) to (right, top_right),
// and its bottom is `thickness` below that.
pub type Shape {
  pub readonly left: Coordinate,
  pub readonly right: Coordinate,
  pub readonly top_left: Int,
  pub readonly top_right: Int,
  pub readonly thickness: Size,
}
  where left <= right,
    -2_000_000_000 <= top_right - top_left <= 2_000_000_000,
    left < right or top_left == top_right,
    -max_reach <= top_left <= max_reach - thickness,
    -max_reach <= top_right <= max_reach - thickness

Shape is Equal

// The box with opposite corners (x1, y1) and (x2, y2). It may have no width or no height.
pub fn Shape.box(x1: Coordinate, y1: Coordinate, x2: Coordinate, y2: Coordinate) -> Shape {
  claim result.is_box(x1, x2, min(y1, y2), max(y1, y2))
  claim result.is_within(3_000_000_000)

  top = min(y1, y2)
  Shape {
    left: min(x1, x2),
    right: max(x1, x2),
    top_left: top,
    top_right: top,
    thickness: max(y1, y2) - top,
  }
}

// The straight line between (x1, y1) and (x2, y2). With a thickness, as a beam has, the line is the
// shape's top.
pub fn Shape.slope(
  x1: Coordinate,
  y1: Coordinate,
  x2: Coordinate,
  y2: Coordinate,
  thickness: Length = 0,
) -> Shape {
  claim if x1 != x2 {
    result.runs_between(x1, y1, x2, y2) and result.thickness == thickness
  }

  claim if x1 == x2 { result.is_box(x1, x2, min(y1, y2), max(y1, y2) + thickness) }
  claim result.is_within(3_000_000_000)

  if x1 == x2 {
    return Shape { ..Shape.box(x1, y1, x2, y2), thickness: (y2 - y1).abs() + thickness }
  }

  (top_left, top_right) = if x1 < x2 { (y1, y2) } else { (y2, y1) }
  Shape { left: min(x1, x2), right: max(x1, x2), top_left, top_right, thickness }
}

// The y of the shape's highest point.
pub fn Shape.top(self) -> Int { min(@top_left, @top_right) }

// The y of the shape's lowest point.
pub fn Shape.bottom(self) -> Int { max(@top_left, @top_right) + @thickness }
