// Turns shapes into skylines, with their clearance built in.

part of strips

// Two things are in each other's way wherever their x differ by `horizontal` or less, and there
// they are kept at least `vertical` apart in y.
pub data Clearance { vertical: Length, horizontal: Length }

// The same clearance in both directions, so that no two points come closer than `distance`.
pub fn Clearance.new(distance: Length) -> Clearance {
  claim result.vertical == distance and result.horizontal == distance

  Clearance { vertical: distance, horizontal: distance }
}

// Bottoms are grown sideways by half of the horizontal clearance, and tops by the rest. Whatever is
// placed then hides all the pieces of a frontier that it was compared with, but for a column at
// each end. If the tops had it all, the pieces just past their ends would stay, to be compared
// again.
fn Clearance.of_bottoms(self) -> Clearance {
  Clearance { vertical: 0, horizontal: @horizontal / 2 }
}

fn Clearance.of_tops(self) -> Clearance {
  Clearance { ..self, horizontal: @horizontal - @horizontal / 2 }
}

// How far some shapes have to move down to keep their clearance from a frontier of grown bottoms.
// Returns none if nothing is in their way.
fn land(shapes: [Shape], row: Size, frontier: Frontier, clearance: Clearance) -> Landing? {
  claim every shape in shapes {
    every point: Point, x: Int {
      if frontier.covers(point) and shape.spans(x) and clearance.of_tops().joins(point.x, x) {
        result is some(landing)
          and point.y + parts(clearance.vertical) <= shape.top_at(x) + parts(landing.distance)
      }
    }
  } by {
    prove if shape.spans(x) and clearance.of_tops().joins(point.x, x) {
      shape.flipped_zone_has(
        Point { x: point.x, y: parts(clearance.vertical) - shape.top_at(x) },
        clearance.of_tops(),
        0,
      )
    }
  }

  claim if result is some(landing) {
    landing.lower.row == row and landing.lower.index < shapes.size and any point: Point, x: Int {
      frontier.has(point, landing.upper)
        and point.x == landing.column
        and shapes[landing.lower.index].spans(x)
        and clearance.of_tops().joins(point.x, x)
        and point.y + parts(clearance.vertical)
          > shapes[landing.lower.index].top_at(x) + parts(landing.distance - 1)
    }
  }

  frontier.landing(upper_skyline(shapes, row, clearance.of_tops()))
}

// The skyline of the shapes' bottoms once they've been moved down by `shift`, and grown by their
// share of the clearance.
fn lower_skyline(shapes: [Shape], row: Size, clearance: Clearance, shift: Int = 0) -> List<Edge> {
  proved require -max_shift <= shift <= max_shift
  claim skyline.is_ordered(result)
  claim every shape in shapes {
    every point: Point {
      if shape.grown_bottom_has(point, clearance, shift) { skyline.covers(result, point) }
    }
  }

  claim every point: Point, source: Source {
    if skyline.has(result, point, source) {
      source.row == row
        and source.index < shapes.size
        and shapes[source.index].grown_bottom_has(point, clearance, shift)
    }
  }

  var bottoms = List<Edge>()
  for index, shape in shapes {
    source = Source { row, index }
    add_grown_top(edit bottoms, shape.flipped(), source, clearance.of_bottoms(), -shift)
  }

  skyline.of(bottoms)
}

// The skyline of the shapes' tops once they've been moved down by `shift`, upside down, and grown
// by the clearance. Whatever stays above this keeps its clearance from every shape.
fn upper_skyline(shapes: [Shape], row: Size, clearance: Clearance, shift: Int = 0) -> List<Edge> {
  proved require -max_shift <= shift <= max_shift
  claim skyline.is_ordered(result)
  claim every shape in shapes {
    every point: Point {
      if shape.flipped_zone_has(point, clearance, shift) { skyline.covers(result, point) }
    }
  }

  claim every point: Point, source: Source {
    if skyline.has(result, point, source) {
      source.row == row
        and source.index < shapes.size
        and shapes[source.index].flipped_zone_has(point, clearance, shift)
    }
  }

  var tops = List<Edge>()
  for index, shape in shapes {
    add_grown_top(edit tops, shape, Source { row, index }, clearance, shift)
  }

  skyline.of(tops)
}

// Adds the edges, upside down, that a shape's top sweeps out as it moves anywhere within the
// clearance. Its peak becomes a level edge, and a sloping top moves aside to make room for that.
fn add_grown_top(
  edit edges: List<Edge>,
  shape: Shape,
  source: Source,
  clearance: Clearance,
  shift: Int,
) {
  proved require -max_shift <= shift <= max_shift
  claim every point: Point {
    if skyline.covers(old edges, point) or shape.flipped_zone_has(point, clearance, shift) {
      skyline.covers(edges, point)
    }
  }

  claim every point: Point, from: Source {
    if skyline.has(edges, point, from) {
      skyline.has(old edges, point, from)
        or (from == source and shape.flipped_zone_has(point, clearance, shift))
    }
  }

  top = shape.flipped().bottom_edge(source).moved_down(clearance.vertical - shift)
  peak_y = clearance.vertical - shift - shape.top()
  margin = clearance.horizontal
  proof top_is_straight(shape)

  // The two edges share no column, so that they needn't be merged.
  if margin == 0 {
    edges.push(top)
  } else if shape.top_right < shape.top_left {
    edges.push(top.moved_right(-margin))
    edges.push(level_edge(shape.right - margin + 1, shape.right + margin, peak_y, source))
  } else if shape.top_left < shape.top_right {
    edges.push(level_edge(shape.left - margin, shape.left + margin - 1, peak_y, source))
    edges.push(top.moved_right(margin))
  } else {
    edges.push(level_edge(shape.left - margin, shape.right + margin, peak_y, source))
  }
}

fn Shape.bottom_edge(self, source: Source) -> Edge {
  claim result.left == @left and result.right == @right and result.source == source
  claim every x: Int { result.line.y_at(x) == @bottom_at(x) } by {
    line_is_bottom(self, result.line, x)
  }

  line = Line {
    x: @left,
    y: @top_left + @thickness,
    rise: @top_right - @top_left,
    run: max(@right - @left, 1),  // A shape with no width is level.
  }

  Edge { left: @left, right: @right, line, source }
}

// The x of the bottom's lowest point within `margin` of a column, or the leftmost if it's level.
fn Shape.lowest_near(self, column: Column, margin: Length) -> Int {
  claim every x: Int {
    if @spans(x) and -margin <= x - column <= margin {
      @spans(result) and -margin <= result - column <= margin and @top_at(x) <= @top_at(result)
    }
  }

  proof top_is_straight(self)
  if @top_left < @top_right { min(@right, column + margin) } else { max(@left, column - margin) }
}

// The shape upside down, with every y negated.
fn Shape.flipped(self) -> Shape {
  claim result.is_flipped(self) by { flipping_negates(self, result) }

  Shape { ..self, top_left: -(@top_left + @thickness), top_right: -(@top_right + @thickness) }
}

// The claims above are written in terms of these definitions, which are never compiled.

// Whether a point is level with some point of the shape's bottom, and within the bottoms' share of
// the horizontal clearance of it, once that has been moved down by `shift`.
spec fn Shape.grown_bottom_has(self, point: Point, clearance: Clearance, shift: Int) -> Bool {
  any x: Int {
    @spans(x)
      and clearance.of_bottoms().joins(x, point.x)
      and point.y == @bottom_at(x) + parts(shift)
  }
}

// Whether a point, turned the right way up, is the vertical clearance above some point of the
// shape's top, and within the horizontal clearance of it, once that has been moved down by `shift`.
spec fn Shape.flipped_zone_has(self, point: Point, clearance: Clearance, shift: Int) -> Bool {
  any x: Int {
    @spans(x)
      and clearance.joins(x, point.x)
      and point.y == parts(clearance.vertical - shift) - @top_at(x)
  }
}

spec fn Shape.is_flipped(self, other: Shape) -> Bool {
  @left == other.left
    and @right == other.right
    and @thickness == other.thickness
    and every x: Int { @top_at(x) == -other.bottom_at(x) }
}
