// Turns shapes into skylines, with their clearance built in.

part of strips

// Two things are in each other's way wherever their x differ by `horizontal` or less, and there
// they are kept at least `vertical` apart in y.
pub data Clearance { vertical: Length, horizontal: Length }

// The same clearance in both directions, so that no two points come closer than `distance`.
pub fn Clearance.new(distance: Length) -> Clearance {
  claim result.vertical == distance and result.horizontal == distance

  Clearance { vertical: distance, horizontal: distance }
}

// How far an outline is grown to each side. A `Clearance` is always the whole one, and is only
// split into margins here.
//
// Bottoms are grown by half of the horizontal clearance, and tops by the rest. Whatever is placed
// then hides all the pieces of a frontier that it was compared with, but for a column at each end.
// If the tops had it all, the pieces just past their ends would stay, to be compared again.
data Margin { width: Length }

fn Clearance.bottom_margin(self) -> Margin { Margin { width: @horizontal / 2 } }

fn Clearance.top_margin(self) -> Margin { Margin { width: @horizontal - @horizontal / 2 } }

// How far some shapes have to move down to keep their clearance from a frontier of grown bottoms.
// Returns none if nothing is in their way.
fn land(shapes: [Shape], row: Size, frontier: Frontier, clearance: Clearance) -> Landing? {
  claim every shape in shapes {
    if result is some(landing) {
      shape.is_under(frontier, clearance, landing.distance)
    } else {
      shape.passes(frontier, clearance)
    }
  } by {
    tops_are_grown(shape, clearance, 0)
  }

  claim if result is some(landing) {
    landing.lower.row == row and landing.lower.index < shapes.size and any point: Point {
      frontier.has(point, landing.upper)
        and point.x == landing.column
        and shapes[landing.lower.index].is_stopped_by(point, clearance, landing.distance)
    }
  }

  frontier.furthest_landing(upper_skyline(shapes, row, clearance))
}

// The skyline of the shapes' bottoms once they've been moved down by `shift`, and grown by the
// bottoms' margin.
fn lower_skyline(shapes: [Shape], row: Size, clearance: Clearance, shift: Int = 0) -> List<Edge> {
  proved require -max_shift <= shift <= max_shift
  claim skyline.is_ordered(result) and traces_bottoms(result, shapes, row, clearance, shift)

  var bottoms = List<Edge>()
  for index, shape in shapes {
    // The loose edges already trace the bottoms, and `skyline.of` only drops what's hidden.
    invariant traces_bottoms(bottoms, shapes[..index], row, clearance, shift)

    add_grown_bottom(edit bottoms, shape, Source { row, index }, clearance.bottom_margin(), shift)
  }

  skyline.of(bottoms)
}

// The skyline of the shapes' tops once they've been moved down by `shift`, upside down, and grown
// by the tops' margin and the vertical clearance. Shapes whose lower skyline stays above this keep
// the whole clearance from them.
fn upper_skyline(shapes: [Shape], row: Size, clearance: Clearance, shift: Int = 0) -> List<Edge> {
  proved require -max_shift <= shift <= max_shift
  claim skyline.is_ordered(result) and traces_tops(result, shapes, row, clearance, shift)

  var tops = List<Edge>()
  for index, shape in shapes {
    invariant traces_tops(tops, shapes[..index], row, clearance, shift)

    source = Source { row, index }
    add_grown_bottom(
      edit tops,
      shape.flipped(),
      source,
      clearance.top_margin(),
      clearance.vertical - shift,
    )
  }

  skyline.of(tops)
}

// The lower skyline of one box, which is a single edge.
fn grown_box_bottom(box: Shape, source: Source, clearance: Clearance) -> Edge {
  proved require box.top_left == box.top_right
  claim every point: Point {
    result.has(point, source) == box.grown_bottom_has(point, clearance, 0)
  } by {
    prove box.top_at(max(box.left, min(point.x, box.right))) == parts(box.top_left)
  }

  width = clearance.bottom_margin().width
  level_edge(box.left - width, box.right + width, box.bottom(), source)
}

// Adds the edges that a shape's bottom sweeps out as it moves sideways within a margin. Its lowest
// point becomes a level edge, and a sloping bottom moves aside to make room for that.
fn add_grown_bottom(
  edit edges: List<Edge>,
  shape: Shape,
  source: Source,
  margin: Margin,
  shift: Int,
) {
  proved require -max_shift <= shift <= max_shift + 2_000_000_000
  claim every point: Point {
    if skyline.covers(old edges, point) or shape.sweeps(point, margin, shift) {
      skyline.covers(edges, point)
    }
  }

  claim every point: Point, from: Source {
    if skyline.has(edges, point, from) {
      skyline.has(old edges, point, from) or (from == source and shape.sweeps(point, margin, shift))
    }
  }

  bottom = shape.bottom_edge(source).moved_down(shift)
  lowest_y = shape.bottom() + shift
  width = margin.width
  proof top_is_straight(shape)

  // The two edges share no column, so that they needn't be merged.
  if width == 0 {
    edges.push(bottom)
  } else if shape.top_left < shape.top_right {
    edges.push(bottom.moved_right(-width))
    edges.push(level_edge(shape.right - width + 1, shape.right + width, lowest_y, source))
  } else if shape.top_right < shape.top_left {
    edges.push(level_edge(shape.left - width, shape.left + width - 1, lowest_y, source))
    edges.push(bottom.moved_right(width))
  } else {
    edges.push(level_edge(shape.left - width, shape.right + width, lowest_y, source))
  }
}

fn Shape.bottom_edge(self, source: Source) -> Edge {
  claim result.left == @left and result.right == @right and result.source == source
  claim every x: Int { result.line.y_at(x) == @bottom_at(x) } by {
    line_is_bottom(self, result.line, x)
  }

  line = Line {
    x: @left,
    y: @top_left + @thickness,
    rise: @top_right - @top_left,
    run: max(@right - @left, 1),  // A shape with no width is level.
  }

  Edge { left: @left, right: @right, line, source }
}

// The x on the shape's own bottom that a column of its grown bottom comes from. That's the lowest
// point within the margin, or the leftmost if the bottom is level.
fn Shape.lowest_near(self, column: Column, clearance: Clearance) -> Int {
  claim every x: Int {
    if @spans(x) and clearance.bottom_margin().joins(x, column) {
      @spans(result)
        and clearance.bottom_margin().joins(result, column)
        and @top_at(x) <= @top_at(result)
    }
  }

  proof top_is_straight(self)
  width = clearance.bottom_margin().width
  if @top_left < @top_right { min(@right, column + width) } else { max(@left, column - width) }
}

// The shape upside down, with every y negated.
fn Shape.flipped(self) -> Shape {
  claim result.is_flipped(self) by { flipping_negates(self, result) }

  Shape { ..self, top_left: -(@top_left + @thickness), top_right: -(@top_right + @thickness) }
}
