// Turns shapes into skylines, with their clearance built in.

part of strips

// Two things are in each other's way wherever their x differ by `horizontal` or less, and there
// they are kept at least `vertical` apart in y.
pub data Clearance { vertical: Length, horizontal: Length }

// The same clearance in both directions, so that no two points come closer than `distance`.
pub fn Clearance.new(distance: Length) -> Clearance {
  Clearance { vertical: distance, horizontal: distance }
}

// The skyline of the shapes' bottoms.
fn lower_skyline(shapes: [Shape], row: Size) -> List<Edge> {
  skyline.of(List.filled_by(shapes.size, index => shapes[index].bottom_edge(Source { row, index })))
}

// The skyline of the shapes' tops, upside down, and grown by the clearance. Whatever stays above
// this keeps its clearance from every shape.
fn upper_skyline(shapes: [Shape], row: Size, clearance: Clearance) -> List<Edge> {
  var tops = List<Edge>()
  for index, shape in shapes {
    add_grown_bottom(edit tops, shape.flipped(), Source { row, index }, clearance)
  }

  skyline.of(tops)
}

// Adds the edges that a shape's bottom sweeps out as it moves anywhere within the clearance. Its
// lowest point becomes a level edge, and a sloping bottom moves aside to make room for that.
fn add_grown_bottom(edit edges: List<Edge>, shape: Shape, source: Source, clearance: Clearance) {
  bottom = shape.bottom_edge(source).moved_down(clearance.vertical)
  margin = clearance.horizontal
  lowest = shape.bottom() + clearance.vertical
  if bottom.line.rise > 0 {
    edges.push(bottom.moved_right(-margin))
    edges.push(level_edge(shape.right - margin, shape.right + margin, lowest, source))
  } else if bottom.line.rise < 0 {
    edges.push(level_edge(shape.left - margin, shape.left + margin, lowest, source))
    edges.push(bottom.moved_right(margin))
  } else {
    edges.push(level_edge(shape.left - margin, shape.right + margin, lowest, source))
  }
}

fn Shape.bottom_edge(self, source: Source) -> Edge {
  line = Line {
    x: @left,
    y: @top_left + @thickness,
    rise: @top_right - @top_left,
    run: max(@right - @left, 1),  // A shape with no width is level.
  }

  Edge { left: @left, right: @right, line, source }
}

// The shape upside down, with every y negated.
fn Shape.flipped(self) -> Shape {
  Shape { ..self, top_left: -(@top_left + @thickness), top_right: -(@top_right + @thickness) }
}
