// What a grown outline has, and why two that stay apart keep the whole clearance. Packing,
// shortening, paging and marks all reason in these terms.
//
// Each takes the whole clearance, and is about a shape that has moved down by `shift`.

part of strips

spec fn Margin.joins(self, a: Int, b: Int) -> Bool { -@width <= a - b <= @width }

// The point is level with some point of the shape's bottom, and within the margin of it.
spec fn Shape.sweeps(self, point: Point, margin: Margin, shift: Int) -> Bool {
  any x: Int {
    @spans(x) and margin.joins(x, point.x) and point.y == @bottom_at(x) + parts(shift)
  }
}

spec fn Shape.grown_bottom_has(self, point: Point, clearance: Clearance, shift: Int) -> Bool {
  @sweeps(point, clearance.bottom_margin(), shift)
}

// The point, turned the right way up, is the vertical clearance above some point of the shape's
// top, and within the tops' margin of it.
spec fn Shape.grown_top_has(self, point: Point, clearance: Clearance, shift: Int) -> Bool {
  any x: Int {
    @spans(x)
      and clearance.top_margin().joins(x, point.x)
      and point.y == parts(clearance.vertical - shift) - @top_at(x)
  }
}

// The edges cover the shapes' grown bottoms, and have no other points.
spec fn traces_bottoms(
  edges: [Edge],
  shapes: [Shape],
  row: Int,
  clearance: Clearance,
  shift: Int,
) -> Bool {
  (every shape in shapes {
    every point: Point {
      if shape.grown_bottom_has(point, clearance, shift) { skyline.covers(edges, point) }
    }
  })
    and every point: Point, source: Source {
      if skyline.has(edges, point, source) {
        source.row == row
          and source.index < shapes.size
          and shapes[source.index].grown_bottom_has(point, clearance, shift)
      }
    }
}

// The same, of their grown tops.
spec fn traces_tops(
  edges: [Edge],
  shapes: [Shape],
  row: Int,
  clearance: Clearance,
  shift: Int,
) -> Bool {
  covers_tops(edges, shapes, clearance, shift) and every point: Point, source: Source {
    if skyline.has(edges, point, source) {
      source.row == row
        and source.index < shapes.size
        and shapes[source.index].grown_top_has(point, clearance, shift)
    }
  }
}

spec fn covers_tops(edges: [Edge], shapes: [Shape], clearance: Clearance, shift: Int) -> Bool {
  every shape in shapes {
    every point: Point {
      if shape.grown_top_has(point, clearance, shift) { skyline.covers(edges, point) }
    }
  }
}

// No part of the shape's grown bottom is below the frontier.
spec fn Shape.is_hidden_by(self, frontier: Frontier, clearance: Clearance, shift: Int) -> Bool {
  every x: Int, column: Int {
    if @spans(x) and clearance.bottom_margin().joins(x, column) {
      frontier.covers(Point { x: column, y: @bottom_at(x) + parts(shift) })
    }
  }
}

// No part of the shape's grown top is above the frontier.
spec fn Shape.is_under(self, frontier: Frontier, clearance: Clearance, shift: Int) -> Bool {
  every point: Point, x: Int {
    if frontier.covers(point) and @spans(x) and clearance.top_margin().joins(x, point.x) {
      point.y + parts(clearance.vertical) <= @top_at(x) + parts(shift)
    }
  }
}

// The shape's grown top shares no column with the frontier, so it's under it with any shift.
spec fn Shape.passes(self, frontier: Frontier, clearance: Clearance) -> Bool {
  every point: Point, x: Int {
    if frontier.covers(point) and @spans(x) { not clearance.top_margin().joins(x, point.x) }
  }
}

// With a shift of 1 less, the shape's grown top would be above the point.
spec fn Shape.is_stopped_by(self, point: Point, clearance: Clearance, shift: Int) -> Bool {
  any x: Int {
    @spans(x)
      and clearance.top_margin().joins(x, point.x)
      and point.y + parts(clearance.vertical) > @top_at(x) + parts(shift - 1)
  }
}

// Two x that are in each other's way meet in this column once they've both been grown.
spec fn Clearance.meeting_column(self, upper_x: Int, lower_x: Int) -> Int {
  width = @bottom_margin().width
  max(upper_x - width, min(lower_x, upper_x + width))
}

// Each point of a shape's top is on its grown top, in every column within the margin.
proof fn tops_are_grown(shape: Shape, clearance: Clearance, shift: Int) {
  claim every x: Int, column: Int {
    if shape.spans(x) and clearance.top_margin().joins(x, column) {
      top = Point { x: column, y: parts(clearance.vertical - shift) - shape.top_at(x) }
      shape.grown_top_has(top, clearance, shift)
    }
  }
}

// The two margins add up to the whole clearance, so a shape that's under a frontier keeps that
// from all that the frontier hides.
proof fn hidden_is_cleared(
  frontier: Frontier,
  upper: Shape,
  upper_shift: Int,
  lower: Shape,
  lower_shift: Int,
  clearance: Clearance,
) {
  require upper.is_hidden_by(frontier, clearance, upper_shift)
  require lower.is_under(frontier, clearance, lower_shift)
  claim keeps_clear(upper, lower, lower_shift - upper_shift, clearance)

  prove every upper_x: Int, lower_x: Int {
    if upper.spans(upper_x) and clearance.joins(upper_x, lower_x) {
      column = clearance.meeting_column(upper_x, lower_x)
      frontier.covers(Point { x: column, y: upper.bottom_at(upper_x) + parts(upper_shift) })
        and clearance.top_margin().joins(lower_x, column)
    }
  }
}

proof fn all_hidden_are_cleared(
  frontier: Frontier,
  uppers: [Shape],
  upper_shift: Int,
  lowers: [Shape],
  lower_shift: Int,
  clearance: Clearance,
) {
  require every upper in uppers { upper.is_hidden_by(frontier, clearance, upper_shift) }
  require every lower in lowers { lower.is_under(frontier, clearance, lower_shift) }
  claim every upper in uppers {
    every lower in lowers {
      keeps_clear(upper, lower, lower_shift - upper_shift, clearance)
    }
  } by {
    hidden_is_cleared(frontier, upper, upper_shift, lower, lower_shift, clearance)
  }
}
