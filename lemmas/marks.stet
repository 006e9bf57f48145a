// What the hull holds while a row's marks are being settled.

part of strips

// No part of the grown shape sticks out of either outline.
spec fn Hull.encloses(self, shape: Shape, clearance: Clearance) -> Bool {
  every x: Int, column: Int {
    if shape.spans(x) and clearance.of_bottoms().joins(x, column) {
      @upper.covers(Point { x: column, y: -shape.top_at(x) })
        and @lower.covers(Point { x: column, y: shape.bottom_at(x) })
    }
  }
}

// Whether a point is on the outline of one side. The upper one is upside down.
spec fn Hull.has(self, point: Point, side: Side) -> Bool {
  any source: Source {
    match side {
      :above => @upper.has(point, source)
      :below => @lower.has(point, source)
    }
  }
}

// Whether a point is on the shape's grown top, upside down, or on its grown bottom.
spec fn Shape.side_has(self, point: Point, side: Side, clearance: Clearance) -> Bool {
  any x: Int {
    @spans(x) and clearance.of_bottoms().joins(x, point.x) and match side {
      :above => point.y == -@top_at(x)
      :below => point.y == @bottom_at(x)
    }
  }
}

// Every point of either outline is on one of the shapes.
spec fn Hull.is_made_of(self, shapes: [Shape], clearance: Clearance) -> Bool {
  every point: Point, side: Side {
    if @has(point, side) {
      any shape in shapes { shape.side_has(point, side, clearance) }
    }
  }
}

// Wherever the outline of the box's own side has something, the other one is already past the box.
spec fn Hull.is_behind(self, box: Shape, side: Side, clearance: Clearance) -> Bool {
  every x: Int, column: Int {
    if box.spans(x) and clearance.of_bottoms().joins(x, column) {
      match side {
        :above =>
          not @upper.spans(column) or @lower.covers(Point { x: column, y: box.bottom_at(x) })
        :below => not @lower.spans(column) or @upper.covers(Point { x: column, y: -box.top_at(x) })
      }
    }
  }
}

proof fn outside_is_in_front(
  hull: Hull,
  shapes: [Shape],
  box: Shape,
  side: Side,
  clearance: Clearance,
) {
  require hull.is_made_of(shapes, clearance)
  require every shape in shapes {
    hull.encloses(shape, clearance) and is_outside(box, side, shape, clearance)
  }

  claim hull.is_behind(box, side, clearance)

  hull.upper.columns_have_points()
  hull.lower.columns_have_points()

  // Whatever shares a grown column with the box is in its way, so the box is outside it.
  prove every point: Point, x: Int {
    if hull.has(point, side) and box.spans(x) and clearance.of_bottoms().joins(x, point.x) {
      match side {
        :above => hull.lower.covers(Point { x: point.x, y: box.bottom_at(x) })
        :below => hull.upper.covers(Point { x: point.x, y: -box.top_at(x) })
      }
    }
  }
}

proof fn grown_box_is_level(box: Shape, clearance: Clearance) {
  spec margin = clearance.of_bottoms().horizontal

  require box.top_left == box.top_right

  claim every point: Point {
    if box.left - margin <= point.x <= box.right + margin {
      (point.y != parts(-box.top()) or box.side_has(point, :above, clearance))
        and (point.y != parts(box.bottom()) or box.side_has(point, :below, clearance))
    }
  } by {
    prove box.top_at(max(box.left, min(point.x, box.right))) == parts(box.top_left)
  }
}

// The box keeps its clearance from every point of its side's outline.
spec fn clears(box: Shape, side: Side, outline: Frontier, clearance: Clearance) -> Bool {
  every point: Point, x: Int {
    if outline.covers(point) and box.spans(x) and clearance.of_tops().joins(point.x, x) {
      match side {
        :above => point.y + parts(clearance.vertical) <= -box.bottom_at(x)
        :below => point.y + parts(clearance.vertical) <= box.top_at(x)
      }
    }
  }
}

// A box that clears its side's outline is outside every shape within the hull.
proof fn enclosed_is_cleared(
  hull: Hull,
  shape: Shape,
  box: Shape,
  side: Side,
  clearance: Clearance,
) {
  require hull.encloses(shape, clearance)
  require clears(box, side, if side is :above { hull.upper } else { hull.lower }, clearance)
  claim is_outside(box, side, shape, clearance)

  prove every shape_x: Int, box_x: Int {
    if shape.spans(shape_x) and box.spans(box_x) and clearance.joins(shape_x, box_x) {
      match side {
        :above => box.bottom_at(box_x) + parts(clearance.vertical) <= shape.top_at(shape_x)
        :below => shape.bottom_at(shape_x) + parts(clearance.vertical) <= box.top_at(box_x)
      }
    }
  } by {
    spec column = clearance.meeting_column(shape_x, box_x)
    prove hull.upper.covers(Point { x: column, y: -shape.top_at(shape_x) })
      and hull.lower.covers(Point { x: column, y: shape.bottom_at(shape_x) })
  }
}

// If the box moved inward by 1, it would be too close to this point of its side's outline.
spec fn is_held_by(box: Shape, side: Side, point: Point, clearance: Clearance) -> Bool {
  any x: Int {
    box.spans(x) and clearance.of_tops().joins(point.x, x) and match side {
      :above => point.y + parts(clearance.vertical) > -box.bottom_at(x) - parts(1)
      :below => point.y + parts(clearance.vertical) > box.top_at(x) - parts(1)
    }
  }
}

spec fn Hull.holds(self, box: Shape, side: Side, clearance: Clearance) -> Bool {
  any point: Point {
    @has(point, side) and is_held_by(box, side, point, clearance)
  }
}

proof fn held_is_resting(
  hull: Hull,
  shapes: [Shape],
  box: Shape,
  side: Side,
  clearance: Clearance,
) {
  require hull.is_made_of(shapes, clearance)
  claim if hull.holds(box, side, clearance) {
    any shape in shapes { rests_on(box, side, shape, clearance) }
  }
}

// The two are more than the horizontal clearance apart, so they're out of each other's way.
spec fn are_aside(a: Shape, b: Shape, clearance: Clearance) -> Bool {
  a.right + clearance.horizontal < b.left or b.right + clearance.horizontal < a.left
}

// No shape within the hull is in the box's way.
spec fn Hull.is_aside_from(self, box: Shape, clearance: Clearance) -> Bool {
  every shape: Shape {
    if @encloses(shape, clearance) { are_aside(box, shape, clearance) }
  }
}

// No point of the outline is in the mark's way.
spec fn passes(mark: Mark, outline: Frontier, clearance: Clearance) -> Bool {
  every point: Point, x: Int {
    if outline.covers(point) and mark.left <= x <= mark.right {
      not clearance.of_tops().joins(point.x, x)
    }
  }
}

// A mark that passes either outline passes every shape within them.
proof fn passing_is_aside(hull: Hull, mark: Mark, box: Shape, clearance: Clearance) {
  require mark.is_placed_as(box)
  claim every shape: Shape {
    if hull.encloses(shape, clearance)
        and (passes(mark, hull.upper, clearance) or passes(mark, hull.lower, clearance)) {
      are_aside(box, shape, clearance)
    }
  } by {
    // These are the two columns that are nearest each other.
    spec shape_x = max(shape.left, min(mark.left, shape.right))
    spec mark_x = max(mark.left, min(shape_x, mark.right))
    spec column = clearance.meeting_column(shape_x, mark_x)
    prove hull.upper.covers(Point { x: column, y: -shape.top_at(shape_x) })
      and hull.lower.covers(Point { x: column, y: shape.bottom_at(shape_x) })
    prove not clearance.joins(shape_x, mark_x)
  }
}

// `order` has the position of each mark once, in the order that they're settled.
spec fn is_settling_order(marks: [Mark], order: [Size]) -> Bool {
  order.size == marks.size
    and (every index in order { index < marks.size })
    and (every index in 0..marks.size {
      any turn in 0..order.size { order[turn] == index }
    })
    and every turn in 0..order.size {
      every before in 0..turn { goes_before(marks, order[before], order[turn]) }
    }
}

// `are_snug`, `respect_baseline` and `keep_distances` for one mark, given all that was there before
// it.
spec fn is_snug(
  box: Shape,
  mark: Mark,
  inner: [Shape],
  baseline: Int,
  is_supported: Bool,
  clearance: Clearance,
) -> Bool {
  (is_supported or is_beyond(box, mark.side, baseline))
    and mark.keeps_distance(box, baseline)
    and ((any shape in inner { rests_on(box, mark.side, shape, clearance) })
      or if mark.distance is some(distance) {
        distance_of(box, mark.side, baseline) == distance
      } else {
        inner_y(box, mark.side) == baseline
          and (not is_supported or every shape in inner { are_aside(box, shape, clearance) })
      })
}

proof fn snug_in_turn(
  row: Row,
  boxes: [Shape],
  order: [Size],
  settled: [Shape],
  supported: [Bool],
  clearance: Clearance,
) {
  require are_settled(row, boxes, clearance), are_supports_of(row, supported, clearance)
  require is_settling_order(row.marks, order), settled.size == boxes.size
  require every turn in 0..order.size { settled[turn] == boxes[order[turn]] }
  require every turn in 0..order.size {
    is_snug(
      settled[turn],
      row.marks[order[turn]],
      row.shapes + settled[..turn],
      row.baseline,
      supported[order[turn]],
      clearance,
    )
  }

  claim are_snug(row, boxes, clearance) and respect_baseline(row, boxes, clearance)
  claim keep_distances(row, boxes)
}
