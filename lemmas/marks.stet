// What the hull has while a row's marks are being settled.

part of strips

// The shape as one side's outline has it, so that this side is its bottom.
spec fn Shape.facing(self, side: Side) -> Shape {
  if side is :above { @flipped() } else { self }
}

spec fn Hull.outline(self, side: Side) -> Frontier {
  if side is :above { @upper } else { @lower }
}

// No part of the grown shape sticks out of either outline.
spec fn Hull.encloses(self, shape: Shape, clearance: Clearance) -> Bool {
  shape.flipped().is_hidden_by(@upper, clearance, 0) and shape.is_hidden_by(@lower, clearance, 0)
}

spec fn Hull.has(self, point: Point, side: Side) -> Bool {
  any source: Source { @outline(side).has(point, source) }
}

// Every point of either outline is on one of the shapes.
spec fn Hull.is_made_of(self, shapes: [Shape], clearance: Clearance) -> Bool {
  every point: Point, side: Side {
    if @has(point, side) {
      any shape in shapes { shape.facing(side).grown_bottom_has(point, clearance, 0) }
    }
  }
}

// Wherever the outline of the box's own side has something, the other one is already past the box.
spec fn Hull.is_behind(self, box: Shape, side: Side, clearance: Clearance) -> Bool {
  every x: Int, column: Int {
    if box.spans(x) and clearance.bottom_margin().joins(x, column) {
      match side {
        :above =>
          not @upper.spans(column) or @lower.covers(Point { x: column, y: box.bottom_at(x) })
        :below => not @lower.spans(column) or @upper.covers(Point { x: column, y: -box.top_at(x) })
      }
    }
  }
}

proof fn outside_is_in_front(
  hull: Hull,
  shapes: [Shape],
  box: Shape,
  side: Side,
  clearance: Clearance,
) {
  require hull.is_made_of(shapes, clearance)
  require every shape in shapes {
    hull.encloses(shape, clearance) and is_outside(box, side, shape, clearance)
  }

  claim hull.is_behind(box, side, clearance)

  hull.upper.columns_have_points()
  hull.lower.columns_have_points()

  // Whatever shares a grown column with the box is in its way, so the box is outside it.
  prove every point: Point, x: Int {
    if hull.has(point, side) and box.spans(x) and clearance.bottom_margin().joins(x, point.x) {
      match side {
        :above => hull.lower.covers(Point { x: point.x, y: box.bottom_at(x) })
        :below => hull.upper.covers(Point { x: point.x, y: -box.top_at(x) })
      }
    }
  }
}

// A box that's clear of its side's outline is outside every shape within the hull.
proof fn enclosed_is_cleared(
  hull: Hull,
  shape: Shape,
  box: Shape,
  side: Side,
  clearance: Clearance,
) {
  require hull.encloses(shape, clearance),
    box.facing(side).is_under(hull.outline(side), clearance, 0)
  claim is_outside(box, side, shape, clearance)

  hidden_is_cleared(hull.outline(side), shape.facing(side), 0, box.facing(side), 0, clearance)
}

spec fn Hull.stops(self, box: Shape, side: Side, clearance: Clearance) -> Bool {
  any point: Point {
    @has(point, side) and box.facing(side).is_stopped_by(point, clearance, 0)
  }
}

proof fn stopped_is_resting(
  hull: Hull,
  shapes: [Shape],
  box: Shape,
  side: Side,
  clearance: Clearance,
) {
  require hull.is_made_of(shapes, clearance)
  claim if hull.stops(box, side, clearance) {
    any shape in shapes { rests_on(box, side, shape, clearance) }
  }
}

// The two are more than the horizontal clearance apart, so they're out of each other's way.
spec fn are_aside(a: Shape, b: Shape, clearance: Clearance) -> Bool {
  a.right + clearance.horizontal < b.left or b.right + clearance.horizontal < a.left
}

// No shape within the hull is in the box's way.
spec fn Hull.is_aside_from(self, box: Shape, clearance: Clearance) -> Bool {
  every shape: Shape {
    if @encloses(shape, clearance) { are_aside(box, shape, clearance) }
  }
}

// A box that passes its side's outline passes every shape within the hull.
proof fn passing_is_aside(hull: Hull, box: Shape, side: Side, clearance: Clearance) {
  claim every shape: Shape {
    if hull.encloses(shape, clearance) and box.facing(side).passes(hull.outline(side), clearance) {
      are_aside(box, shape, clearance)
    }
  } by {
    // These are the two columns that are nearest each other.
    spec shape_x = max(shape.left, min(box.left, shape.right))
    spec box_x = max(box.left, min(shape_x, box.right))
    spec column = clearance.meeting_column(shape_x, box_x)
    prove shape.facing(side).spans(shape_x) and box.facing(side).spans(box_x)
    prove shape.facing(side).is_hidden_by(hull.outline(side), clearance, 0)
    prove hull.outline(side).covers(Point { x: column, y: shape.facing(side).bottom_at(shape_x) })
    prove not clearance.top_margin().joins(box_x, column)
    prove not clearance.joins(shape_x, box_x)
  }
}

// `order` has the position of each mark once, in the order that they're settled.
spec fn is_settling_order(marks: [Mark], order: [Size]) -> Bool {
  order.size == marks.size
    and (every index in order { index < marks.size })
    and (every index in 0..marks.size {
      any turn in 0..order.size { order[turn] == index }
    })
    and every turn in 0..order.size {
      every before in 0..turn { goes_before(marks, order[before], order[turn]) }
    }
}

// `are_snug`, `respect_baseline` and `keep_distances` for one mark, given all that was there before
// it.
spec fn is_snug(
  box: Shape,
  mark: Mark,
  inner: [Shape],
  baseline: Int,
  is_supported: Bool,
  clearance: Clearance,
) -> Bool {
  (is_supported or is_beyond(box, mark.side, baseline))
    and mark.keeps_distance(box, baseline)
    and ((any shape in inner { rests_on(box, mark.side, shape, clearance) })
      or if mark.distance is some(distance) {
        distance_of(box, mark.side, baseline) == distance
      } else {
        inner_y(box, mark.side) == baseline
          and (not is_supported or every shape in inner { are_aside(box, shape, clearance) })
      })
}

proof fn snug_in_turn(
  row: Row,
  boxes: [Shape],
  order: [Size],
  settled: [Shape],
  supported: [Bool],
  clearance: Clearance,
) {
  require are_settled(row, boxes, clearance), are_supports_of(row, supported, clearance)
  require is_settling_order(row.marks, order), settled.size == boxes.size
  require every turn in 0..order.size { settled[turn] == boxes[order[turn]] }
  require every turn in 0..order.size {
    is_snug(
      settled[turn],
      row.marks[order[turn]],
      row.shapes + settled[..turn],
      row.baseline,
      supported[order[turn]],
      clearance,
    )
  }

  claim are_snug(row, boxes, clearance) and respect_baseline(row, boxes, clearance)
  claim keep_distances(row, boxes)
}
