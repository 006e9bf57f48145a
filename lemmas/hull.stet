// Why a mark that's settled against a hull's outline is settled against the shapes in it.

part of strips

// The shape as one side's outline has it, so that this side is its bottom.
spec fn Shape.facing(self, side: Side) -> Shape {
  if side is :above { @flipped() } else { self }
}

spec fn Hull.outline(self, side: Side) -> Frontier {
  if side is :above { @upper } else { @lower }
}

// The frontier hides that side of every shape, and has no point that isn't on one.
spec fn is_outline_of(
  outline: Frontier,
  shapes: [Shape],
  side: Side,
  clearance: Clearance,
) -> Bool {
  (every shape in shapes { shape.facing(side).is_hidden_by(outline, clearance, 0) })
    and every point: Point, source: Source {
      if outline.has(point, source) {
        any shape in shapes { shape.facing(side).grown_bottom_has(point, clearance, 0) }
      }
    }
}

// An outline that keeps what it had, and gains only the box, is the outline of both.
proof fn outline_takes_in(
  before: Frontier,
  after: Frontier,
  shapes: [Shape],
  box: Shape,
  side: Side,
  clearance: Clearance,
) {
  require is_outline_of(before, shapes, side, clearance)
  require box.facing(side).is_hidden_by(after, clearance, 0)
  require every point: Point {
    if before.covers(point) { after.covers(point) }
  }

  require every point: Point, source: Source {
    if after.has(point, source) {
      before.has(point, source) or box.facing(side).grown_bottom_has(point, clearance, 0)
    }
  }

  claim is_outline_of(after, shapes + [box], side, clearance)
}

// Wherever the outline of the box's own side has something, the other one is already past the box.
proof fn outside_is_in_front(hull: Hull, box: Shape, side: Side) {
  spec other = if side is :above { Side.below } else { Side.above }

  require every solid in hull.solids { is_outside(box, side, solid, hull.clearance) }

  claim every x: Int, column: Int {
    if box.spans(x)
        and hull.clearance.bottom_margin().joins(x, column)
        and hull.outline(side).spans(column) {
      hull.outline(other).covers(Point { x: column, y: box.facing(other).bottom_at(x) })
    }
  }

  hull.outline(side).columns_have_points()

  // Whatever shares a grown column with the box is in its way, so the box is outside it.
  prove every solid in hull.solids {
    every point: Point, x: Int {
      if solid.facing(side).grown_bottom_has(point, hull.clearance, 0)
          and box.spans(x)
          and hull.clearance.bottom_margin().joins(x, point.x) {
        hull.outline(other).covers(Point { x: point.x, y: box.facing(other).bottom_at(x) })
      }
    }
  }
}

// The outline has nothing but real shapes in it, so whatever stops a mark is one of them.
proof fn stopped_is_resting(hull: Hull, box: Shape, side: Side) {
  claim every point: Point, source: Source {
    if hull.outline(side).has(point, source)
        and box.facing(side).is_stopped_by(point, hull.clearance, 0) {
      any solid in hull.solids { rests_on(box, side, solid, hull.clearance) }
    }
  }
}

// A box that passes its side's outline passes every shape within the hull.
proof fn passing_is_aside(hull: Hull, box: Shape, side: Side) {
  spec clearance = hull.clearance
  claim every solid in hull.solids {
    if box.facing(side).passes(hull.outline(side), clearance) { are_aside(box, solid, clearance) }
  } by {
    // These are the two columns that are nearest each other.
    spec solid_x = max(solid.left, min(box.left, solid.right))
    spec box_x = max(box.left, min(solid_x, box.right))
    spec column = clearance.meeting_column(solid_x, box_x)
    prove solid.facing(side).spans(solid_x) and box.facing(side).spans(box_x)
    prove hull.outline(side).covers(Point { x: column, y: solid.facing(side).bottom_at(solid_x) })

    // The box's grown top misses that column, so the two margins together don't bridge the gap.
    prove not clearance.joins(solid_x, box_x)
  }
}
