// Settles a row's marks outside it.

part of strips

pub type Side = above | below

// A box, such as a label, whose place along the row is fixed but whose y is left to the package.
// Marks are settled from the highest priority down, and in the order given where they tie.
pub data Mark {
  left: Coordinate,
  right: Coordinate,
  height: Length,
  side: Side = :above,
  priority: Int = 0,
  // How far out from the baseline to put the edge that faces the row. The mark only goes further if
  // it has to, to stay outside the row's shapes and the marks that are settled before it.
  distance: Length? = none,
} where left <= right

// Returns the box of each mark, on the row's own y axis.
fn settle_marks(row: Row, clearance: Clearance) -> List<Shape> {
  claim are_settled(row, result, clearance)
  claim are_snug(row, result, clearance)
  claim respect_baseline(row, result, clearance)
  claim keep_distances(row, result) and line_up(row, result, clearance)
  claim are_on_own_sides(row, result)
  claim if row.is_ordinary() and row.marks.size <= 100_000_000 { too_large never called }
  claim if row.is_ordinary() { are_all_within(result, reach_after(row.marks.size)) }

  var boxes = row.marks.map(mark => mark.box_at(row.baseline))
  if boxes.is_empty() { return boxes }

  var hull = Hull(row.shapes, clearance)
  order = settling_order(row.marks)
  supported = find_supported(row, order, clearance)
  spec var settled = List<Shape>()  // The boxes so far, in the order that they were settled.
  for turn, index in order {
    invariant boxes.size == row.marks.size
      and every shape in row.shapes { hull.encloses(shape, clearance) }
    invariant every done in 0..turn { hull.encloses(boxes[order[done]], clearance) }
    invariant every done in 0..turn {
      row.marks[order[done]].is_placed_as(boxes[order[done]]) and every shape in row.shapes {
        is_outside(boxes[order[done]], row.marks[order[done]].side, shape, clearance)
      }
    }

    invariant every done in 0..turn {
      every before in 0..done {
        is_outside(boxes[order[done]], row.marks[order[done]].side, boxes[order[before]], clearance)
      }
    }

    invariant settled.size == turn and every done in 0..turn { settled[done] == boxes[order[done]] }

    // The hull has nothing but real shapes in it, so whatever stops a mark is one of them.
    invariant hull.is_made_of(row.shapes + settled, clearance)

    // Each mark is snug against what was there on its turn.
    invariant every done in 0..turn {
      is_snug(
        settled[done],
        row.marks[order[done]],
        row.shapes + settled[..done],
        row.baseline,
        supported[order[done]],
        clearance,
      )
    }

    invariant if row.is_ordinary() { are_all_within(row.shapes + settled, reach_after(turn)) }

    proof hull_is_within(hull, row.shapes + settled, reach_after(turn), clearance)
    box = hull.settle(row.marks[index], row.baseline, supported[index], clearance)
    proof stopped_is_resting(hull, row.shapes + settled, box, row.marks[index].side, clearance)
    prove is_snug(
      box,
      row.marks[index],
      row.shapes + settled,
      row.baseline,
      supported[index],
      clearance,
    )
    proof outside_is_in_front(hull, row.shapes + settled, box, row.marks[index].side, clearance)
    hull.add(box, row.marks[index].side, clearance)
    boxes[index] = box
    spec settled = settled + [box]
  }

  proof snug_in_turn(row, boxes, order, settled, supported, clearance)
  proof snug_marks_line_up(row, boxes, clearance)
  proof sides_are_kept(row, boxes, order, order.size, clearance)
  boxes
}

// The positions of the marks, in the order that they're settled.
fn settling_order(marks: [Mark]) -> List<Size> {
  claim is_settling_order(marks, result)

  var order: List<Size> = List.filled_by(marks.size, index => index)
  order.sort_with((a, b) => marks[a].priority > marks[b].priority)
  order
}

// For each mark, whether one of the row's shapes or an earlier mark of its own side is in its way.
fn find_supported(row: Row, order: [Size], clearance: Clearance) -> List<Bool> {
  proved require is_settling_order(row.marks, order)
  claim are_supports_of(row, result, clearance)

  var above = Footprint()
  for at, shape in row.shapes {
    invariant every x: Int {
      above.spans(x) == any each in row.shapes[..at] { each.spans(x) }
    }

    above.add(shape.left, shape.right)
  }

  var below = copy above, supported = List.filled(row.marks.size, false)
  for turn, index in order {
    invariant is_footprint_of(above, row, order, turn, :above)
    invariant is_footprint_of(below, row, order, turn, :below)
    invariant supported.size == row.marks.size and every done in 0..turn {
      supported[order[done]] == has_support(row, order[done], clearance)
    }

    mark = row.marks[index]
    edit footprint = if mark.side is :above { above } else { below }
    proof support_is_in_footprint(footprint, row, order, turn, clearance)
    supported[index] =
      footprint.meets(mark.left - clearance.horizontal, mark.right + clearance.horizontal)
    footprint.add(mark.left, mark.right)
  }

  supported
}

// Both outlines of a row and the marks that it has so far. The upper one is upside down, and both
// are grown as bottoms are.
data Hull { upper: Frontier, lower: Frontier }

fn Hull.new(shapes: [Shape], clearance: Clearance) -> Hull {
  claim result.is_made_of(shapes, clearance)
    and every shape in shapes { result.encloses(shape, clearance) }

  var upper = Frontier(), lower = Frontier()
  flipped = shapes.map(shape => shape.flipped())
  upper.add(lower_skyline(flipped, 0, clearance))
  lower.add(lower_skyline(shapes, 0, clearance))
  Hull { upper, lower }
}

// A settled mark is the new outline of its own side. It's only part of the other side's where it
// sticks out past all that was there. Trying it against the rest of that outline, which it can
// never hide, would make a pile of marks quadratic.
fn Hull.add(edit self, box: Shape, side: Side, clearance: Clearance) {
  proved require box.top_left == box.top_right, @is_behind(box, side, clearance)
  claim @encloses(box, clearance)
  claim every shape: Shape {
    if (old self).encloses(shape, clearance) { @encloses(shape, clearance) }
  }

  claim every point: Point, outline: Side {
    if @has(point, outline) {
      (old self).has(point, outline) or box.facing(outline).grown_bottom_has(point, clearance, 0)
    }
  }

  source = Source { row: 0, index: 0 }
  top = grown_box_bottom(box.flipped(), source, clearance)
  bottom = grown_box_bottom(box, source, clearance)
  match side {
    :above => {
      @lower.add(@upper.overhangs(bottom))
      @upper.add([top])
    }
    :below => {
      @upper.add(@lower.overhangs(top))
      @lower.add([bottom])
    }
  }
}

fn Hull.settle(
  self,
  mark: Mark,
  baseline: Coordinate,
  is_supported: Bool,
  clearance: Clearance,
) -> Shape {
  claim mark.is_placed_as(result)
  claim every shape: Shape {
    if @encloses(shape, clearance) { is_outside(result, mark.side, shape, clearance) }
  } by {
    enclosed_is_cleared(self, shape, result, mark.side, clearance)
  }

  claim @stops(result, mark.side, clearance)
      or if mark.distance is some(distance) {
        distance_of(result, mark.side, baseline) == distance
      } else {
        inner_y(result, mark.side) == baseline
          and (not is_supported or @is_aside_from(result, clearance))
      } by {
    passing_is_aside(self, result, mark.side, clearance)
  }

  claim is_supported or is_beyond(result, mark.side, baseline)
  claim mark.keeps_distance(result, baseline)
  claim if @is_within(max_reach - mark_step) { too_large never called }
  claim every limit: Int {
    if limit >= 3_000_000_000 and @is_within(limit) { result.is_within(limit + mark_step) }
  }

  match mark.side {
    :above => hang(mark, @upper, -baseline, is_supported, clearance).flipped()
    :below => hang(mark, @lower, baseline, is_supported, clearance)
  }
}

// Puts a mark just below an outline, or against the baseline if nothing is in its way. A mark with
// no support is never put above the baseline, and none is put nearer to it than its distance.
fn hang(
  mark: Mark,
  outline: Frontier,
  baseline: Coordinate,
  is_supported: Bool,
  clearance: Clearance,
) -> Shape {
  claim mark.is_placed_as(result)
  claim result.is_under(outline, clearance, 0)
  claim (any point: Point, source: Source {
    outline.has(point, source) and result.is_stopped_by(point, clearance, 0)
  })
    or if mark.distance is some(distance) {
      result.top_left == baseline + distance
    } else {
      result.top_left == baseline and (not is_supported or result.passes(outline, clearance))
    }

  claim is_supported or result.top_left >= baseline
  claim if mark.distance is some(distance) { result.top_left >= baseline + distance }
  claim if stays_within(outline, max_reach - mark_step) { too_large never called }
  claim every limit: Int {
    if limit >= 3_000_000_000 and stays_within(outline, limit) {
      result.is_within(limit + mark_step)
    }
  }

  var top = land([mark.box_at(0)], 0, outline, clearance)?.distance else baseline

  // With no support, all that it can have landed on is a mark of the other side. That may push it
  // outward, but mustn't draw it across the row.
  if not is_supported { top = max(top, baseline) }
  if mark.distance is some(distance) { top = max(top, baseline + distance) }
  if not (-max_reach <= top <= max_reach - mark.height) { too_large() }
  mark.box_at(top)
}

fn Mark.box_at(self, top: Int) -> Shape {
  proved require -max_reach <= top <= max_reach - @height
  claim every x: Int { result.top_at(x) == parts(top) }

  Shape { left: @left, right: @right, top_left: top, top_right: top, thickness: @height }
}
