// Settles a row's marks outside it.

part of strips

pub type Side = above | below

// A box, such as a label, whose place along the row is fixed but whose y is left to the package.
// Marks are settled from the highest priority down, and in the order given where they tie.
pub data Mark {
  left: Coordinate,
  right: Coordinate,
  height: Length,
  side: Side = :above,
  priority: Int = 0,
  // How far out from the baseline to put the edge that faces the row. The mark only goes further if
  // it has to, to stay outside the row's shapes and the marks that are settled before it.
  distance: Length? = none,
} where left <= right

// Returns the box of each mark, on the row's own y axis.
fn settle_marks(row: Row, clearance: Clearance) -> List<Shape> {
  claim are_settled(row, result, clearance)
  claim are_snug(row, result, clearance)
  claim respect_baseline(row, result, clearance)
  claim keep_distances(row, result) and line_up(row, result, clearance)
  claim are_on_own_sides(row, result)
  claim if row.is_ordinary() and row.marks.size <= 100_000_000 { too_large never called }
  claim if row.is_ordinary() { are_all_within(result, reach_after(row.marks.size)) }

  var boxes = row.marks.map(mark => mark.box_at(row.baseline))
  if boxes.is_empty() { return boxes }

  var hull = Hull(row.shapes, clearance)
  order = settling_order(row.marks)
  supported = find_supported(row, order, clearance)
  for turn, index in order {
    invariant hull.clearance == clearance
      and have_had_turns(row, order, turn, boxes, hull.solids, supported, clearance)
    invariant if row.is_ordinary() { are_all_within(hull.solids, reach_after(turn)) }

    box = hull.settle(row.marks[index], row.baseline, supported[index])
    hull.add(box, row.marks[index].side)
    boxes[index] = box
  }

  proof turns_keep_rules(row, order, boxes, hull.solids, supported, clearance)
  proof snug_marks_line_up(row, boxes, clearance)
  proof sides_are_kept(row, boxes, order, order.size, clearance)
  boxes
}

// The positions of the marks, in the order that they're settled.
fn settling_order(marks: [Mark]) -> List<Size> {
  claim is_settling_order(marks, result)

  var order: List<Size> = List.filled_by(marks.size, index => index)
  order.sort_with((a, b) => marks[a].priority > marks[b].priority)
  order
}

// For each mark, whether one of the row's shapes or an earlier mark of its own side is in its way.
//
// The hull can't tell that. Each of its outlines also has the other side's marks where they stick
// out, and those may push a mark outward but never support it. So each side has a footprint, which
// leaves them out.
fn find_supported(row: Row, order: [Size], clearance: Clearance) -> List<Bool> {
  proved require is_settling_order(row.marks, order)
  claim are_supports_of(row, result, clearance)

  var above = Footprint()
  for at, shape in row.shapes {
    invariant every x: Int {
      above.spans(x) == any each in row.shapes[..at] { each.spans(x) }
    }

    above.add(shape.left, shape.right)
  }

  var below = copy above, supported = List.filled(row.marks.size, false)
  for turn, index in order {
    invariant is_footprint_of(above, row, order, turn, :above)
    invariant is_footprint_of(below, row, order, turn, :below)
    invariant supported.size == row.marks.size and every done in 0..turn {
      supported[order[done]] == has_support(row, order[done], clearance)
    }

    mark = row.marks[index]
    edit footprint = if mark.side is :above { above } else { below }
    proof support_is_in_footprint(footprint, row, order, turn, clearance)
    supported[index] =
      footprint.meets(mark.left - clearance.horizontal, mark.right + clearance.horizontal)
    footprint.add(mark.left, mark.right)
  }

  supported
}

fn Mark.box_at(self, top: Int) -> Shape {
  proved require -max_reach <= top <= max_reach - @height
  claim every x: Int { result.top_at(x) == parts(top) }

  Shape { left: @left, right: @right, top_left: top, top_right: top, thickness: @height }
}
