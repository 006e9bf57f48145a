// Which marks have support, and why no mark ends up on the wrong side of its row.

part of strips

spec fn are_supports_of(row: Row, supported: [Bool], clearance: Clearance) -> Bool {
  supported.size == row.marks.size
    and every index in 0..supported.size { supported[index] == has_support(row, index, clearance) }
}

// The footprint has the columns of the row's shapes, and of one side's marks before a turn.
spec fn is_footprint_of(
  footprint: Footprint,
  row: Row,
  order: [Size],
  turn: Int,
  side: Side,
) -> Bool {
  turn <= order.size and (every index in order { index < row.marks.size }) and every x: Int {
    footprint.spans(x)
      == ((any shape in row.shapes { shape.spans(x) }) or any done in 0..turn {
        mark = row.marks[order[done]]
        mark.side == side and mark.left <= x <= mark.right
      })
  }
}

proof fn support_is_in_footprint(
  footprint: Footprint,
  row: Row,
  order: [Size],
  turn: Int,
  clearance: Clearance,
) {
  spec mark = row.marks[order[turn]]
  spec (left, right) = (mark.left - clearance.horizontal, mark.right + clearance.horizontal)

  require is_settling_order(row.marks, order), 0 <= turn < order.size
  require is_footprint_of(footprint, row, order, turn, mark.side)

  claim has_support(row, order[turn], clearance) == any x in left..=right { footprint.spans(x) }

  // Whatever is near the mark has this column in range.
  prove every shape in row.shapes {
    if mark.is_near(shape.left, shape.right, clearance) { footprint.spans(max(left, shape.left)) }
  }

  prove every done in 0..turn {
    other = row.marks[order[done]]
    if other.side == mark.side and mark.is_near(other.left, other.right, clearance) {
      footprint.spans(max(left, other.left))
    }
  }
}

// Each mark is beyond the baseline, a shape, or an earlier mark that's on the right side itself.
proof fn sides_are_kept(row: Row, boxes: [Shape], order: [Size], count: Int, clearance: Clearance) {
  require is_settling_order(row.marks, order), 0 <= count <= order.size
  require are_settled(row, boxes, clearance), respect_baseline(row, boxes, clearance)
  claim every turn in 0..count {
    is_on_side(boxes[order[turn]], row.marks[order[turn]].side, row)
  }

  decreases count

  if count > 0 {
    sides_are_kept(row, boxes, order, count - 1, clearance)
    (mark, box) = (row.marks[order[count - 1]], boxes[order[count - 1]])
    prove every inner: Shape {
      if mark.is_near(inner.left, inner.right, clearance)
          and is_outside(box, mark.side, inner, clearance) {
        is_beyond_corner(box, mark.side, inner)
      }
    } by {
      outside_is_beyond(mark, box, inner, clearance)
    }
  }
}

proof fn outside_is_beyond(mark: Mark, box: Shape, inner: Shape, clearance: Clearance) {
  require mark.is_placed_as(box), mark.is_near(inner.left, inner.right, clearance)
  require is_outside(box, mark.side, inner, clearance)
  claim is_beyond_corner(box, mark.side, inner)

  // These are the two columns that are nearest each other.
  inner_x = max(inner.left, min(box.left, inner.right))
  box_x = max(box.left, min(inner_x, box.right))
  top_is_straight(box)
  top_is_straight(inner)
  prove box.top_at(box_x) == parts(box.top_left)
  prove parts(min(inner.top_left, inner.top_right))
    <= inner.top_at(inner_x)
    <= parts(max(inner.top_left, inner.top_right))
}
