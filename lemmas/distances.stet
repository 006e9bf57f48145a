// Why a mark that has room at its distance is put there.

part of strips

// A mark that's past its distance rests on something, and that would be in its way there too.
proof fn snug_marks_line_up(row: Row, boxes: [Shape], clearance: Clearance) {
  require are_settled(row, boxes, clearance), are_snug(row, boxes, clearance)
  require keep_distances(row, boxes)
  claim line_up(row, boxes, clearance)

  prove every mark in row.marks {
    every box: Shape, nearer: Shape, inner: Shape {
      if mark.is_placed_as(box)
          and mark.is_placed_as(nearer)
          and distance_of(nearer, mark.side, row.baseline)
            < distance_of(box, mark.side, row.baseline)
          and is_outside(nearer, mark.side, inner, clearance) {
        not rests_on(box, mark.side, inner, clearance)
      }
    }
  } by {
    box_is_level(box)
    box_is_level(nearer)
  }
}
