// Why marks that are each settled against what's there on their turn keep the rules in the end.

part of strips

// `order` has the position of each mark once, in the order that they're settled.
spec fn is_settling_order(marks: [Mark], order: [Size]) -> Bool {
  order.size == marks.size
    and (every index in order { index < marks.size })
    and (every index in 0..marks.size {
      any turn in 0..order.size { order[turn] == index }
    })
    and every turn in 0..order.size {
      every before in 0..turn { goes_before(marks, order[before], order[turn]) }
    }
}

// `are_snug`, `respect_baseline` and `keep_distances` for one mark, given all that was there before
// it.
spec fn is_snug(
  box: Shape,
  mark: Mark,
  inner: [Shape],
  baseline: Int,
  is_supported: Bool,
  clearance: Clearance,
) -> Bool {
  (is_supported or is_beyond(box, mark.side, baseline))
    and mark.keeps_distance(box, baseline)
    and ((any shape in inner { rests_on(box, mark.side, shape, clearance) })
      or if mark.distance is some(distance) {
        distance_of(box, mark.side, baseline) == distance
      } else {
        inner_y(box, mark.side) == baseline
          and (not is_supported or every shape in inner { are_aside(box, shape, clearance) })
      })
}

// The two are more than the horizontal clearance apart, so they're out of each other's way.
spec fn are_aside(a: Shape, b: Shape, clearance: Clearance) -> Bool {
  a.right + clearance.horizontal < b.left or b.right + clearance.horizontal < a.left
}

// The first `count` marks of the order have their boxes, which follow the row's shapes in `solids`.
// Each is outside all the solids before it, and is snug against them.
spec fn have_had_turns(
  row: Row,
  order: [Size],
  count: Int,
  boxes: [Shape],
  solids: [Shape],
  supported: [Bool],
  clearance: Clearance,
) -> Bool {
  require is_settling_order(row.marks, order),
    supported.size == order.size,
    0 <= count <= order.size

  first = row.shapes.size
  boxes.size == order.size
    and solids.size == first + count
    and (every at in 0..first { solids[at] == row.shapes[at] })
    and every turn in 0..count {
      (mark, box) = (row.marks[order[turn]], boxes[order[turn]])
      solids[first + turn] == box
        and mark.is_placed_as(box)
        and (every at in 0..first + turn { is_outside(box, mark.side, solids[at], clearance) })
        and is_snug(
          box,
          mark,
          solids[..first + turn],
          row.baseline,
          supported[order[turn]],
          clearance,
        )
    }
}

proof fn turns_keep_rules(
  row: Row,
  order: [Size],
  boxes: [Shape],
  solids: [Shape],
  supported: [Bool],
  clearance: Clearance,
) {
  require is_settling_order(row.marks, order), are_supports_of(row, supported, clearance)
  require have_had_turns(row, order, order.size, boxes, solids, supported, clearance)
  claim are_settled(row, boxes, clearance)
  claim are_snug(row, boxes, clearance) and respect_baseline(row, boxes, clearance)
  claim keep_distances(row, boxes)
}
