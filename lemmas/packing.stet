// What the frontier holds while the rows are being packed.

part of strips

// The frontier is the grown lower outline of the rows that have baselines so far.
spec fn is_frontier_of(
  frontier: Frontier,
  rows: [Row],
  marks: [List<Shape>],
  baselines: [Int],
  clearance: Clearance,
) -> Bool {
  baselines.size <= rows.size
    and marks.size == rows.size
    and (every row in 0..baselines.size {
      hides(frontier, solids_of(rows, marks, row), baselines[row] - rows[row].baseline, clearance)
    })
    and every point: Point, source: Source {
      if frontier.has(point, source) {
        source.row < baselines.size
          and source.index < solids_of(rows, marks, source.row).size
          and solids_of(rows, marks, source.row)[source.index]
            .grown_bottom_has(point, clearance, baselines[source.row] - rows[source.row].baseline)
      }
    }
}

// No shape's grown bottom is below the frontier, once it has moved down by `shift`.
spec fn hides(frontier: Frontier, shapes: [Shape], shift: Int, clearance: Clearance) -> Bool {
  every shape in shapes {
    every x: Int, column: Int {
      if shape.spans(x) and clearance.of_bottoms().joins(x, column) {
        frontier.covers(Point { x: column, y: shape.bottom_at(x) + parts(shift) })
      }
    }
  }
}

// No part of the shapes' grown tops is above the frontier, once they've moved down by `shift`.
spec fn are_under(frontier: Frontier, shapes: [Shape], shift: Int, clearance: Clearance) -> Bool {
  every shape in shapes {
    every point: Point, x: Int {
      if frontier.covers(point) and shape.spans(x) and clearance.of_tops().joins(point.x, x) {
        point.y + parts(clearance.vertical) <= shape.top_at(x) + parts(shift)
      }
    }
  }
}

// The two shares add up to the whole clearance, so what clears the frontier clears every row.
proof fn clearing_frontier_clears_rows(
  frontier: Frontier,
  rows: [Row],
  marks: [List<Shape>],
  baselines: [Int],
  clearance: Clearance,
) {
  spec next = baselines.size

  require next < rows.size, is_frontier_of(frontier, rows, marks, baselines, clearance)

  claim every baseline: Int {
    shift = baseline - rows[next].baseline
    if are_under(frontier, solids_of(rows, marks, next), shift, clearance) {
      clears_earlier_rows(rows, marks, baselines, next, baseline, clearance)
    }
  }

  prove every row in 0..next {
    every upper in solids_of(rows, marks, row) {
      every upper_x: Int, lower_x: Int {
        if upper.spans(upper_x) and clearance.joins(upper_x, lower_x) {
          column = clearance.meeting_column(upper_x, lower_x)
          y = upper.bottom_at(upper_x) + parts(baselines[row] - rows[row].baseline)
          frontier.covers(Point { x: column, y }) and clearance.of_tops().joins(column, lower_x)
        }
      }
    }
  }
}

spec fn are_within(baselines: [Int], limit: Int) -> Bool {
  every baseline in baselines { 0 <= baseline <= limit }
}
