// What the frontier holds while the rows are being packed.

part of strips

// The frontier is the lower outline of the rows that have baselines so far.
spec fn is_frontier_of(
  frontier: Frontier,
  rows: [Row],
  marks: [List<Shape>],
  baselines: [Int],
) -> Bool {
  baselines.size <= rows.size
    and marks.size == rows.size
    and (every row in 0..baselines.size {
      hides(frontier, solids_of(rows, marks, row), baselines[row] - rows[row].baseline)
    })
    and every point: Point, source: Source {
      if frontier.has(point, source) {
        source.row < baselines.size
          and source.index < solids_of(rows, marks, source.row).size
          and solids_of(rows, marks, source.row)[source.index]
            .bottom_has(point, baselines[source.row] - rows[source.row].baseline)
      }
    }
}

// No shape's bottom is below the frontier, once it has moved down by `shift`.
spec fn hides(frontier: Frontier, shapes: [Shape], shift: Int) -> Bool {
  every shape in shapes {
    every x: Int {
      if shape.spans(x) {
        frontier.covers(Point { x, y: shape.bottom_at(x) + parts(shift) })
      }
    }
  }
}

spec fn are_within(baselines: [Int], limit: Int) -> Bool {
  every baseline in baselines { 0 <= baseline <= limit }
}
