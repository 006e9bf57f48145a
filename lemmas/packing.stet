// What the frontier has while the rows are being packed.

part of strips

// The frontier is the grown lower outline of the rows that have baselines so far.
spec fn is_frontier_of(
  frontier: Frontier,
  rows: [Row],
  marks: [List<Shape>],
  baselines: [Int],
  clearance: Clearance,
) -> Bool {
  baselines.size <= rows.size
    and marks.size == rows.size
    and (every row in 0..baselines.size {
      every shape in solids_of(rows, marks, row) {
        shape.is_hidden_by(frontier, clearance, baselines[row] - rows[row].baseline)
      }
    })
    and every point: Point, source: Source {
      if frontier.has(point, source) {
        source.row < baselines.size
          and source.index < solids_of(rows, marks, source.row).size
          and solids_of(rows, marks, source.row)[source.index]
            .grown_bottom_has(point, clearance, baselines[source.row] - rows[source.row].baseline)
      }
    }
}

proof fn clearing_frontier_clears_rows(
  frontier: Frontier,
  rows: [Row],
  marks: [List<Shape>],
  baselines: [Int],
  clearance: Clearance,
) {
  spec next = baselines.size

  require next < rows.size, is_frontier_of(frontier, rows, marks, baselines, clearance)

  claim every baseline: Int {
    shift = baseline - rows[next].baseline
    if every shape in solids_of(rows, marks, next) { shape.is_under(frontier, clearance, shift) } {
      clears_earlier_rows(rows, marks, baselines, next, baseline, clearance)
    }
  } by {
    prove every row in 0..next {
      all_keep_clear(
        solids_of(rows, marks, row),
        solids_of(rows, marks, next),
        (baseline - rows[next].baseline) - (baselines[row] - rows[row].baseline),
        clearance,
      )
    } by {
      all_hidden_are_cleared(
        frontier,
        solids_of(rows, marks, row),
        baselines[row] - rows[row].baseline,
        solids_of(rows, marks, next),
        baseline - rows[next].baseline,
        clearance,
      )
    }
  }
}
