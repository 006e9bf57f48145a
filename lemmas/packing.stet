// Why the rules last as rows are added, and as they're moved.

part of strips

// The frontier is the lower outline of the rows that have baselines so far.
spec fn is_frontier_of(
  frontier: Frontier,
  rows: [Row],
  marks: [List<Shape>],
  baselines: [Int],
) -> Bool {
  baselines.size <= rows.size
    and marks.size == rows.size
    and (every row in 0..baselines.size {
      hides(frontier, solids_of(rows, marks, row), baselines[row] - rows[row].baseline)
    })
    and every point: Point, source: Source {
      if frontier.has(point, source) {
        source.row < baselines.size
          and source.index < solids_of(rows, marks, source.row).size
          and solids_of(rows, marks, source.row)[source.index]
            .bottom_has(point, baselines[source.row] - rows[source.row].baseline)
      }
    }
}

// No shape's bottom is below the frontier, once it has moved down by `shift`.
spec fn hides(frontier: Frontier, shapes: [Shape], shift: Int) -> Bool {
  every shape in shapes {
    every x: Int {
      if shape.spans(x) {
        frontier.covers(Point { x, y: shape.bottom_at(x) + parts(shift) })
      }
    }
  }
}

proof fn one_more_is_clear(
  rows: [Row],
  marks: [List<Shape>],
  before: [Int],
  after: [Int],
  clearance: Clearance,
) {
  require after.size == before.size + 1, every row in 0..before.size { after[row] == before[row] }
  require keep_clear(rows, marks, before, clearance)
  require clears_earlier_rows(rows, marks, before, before.size, after[before.size], clearance)
  claim keep_clear(rows, marks, after, clearance)
}

proof fn one_more_is_tight(
  rows: [Row],
  marks: [List<Shape>],
  before: [Int],
  after: [Int],
  limits_before: [Limit],
  limits: [Limit],
  clearance: Clearance,
) {
  require before.size > 0,
    after.size == before.size + 1,
    every row in 0..before.size { after[row] == before[row] }
  require limits.size == limits_before.size + 1,
    every gap in 0..limits_before.size { limits[gap] == limits_before[gap] }
  require are_tight(rows, marks, before, limits_before, clearance)
  require is_against(
    rows,
    marks,
    before,
    before.size,
    after[before.size],
    limits[before.size - 1],
    clearance,
  )
  claim are_tight(rows, marks, after, limits, clearance)
}

proof fn spreading_keeps_rules(
  rows: [Row],
  marks: [List<Shape>],
  before: [Int],
  after: [Int],
  clearance: Clearance,
) {
  require are_no_closer(before, after)
  require are_in_order(rows, before), keep_clear(rows, marks, before, clearance)
  claim are_in_order(rows, after) and keep_clear(rows, marks, after, clearance)
}

proof fn moving_keeps_limits(
  rows: [Row],
  marks: [List<Shape>],
  before: [Int],
  after: [Int],
  limits: [Limit],
  clearance: Clearance,
) {
  require after.size == before.size,
    every row in 0..before.size { after[row] - before[row] == after[0] - before[0] }
  require are_tight(rows, marks, before, limits, clearance)
  claim are_tight(rows, marks, after, limits, clearance)
}
