// What shortening, stretching and paging all need to know about rows that keep their clearance.

part of strips

// With these baselines, every shape and mark of one row keeps clear of those of a later one.
spec fn rows_keep_clear(
  rows: [Row],
  marks: [List<Shape>],
  upper: Int,
  upper_baseline: Int,
  lower: Int,
  lower_baseline: Int,
  clearance: Clearance,
) -> Bool {
  require 0 <= upper < lower < rows.size, marks.size == rows.size

  drop = (lower_baseline - rows[lower].baseline) - (upper_baseline - rows[upper].baseline)
  all_keep_clear(solids_of(rows, marks, upper), solids_of(rows, marks, lower), drop, clearance)
}

proof fn moving_apart_keeps_clear(
  rows: [Row],
  marks: [List<Shape>],
  before: [Int],
  after: [Int],
  clearance: Clearance,
) {
  require keep_clear(rows, marks, before, clearance), are_no_closer(before, after)
  claim keep_clear(rows, marks, after, clearance)
}
