// Why ordinary rows never reach `max_reach`. A mark adds at most 4 billion to how far its row
// reaches, and a row or a mark adds at most 10 billion to the stack.

part of strips

// The greatest height of a mark, plus the greatest clearance.
const mark_step = 4_000_000_000

// How far an ordinary row can reach from its y = 0, once some of its marks are settled.
spec fn reach_after(mark_count: Int) -> Int { 3_000_000_000 + mark_step * mark_count }

spec fn are_all_within(shapes: [Shape], limit: Int) -> Bool {
  every shape in shapes { shape.is_within(limit) }
}

spec fn stays_within(outline: Frontier, limit: Int) -> Bool {
  every point: Point, source: Source {
    if outline.has(point, source) { -parts(limit) <= point.y <= parts(limit) }
  }
}

proof fn hull_is_within(hull: Hull, limit: Int) {
  claim if are_all_within(hull.solids, limit) {
    stays_within(hull.upper, limit) and stays_within(hull.lower, limit)
  }

  prove every solid in hull.solids {
    every point: Point, side: Side {
      if solid.is_within(limit) and solid.facing(side).grown_bottom_has(point, hull.clearance, 0) {
        -parts(limit) <= point.y <= parts(limit)
      }
    }
  } by {
    corners_bound_shape(solid, limit)
  }
}

// Ordinary rows, with marks that are no further out than such rows' can be.
spec fn are_modest(rows: [Row], marks: [List<Shape>]) -> Bool {
  are_ordinary(rows) and marks.size == rows.size and every row in 0..rows.size {
    are_all_within(marks[row], reach_after(rows[row].marks.size))
  }
}

// Each row so far ends within the allowance for it and the rows before it.
spec fn are_within_allowance(rows: [Row], baselines: [Int]) -> Bool {
  baselines.size <= rows.size
    and every row in 0..baselines.size { is_within_allowance(rows, row, baselines[row]) }
}

spec fn is_within_allowance(rows: [Row], row: Int, baseline: Int) -> Bool {
  require 0 <= row < rows.size

  baseline + mark_step * (1 + rows[row].marks.size) <= 10_000_000_000 * count_of(rows[..row + 1])
}

proof fn counts_add_up(rows: [Row]) {
  claim rows.size <= count_of(rows)
  claim every row in 0..rows.size {
    count_of(rows[..row + 1]) == count_of(rows[..row]) + 1 + rows[row].marks.size
  }

  claim every end in 0..=rows.size {
    every earlier in 0..=end {
      0 <= count_of(rows[..earlier]) <= count_of(rows[..end]) <= count_of(rows)
    }
  }

  claim every row in rows { row.marks.size < count_of(rows) }
}

// A row is right up against one that's within its allowance, so it's within its own too.
proof fn next_is_within_allowance(
  rows: [Row],
  marks: [List<Shape>],
  baselines: [Int],
  baseline: Int,
  limit: Limit,
  clearance: Clearance,
) {
  spec next = baselines.size

  require 0 < next < rows.size, is_against(rows, marks, baselines, next, baseline, limit, clearance)

  claim if are_modest(rows, marks) and are_within_allowance(rows, baselines) {
    is_within_allowance(rows, next, baseline) and baseline <= max_reach
  }

  counts_add_up(rows)
  if limit is :contact(contact)
      and shape_named(rows[contact.upper_row], marks[contact.upper_row], contact.upper)
        is some(upper)
      and shape_named(rows[next], marks[next], contact.lower) is some(lower) {
    corners_bound_shape(upper, reach_after(rows[contact.upper_row].marks.size))
    corners_bound_shape(lower, reach_after(rows[next].marks.size))
  }
}
