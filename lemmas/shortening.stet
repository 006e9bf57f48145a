// Why no layout has a row higher than the one that `shorten` finds.

part of strips

// The baselines of all the rows keep every rule of the shortest layout, except to be the highest.
spec fn are_allowed(
  rows: [Row],
  marks: [List<Shape>],
  extents: [Extent],
  packed: [Int],
  baselines: [Int],
  clearance: Clearance,
) -> Bool {
  baselines.size == rows.size
    and are_allowed_so_far(rows, marks, extents, packed, baselines, clearance)
}

// The same, of the first few rows.
spec fn are_allowed_so_far(
  rows: [Row],
  marks: [List<Shape>],
  extents: [Extent],
  packed: [Int],
  baselines: [Int],
  clearance: Clearance,
) -> Bool {
  has_every_row(rows, marks, packed)
    and extents.size == rows.size
    and are_in_order(rows, baselines)
    and keep_clear(rows, marks, baselines, clearance)
    and (every row in 0..baselines.size { baselines[row] + extents[row].top >= 0 })
    and every row in 1..baselines.size {
      if rows[row].stretch == 0 { widening(packed, baselines, row) == 0 }
    }
}

// Gaps of weight 0 join the rows from `start` up to `end` to each other, and to no others.
spec fn is_group(rows: [Row], start: Int, end: Int) -> Bool {
  0 <= start < end <= rows.size
    and is_between_groups(rows, start)
    and is_between_groups(rows, end)
    and every row in start + 1..end { rows[row].stretch == 0 }
}

spec fn is_between_groups(rows: [Row], row: Int) -> Bool {
  row <= 0 or row >= rows.size or rows[row].stretch > 0
}

// The next group may move up by `lift` from where it was packed.
spec fn has_room_above(
  rows: [Row],
  marks: [List<Shape>],
  extents: [Extent],
  packed: [Int],
  baselines: [Int],
  end: Int,
  lift: Int,
  clearance: Clearance,
) -> Bool {
  start = baselines.size
  has_every_row(rows, marks, packed)
    and extents.size == rows.size
    and start < end <= rows.size
    and (start == 0 or packed[start] - lift >= baselines[start - 1] + rows[start].min_distance)
    and (every row in start..end { packed[row] - lift + extents[row].top >= 0 })
    and every row in start..end {
      every earlier in 0..start {
        rows_keep_clear(
          rows,
          marks,
          earlier,
          baselines[earlier],
          row,
          packed[row] - lift,
          clearance,
        )
      }
    }
}

// A group's rows all move by the same amount.
proof fn group_moves_as_one(rows: [Row], packed: [Int], other: [Int], start: Int, end: Int) {
  require 0 <= start < end <= rows.size, keep_rigid_gaps(rows, packed, other)
  require every row in start + 1..end { rows[row].stretch == 0 }
  claim every row in start..end { packed[row] - other[row] == packed[start] - other[start] }
  decreases end - start

  if end - start > 1 { group_moves_as_one(rows, packed, other, start, end - 1) }
}

// If another layout had the next group any higher, there would be room for it here too, since the
// rows before it are no lower here.
proof fn group_is_highest(
  rows: [Row],
  marks: [List<Shape>],
  extents: [Extent],
  packed: [Int],
  baselines: [Int],
  end: Int,
  lift: Int,
  other: [Int],
  clearance: Clearance,
) {
  spec start = baselines.size

  require is_group(rows, start, end), are_no_lower(baselines, other)
  require are_allowed(rows, marks, extents, packed, other, clearance)
  require not has_room_above(rows, marks, extents, packed, baselines, end, lift + 1, clearance)

  claim every row in start..end { packed[row] - lift <= other[row] }

  group_moves_as_one(rows, packed, other, start, end)
  if packed[start] - lift > other[start] {
    prove every row in start..end {
      every earlier in 0..start {
        rows_keep_clear(
          rows,
          marks,
          earlier,
          baselines[earlier],
          row,
          packed[row] - lift - 1,
          clearance,
        )
      }
    } by {
      prove clears_earlier_rows(rows, marks, other, row, other[row], clearance)
    }
  }
}

// The rows so far are still allowed once the next group has joined them.
proof fn group_is_allowed(
  rows: [Row],
  marks: [List<Shape>],
  extents: [Extent],
  packed: [Int],
  before: [Int],
  after: [Int],
  lift: Int,
  clearance: Clearance,
) {
  spec start = before.size

  require is_group(rows, start, after.size)
  require are_allowed(rows, marks, extents, packed, packed, clearance)
  require are_allowed_so_far(rows, marks, extents, packed, before, clearance)
  require has_room_above(rows, marks, extents, packed, before, after.size, lift, clearance)
  require is_lifted(packed, before, after, lift)

  claim are_allowed_so_far(rows, marks, extents, packed, after, clearance)
}

// `after` is `before`, followed by some rows that have moved up by `lift` from where they were
// packed.
spec fn is_lifted(packed: [Int], before: [Int], after: [Int], lift: Int) -> Bool {
  before.size <= after.size <= packed.size and every row in 0..after.size {
    after[row] == if row < before.size { before[row] } else { packed[row] - lift }
  }
}

proof fn allowed_layout_has_allowed_baselines(
  rows: [Row],
  extents: [Extent],
  packed: Layout,
  layout: Layout,
  clearance: Clearance,
) {
  require are_extents_of(rows, packed.marks, extents), is_allowed(rows, packed, layout, clearance)
  claim are_allowed(rows, packed.marks, extents, packed.baselines, layout.baselines, clearance)
  claim are_between(extents, layout.baselines, 0, layout.height)
}

proof fn rigid_rows_are_no_shorter(
  rows: [Row],
  extents: [Extent],
  packed: Layout,
  layout: Layout,
  clearance: Clearance,
) {
  require are_extents_of(rows, packed.marks, extents), is_allowed(rows, packed, layout, clearance)
  require is_on_page(rows, packed), fills_page(rows, packed), fills_page(rows, layout)
  claim can_stretch(rows) or layout.height >= packed.height

  if rows.size > 0 and not can_stretch(rows) {
    group_moves_as_one(rows, packed.baselines, layout.baselines, 0, rows.size)
  }
}

// The edges cover the tops of the rows from `start` up to `end`, and have no other points.
spec fn are_tops_of(
  tops: [Edge],
  rows: [Row],
  marks: [List<Shape>],
  packed: [Int],
  start: Int,
  end: Int,
  clearance: Clearance,
) -> Bool {
  has_every_row(rows, marks, packed)
    and 0 <= start <= end <= rows.size
    and (every row in start..end {
      covers_tops(tops, solids_of(rows, marks, row), clearance, packed[row] - rows[row].baseline)
    })
    and every point: Point, source: Source {
      if skyline.has(tops, point, source) {
        start <= source.row < end
          and source.index < solids_of(rows, marks, source.row).size
          and solids_of(rows, marks, source.row)[source.index]
            .grown_top_has(point, clearance, packed[source.row] - rows[source.row].baseline)
      }
    }
}

// Two rows are clear of each other if the outlines that they're behind are.
proof fn outlines_keep_clear(
  frontier: Frontier,
  uppers: [Shape],
  upper_shift: Int,
  tops: [Edge],
  lowers: [Shape],
  lower_shift: Int,
  lift: Int,
  clearance: Clearance,
) {
  require every upper in uppers { upper.is_hidden_by(frontier, clearance, upper_shift) }
  require covers_tops(tops, lowers, clearance, lower_shift)
  require every bottom: Point, top: Point {
    if frontier.covers(bottom) and skyline.covers(tops, top) and bottom.x == top.x {
      bottom.y + top.y <= parts(-lift)
    }
  }

  claim all_keep_clear(uppers, lowers, lower_shift - lift - upper_shift, clearance)

  prove every lower in lowers { lower.is_under(frontier, clearance, lower_shift - lift) } by {
    tops_are_grown(lower, clearance, lower_shift)
  }

  all_hidden_are_cleared(frontier, uppers, upper_shift, lowers, lower_shift - lift, clearance)
}

// The two rows that a landing names would be too close with 1 less.
proof fn landing_stops_group(
  frontier: Frontier,
  tops: [Edge],
  landing: Landing,
  rows: [Row],
  marks: [List<Shape>],
  packed: [Int],
  baselines: [Int],
  end: Int,
  clearance: Clearance,
) {
  spec upper = landing.upper.row
  spec lower = landing.lower.row

  require is_frontier_of(frontier, rows, marks, baselines, clearance),
    frontier.is_needed(landing, tops)
  require are_tops_of(tops, rows, marks, packed, baselines.size, end, clearance)

  claim upper < baselines.size <= lower < end
    and not rows_keep_clear(
      rows,
      marks,
      upper,
      baselines[upper],
      lower,
      packed[lower] + landing.distance - 1,
      clearance,
    )
}
