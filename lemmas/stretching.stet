// Why stretching ends on the height that was asked for.

part of strips

// No row's bottom is more than `height` below any row's top.
spec fn fit(extents: [Extent], baselines: [Int], height: Int) -> Bool {
  baselines.size == extents.size and every a in 0..extents.size {
    every b in 0..extents.size {
      (baselines[a] + extents[a].bottom) - (baselines[b] + extents[b].top) <= height
    }
  }
}

// The same, once `spare` has been shared out.
spec fn fit_with(
  extents: [Extent],
  start: [Int],
  weights: [Int],
  total: Int,
  spare: Int,
  height: Int,
) -> Bool {
  start.size == extents.size and every a in 0..extents.size {
    every b in 0..extents.size {
      bottom = start[a] + share(weights, total, spare, a) + extents[a].bottom
      top = start[b] + share(weights, total, spare, b) + extents[b].top
      bottom - top <= height
    }
  }
}

// How far a row moves down.
spec fn share(weights: [Int], total: Int, spare: Int, row: Int) -> Int {
  opaque
  if total > 0 and 0 <= row < weights.size { spare * weights[row] / total } else { 0 }
}

spec fn are_running_totals(weights: [Int]) -> Bool {
  (weights.size == 0 or weights[0] == 0) and every row in 0..weights.size {
    every earlier in 0..=row { 0 <= weights[earlier] <= weights[row] }
  }
}

proof fn later_rows_move_further(weights: [Int], total: Int, spare: Int) {
  require are_running_totals(weights), total > 0, spare >= 0
  claim every row in 0..weights.size {
    every earlier in 0..row {
      share(weights, total, spare, earlier) <= share(weights, total, spare, row)
    }
  }
}

proof fn one_more_adds_at_most_one(
  extents: [Extent],
  start: [Int],
  weights: [Int],
  total: Int,
  spare: Int,
  height: Int,
) {
  require total > 0,
    spare >= 0,
    weights.size == extents.size,
    every weight in weights { 0 <= weight <= total }
  require fit_with(extents, start, weights, total, spare, height)
  claim fit_with(extents, start, weights, total, spare + 1, height + 1)

  prove every row in 0..weights.size {
    0 <= share(weights, total, spare + 1, row) - share(weights, total, spare, row) <= 1
  }
}

proof fn spreading_is_fair(
  rows: [Row],
  start: [Int],
  stretched: [Int],
  weights: [Int],
  spare: Int,
) {
  spec total = weights[rows.size - 1]

  require rows.size > 0,
    start.size == rows.size,
    stretched.size == rows.size,
    weights.size == rows.size
  require total > 0, spare >= 0, are_running_totals(weights)
  require every row in 0..rows.size { weights[row] == weight_above(rows, row) }
  require every row in 0..rows.size {
    stretched[row] == start[row] + share(weights, total, spare, row)
  }

  claim are_shared_by_weight(rows, start, stretched) and keep_rigid_gaps(rows, start, stretched)

  prove share(weights, total, spare, rows.size - 1) == spare
    and share(weights, total, spare, 0) == 0
  prove every row in 1..rows.size {
    is_fair_share(widening(start, stretched, row), spare, rows[row].stretch, total)
  } by {
    rounding_is_fair(weights, total, spare, row)
  }
}

// Two running totals are each rounded down by less than 1, so their difference is off by less
// than 1.
proof fn rounding_is_fair(weights: [Int], total: Int, spare: Int, row: Int) {
  require total > 0, spare >= 0, 0 < row < weights.size, 0 <= weights[row - 1] <= weights[row]
  claim is_fair_share(
    share(weights, total, spare, row) - share(weights, total, spare, row - 1),
    spare,
    weights[row] - weights[row - 1],
    total,
  )
}
