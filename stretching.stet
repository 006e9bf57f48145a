// Shares spare height among the gaps.

part of strips

fn stretched_layout(rows: [Row], extents: [Extent], take start: Layout, height: Size) -> Layout {
  proved require are_extents_of(rows, start.marks, extents), are_in_order(rows, start.baselines)
  proved require is_on_page(rows, start), fills_page(rows, start), start.height <= height
  claim result.marks == start.marks and result.limits == start.limits
  claim is_on_page(rows, result) and fills_page(rows, result)
  claim result.height == if can_stretch(rows) { height } else { start.height }
  claim is_stretched_from(rows, start, result)
  claim keep_rigid_gaps(rows, start.baselines, result.baselines)

  proof rows_bound_extents(rows, start, extents)
  layout =
    on_page(stretch(rows, extents, start.baselines, height), extents, start.marks, start.limits)
  proof extents_bound_rows(rows, layout, extents)
  layout
}

// Widens the gaps until the rows take exactly `height`, or leaves them as they are if none of them
// may stretch. The rows mustn't already be taller than that.
fn stretch(rows: [Row], extents: [Extent], start: [Int], height: Size) -> List<Int> {
  proved require extents.size == rows.size, start.size == rows.size, have_baselines(extents)
  proved require are_in_order(rows, start), fit(extents, start, height)
  proved require are_within(start, height)
  claim are_no_closer(start, result) and fit(extents, result, height)
  claim are_within(result, 2 * height)
  claim if can_stretch(rows) {
    not fit(extents, result, height - 1) and are_shared_by_weight(rows, start, result)
  }

  claim keep_rigid_gaps(rows, start, result)
  claim if not can_stretch(rows) or not fit(extents, start, height - 1) { result == start }

  weights = running_weights(rows)
  total = weights.last() else 0
  if total == 0 or total_extent(extents, start).height() == height { return copy start }

  // The gaps may need more than the difference in height, since the highest and lowest points
  // needn't be in the first and last rows. So search for the amount. One more unit never makes the
  // rows more than one unit taller, so the search ends on `height` exactly.
  var too_little: Size = 0, enough = height
  prove start[0] <= start[rows.size - 1]

  // Sharing out all of `height` is enough, since it moves the last row that far from the first.
  prove share(weights, total, height, rows.size - 1) == height
    and share(weights, total, height, 0) == 0
  while enough - too_little > 1 {
    // With `too_little` the rows fall short of the height, and with `enough` they don't.
    invariant fit_with(extents, start, weights, total, too_little, height - 1)
      and not fit_with(extents, start, weights, total, enough, height - 1)
    decreases enough - too_little

    spare = (too_little + enough) / 2
    if total_extent(extents, spread(start, weights, total, spare)).height() < height {
      too_little = spare
    } else {
      enough = spare
    }
  }

  proof one_more_adds_at_most_one(extents, start, weights, total, too_little, height - 1)
  proof later_rows_move_further(weights, total, enough)
  stretched = spread(start, weights, total, enough)
  proof spreading_is_fair(rows, start, stretched, weights, enough)
  stretched
}

// For each row, the total weight of the gaps above it.
fn running_weights(rows: [Row]) -> List<Int> {
  claim result.size == rows.size and are_running_totals(result)
  claim every row in 0..rows.size { result[row] == weight_above(rows, row) }
  claim if rows.size <= 100_000_000 { too_large never called }
  claim can_stretch(rows) == (rows.size > 0 and result[rows.size - 1] > 0)

  var weights = List<Int>()
  for index, row in rows {
    invariant weights.size == index
      and every done in 0..index { weights[done] == weight_above(rows, done) }

    weight = if index == 0 { some(0) } else { weights[index - 1].checked_add(row.stretch) }
    weights.push(weight else too_large())
  }

  weights
}

// Moves each baseline down by the shares of all the gaps above it. Rounding that sum, and not each
// share, keeps the errors from adding up.
fn spread(start: [Int], weights: [Int], total: Int, spare: Size) -> List<Int> {
  require weights.size == start.size, total > 0
  proved require are_within(start, max_reach), every weight in weights { 0 <= weight <= total }
  claim result.size == start.size
  claim every row in 0..start.size { start[row] <= result[row] <= start[row] + spare }
  claim every row in 0..start.size {
    result[row] == start[row] + share(weights, total, spare, row)
  }

  List.filled_by(start.size, i => start[i] + Int(i128(spare) * weights[i] / total))
}
