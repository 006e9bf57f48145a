// Shares spare height among the gaps.

part of strips

// Widens the gaps until the rows take exactly `height`, or leaves them as they are if none of them
// may stretch. The rows mustn't already be taller than that.
fn stretch(rows: [Row], extents: [Extent], packed: [Int], height: Size) -> List<Int> {
  weights = running_weights(rows)
  total = weights.last() else 0
  if total == 0 or total_extent(extents, packed).height() == height { return copy packed }

  // The gaps may need more than the difference in height, since the highest and lowest points
  // needn't be in the first and last rows. So search for the amount. One more unit never makes the
  // rows more than one unit taller, so the search ends on `height` exactly.
  var too_little: Size = 0, enough = height
  while enough - too_little > 1 {
    spare = (too_little + enough) / 2
    if total_extent(extents, spread(packed, weights, total, spare)).height() < height {
      too_little = spare
    } else {
      enough = spare
    }
  }

  spread(packed, weights, total, enough)
}

// For each row, the total weight of the gaps above it.
fn running_weights(rows: [Row]) -> List<Int> {
  var weights = List<Int>()
  for row in rows {
    weights.push(if weights.last() is some(above) { above + row.stretch } else { 0 })
  }

  weights
}

// Moves each baseline down by the shares of all the gaps above it. Rounding that sum, and not each
// share, keeps the errors from adding up.
fn spread(packed: [Int], weights: [Int], total: Int, spare: Size) -> List<Int> {
  List.filled_by(packed.size, i => packed[i] + Int(i128(spare) * weights[i] / total))
}
