// Finds how close each row can come to the rows before it.

part of strips

// Each baseline is measured from the first row's. There's a limit for each gap.
data Packing { baselines: List<Int>, limits: List<Limit> }

fn pack(rows: [Row], clearance: Clearance) -> Packing {
  var baselines = List<Int>(), limits = List<Limit>()

  // This has every earlier row, and not just the last, since a peak may reach past its neighbor.
  var frontier = Frontier()
  for index, row in rows {
    var baseline = 0
    if baselines.last() is some(previous) {
      baseline = previous + row.min_distance
      landing = frontier.landing(upper_skyline(row.shapes, index, clearance))
      if landing is some(found) and row.baseline + found.distance >= baseline {
        baseline = row.baseline + found.distance
        limits.push(:contact(contact_of(found)))
      } else {
        limits.push(:min_distance)
      }
    }

    baselines.push(baseline)
    frontier.add(
      lower_skyline(row.shapes, index).map(edge => edge.moved_down(baseline - row.baseline))
    )
  }

  Packing { baselines, limits }
}

fn contact_of(landing: Landing) -> Contact {
  Contact {
    upper_row: landing.upper.row,
    upper: :shape(landing.upper.index),
    lower: :shape(landing.lower.index),
    x: landing.column,
  }
}

// The y of the highest and lowest points of something.
data Extent { top: Int, bottom: Int }

// A row's extent, measured from its baseline. The baseline counts as part of the row.
fn extent_of(row: Row) -> Extent {
  var top: Int = row.baseline, bottom: Int = row.baseline
  for shape in row.shapes {
    top = min(top, shape.top())
    bottom = max(bottom, shape.bottom())
  }

  Extent { top: top - row.baseline, bottom: bottom - row.baseline }
}

// The extent of all the rows together, when the first baseline is at 0.
fn total_extent(extents: [Extent], baselines: [Int]) -> Extent {
  var top = 0, bottom = 0
  for index, extent in extents {
    top = min(top, baselines[index] + extent.top)
    bottom = max(bottom, baselines[index] + extent.bottom)
  }

  Extent { top, bottom }
}
