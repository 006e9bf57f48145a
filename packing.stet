// Finds how close each row can come to the rows before it.

part of strips

// Each baseline is measured from the first row's. There's a limit for each gap.
data Packing { baselines: List<Int>, limits: List<Limit> }

fn pack(rows: [Row], marks: [List<Shape>], clearance: Clearance) -> Packing {
  var baselines = List<Int>(), limits = List<Limit>()

  // This has every earlier row, and not just the last, since a peak may reach past its neighbor.
  var frontier = Frontier()
  for index, row in rows {
    // Both skylines have the marks of both sides, since a mark may stick out past the row's ends.
    solids = row.shapes + marks[index]
    var baseline = 0
    if baselines.last() is some(previous) {
      baseline = previous + row.min_distance
      landing = frontier.landing(upper_skyline(solids, index, clearance))
      if landing is some(found) and row.baseline + found.distance >= baseline {
        baseline = row.baseline + found.distance
        limits.push(:contact(contact_of(found, rows)))
      } else {
        limits.push(:min_distance)
      }
    }

    baselines.push(baseline)
    frontier.add(lower_skyline(solids, index, baseline - row.baseline))
  }

  Packing { baselines, limits }
}

fn contact_of(landing: Landing, rows: [Row]) -> Contact {
  Contact {
    upper_row: landing.upper.row,
    upper: part_at(landing.upper, rows),
    lower: part_at(landing.lower, rows),
    x: landing.column,
  }
}

// A row's parts are its shapes, followed by its marks.
fn part_at(source: Source, rows: [Row]) -> Part {
  shape_count = rows[source.row].shapes.size
  if source.index < shape_count { :shape(source.index) } else { :mark(source.index - shape_count) }
}

// The y of the highest and lowest points of something.
data Extent { top: Int, bottom: Int }

fn Extent.height(self) -> Int { @bottom - @top }

// Each row's extent, measured from its baseline.
fn extents_of(rows: [Row], marks: [List<Shape>]) -> List<Extent> {
  List.filled_by(rows.size, i => extent_of(rows[i].shapes + marks[i], rows[i].baseline))
}

// The baseline counts as part of the row.
fn extent_of(solids: [Shape], baseline: Int) -> Extent {
  var top = 0, bottom = 0
  for shape in solids {
    top = min(top, shape.top() - baseline)
    bottom = max(bottom, shape.bottom() - baseline)
  }

  Extent { top, bottom }
}

// The extent of all the rows together.
fn total_extent(extents: [Extent], baselines: [Int]) -> Extent {
  first = baselines.first() else return Extent { top: 0, bottom: 0 }
  var top = first, bottom = first
  for index, extent in extents {
    top = min(top, baselines[index] + extent.top)
    bottom = max(bottom, baselines[index] + extent.bottom)
  }

  Extent { top, bottom }
}
