// Finds how close each row can come to the rows before it.

part of strips

// Each baseline is measured from the first row's. There's a limit for each gap.
data Packing { baselines: List<Int>, limits: List<Limit> }

fn pack(rows: [Row], marks: [List<Shape>], clearance: Clearance) -> Packing {
  require marks.size == rows.size
  claim has_every_row(rows, marks, result.baselines)
  claim are_in_order(rows, result.baselines) and are_within(result.baselines, max_reach)
  claim keep_clear(rows, marks, result.baselines, clearance)
  claim are_tight(rows, marks, result.baselines, result.limits, clearance)

  claim if are_modest(rows, marks) { too_large never called }

  var baselines = List<Int>(), limits = List<Limit>()

  // This has every earlier row, and not just the last, since a peak may reach past its neighbor.
  var frontier = Frontier()
  for index, row in rows {
    invariant baselines.size == index
      and is_frontier_of(frontier, rows, marks, baselines, clearance)
    invariant if are_modest(rows, marks) { are_within_allowance(rows, baselines) }

    // Both skylines have the marks of both sides, since a mark may stick out past the row's ends.
    solids = row.shapes + marks[index]
    if index == 0 {
      baselines.push(0)
    } else {
      (baseline, limit) = place_next(frontier, rows, marks, baselines, solids, clearance)
      proof next_is_within_allowance(rows, marks, baselines, baseline, limit, clearance)
      if baseline > max_reach { too_large() }
      baselines.push(baseline)
      limits.push(limit)
    }

    frontier.add(lower_skyline(solids, index, clearance, baselines[index] - row.baseline))
  }

  Packing { baselines, limits }
}

// The highest baseline that the next row can have, and what stops it from going higher.
fn place_next(
  frontier: Frontier,
  rows: [Row],
  marks: [List<Shape>],
  baselines: [Int],
  solids: [Shape],
  clearance: Clearance,
) -> (Int, Limit) {
  spec next = baselines.size
  proved require 0 < next < rows.size, marks.size == rows.size
  proved require identical(solids, solids_of(rows, marks, next))
  proved require is_frontier_of(frontier, rows, marks, baselines, clearance),
    are_within(baselines, max_reach)
  claim result.0 >= baselines[next - 1] + rows[next].min_distance
  claim clears_earlier_rows(rows, marks, baselines, next, result.0, clearance)
  claim is_against(rows, marks, baselines, next, result.0, result.1, clearance)

  index = baselines.size
  row = rows[index]
  nearest = baselines[index - 1] + row.min_distance
  proof clearing_frontier_clears_rows(frontier, rows, marks, baselines, clearance)
  if land(solids, index, frontier, clearance) is some(landing)
      and row.baseline + landing.distance >= nearest {
    (row.baseline + landing.distance, :contact(contact_of(landing, rows, marks, clearance)))
  } else {
    (nearest, :min_distance)
  }
}

fn contact_of(
  landing: Landing,
  rows: [Row],
  marks: [List<Shape>],
  clearance: Clearance,
) -> Contact {
  proved require landing.upper.row < rows.size, landing.lower.row < rows.size
  proved require marks.size == rows.size
  proved require landing.upper.index < solids_of(rows, marks, landing.upper.row).size

  upper_row = landing.upper.row
  upper = part_at(landing.upper, rows)
  shape = match upper {
    :shape(index) => rows[upper_row].shapes[index]
    :mark(index) => marks[upper_row][index]
  }

  // The landing's column is on the shape's grown bottom, so it may be past the shape's end.
  Contact {
    upper_row,
    upper,
    lower: part_at(landing.lower, rows),
    x: shape.lowest_near(landing.column, clearance),
  }
}

// A row's parts are its shapes, followed by its marks.
fn part_at(source: Source, rows: [Row]) -> Part {
  proved require source.row < rows.size

  shape_count = rows[source.row].shapes.size
  if source.index < shape_count { :shape(source.index) } else { :mark(source.index - shape_count) }
}
