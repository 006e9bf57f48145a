// Finds the shortest layout, in which the top of the page is one more limit on each row.
//
// The rows that gaps of weight 0 join make a group, which moves as one. Only the top of the page
// and the rows before it can hold a group down, so one pass puts each as high as it can go.

part of strips

// Returns the shortest layout's baselines, given those that the packed rows have on the page.
fn shorten(
  rows: [Row],
  marks: [List<Shape>],
  extents: [Extent],
  packed: [Int],
  clearance: Clearance,
) -> List<Int> {
  var baselines = List<Int>(), frontier = Frontier()
  while baselines.size < rows.size {
    start = baselines.size
    end = group_end(rows, start)
    lift = room_above(frontier, rows, marks, extents, packed, baselines, end, clearance)
    for index in start..end {
      baselines.push(packed[index] - lift)
      solids = rows[index].shapes + marks[index]
      frontier.add(lower_skyline(solids, index, baselines[index] - rows[index].baseline))
    }
  }

  baselines
}

// The row after the group that begins at `start`.
fn group_end(rows: [Row], start: Size) -> Size {
  var end = start + 1
  while end < rows.size and rows[end].stretch == 0 { end += 1 }
  end
}

// How far the next group, which goes up to row `end`, can move up from where it was packed.
fn room_above(
  frontier: Frontier,
  rows: [Row],
  marks: [List<Shape>],
  extents: [Extent],
  packed: [Int],
  baselines: [Int],
  end: Size,
  clearance: Clearance,
) -> Int {
  start = baselines.size
  to_top = total_extent(extents[start..end], packed[start..end]).top
  previous = baselines.last() else return to_top
  room = min(to_top, packed[start] - previous - rows[start].min_distance)
  landing = frontier.landing(group_skyline(rows, marks, packed, start, end, clearance))
  if landing is some(found) { min(room, -found.distance) } else { room }
}

// The upper skyline of a group, where it was packed. Landing its rows one at a time would be
// quadratic, since each could be compared with the same pieces of the frontier.
fn group_skyline(
  rows: [Row],
  marks: [List<Shape>],
  packed: [Int],
  start: Size,
  end: Size,
  clearance: Clearance,
) -> List<Edge> {
  var tops = List<Edge>()
  for index in start..end {
    solids = rows[index].shapes + marks[index]
    tops.append(upper_skyline(solids, index, clearance, packed[index] - rows[index].baseline))
  }

  skyline.of(tops)
}
