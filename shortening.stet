// Finds the shortest layout, in which the top of the page is one more limit on each row.
//
// The rows that gaps of weight 0 join make a group, which moves as one. Only the top of the page
// and the rows before it can stop a group, so one pass puts each as high as it can go.

part of strips

// The packed layout if that fits, and otherwise the shortest one.
fn unstretched_layout(rows: [Row], spacing: Spacing, height: Size) -> Layout fails TooTall {
  claim before too_large() { not are_ordinary(rows) }
  claim if succeeds { is_unstretched(rows, spacing, height, result) }
  claim if fails TooTall { needed, available } {
    available == height and height < needed and is_need(rows, spacing, needed)
  }

  packed = stack(rows, spacing)
  if packed.height <= height { return packed }
  shortest = shortest_layout(rows, extents_of(rows, packed.marks), packed, spacing.between_rows)
  if shortest.height > height { fail TooTall { needed: shortest.height, available: height } }
  shortest
}

fn shortest_layout(rows: [Row], extents: [Extent], packed: Layout, clearance: Clearance) -> Layout {
  proved require are_extents_of(rows, packed.marks, extents),
    is_allowed(rows, packed, packed, clearance)
  proved require are_within(packed.baselines, max_baseline)
  claim is_shortest(rows, packed, result, clearance) and fills_page(rows, result)
  claim result.limits == packed.limits

  baselines = shorten(rows, packed.marks, extents, packed.baselines, clearance)
  layout = on_page(baselines, extents, packed.marks, packed.limits)
  proof extents_bound_rows(rows, layout, extents)
  prove are_no_closer(baselines, layout.baselines) and are_no_lower(layout.baselines, baselines)
  proof moving_apart_keeps_clear(rows, packed.marks, baselines, layout.baselines, clearance)
  prove is_allowed(rows, packed, layout, clearance)
  prove every other: Layout {
    if is_allowed(rows, packed, other, clearance) {
      layout.height <= other.height and are_no_lower(layout.baselines, other.baselines)
    }
  } by {
    allowed_layout_has_allowed_baselines(rows, extents, packed, other, clearance)
  }

  layout
}

// Returns the shortest layout's baselines, given those that the packed rows have on the page.
fn shorten(
  rows: [Row],
  marks: [List<Shape>],
  extents: [Extent],
  packed: [Int],
  clearance: Clearance,
) -> List<Int> {
  proved require are_allowed(rows, marks, extents, packed, packed, clearance)
  proved require have_baselines(extents), are_within(packed, max_baseline)
  claim are_allowed(rows, marks, extents, packed, result, clearance)
  claim are_within(result, max_baseline)
  claim every other: List<Int> {
    if are_allowed(rows, marks, extents, packed, other, clearance) { are_no_lower(result, other) }
  }

  var baselines = List<Int>(), frontier = Frontier(), start: Size = 0
  while start < rows.size {
    // The frontier has whole groups, which keep the rules and are as high as in any other layout.
    invariant baselines.size == start
      and is_frontier_of(frontier, rows, marks, baselines, clearance)
      and is_between_groups(rows, start)
      and are_allowed_so_far(rows, marks, extents, packed, baselines, clearance)
    invariant every other: List<Int> {
      if are_allowed(rows, marks, extents, packed, other, clearance) {
        are_no_lower(baselines, other)
      }
    }

    decreases rows.size - start

    end = group_end(rows, start)
    lift = room_above(frontier, rows, marks, extents, packed, baselines, end, clearance)
    prove every other: List<Int> {
      if are_allowed(rows, marks, extents, packed, other, clearance) {
        every row in start..end { packed[row] - lift <= other[row] }
      }
    } by {
      group_is_highest(rows, marks, extents, packed, baselines, end, lift, other, clearance)
    }

    spec before = baselines
    for index in start..end {
      // The group's rows so far are their packed selves, all lifted by the same amount.
      invariant baselines.size == index and is_lifted(packed, before, baselines, lift)
      invariant is_frontier_of(frontier, rows, marks, baselines, clearance)

      baselines.push(packed[index] - lift)
      solids = rows[index].shapes + marks[index]
      frontier.add(lower_skyline(solids, index, clearance, baselines[index] - rows[index].baseline))
    }

    proof group_is_allowed(rows, marks, extents, packed, before, baselines, lift, clearance)
    start = end
  }

  baselines
}

// The row after the group that begins at `start`.
fn group_end(rows: [Row], start: Size) -> Size {
  proved require start < rows.size, is_between_groups(rows, start)
  claim start < result
  claim is_group(rows, start, result)

  var end = start + 1
  while end < rows.size and rows[end].stretch == 0 { end += 1 }
  end
}

// How far the next group, which goes up to row `end`, can move up from where it was packed.
fn room_above(
  frontier: Frontier,
  rows: [Row],
  marks: [List<Shape>],
  extents: [Extent],
  packed: [Int],
  baselines: [Int],
  end: Size,
  clearance: Clearance,
) -> Int {
  proved require has_every_row(rows, marks, packed), extents.size == rows.size
  proved require baselines.size < end <= rows.size,
    is_frontier_of(frontier, rows, marks, baselines, clearance)
  proved require have_baselines(extents),
    are_within(packed, max_baseline),
    are_within(baselines, max_baseline)
  claim has_room_above(rows, marks, extents, packed, baselines, end, result, clearance)
  claim not has_room_above(rows, marks, extents, packed, baselines, end, result + 1, clearance)

  start = baselines.size
  to_top = total_extent(extents[start..end], packed[start..end]).top
  previous = baselines.last() else return to_top
  var room = min(to_top, packed[start] - previous - rows[start].min_distance)
  tops = group_skyline(rows, marks, packed, start, end, clearance)
  if frontier.furthest_landing(tops) is some(landing) {
    proof landing_stops_group(
      frontier, tops, landing, rows, marks, packed, baselines, end, clearance,
    )
    room = min(room, -landing.distance)
  }

  prove every row in start..end {
    every earlier in 0..start {
      rows_keep_clear(rows, marks, earlier, baselines[earlier], row, packed[row] - room, clearance)
    }
  } by {
    outlines_keep_clear(
      frontier,
      solids_of(rows, marks, earlier),
      baselines[earlier] - rows[earlier].baseline,
      tops,
      solids_of(rows, marks, row),
      packed[row] - rows[row].baseline,
      room,
      clearance,
    )
  }

  room
}

// The upper skyline of a group, where it was packed. Landing its rows one at a time would be
// quadratic, since each could be compared with the same pieces of the frontier.
fn group_skyline(
  rows: [Row],
  marks: [List<Shape>],
  packed: [Int],
  start: Size,
  end: Size,
  clearance: Clearance,
) -> List<Edge> {
  proved require has_every_row(rows, marks, packed), start <= end <= rows.size
  proved require are_within(packed, max_baseline)
  claim are_tops_of(result, rows, marks, packed, start, end, clearance)

  var tops = List<Edge>()
  for index in start..end {
    invariant are_tops_of(tops, rows, marks, packed, start, index, clearance)

    solids = rows[index].shapes + marks[index]
    shift = packed[index] - rows[index].baseline
    tops.append(upper_skyline(solids, index, clearance, shift))
  }

  skyline.of(tops)
}
