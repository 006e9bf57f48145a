// Measures how far rows reach up and down, and puts them on the page by that.

part of strips

// The y of the highest and lowest points of something.
data Extent { top: Int, bottom: Int } where -max_peak <= top <= bottom <= 5 * max_reach

fn Extent.height(self) -> Int { @bottom - @top }

// Each row's extent, measured from its baseline.
fn extents_of(rows: [Row], marks: [List<Shape>]) -> List<Extent> {
  require marks.size == rows.size
  claim are_extents_of(rows, marks, result)

  List.filled_by(rows.size, i => extent_of(rows[i], marks[i]))
}

// The baseline counts as part of the row.
fn extent_of(row: Row, marks: [Shape]) -> Extent {
  claim result.is_extent_of(row.shapes + marks, row.baseline)

  // Joining the two lists first would cost more than measuring them does.
  (inner, outer) = (extent_from(row.baseline, row.shapes), extent_from(row.baseline, marks))
  Extent { top: min(inner.top, outer.top), bottom: max(inner.bottom, outer.bottom) }
}

fn extent_from(baseline: Coordinate, shapes: [Shape]) -> Extent {
  claim result.is_extent_of(shapes, baseline)

  var top = 0, bottom = 0
  for shape in shapes {
    top = min(top, shape.top() - baseline)
    bottom = max(bottom, shape.bottom() - baseline)
  }

  Extent { top, bottom }
}

// The extent of all the rows together.
fn total_extent(extents: [Extent], baselines: [Int]) -> Extent {
  proved require baselines.size == extents.size, have_baselines(extents)
  proved require are_within(baselines, 3 * max_reach)
  claim span_exactly(extents, baselines, result.top, result.bottom)

  first = baselines.first() else return Extent { top: 0, bottom: 0 }
  var top = first, bottom = first
  for index, extent in extents {
    invariant if index == 0 {
      top == first
    } else {
      any i in 0..index { top == baselines[i] + extents[i].top }
    }

    invariant if index == 0 {
      bottom == first
    } else {
      any i in 0..index { bottom == baselines[i] + extents[i].bottom }
    }

    top = min(top, baselines[index] + extent.top)
    bottom = max(bottom, baselines[index] + extent.bottom)
  }

  Extent { top, bottom }
}

// Moves the rows together until their highest point is at y = 0.
fn on_page(
  baselines: [Int],
  extents: [Extent],
  take marks: List<List<Shape>>,
  take limits: List<Limit>,
) -> Layout {
  proved require baselines.size == extents.size, have_baselines(extents)
  proved require are_within(baselines, 3 * max_reach)

  whole = total_extent(extents, baselines)
  Layout { baselines: baselines.map(y => y - whole.top), marks, limits, height: whole.height() }
}
