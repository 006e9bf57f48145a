// Why rows that are placed by their extents lie on the page, and fill it.

part of strips

// The shapes and the baseline lie within the extent, and it has no room to spare.
spec fn Extent.is_extent_of(self, shapes: [Shape], baseline: Int) -> Bool {
  lie_within(shapes, baseline, @top, @bottom)
    and @bottom <= 2 * max_reach
    and reach(shapes, baseline, @top)
    and reach(shapes, baseline, @bottom)
}

spec fn are_extents_of(rows: [Row], marks: [List<Shape>], extents: [Extent]) -> Bool {
  marks.size == rows.size and extents.size == rows.size and every row in 0..rows.size {
    extents[row].is_extent_of(solids_of(rows, marks, row), rows[row].baseline)
  }
}

spec fn have_baselines(extents: [Extent]) -> Bool {
  every extent in extents { extent.top <= 0 <= extent.bottom <= 2 * max_reach }
}

// The rows lie between `top` and `bottom`, and reach both.
spec fn span_exactly(extents: [Extent], baselines: [Int], top: Int, bottom: Int) -> Bool {
  if extents.size == 0 { return top == 0 and bottom == 0 }
  are_between(extents, baselines, top, bottom)
    and (any row in 0..extents.size { top == baselines[row] + extents[row].top })
    and any row in 0..extents.size { bottom == baselines[row] + extents[row].bottom }
}

spec fn are_between(extents: [Extent], baselines: [Int], top: Int, bottom: Int) -> Bool {
  baselines.size == extents.size and every row in 0..extents.size {
    top <= baselines[row] + extents[row].top and baselines[row] + extents[row].bottom <= bottom
  }
}

proof fn extents_bound_rows(rows: [Row], layout: Layout, extents: [Extent]) {
  require are_extents_of(rows, layout.marks, extents), layout.baselines.size == rows.size
  require span_exactly(extents, layout.baselines, 0, layout.height)
  claim is_on_page(rows, layout) and fills_page(rows, layout)
}

proof fn rows_bound_extents(rows: [Row], layout: Layout, extents: [Extent]) {
  require are_extents_of(rows, layout.marks, extents)
  require is_on_page(rows, layout), fills_page(rows, layout)
  claim span_exactly(extents, layout.baselines, 0, layout.height)
}
