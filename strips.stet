// Stacks rows with uneven outlines as closely as their shapes allow.
//
// All positions are whole numbers, in a unit that the caller chooses. As in SVG, x grows to the
// right and y grows downward.

pub module

import ./outline/edges { Edge, Line, Source, level_edge }
import ./outline/frontier { Frontier, Landing }
import ./outline/skyline

part shapes, outlines, marks, packing

// All rows share one x axis, but each has its own y axis. A row only ever moves up or down.
pub data Row {
  shapes: List<Shape>,
  marks: List<Mark> = [],
  baseline: Coordinate = 0,  // Where the baseline is on the row's own y axis.
  min_distance: Length = 0,  // The least distance from the baseline before. The first row has none.
}

pub data Spacing {
  // Between any shape or mark of one row and any of another.
  between_rows: Clearance,
  // Between a mark and its own row's shapes, baseline and other marks.
  around_marks: Clearance = Clearance { vertical: 0, horizontal: 0 },
}

pub data Layout {
  // Where each baseline is on the page. To draw row i, add `baselines[i] - rows[i].baseline` to
  // each of its y.
  baselines: List<Int>,
  // `marks[i][k]` is the box of row i's mark k. It's on the row's own y axis, like the row's
  // shapes.
  marks: List<List<Shape>>,
  // `limits[i]` is what keeps row i + 1 from coming any closer to row i.
  limits: List<Limit>,
  // Everything, including the baselines, lies between y = 0 and this, and reaches both.
  height: Int,
}

// If a contact and the minimum distance both limit a gap, it's the contact that's named.
pub type Limit = contact(Contact) | min_distance

// `lower` is a part of the row below the gap. If it moved up by 1, it would be too close to the
// bottom of `upper` at `x`. `upper_row` needn't be the row just above the gap.
pub data Contact { upper_row: Size, upper: Part, lower: Part, x: Int }

// A position in a row's list of shapes, or in its list of marks.
pub type Part = shape(Size) | mark(Size)

// Settles each row's marks, and then stacks the rows from top to bottom, each as high as it can go.
pub fn stack(rows: [Row], spacing: Spacing) -> Layout {
  marks = rows.map(row => settle_marks(row, spacing.around_marks))
  packing = pack(rows, marks, spacing.between_rows)
  extent = total_extent(extents_of(rows, marks), packing.baselines)
  Layout {
    baselines: packing.baselines.map(baseline => baseline - extent.top),
    marks,
    limits: packing.limits,
    height: extent.bottom - extent.top,
  }
}
