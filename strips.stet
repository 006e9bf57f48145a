// Stacks rows with uneven outlines as closely as their shapes allow.
//
// All positions are whole numbers, in a unit that the caller chooses. As in SVG, x grows to the
// right and y grows downward.

pub module

must only panic explicitly

import ./outline/edges { Column, Edge, Line, Point, Source, level_edge, no_row, no_source }
import ./outline/footprint { Footprint }
import ./outline/fractions { fine, parts }
import ./outline/frontier { Frontier, Landing }
import ./outline/skyline
import ./waste { Waste, square }

part bounds
part shapes
part outlines
part hull
part marks
part packing
part extents
part shortening
part stretching
part profiles
part needs
part breaking
part pages
part rules
part page_rules
part lemmas/between_columns
part lemmas/breaking
part lemmas/clearances
part lemmas/distances
part lemmas/extents
part lemmas/holds
part lemmas/hull
part lemmas/marks
part lemmas/needs
part lemmas/outlines
part lemmas/packing
part lemmas/pages
part lemmas/profiles
part lemmas/shapes
part lemmas/shortening
part lemmas/sides
part lemmas/sizes
part lemmas/stretching

// All rows share one x axis, but each has its own y axis. A row only ever moves up or down.
pub data Row {
  shapes: List<Shape>,
  marks: List<Mark> = [],
  // Where the baseline is on the row's own y axis.
  baseline: Coordinate = 0,
  // The last three are about the gap above the row, so the first row's aren't used. They are the
  // least distance between the two baselines, the gap's weight when spare height is shared, and
  // whether `stack_on_pages` may end a page there.
  min_distance: Length = 0,
  stretch: u32 = 1,
  break_before: Break = :allowed,
}

pub data Spacing {
  // Between any shape or mark of one row and any of another.
  between_rows: Clearance,
  // Between a mark and its own row's shapes and other marks.
  around_marks: Clearance = Clearance { vertical: 0, horizontal: 0 },
}

pub data Layout {
  // Where each baseline is on the page. To draw row i, add `baselines[i] - rows[i].baseline` to
  // each of its y.
  baselines: List<Int>,
  // `marks[i][k]` is the box of row i's mark k. It's on the row's own y axis, like the row's
  // shapes.
  marks: List<List<Shape>>,
  // `limits[i]` is what keeps row i + 1 from coming any closer to row i when the rows are packed.
  limits: List<Limit>,
  // Everything, including the baselines, lies between y = 0 and this, and reaches both.
  height: Int,
}

// If a contact and the minimum distance both limit a gap, it's the contact that's named.
pub type Limit = contact(Contact) | min_distance

// `lower` is a part of the row below the gap. If it moved up by 1, it would be too close to the
// bottom of `upper` at `x`. `upper_row` needn't be the row just above the gap.
pub data Contact { upper_row: Size, upper: Part, lower: Part, x: Int }

// A position in a row's list of shapes, or in its list of marks.
pub type Part = shape(Size) | mark(Size)

// `needed` is the least height that the rows fit in, which is more than was `available`.
pub data TooTall { needed: Int, available: Int }

TooTall is Shown {
  fn text(self) -> Text {
    "the rows need a height of {@needed}, but only {@available} is available"
  }
}

// Settles each row's marks, and then stacks the rows from top to bottom, each as high as it can go.
pub fn stack(rows: [Row], spacing: Spacing) -> Layout {
  claim terminates
  claim before too_large() { not are_ordinary(rows) }
  claim has_every_row(rows, result.marks, result.baselines)
  claim every i in 0..rows.size {
    result.marks[i] == settle_marks(rows[i], spacing.around_marks)
  }

  claim every i in 0..rows.size { are_settled(rows[i], result.marks[i], spacing.around_marks) }
  claim every i in 0..rows.size { are_snug(rows[i], result.marks[i], spacing.around_marks) }
  claim every i in 0..rows.size {
    respect_baseline(rows[i], result.marks[i], spacing.around_marks)
  }

  claim every i in 0..rows.size { keep_distances(rows[i], result.marks[i]) }
  claim every i in 0..rows.size { line_up(rows[i], result.marks[i], spacing.around_marks) }
  claim every i in 0..rows.size { are_on_own_sides(rows[i], result.marks[i]) }
  claim are_in_order(rows, result.baselines)
  claim keep_clear(rows, result.marks, result.baselines, spacing.between_rows)
  claim are_tight(rows, result.marks, result.baselines, result.limits, spacing.between_rows)
  claim is_on_page(rows, result) and fills_page(rows, result)
  claim are_within(result.baselines, max_baseline)

  marks = rows.map(row => settle_marks(row, spacing.around_marks))
  packing = pack(rows, marks, spacing.between_rows)
  extents = extents_of(rows, marks)
  on_page(packing.baselines, extents, marks, packing.limits)
}

// Stacks the rows, and then widens the gaps in proportion to their `stretch` until the rows fill
// `height`. If no gap may stretch, the layout stays as it was, and so may be shorter. If the packed
// rows are too tall, it starts from the shortest layout instead, in which each row is as high on
// the page as it can be. The limits are always those of the packed rows.
pub fn stack_to_height(rows: [Row], spacing: Spacing, height: Size) -> Layout fails TooTall {
  spec tightest = stack(rows, spacing)
  spec clearance = spacing.between_rows
  claim terminates
  claim before too_large() { not are_ordinary(rows) }

  // Rows are only refused if there's no way to fit them.
  claim if tightest.height <= height { succeeds }
  claim every other: Layout {
    if is_allowed(rows, tightest, other, clearance) and other.height <= height { succeeds }
  }

  claim if fails TooTall { needed, available } {
    available == height and height < needed and any shortest: Layout {
      is_shortest(rows, tightest, shortest, clearance) and shortest.height == needed
    }
  }

  claim if succeeds {
    result.marks == tightest.marks and result.limits == tightest.limits
  }

  claim if succeeds { are_in_order(rows, result.baselines) }
  claim if succeeds { keep_clear(rows, result.marks, result.baselines, clearance) }
  claim if succeeds { keep_rigid_gaps(rows, tightest.baselines, result.baselines) }
  claim if succeeds { is_on_page(rows, result) and fills_page(rows, result) }
  claim if succeeds { result.height <= height }
  claim if succeeds and can_stretch(rows) { result.height == height }
  claim if succeeds and tightest.height <= height { is_stretched_from(rows, tightest, result) }
  claim if succeeds and tightest.height > height {
    result.height == height and any shortest: Layout {
      is_shortest(rows, tightest, shortest, clearance) and is_stretched_from(rows, shortest, result)
    }
  }

  start = unstretched_layout(rows, spacing, height)
  extents = extents_of(rows, start.marks)
  spec before = start
  layout = stretched_layout(rows, extents, start, height)
  proof moving_apart_keeps_clear(
    rows, tightest.marks, before.baselines, layout.baselines, clearance,
  )
  prove every row in 1..rows.size {
    widening(tightest.baselines, layout.baselines, row)
      == widening(tightest.baselines, before.baselines, row)
        + widening(before.baselines, layout.baselines, row)
  }

  // Rows that can't stretch are one group, so they're no shorter than when they were packed.
  proof rigid_rows_are_no_shorter(rows, extents, tightest, before, clearance)
  layout
}

// Once rows have been refused, `needed` says exactly which heights they're accepted at.
pub proof fn needed_is_least_height(rows: [Row], spacing: Spacing, refused: Size, height: Size) {
  claim if stack_to_height(rows, spacing, refused) fails TooTall { needed, .. } {
    (if stack_to_height(rows, spacing, height) returns _ { height >= needed })
      and if stack_to_height(rows, spacing, height) fails TooTall { .. } { height < needed }
  }
}

// A row's marks depend on nothing but that row and the clearance around them, so they have the same
// places whether the rows are packed, fitted or paged.
pub proof fn marks_keep_their_places(rows: [Row], spacing: Spacing, height: Size, paper: Paper) {
  claim if stack(rows, spacing) returns packed
      and stack_to_height(rows, spacing, height) returns fitted {
    fitted.marks == packed.marks
  }

  claim if stack(rows, spacing) returns packed
      and stack_on_pages(rows, spacing, paper) returns pages {
    every page in pages {
      every row in page.start..page.end { page.layout.marks[row - page.start] == packed.marks[row] }
    }
  }
}
