// The terms in which the package's promises are claimed. Nothing here is compiled.
//
// A y on a slope is a fraction, so these count y in `parts`, which outline/fractions.stet proves to
// be exact.

part of strips

pub spec fn Shape.spans(self, x: Int) -> Bool { @left <= x <= @right }

pub spec fn Shape.top_at(self, x: Int) -> Int {
  opaque
  width = max(@right - @left, 1)
  fine(@top_left * width + (@top_right - @top_left) * (x - @left), width)
}

pub spec fn Shape.bottom_at(self, x: Int) -> Int { @top_at(x) + parts(@thickness) }

// The shape fills the columns from x1 to x2, from `top` down to `bottom`, and nothing else.
pub spec fn Shape.is_box(self, x1: Int, x2: Int, top: Int, bottom: Int) -> Bool {
  @runs_between(x1, top, x2, top) and @thickness == bottom - top
}

// The two ends of the shape's top are (x1, y1) and (x2, y2), in either order.
pub spec fn Shape.runs_between(self, x1: Int, y1: Int, x2: Int, y2: Int) -> Bool {
  (@left == x1 and @top_left == y1 and @right == x2 and @top_right == y2)
    or (@left == x2 and @top_left == y2 and @right == x1 and @top_right == y1)
}

// Whether two x are near enough for the vertical clearance to apply.
pub spec fn Clearance.joins(self, a: Int, b: Int) -> Bool { -@horizontal <= a - b <= @horizontal }

// Once `lower` has moved down by `drop`, every point of it is at least the vertical clearance below
// every point of `upper` that's within the horizontal clearance.
pub spec fn keeps_clear(upper: Shape, lower: Shape, drop: Int, clearance: Clearance) -> Bool {
  every upper_x: Int, lower_x: Int {
    if upper.spans(upper_x) and lower.spans(lower_x) and clearance.joins(upper_x, lower_x) {
      upper.bottom_at(upper_x) + parts(clearance.vertical) <= lower.top_at(lower_x) + parts(drop)
    }
  }
}

// If `lower` moved down by 1 less than `drop`, it would be too close to `upper`'s bottom at
// `upper_x`.
pub spec fn touches(
  upper: Shape,
  upper_x: Int,
  lower: Shape,
  drop: Int,
  clearance: Clearance,
) -> Bool {
  upper.spans(upper_x) and any lower_x: Int {
    lower.spans(lower_x)
      and clearance.joins(upper_x, lower_x)
      and upper.bottom_at(upper_x) + parts(clearance.vertical)
        > lower.top_at(lower_x) + parts(drop - 1)
  }
}

// Each mark has a box of its own size, outside the row's shapes and the marks that go before it.
pub spec fn are_settled(row: Row, boxes: [Shape], clearance: Clearance) -> Bool {
  boxes.size == row.marks.size and every index in 0..boxes.size {
    mark = row.marks[index]
    mark.is_placed_as(boxes[index])
      and (every shape in row.shapes { is_outside(boxes[index], mark.side, shape, clearance) })
      and every other in 0..boxes.size {
        if goes_before(row.marks, other, index) {
          is_outside(boxes[index], mark.side, boxes[other], clearance)
        }
      }
  }
}

// No mark is further out than it has to be. Each rests on one of the row's shapes or on a mark that
// goes before it, or is exactly at its distance, or else has no distance and no support and rests
// against the baseline.
pub spec fn are_snug(row: Row, boxes: [Shape], clearance: Clearance) -> Bool {
  boxes.size == row.marks.size and every index in 0..boxes.size {
    box = boxes[index]
    side = row.marks[index].side
    (any shape in row.shapes { rests_on(box, side, shape, clearance) })
      or (any other in 0..boxes.size {
        goes_before(row.marks, other, index) and rests_on(box, side, boxes[other], clearance)
      })
      or if row.marks[index].distance is some(distance) {
        distance_of(box, side, row.baseline) == distance
      } else {
        inner_y(box, side) == row.baseline and not has_support(row, index, clearance)
      }
  }
}

// No mark is nearer to the baseline than its distance.
pub spec fn keep_distances(row: Row, boxes: [Shape]) -> Bool {
  boxes.size == row.marks.size
    and every index in 0..boxes.size { row.marks[index].keeps_distance(boxes[index], row.baseline) }
}

pub spec fn Mark.keeps_distance(self, box: Shape, baseline: Int) -> Bool {
  if @distance is some(distance) { distance_of(box, @side, baseline) >= distance }
}

// Each mark that has room at its distance is exactly there, so those with the same one line up.
pub spec fn line_up(row: Row, boxes: [Shape], clearance: Clearance) -> Bool {
  boxes.size == row.marks.size and every index in 0..boxes.size {
    mark = row.marks[index]
    every wanted: Shape {
      if mark.is_placed_as(wanted)
          and mark.distance is some(distance)
          and distance_of(wanted, mark.side, row.baseline) == distance
          and has_room_at(row, boxes, index, wanted, clearance) {
        boxes[index] == wanted
      }
    }
  }
}

// In this box, the mark would be outside the row's shapes and the marks that go before it.
pub spec fn has_room_at(
  row: Row,
  boxes: [Shape],
  index: Int,
  box: Shape,
  clearance: Clearance,
) -> Bool {
  require 0 <= index < row.marks.size, boxes.size == row.marks.size

  side = row.marks[index].side
  (every shape in row.shapes { is_outside(box, side, shape, clearance) })
    and every other in 0..boxes.size {
      if goes_before(row.marks, other, index) { is_outside(box, side, boxes[other], clearance) }
    }
}

// How far it is from the baseline, outward on a mark's side, to the edge that faces its row.
pub spec fn distance_of(box: Shape, side: Side, baseline: Int) -> Int {
  match side {
    :above => baseline - inner_y(box, side)
    :below => inner_y(box, side) - baseline
  }
}

// A mark with no support is on its own side of the baseline, wherever the other side's marks are.
pub spec fn respect_baseline(row: Row, boxes: [Shape], clearance: Clearance) -> Bool {
  boxes.size == row.marks.size and every index in 0..boxes.size {
    has_support(row, index, clearance)
      or is_beyond(boxes[index], row.marks[index].side, row.baseline)
  }
}

// One of the row's shapes is in the mark's way, or a mark of the same side that goes before it.
pub spec fn has_support(row: Row, index: Int, clearance: Clearance) -> Bool {
  require 0 <= index < row.marks.size

  mark = row.marks[index]
  (any shape in row.shapes { mark.is_near(shape.left, shape.right, clearance) })
    or any other in 0..row.marks.size {
      goes_before(row.marks, other, index)
        and row.marks[other].side == mark.side
        and mark.is_near(row.marks[other].left, row.marks[other].right, clearance)
    }
}

// The columns from `left` to `right` come within the horizontal clearance of the mark.
pub spec fn Mark.is_near(self, left: Int, right: Int, clearance: Clearance) -> Bool {
  left <= @right + clearance.horizontal and @left - clearance.horizontal <= right
}

// No mark ends up on the wrong side of its whole row.
pub spec fn are_on_own_sides(row: Row, boxes: [Shape]) -> Bool {
  boxes.size == row.marks.size
    and every index in 0..boxes.size { is_on_side(boxes[index], row.marks[index].side, row) }
}

// All of the box is on that side of the baseline, or of one of the row's shapes.
pub spec fn is_on_side(box: Shape, side: Side, row: Row) -> Bool {
  is_beyond(box, side, row.baseline)
    or any shape in row.shapes { is_beyond_corner(box, side, shape) }
}

// All of the box is above an end of the shape's top, or below an end of its bottom.
pub spec fn is_beyond_corner(box: Shape, side: Side, shape: Shape) -> Bool {
  depth = if side is :above { 0 } else { shape.thickness }
  is_beyond(box, side, shape.top_left + depth) or is_beyond(box, side, shape.top_right + depth)
}

pub spec fn is_beyond(box: Shape, side: Side, y: Int) -> Bool {
  match side {
    :above => inner_y(box, side) <= y
    :below => inner_y(box, side) >= y
  }
}

// The y of the side of a mark's box that faces its row.
pub spec fn inner_y(box: Shape, side: Side) -> Int {
  match side {
    :above => box.top_left + box.thickness
    :below => box.top_left
  }
}

// If the box moved inward by 1, it would be too close to `inner`.
pub spec fn rests_on(box: Shape, side: Side, inner: Shape, clearance: Clearance) -> Bool {
  match side {
    :above => not keeps_clear(box, inner, -1, clearance)
    :below => not keeps_clear(inner, box, -1, clearance)
  }
}

pub spec fn Mark.is_placed_as(self, box: Shape) -> Bool {
  box.left == @left
    and box.right == @right
    and box.thickness == @height
    and box.top_left == box.top_right
}

pub spec fn goes_before(marks: [Mark], a: Int, b: Int) -> Bool {
  require 0 <= a < marks.size, 0 <= b < marks.size

  marks[a].priority > marks[b].priority or (marks[a].priority == marks[b].priority and a < b)
}

pub spec fn is_outside(box: Shape, side: Side, inner: Shape, clearance: Clearance) -> Bool {
  match side {
    :above => keeps_clear(box, inner, 0, clearance)
    :below => keeps_clear(inner, box, 0, clearance)
  }
}

pub spec fn has_every_row(rows: [Row], marks: [List<Shape>], baselines: [Int]) -> Bool {
  marks.size == rows.size and baselines.size == rows.size
}

// Each baseline is at least its minimum distance below the one before.
pub spec fn are_in_order(rows: [Row], baselines: [Int]) -> Bool {
  baselines.size <= rows.size and every row in 1..baselines.size {
    baselines[row] >= baselines[row - 1] + rows[row].min_distance
  }
}

// Every shape and mark of each row keeps clear of every shape and mark of all the rows before it.
pub spec fn keep_clear(
  rows: [Row],
  marks: [List<Shape>],
  baselines: [Int],
  clearance: Clearance,
) -> Bool {
  every row in 0..baselines.size {
    clears_earlier_rows(rows, marks, baselines, row, baselines[row], clearance)
  }
}

pub spec fn clears_earlier_rows(
  rows: [Row],
  marks: [List<Shape>],
  baselines: [Int],
  row: Int,
  baseline: Int,
  clearance: Clearance,
) -> Bool {
  0 <= row <= baselines.size
    and row < rows.size
    and marks.size == rows.size
    and every earlier in 0..row {
      drop = (baseline - rows[row].baseline) - (baselines[earlier] - rows[earlier].baseline)
      all_keep_clear(solids_of(rows, marks, earlier), solids_of(rows, marks, row), drop, clearance)
    }
}

pub spec fn all_keep_clear(
  uppers: [Shape],
  lowers: [Shape],
  drop: Int,
  clearance: Clearance,
) -> Bool {
  every upper in uppers {
    every lower in lowers { keeps_clear(upper, lower, drop, clearance) }
  }
}

// Each gap has a limit, which the row below it would break by moving up.
pub spec fn are_tight(
  rows: [Row],
  marks: [List<Shape>],
  baselines: [Int],
  limits: [Limit],
  clearance: Clearance,
) -> Bool {
  limits.size == max(baselines.size - 1, 0) and every row in 1..baselines.size {
    is_against(rows, marks, baselines, row, baselines[row], limits[row - 1], clearance)
  }
}

pub spec fn is_against(
  rows: [Row],
  marks: [List<Shape>],
  baselines: [Int],
  row: Int,
  baseline: Int,
  limit: Limit,
  clearance: Clearance,
) -> Bool {
  if not (0 < row <= baselines.size and row < rows.size and marks.size == rows.size) {
    return false
  }

  // The minimum distance is only named if no contact limits the gap too.
  :contact(contact) = limit
    else return baseline == baselines[row - 1] + rows[row].min_distance
      and clears_earlier_rows(rows, marks, baselines, row, baseline - 1, clearance)

  earlier = contact.upper_row
  earlier < row
    and shape_named(rows[earlier], marks[earlier], contact.upper) is some(upper)
    and shape_named(rows[row], marks[row], contact.lower) is some(lower)
    and touches(
      upper,
      contact.x,
      lower,
      (baseline - rows[row].baseline) - (baselines[earlier] - rows[earlier].baseline),
      clearance,
    )
}

pub spec fn solids_of(rows: [Row], marks: [List<Shape>], row: Int) -> [Shape] {
  require 0 <= row < rows.size, row < marks.size

  rows[row].shapes + marks[row]
}

pub spec fn shape_named(row: Row, marks: [Shape], name: Part) -> Shape? {
  match name {
    :shape(index) => if index < row.shapes.size { some(row.shapes[index]) } else { none }
    :mark(index) => if index < marks.size { some(marks[index]) } else { none }
  }
}

// The layout is another way to put the packed rows on a page, which breaks none of their rules.
pub spec fn is_allowed(rows: [Row], packed: Layout, layout: Layout, clearance: Clearance) -> Bool {
  layout.marks == packed.marks
    and layout.height >= 0
    and is_on_page(rows, layout)
    and are_in_order(rows, layout.baselines)
    and keep_clear(rows, layout.marks, layout.baselines, clearance)
    and keep_rigid_gaps(rows, packed.baselines, layout.baselines)
}

// The layout is allowed, and no other that's allowed is shorter, or has any row higher.
pub spec fn is_shortest(rows: [Row], packed: Layout, layout: Layout, clearance: Clearance) -> Bool {
  is_allowed(rows, packed, layout, clearance) and every other: Layout {
    if is_allowed(rows, packed, other, clearance) {
      layout.height <= other.height and are_no_lower(layout.baselines, other.baselines)
    }
  }
}

// Each of the baselines is level with the other one of its row, or above it.
pub spec fn are_no_lower(baselines: [Int], others: [Int]) -> Bool {
  baselines.size <= others.size and every row in 0..baselines.size { baselines[row] <= others[row] }
}

// The gaps have widened by weight. Nothing has changed if none of them may, or if the height
// hasn't.
pub spec fn is_stretched_from(rows: [Row], before: Layout, after: Layout) -> Bool {
  are_no_closer(before.baselines, after.baselines)
    and (if can_stretch(rows) {
      are_shared_by_weight(rows, before.baselines, after.baselines)
    })
    and if after.height == before.height or not can_stretch(rows) { after == before }
}

// No two rows are closer together than they were.
pub spec fn are_no_closer(before: [Int], after: [Int]) -> Bool {
  after.size == before.size and every row in 0..before.size {
    every earlier in 0..row { after[row] - after[earlier] >= before[row] - before[earlier] }
  }
}

// How much wider the gap above a row has become.
pub spec fn widening(before: [Int], after: [Int], row: Int) -> Int {
  require 0 < row < before.size, row < after.size

  (after[row] - after[row - 1]) - (before[row] - before[row - 1])
}

// Each gap has widened by less than 1 from its exact share, by weight, of what they all gained.
pub spec fn are_shared_by_weight(rows: [Row], before: [Int], after: [Int]) -> Bool {
  before.size == rows.size and after.size == rows.size and every row in 1..rows.size {
    last = rows.size - 1
    spare = (after[last] - after[0]) - (before[last] - before[0])
    is_fair_share(widening(before, after, row), spare, rows[row].stretch, weight_above(rows, last))
  }
}

// `amount` is less than 1 from `spare * weight / total`.
pub spec fn is_fair_share(amount: Int, spare: Int, weight: Int, total: Int) -> Bool {
  -total < amount * total - spare * weight < total
}

// The total weight of the gaps above a row.
pub spec fn weight_above(rows: [Row], row: Int) -> Int {
  require 0 <= row < rows.size

  rows[1..row + 1].sum(each => Int(each.stretch))
}

// A gap with no weight is exactly as wide as it was.
pub spec fn keep_rigid_gaps(rows: [Row], before: [Int], after: [Int]) -> Bool {
  before.size == rows.size and after.size == rows.size and every row in 1..rows.size {
    if rows[row].stretch == 0 { widening(before, after, row) == 0 }
  }
}

pub spec fn can_stretch(rows: [Row]) -> Bool {
  any row in 1..rows.size { rows[row].stretch > 0 }
}

// Every baseline, shape and mark lies between y = 0 and the layout's height.
pub spec fn is_on_page(rows: [Row], layout: Layout) -> Bool {
  has_every_row(rows, layout.marks, layout.baselines) and every row in 0..rows.size {
    baseline = layout.baselines[row]
    lie_within(
      solids_of(rows, layout.marks, row),
      rows[row].baseline,
      -baseline,
      layout.height - baseline,
    )
  }
}

// Something is at y = 0 and something is at the layout's height, so the page has no padding.
pub spec fn fills_page(rows: [Row], layout: Layout) -> Bool {
  if rows.size == 0 { return layout.height == 0 }
  has_every_row(rows, layout.marks, layout.baselines)
    and (any row in 0..rows.size {
      reach(solids_of(rows, layout.marks, row), rows[row].baseline, -layout.baselines[row])
    })
    and any row in 0..rows.size {
      y = layout.height - layout.baselines[row]
      reach(solids_of(rows, layout.marks, row), rows[row].baseline, y)
    }
}

// Measured from the baseline, either it or one of the shapes' corners is at `y`.
pub spec fn reach(shapes: [Shape], baseline: Int, y: Int) -> Bool {
  y == 0 or any shape in shapes { shape.has_corner_at(baseline + y) }
}

pub spec fn Shape.has_corner_at(self, y: Int) -> Bool {
  y == @top_left or y == @top_right or y == @top_left + @thickness or y == @top_right + @thickness
}

// Measured from the baseline, it and all the shapes' corners are between `top` and `bottom`.
pub spec fn lie_within(shapes: [Shape], baseline: Int, top: Int, bottom: Int) -> Bool {
  top <= 0 <= bottom and every shape in shapes {
    top <= shape.top_left - baseline <= bottom - shape.thickness
      and top <= shape.top_right - baseline <= bottom - shape.thickness
  }
}

// The shapes are in the range that `Shape.box` and `Shape.slope` can make, and there are at most
// 100 million rows and marks in all.
pub spec fn are_ordinary(rows: [Row]) -> Bool {
  count_of(rows) <= 100_000_000 and every row in rows { row.is_ordinary() }
}

pub spec fn count_of(rows: [Row]) -> Int { rows.sum(row => 1 + row.marks.size) }

pub spec fn Row.is_ordinary(self) -> Bool {
  every shape in @shapes { shape.is_within(3_000_000_000) }
}

// No corner is further than `limit` from y = 0.
pub spec fn Shape.is_within(self, limit: Int) -> Bool {
  -limit <= @top_left <= limit - @thickness and -limit <= @top_right <= limit - @thickness
}
