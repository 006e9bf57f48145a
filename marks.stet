// Settles a row's marks outside it.

part of strips

pub type Side = above | below

// A box, such as a label, whose place along the row is fixed but whose y is left to the package.
// Marks are settled from the highest priority down, and in the order given where they tie.
pub data Mark {
  left: Coordinate,
  right: Coordinate,
  height: Length,
  side: Side = :above,
  priority: Int = 0,
} where left <= right

// Returns the box of each mark, on the row's own y axis.
fn settle_marks(row: Row, clearance: Clearance) -> List<Shape> {
  var boxes = row.marks.map(mark => mark.box_at(row.baseline))
  if boxes.is_empty() { return boxes }

  var hull = Hull { upper: Frontier(), lower: Frontier() }
  hull.add(row.shapes)
  for index in settling_order(row.marks) {
    box = hull.settle(row.marks[index], row.baseline, clearance)
    hull.add([box])
    boxes[index] = box
  }

  boxes
}

// The positions of the marks, in the order that they're settled.
fn settling_order(marks: [Mark]) -> List<Size> {
  var order: List<Size> = List.filled_by(marks.size, index => index)
  order.sort_with((a, b) => marks[a].priority > marks[b].priority)
  order
}

// Both outlines of a row and the marks that it has so far. The upper one is upside down.
data Hull { upper: Frontier, lower: Frontier }

// A mark goes into both outlines, since it may stick out past the shapes that it rests on.
fn Hull.add(edit self, solids: [Shape]) {
  @upper.add(lower_skyline(solids.map(shape => shape.flipped()), 0))
  @lower.add(lower_skyline(solids, 0))
}

fn Hull.settle(self, mark: Mark, baseline: Int, clearance: Clearance) -> Shape {
  match mark.side {
    :above => hang(mark, @upper, -baseline, clearance).flipped()
    :below => hang(mark, @lower, baseline, clearance)
  }
}

// Puts a mark just below an outline, or against the baseline if nothing is in its way.
fn hang(mark: Mark, outline: Frontier, baseline: Int, clearance: Clearance) -> Shape {
  mark.box_at(land([mark.box_at(0)], 0, outline, clearance)?.distance else baseline)
}

fn Mark.box_at(self, top: Int) -> Shape {
  Shape { left: @left, right: @right, top_left: top, top_right: top, thickness: @height }
}
