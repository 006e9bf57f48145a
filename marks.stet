// Settles a row's marks outside it.

part of strips

pub type Side = above | below

// A box, such as a label, whose place along the row is fixed but whose y is left to the package.
// Marks are settled from the highest priority down, and in the order given where they tie.
pub data Mark {
  left: Coordinate,
  right: Coordinate,
  height: Length,
  side: Side = :above,
  priority: Int = 0,
} where left <= right

// Returns the box of each mark, on the row's own y axis.
fn settle_marks(row: Row, clearance: Clearance) -> List<Shape> {
  var boxes = row.marks.map(mark => mark.box_at(row.baseline))
  for side in Side.all { settle_side(row, side, clearance, edit boxes) }
  boxes
}

// The marks above a row are settled in the same way as those below it, with the row upside down.
fn settle_side(row: Row, side: Side, clearance: Clearance, edit boxes: List<Shape>) {
  order = settling_order(row.marks, side)
  if order.is_empty() { return }

  // A mark stays on its own side of the baseline, so the two sides never meet.
  nearest = (if side is :above { -row.baseline } else { row.baseline }) + clearance.vertical
  var frontier = Frontier()
  frontier.add(lower_skyline(row.shapes.map(shape => shape.turned(side)), 0))
  for index in order {
    mark = row.marks[index]
    landing = frontier.landing(upper_skyline([mark.box_at(nearest)], 0, clearance))
    box = mark.box_at(nearest + max(landing?.distance else 0, 0))
    frontier.add(lower_skyline([box], 0))
    boxes[index] = box.turned(side)
  }
}

// The positions of one side's marks, in the order that they're settled.
fn settling_order(marks: [Mark], side: Side) -> List<Size> {
  var order = List<Size>()
  for index, mark in marks {
    if mark.side == side { order.push(index) }
  }

  order.sort_with((a, b) => marks[a].priority > marks[b].priority)
  order
}

fn Mark.box_at(self, top: Int) -> Shape {
  Shape { left: @left, right: @right, top_left: top, top_right: top, thickness: @height }
}

// Turns a shape so that `side` is at the bottom, or turns it back.
fn Shape.turned(self, side: Side) -> Shape {
  match side {
    :above => @flipped()
    :below => self
  }
}
