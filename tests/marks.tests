import strips { Clearance, Contact, Mark, Row, Shape, Side, Spacing, stack }
import ./helpers { touching }

const spacing = Spacing { between_rows: Clearance(5), around_marks: Clearance(1) }

fn mark(left: Int, right: Int, side: Side, priority: Int = 0) -> Mark {
  Mark { left, right, height: 10, side, priority }
}

// The y of each mark's top, once it's settled.
fn tops(row: Row) -> List<Int> { stack([row], spacing).marks[0].map(box => box.top()) }

fn band() -> List<Shape> { [Shape.box(0, -4, 100, 4)] }

test "marks settle just outside their row" {
  row = Row { shapes: band(), marks: [mark(0, 20, :above), mark(0, 20, :below)] }
  layout = stack([row], spacing)
  expect layout.marks == [[Shape.box(0, -15, 20, -5), Shape.box(0, 5, 20, 15)]]
  expect layout.baselines == [15] and layout.height == 30
}

test "the higher priority is nearer, on either side" {
  for side in Side.all {
    marks = [
      mark(0, 20, side, Int.min_value()),
      mark(10, 30, side, Int.max_value()),
      mark(5, 15, side),
    ]
    expect tops(Row { shapes: band(), marks })
      == if side is :above { [-37, -15, -26] } else { [27, 5, 16] }
  }
}

test "marks that tie are settled in the order given" {
  marks = List.filled(50, mark(0, 20, :below))
  expect tops(Row { shapes: band(), marks }) == List.filled_by(50, n => 5 + 11 * n)
}

test "marks that are out of each other's way sit side by side" {
  expect tops(Row { shapes: band(), marks: [mark(0, 20, :below), mark(22, 40, :below)] }) == [5, 5]
  expect tops(Row { shapes: band(), marks: [mark(0, 20, :below), mark(21, 40, :below)] }) == [5, 16]
}

test "a mark settles into a valley" {
  shapes = [Shape.slope(0, -50, 50, 0), Shape.slope(50, 0, 100, -50)]
  expect tops(Row { shapes, marks: [mark(45, 55, :above)] }) == [-17]
}

test "a lower priority doesn't slip under a mark that a peak holds up" {
  shapes = [Shape.box(0, -80, 2, 0)]
  expect tops(Row { shapes, marks: [mark(0, 50, :above, 1), mark(40, 50, :above)] }) == [-91, -102]
}

test "a mark follows its row across the baseline" {
  row = Row { shapes: [Shape.box(0, 130, 20, 140)], marks: [mark(0, 20, :above)], baseline: 100 }
  expect tops(row) == [119]
}

test "a mark follows a shape that's just within an odd horizontal clearance, and no further" {
  odd = Spacing {
    between_rows: Clearance(0),
    around_marks: Clearance { vertical: 2, horizontal: 3 },
  }

  for (left, top, baseline, height) in [(13, 13, 0, 30), (14, -5, 5, 35)] {
    row = Row { shapes: [Shape.box(0, 20, 10, 30)], marks: [Mark { left, right: 20, height: 5 }] }
    layout = stack([row], odd)
    expect layout.marks == [[Shape.box(left, top, 20, top + 5)]]
    expect layout.baselines == [baseline] and layout.height == height
  }
}

test "a mark may have no width" {
  row = Row { shapes: [], marks: [Mark { left: 10, right: 10, height: 5 }] }
  layout = stack([row], touching)
  expect layout.marks == [[Shape.box(10, -5, 10, 0)]]
  expect layout.baselines == [5] and layout.height == 5
}

test "a mark with nothing in its way rests against the baseline" {
  marks = [mark(200, 220, :above), mark(300, 320, :below)]
  expect tops(Row { shapes: band(), marks, baseline: 100 }) == [90, 100]
}

test "where marks of opposite sides would meet, the lower priority gives way" {
  shapes = [Shape.box(0, -100, 10, -100), Shape.box(50, 0, 60, 0)]
  expect tops(Row { shapes, marks: [mark(15, 60, :above), mark(0, 20, :below, 1)] }) == [-110, -99]
  expect tops(Row { shapes, marks: [mark(15, 60, :above, 1), mark(0, 20, :below)] }) == [-11, 0]
}

test "a mark of the other side doesn't draw a mark across its row" {
  // The last mark is past the end of the row, where only the second one shares its x.
  under = [mark(0, 100, :below), mark(0, 150, :below), mark(120, 140, :above)]
  expect tops(Row { shapes: band(), marks: under }) == [5, 16, -10]

  over = [mark(0, 100, :above), mark(0, 150, :above), mark(120, 140, :below)]
  expect tops(Row { shapes: band(), marks: over }) == [-15, -26, 0]
}

test "a mark can be the contact that limits a gap" {
  upper = Row { shapes: band(), marks: [mark(60, 70, :above), mark(0, 20, :below)] }
  lower = Row { shapes: band(), marks: [mark(10, 30, :above)] }
  layout = stack([upper, lower], spacing)
  expect layout.baselines == [15, 50]
  expect layout.limits
    == [:contact(Contact { upper_row: 0, upper: :mark(1), lower: :mark(0), x: 5 })]
}

test "a mark below its row keeps clear of the rows above" {
  hanging = Row { shapes: [Shape.box(200, 0, 210, 50)] }
  layout = stack([hanging, Row { shapes: band(), marks: [mark(200, 220, :below)] }], spacing)
  expect layout.baselines == [0, 55]
}

test "a settled mark can be passed back in as a shape, even outside the range of coordinates" {
  marks = List.filled(3, Mark { left: 0, right: 20, height: 2_000_000_000, side: :below })
  boxes = stack([Row { shapes: [], marks }], spacing).marks[0]
  expect tops(Row { shapes: boxes, marks: [mark(0, 20, :below)] }) == [6_000_000_003]
}
