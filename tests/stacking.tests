import strips { Clearance, Contact, Layout, Row, Shape, Spacing, stack }

fn spacing(vertical: strips.Length, horizontal: strips.Length = 0) -> Spacing {
  Spacing { between_rows: Clearance { vertical, horizontal } }
}

// A level line on the baseline, from x = 0 to 100.
fn ground() -> Shape { Shape.box(0, 0, 100, 0) }

test "no rows take no height" {
  expect stack([], spacing(5)) == Layout { baselines: [], marks: [], limits: [], height: 0 }
}

test "the highest point is put at the top of the page" {
  layout = stack([Row { shapes: [Shape.box(0, -7, 10, 3)] }], spacing(5))
  expect layout == Layout { baselines: [7], marks: [[]], limits: [], height: 10 }
}

test "a peak fits into the valley above it" {
  valley = Row { shapes: [Shape.slope(0, 40, 50, 0), Shape.slope(50, 0, 100, 40)] }
  peak = Row { shapes: [Shape.slope(0, 0, 50, -40), Shape.slope(50, -40, 100, 0)] }
  layout = stack([valley, peak], spacing(5))
  expect layout.baselines == [0, 45] and layout.height == 45
}

test "the contact names both shapes, and where they meet" {
  upper = Row { shapes: [ground(), Shape.slope(20, 0, 60, 20)] }
  lower = Row { shapes: [ground(), Shape.box(80, -12, 90, 0), Shape.box(30, -9, 40, 0)] }
  layout = stack([upper, lower], spacing(2))
  expect layout.baselines == [0, 22]
  expect layout.limits
    == [:contact(Contact { upper_row: 0, upper: :shape(1), lower: :shape(0), x: 60 })]
}

test "rows that aren't neighbors keep their clearance" {
  hanging = Row { shapes: [Shape.box(0, 0, 10, 50)] }
  aside = Row { shapes: [Shape.box(50, 0, 60, 1)], min_distance: 3 }
  standing = Row { shapes: [Shape.box(5, -20, 15, 0)] }
  layout = stack([hanging, aside, standing], spacing(2))
  expect layout.baselines == [0, 3, 72]
  expect layout.limits[0] == :min_distance
  expect layout.limits[1] is :contact(Contact { upper_row: 0, .. })
}

test "a peak only passes what's beyond its horizontal clearance" {
  hanging = Row { shapes: [Shape.box(0, 0, 10, 30)] }
  standing = Row { shapes: [Shape.box(14, -30, 20, 0)], min_distance: 30 }
  expect stack([hanging, standing], spacing(2, 3)).baselines == [0, 30]
  expect stack([hanging, standing], spacing(2, 4)).baselines == [0, 62]
}

test "an earlier, longer bar is met just where it's in the way" {
  bars = [Row { shapes: [Shape.box(0, 0, 100, 10)] }, Row { shapes: [Shape.box(0, 0, 90, 10)] }]
  [at_100, at_101, at_110, at_111] = [100, 101, 110, 111].map(x => {
    stack(bars + [Row { shapes: [Shape.box(x, -5, 120, 10)] }], spacing(2, 10))
  }) else panic("there are four")

  expect at_100.baselines == [0, 12, 29] and at_100.height == 39
  expect at_100.limits[1] is :contact(Contact { upper_row: 1, x: 90, .. })
  expect at_101.baselines == [0, 12, 17] and at_101.height == 27
  expect at_101.limits[1] is :contact(Contact { upper_row: 0, .. })
  expect at_110.baselines == [0, 12, 17] and at_110.height == 27
  expect at_110.limits[1] is :contact(Contact { upper_row: 0, x: 100, .. })
  expect at_111.baselines == [0, 12, 12] and at_111.height == 22
  expect at_111.limits[1] == :min_distance
}

test "a slope is met at its lowest point within the horizontal clearance" {
  rows = [Row { shapes: [Shape.slope(0, 0, 100, 50)] }, Row { shapes: [Shape.box(20, 0, 30, 10)] }]
  layout = stack(rows, spacing(2, 10))
  expect layout.baselines == [0, 22] and layout.height == 50
  expect layout.limits[0] is :contact(Contact { x: 40, .. })
}

test "an odd horizontal clearance reaches equally far to either side" {
  rising = [
    Row { shapes: [Shape.slope(0, 50, 100, 0)] },
    Row { shapes: [Shape.box(60, 0, 70, 10)] },
  ]
  falling = [
    Row { shapes: [Shape.slope(0, 0, 100, 50)] },
    Row { shapes: [Shape.box(30, 0, 40, 10)] },
  ]
  for (rows, x) in [(rising, 53), (falling, 47)] {
    layout = stack(rows, spacing(2, 7))
    expect layout.baselines == [0, 26] and layout.height == 50
    expect layout.limits
      == [:contact(Contact { upper_row: 0, upper: :shape(0), lower: :shape(0), x })]
  }
}

test "the widest clearance reaches across the whole range of coordinates" {
  far = 1_000_000_000
  rows = [-far, far].map(x => Row { shapes: [Shape.box(x, 0, x, 10)] })
  widest = stack(rows, spacing(2, 2 * far))
  expect widest.baselines == [0, 12] and widest.height == 22
  expect widest.limits is [:contact(Contact { x: -1_000_000_000, .. })]

  narrower = stack(rows, spacing(2, 2 * far - 1))
  expect narrower.baselines == [0, 0] and narrower.height == 10
  expect narrower.limits is [:min_distance]
}

test "a row of many shapes is still met on both sides of a row that hides its middle" {
  comb = Row { shapes: List.filled_by(100, i => Shape.box(10 * i, 0, 10 * i + 5, i + 1)) }
  boxes = [Shape.box(200, 0, 700, 10), Shape.box(190, -60, 195, 0), Shape.box(710, -20, 715, 0)]
  layout = stack([comb] + boxes.map(box => Row { shapes: [box] }), spacing(0))
  expect layout.baselines == [0, 71, 80, 92] and layout.height == 100
  expect layout.limits is [
    :contact(Contact { upper_row: 0, upper: :shape(70), .. }),
    :contact(Contact { upper_row: 0, upper: :shape(19), .. }),
    :contact(Contact { upper_row: 0, upper: :shape(71), .. }),
  ]
}

test "rows that never meet stay in order" {
  rows = [
    Row { shapes: [Shape.box(0, 0, 1, 9)] },
    Row { shapes: [] },
    Row { shapes: [Shape.box(5, 0, 6, 9)] },
  ]
  expect stack(rows, spacing(2)).baselines == [0, 0, 0]
}

test "a later row may be the highest, and an earlier one the lowest" {
  hanging = Row { shapes: [Shape.box(0, 0, 10, 30)], min_distance: 99 }
  standing = Row { shapes: [Shape.box(50, -20, 60, 0)], min_distance: 5 }
  expect stack([hanging, standing], spacing(2))
    == Layout { baselines: [15, 20], marks: [[], []], limits: [:min_distance], height: 45 }
}

test "a row may be drawn around any baseline" {
  row = Row { shapes: [Shape.box(0, 490, 10, 503)], baseline: 500 }
  expect stack([row, row], spacing(2)).baselines == [10, 25]
}

test "a contact is named when it ties with the minimum distance" {
  row = Row { shapes: [ground()], min_distance: 5 }
  expect stack([row, row], spacing(5)).limits[0] is :contact(_)
  expect stack([row, row], spacing(4)).limits[0] is :min_distance
}

test "the largest coordinates and clearances don't overflow" {
  far = 1_000_000_000
  cross = [Shape.slope(-far, -far, far, far, 2 * far), Shape.slope(-far, far, far, -far, 2 * far)]
  layout = stack(List.filled(1000, Row { shapes: cross }), spacing(2 * far, 2 * far))
  expect layout.baselines[999] == far + 999 * 6 * far
}
