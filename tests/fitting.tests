// Heights that are less than that of the packed rows.

import strips { Clearance, Contact, Mark, Row, Shape, Spacing, TooTall, stack, stack_to_height }
import ./helpers { hills, packed, touching }

// The second of these stands beside the other two.
fn hanging() -> Row { Row { shapes: [Shape.box(0, 0, 10, 30)] } }
fn standing() -> Row { Row { shapes: [Shape.box(50, -20, 60, 0)] } }
fn footer() -> Row { Row { shapes: [Shape.box(0, 0, 10, 5)] } }

// The baselines at a height, which the rows have to fill with the marks and limits of `stack`.
fn fitted(rows: [Row], height: Size, spacing: Spacing = touching) -> List<Int> {
  (tight, layout) = (stack(rows, spacing), stack_to_height(rows, spacing, height))
  expect layout.height == height and layout.marks == tight.marks and layout.limits == tight.limits
  layout.baselines
}

test "hills that have room on the page are fitted" {
  expect fitted(hills(), 112) == [40, 100, 112]
  expect fitted(hills(), 120) == [40, 104, 120]
  expect stack_to_height(hills(), touching, 111) fails TooTall { needed: 112, available: 111 }
}

test "the hills stay packed at their packed height" {
  expect packed(hills()) == ([88, 100, 148], 148)
  expect fitted(hills(), 148) == [88, 100, 148]
  expect stack(hills(), touching).limits
    is [:min_distance, :contact(Contact { upper_row: 0, x: 100, .. })]
}

test "a gap widens to make the rows shorter" {
  rows = [hanging(), standing()]
  expect fitted(rows, 30) == [0, 20]
  expect fitted(rows, 40) == [0, 40]
  expect fitted(rows, 50) == [20, 20]
  expect stack_to_height(rows, touching, 29) fails TooTall { needed: 30, available: 29 }
}

test "a gap may be narrower than it was when packed" {
  rows = [hanging(), standing(), footer()]
  expect packed(rows) == ([20, 20, 50], 55)
  expect fitted(rows, 35) == [0, 20, 30]
}

test "spare height is added by weight to the shortest layout's gaps" {
  expect fitted([hanging(), standing(), Row { ..footer(), stretch: 3 }], 43) == [0, 22, 38]
}

test "a gap of weight 0 neither widens nor narrows to make the rows fit" {
  expect stack_to_height(
    [hanging(), Row { ..standing(), stretch: 0 }],
    touching,
    40,
  ) fails TooTall { needed: 50, available: 40 }
  expect stack_to_height(
    [hanging(), standing(), Row { ..footer(), stretch: 0 }],
    touching,
    54,
  ) fails TooTall { needed: 55, available: 54 }
}

test "removing a row can make a chart too tall, unless its gaps have some weight" {
  rows: List<Row> = [hanging(), standing(), Row { ..footer(), stretch: 0 }]
  expect fitted([Row { shapes: [Shape.box(50, 0, 60, 5)] }] + rows, 35) == [0, 0, 25, 30]
  expect stack_to_height(rows, touching, 35) fails TooTall { needed: 55, available: 35 }
  expect fitted([hanging(), Row { ..standing(), stretch: 1000 }, footer()], 35) == [0, 20, 30]
}

test "a row is held down by a later one that's joined to it" {
  rows = [
    hanging(),
    Row { shapes: [Shape.box(70, 0, 80, 2)] },
    Row { ..standing(), min_distance: 5, stretch: 0 },
  ]
  expect packed(rows) == ([15, 15, 20], 45)
  expect fitted(rows, 30) == [0, 15, 20]
}

test "a mark stays on the page, and where it was in its row" {
  spacing = Spacing { between_rows: Clearance(2) }
  rows = [
    hanging(),
    Row { shapes: [Shape.box(50, 0, 60, 0)], marks: [Mark { left: 50, right: 60, height: 20 }] },
    Row { shapes: [Shape.box(50, 0, 60, 5)] },
  ]
  expect packed(rows, spacing) == ([20, 20, 22], 50)
  expect fitted(rows, 30, spacing) == [0, 20, 22]
  expect stack_to_height(rows, spacing, 30).marks[1] == [Shape.box(50, -20, 60, 0)]
}
