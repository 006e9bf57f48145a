test "the walks take much less height than they would as rectangles" {
  rows = walks().map(row_of)
  spacing = Spacing { between_rows: Clearance(6), around_marks: Clearance(2) }
  as_rectangles = rows.sum(row => strips.stack([row], spacing).height)
  expect strips.stack(rows, spacing).height * 4 < as_rectangles * 3
}

test "the chart has every walk and label" {
  svg = chart(walks()).text()
  expect svg.count("<g ") == 4 and svg.count("<text ") == 9
  expect svg.contains(">Raven Pike</text>")
}
