// Times `stack_on_pages` on large inputs, including those that would slow a simpler design down.
import random { Rng }
import strips { Clearance, Mark, Paper, Row, Shape, Spacing }
import ../rows { Grid, bar, ridge, small_box }
import ../timing { time }

const width = 1_000_000

// Five lines, 95 notes and 100 marks.
fn staff(edit rng: Rng) -> Row {
  var row = Row { shapes: List.filled_by(5, line => Shape.box(0, 10 * line, width, 10 * line)) }
  for _ in 0..95 {
    (x, y) = (rng.below(width), rng.below(80) - 40)
    row.shapes.push(Shape.slope(x, y, x + 3000, y + rng.below(20), thickness: 30))
  }

  for _ in 0..100 {
    left = rng.below(width)
    side: strips.Side = if rng.chance(0.5) { :above } else { :below }
    row.marks.push(Mark { left, right: left + 4000, height: 10, side, priority: rng.below(3) })
  }

  row
}

fn page(name: Str, rows: [Row], height: Size, between_rows: Clearance = Clearance(2)) {
  _ = time(name, () => strips.stack_on_pages(rows, Spacing { between_rows }, Paper { height }))
}

pub fn run() {
  var rng = random.new(1)
  staves = List.filled_by(1000, _ => staff(edit rng))
  page("1,000 staves, about 10 to a page", staves, 1500)
  page("1,000 staves, about 300 to a page", staves, 45_000)
  ridges = List.filled(1000, ridge(Grid.across(width, 1000)))
  page("1,000 ridges of 1,000 slopes, about 100 to a page", ridges, 400)

  long_bar = bar(0, width, 8)
  page("500,000 bars, 10 to a page", List.filled(500_000, long_bar), 100)
  page("100,000 bars, 1,000 to a page", List.filled(100_000, long_bar), 10_000)
  forced = Row { ..long_bar, break_before: :forced }
  page("100,000 bars, each on its own page", List.filled(100_000, forced), 1 << 56)

  // A page could start at any of the first bars, and the ridge would be above all its joined ones.
  joined = List.filled(1000, Row { ..long_bar, stretch: 0 })
  rows = joined + [ridge(Grid.across(width, 100_000)), long_bar] + joined
  page("2,000 joined bars around a ridge of 100,000 slopes", rows, 15_000)

  boxes = List.filled_by(100_000, _ => small_box(edit rng, width, 8))
  wide = Clearance { vertical: 2, horizontal: width }
  page("100,000 boxes, 10 to a page, with a clearance as wide as the page", boxes, 100, wide)

  // The slow case: any row could start a page that has all the rest.
  page("20,000 bars on one page", List.filled(20_000, long_bar), 1 << 56)
}
