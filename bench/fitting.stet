// Times `stack_to_height` beside `stack`, on large inputs that only fit in their shortest layout.
// Gaps of weight 0 join their rows in groups of several sizes.
import random { Rng }
import strips { Clearance, Row, Shape, Spacing, TooTall }

const count = 100_000
const width = 10 * count
const spacing = Spacing { between_rows: Clearance(2) }

// How much shorter the shortest layout is than the packed one.
const saving = 1000

type Chart = boxes_under_ridge | bars_under_ridge | ridge_under_bars | ridges

fn ridge(slopes: Int) -> Row {
  step = width / slopes
  Row {
    shapes: List.filled_by(
      slopes,
      at => Shape.slope(step * at, at % 2, step * (at + 1), 1 - at % 2),
    ),
  }
}

fn small_box(edit rng: Rng) -> Row {
  left = rng.below(width)
  Row { shapes: [Shape.box(left, 0, left + 5, 3)] }
}

fn Chart.rows(self, edit rng: Rng) -> List<Row> {
  bars = List.filled(count, Row { shapes: [Shape.box(0, 0, width, 3)] })
  match self {
    :boxes_under_ridge => [ridge(count)] + List.filled_by(count, _ => small_box(edit rng))
    :bars_under_ridge => [ridge(count)] + bars
    :ridge_under_bars => bars + [ridge(count)]
    :ridges => List.filled(300, ridge(1000))
  }
}

// Hangs the first row far below its baseline, and puts a peak beside it, so that packing pushes the
// whole chart down the page. The rows after those are joined in groups of `group_size`.
fn with_peak(take rows: List<Row>, group_size: Int) -> List<Row> {
  rows[0].baseline = -2 * saving
  rows.insert(1, Row { shapes: [Shape.box(-90, -saving, -80, 0)] })
  for index in 2..rows.size {
    rows[index].stretch = if (index - 2) % group_size == 0 { 1 } else { 0 }
  }

  rows
}

fn needed_for(rows: [Row]) -> Int {
  _ = strips.stack_to_height(rows, spacing, 0) catch TooTall(refusal) { return refusal.needed }
  0
}

fn main() {
  var rng = random.new(1)
  for chart in Chart.all {
    for group_size in [1, 100, count] {
      rows = with_peak(chart.rows(edit rng), group_size)
      start = Clock.monotonic()
      least = strips.stack(rows, spacing).height - saving
      packed = Clock.monotonic()
      height = strips.stack_to_height(rows, spacing, least + saving / 2).height
      fitted = Clock.monotonic()
      if needed_for(rows) != least or height != least + saving / 2 { panic("a height is wrong") }
      times = [packed - start, fitted - packed, Clock.monotonic() - fitted].map(time => time.ms())
      Console.print("{chart} in groups of {group_size}: {times} ms to pack, fit and refuse")
    }
  }
}
