// Times `stack_to_height` beside `stack`, on large inputs that only fit in their shortest layout.
// Gaps of weight 0 join their rows in groups of several sizes.
import random { Rng }
import strips { Clearance, Row, Shape, Spacing }
import ../rows { Grid, bar, ridge, small_box }
import ../timing { check, time }
import /tests/heights { least_height }

const count = 100_000
const width = 10 * count
const spacing = Spacing { between_rows: Clearance(2) }

// How much shorter the shortest layout is than the packed one.
const saving = 1000

type Chart = boxes_under_ridge | bars_under_ridge | ridge_under_bars | ridges

fn Chart.rows(self, edit rng: Rng) -> List<Row> {
  fine_ridge = ridge(Grid.across(width, count))
  bars = List.filled(count, bar(0, width, 3))
  match self {
    :boxes_under_ridge => [fine_ridge] + List.filled_by(count, _ => small_box(edit rng, width, 3))
    :bars_under_ridge => [fine_ridge] + bars
    :ridge_under_bars => bars + [fine_ridge]
    :ridges => List.filled(300, ridge(Grid.across(width, 1000)))
  }
}

// Hangs the first row far below its baseline, and puts a peak beside it, so that packing pushes the
// whole chart down the page. The rows after those are joined in groups of `group_size`.
fn with_peak(take rows: List<Row>, group_size: Int) -> List<Row> {
  rows[0].baseline = -2 * saving
  rows.insert(1, Row { shapes: [Shape.box(-90, -saving, -80, 0)] })
  for index in 2..rows.size {
    rows[index].stretch = if (index - 2) % group_size == 0 { 1 } else { 0 }
  }

  rows
}

pub fn run() {
  var rng = random.new(1)
  for chart in Chart.all {
    for group_size in [1, 100, count] {
      rows = with_peak(chart.rows(edit rng), group_size)
      name = "{chart} in groups of {group_size}"
      least = time("{name}, packed", () => strips.stack(rows, spacing)).height - saving
      height = least + saving / 2
      check(
        time("{name}, fitted", () => strips.stack_to_height(rows, spacing, height)).height == height
      )
      check(time("{name}, refused", () => least_height(rows, spacing)) == least)
    }
  }
}
