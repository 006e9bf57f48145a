// Draws charts of many kinds, and checks that each call's time grows about in line with their size,
// whatever the order of their rows or marks, and whatever the horizontal clearance.
import random { Rng }
import strips { Clearance, Mark, Row, Shape, Side, Spacing }
import tasks
import ../rows { Grid, ridge, separate_boxes, small_marks }
import ../timing { Call, check }

// Each chart is run at both sizes, and the small one has no horizontal clearance. The large one
// would take 20 times as long if time were linear, and 400 times if it were quadratic.
const small = 2000
const large = 40_000
const slowest_ratio = 100

// What the rows are put under, or the marks on.
type Ground = nothing | ridge | separate_boxes | small_marks

// How an end of each row or mark lies from that of the one before.
type Drift = level | inward | outward | scattered | zigzag

type Body = boxes | rising_slopes | falling_slopes | marks_above | marks_below | marks_on_both_sides

// The third is a refusal. Paging has one page, so that it's laid out in one piece.
const calls: List<Call> = [:packed, :squeezed, :fitted(0), :paged(1 << 40)]

data Chart {
  ground: Ground,
  left: Drift,
  right: Drift,
  body: Body,
  // Each row or mark ends just after it starts, and not where `right` says.
  is_narrow: Bool,
  horizontal: Int,
  // Gaps of weight 0 join the rows in groups of this size.
  group_size: Int,
  call: Call,
}

fn pick<T: Copy>(edit rng: Rng, choices: [T]) -> T { choices[rng.below(choices.size)] }

fn draw(edit rng: Rng) -> Chart {
  Chart {
    ground: pick(edit rng, Ground.all),
    left: pick(edit rng, Drift.all),
    right: pick(edit rng, Drift.all),
    body: pick(edit rng, Body.all),
    is_narrow: rng.chance(0.25),
    horizontal: pick(edit rng, [16_000, 40_000, 200_000, 100_000_000]) + rng.below(2),
    group_size: pick(edit rng, [1, 2, 100, large]),
    call: pick(edit rng, calls),
  }
}

// It runs from -20 * count to 20 * count, and wide rows or marks cover about the middle half.
fn Ground.row(self, count: Int) -> Row {
  grid = Grid { count, step: 40, left: -20 * count }
  match self {
    :nothing => Row { shapes: [] }
    :ridge => ridge(grid, depth: 6)
    :separate_boxes => separate_boxes(grid, at => grid.x(at).floor_mod(7))
    :small_marks => small_marks(grid, _ => 3)
  }
}

// How far an end is from x = 0.
fn Drift.reach(self, edit rng: Rng, at: Int, count: Int) -> Int {
  10 * count + match self {
    :level => 0
    :inward => -2 * at
    :outward => 2 * at
    :scattered => -rng.below(2 * count)
    :zigzag => if at % 2 == 0 { -2 * at } else { -2 * count - 2 * at }
  }
}

fn Chart.rows(self, count: Int) -> List<Row> {
  // The second row's peak is beside the rest, and makes the packed rows taller than they need be.
  var rows: List<Row> = [
    Row { ..@ground.row(count), baseline: -1000 },
    Row { shapes: [Shape.box(900_000_000, -500, 900_000_000, 0)] },
  ]

  var rng = random.new(0)
  for at in 0..count {
    left = -@left.reach(edit rng, at, count)
    right = if @is_narrow { left + 1 } else { @right.reach(edit rng, at, count) }
    row = Row { shapes: [], stretch: if at % @group_size == 0 { 1 } else { 0 } }
    mark = Mark { left, right, height: 10 }
    side: Side = if at % 2 == 0 { :above } else { :below }
    match @body {
      :boxes => rows.push(Row { ..row, shapes: [Shape.box(left, 0, right, 10)] })
      :rising_slopes => rows.push(Row { ..row, shapes: [Shape.slope(left, 50, right, 0)] })
      :falling_slopes => rows.push(Row { ..row, shapes: [Shape.slope(left, 0, right, 50)] })
      :marks_above => rows[0].marks.push(mark)
      :marks_below => rows[0].marks.push(Mark { ..mark, side: :below })
      :marks_on_both_sides => rows[0].marks.push(Mark { ..mark, side })
    }
  }

  rows.map(row => Row { ..row, break_before: :forbidden })
}

// Returns a height, so that the work can't be left out. It's 0 if the rows are refused.
fn height_by(call: Call, rows: [Row], horizontal: Int) -> Int {
  clearance = Clearance { vertical: 2, horizontal }
  call.run(rows, Spacing { between_rows: clearance, around_marks: clearance }).height catch _ { 0 }
}

fn Chart.is_linear(self) -> Bool {
  (few, many) = (@rows(small), @rows(large))
  start = Clock.monotonic()
  _ = height_by(@call, few, 0)

  // This only counts the time on a processor, so a busy machine can't make a chart fail.
  limits = tasks.Limits { cpu: :total((Clock.monotonic() - start) * slowest_ratio + 300ms) }
  _ = tasks.isolated(limits, f: () => height_by(@call, many, @horizontal)) catch stop {
    Console.print("{self}: {stop}")
    return false
  }

  true
}

// Millions of slopes that are all on the outline, in rows that each start beside the one before.
fn long_chart(direction: Int) -> List<Row> {
  List.filled_by(1_000_000, row => Row {
    shapes: List.filled_by(10, at => {
      left = direction * 500 * row + 50 * at
      Shape.slope(left, 0, left + 10, 5)
    }),
  })
}

// The drawn charts are too small to show what it costs to keep a huge outline in order.
fn is_either_direction_linear() -> Bool {
  start = Clock.monotonic()
  _ = height_by(:packed, long_chart(1), 10)
  limits = tasks.Limits { cpu: :total((Clock.monotonic() - start) * 3) }
  _ = tasks.isolated(limits, f: () => height_by(:packed, long_chart(-1), 10)) catch stop {
    Console.print("a long chart that grows leftward: {stop}")
    return false
  }

  true
}

pub fn run() {
  var rng = random.new(1)
  charts = List.filled_by(200, _ => draw(edit rng))
  stopped = charts.count(chart => not chart.is_linear())
  Console.print("{stopped} of {charts.size} charts were stopped")
  check(stopped == 0 and is_either_direction_linear())
}
