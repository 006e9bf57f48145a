// Times `stack` on large inputs, including those that would make a simpler design quadratic.
import random { Rng }
import strips { Clearance, Mark, Row, Shape, Spacing }
import ../rows { Grid, line_through }
import ../timing { time }

const width = 100_000_000

// A line that wanders up and down, right across the page.
fn jagged(edit rng: Rng, slopes: Size) -> Row {
  var ys: List<Int> = [0]
  for at in 0..slopes { ys.push(ys[at] + rng.below(2001) - 1000) }
  line_through(Grid.across(width, slopes), ys)
}

fn label(edit rng: Rng, size: Int) -> Mark {
  left = rng.below(width - size)
  side: strips.Side = if rng.chance(0.5) { :above } else { :below }
  Mark { left, right: left + size, height: 10, side, priority: rng.below(10) }
}

fn labeled_ridge(edit rng: Rng, label_size: Int) -> List<Row> {
  row = jagged(edit rng, 100_000)
  [Row { ..row, marks: List.filled_by(100_000, _ => label(edit rng, label_size)) }]
}

// All the marks are on one side, so none of them ever hides the slopes of the other.
fn one_deep_pile(edit rng: Rng) -> List<Row> {
  marks = List.filled(100_000, Mark { left: 0, right: width, height: 10 })
  [Row { ..jagged(edit rng, 100_000), marks }]
}

fn tangle(edit rng: Rng) -> Row {
  shapes = List.filled_by(1000, _ => {
    Shape.slope(rng.below(width), rng.below(width), rng.below(width), rng.below(width))
  })

  Row { shapes }
}

// A name at the left, and one small box anywhere.
fn task(edit rng: Rng) -> Row {
  left = rng.below(width)
  Row { shapes: [Shape.box(-900, 0, -100, 10), Shape.box(left, 0, left + 50, 10)] }
}

fn pack(name: Str, rows: [Row], between_rows: Clearance = Clearance(20)) {
  _ = time(name, () => strips.stack(rows, Spacing { between_rows, around_marks: Clearance(5) }))
}

pub fn run() {
  var rng = random.new(1)
  pack("1,000 ridges of 1,000 slopes", List.filled_by(1000, _ => jagged(edit rng, 1000)))
  pack("2 ridges of 500,000 slopes", List.filled_by(2, _ => jagged(edit rng, 500_000)))
  pack("1,000 rows of 1,000 crossing slopes", List.filled_by(1000, _ => tangle(edit rng)))
  pack("500,000 rows of 2 boxes", List.filled_by(500_000, _ => task(edit rng)))
  pack("100,000 narrow marks on 100,000 slopes", labeled_ridge(edit rng, 100))
  pack("100,000 wide marks on 100,000 slopes", labeled_ridge(edit rng, width / 2))
  pack("100,000 marks in one pile on 100,000 slopes", one_deep_pile(edit rng))

  // Every box is in the way of every other.
  tasks = List.filled_by(500_000, _ => task(edit rng))
  wide = Clearance { vertical: 20, horizontal: width }
  pack("500,000 rows of 2 boxes, with a clearance as wide as the page", tasks, wide)
}
