// Times large inputs of several kinds, including those that would make a simpler design quadratic.
import random { Rng }
import strips { Clearance, Mark, Row, Shape, Spacing }

const width = 100_000_000

// A jagged line right across the page.
fn ridge(edit rng: Rng, slopes: Int) -> List<Shape> {
  step = width / slopes
  var shapes = List<Shape>(), y = 0
  for at in 0..slopes {
    next = y + rng.below(2001) - 1000
    shapes.push(Shape.slope(at * step, y, (at + 1) * step, next))
    y = next
  }

  shapes
}

fn label(edit rng: Rng, size: Int) -> Mark {
  left = rng.below(width - size)
  side: strips.Side = if rng.chance(0.5) { :above } else { :below }
  Mark { left, right: left + size, height: 10, side, priority: rng.below(10) }
}

fn labeled_ridge(edit rng: Rng, label_size: Int) -> List<Row> {
  shapes = ridge(edit rng, 100_000)
  [Row { shapes, marks: List.filled_by(100_000, _ => label(edit rng, label_size)) }]
}

// All the marks are on one side, so none of them ever hides the slopes of the other.
fn one_deep_pile(edit rng: Rng) -> List<Row> {
  marks = List.filled(100_000, Mark { left: 0, right: width, height: 10 })
  [Row { shapes: ridge(edit rng, 100_000), marks }]
}

fn tangle(edit rng: Rng) -> List<Shape> {
  List.filled_by(1000, _ => {
    Shape.slope(rng.below(width), rng.below(width), rng.below(width), rng.below(width))
  })
}

// A name at the left, and one small box anywhere.
fn task(edit rng: Rng) -> List<Shape> {
  left = rng.below(width)
  [Shape.box(-900, 0, -100, 10), Shape.box(left, 0, left + 50, 10)]
}

fn time(name: Str, rows: [Row], between_rows: Clearance = Clearance(20)) {
  start = Clock.monotonic()
  layout = strips.stack(rows, Spacing { between_rows, around_marks: Clearance(5) })
  Console.print("{name}: {(Clock.monotonic() - start).ms()} ms, height {layout.height}")
}

fn main() {
  var rng = random.new(1)
  time("1,000 ridges of 1,000 slopes", List.filled_by(1000, _ => Row {
    shapes: ridge(edit rng, 1000),
  }))

  time("2 ridges of 500,000 slopes", List.filled_by(2, _ => Row {
    shapes: ridge(edit rng, 500_000),
  }))

  time("1,000 rows of 1,000 crossing slopes", List.filled_by(1000, _ => Row {
    shapes: tangle(edit rng),
  }))

  time("500,000 rows of 2 boxes", List.filled_by(500_000, _ => Row { shapes: task(edit rng) }))
  time("100,000 narrow marks on 100,000 slopes", labeled_ridge(edit rng, 100))
  time("100,000 wide marks on 100,000 slopes", labeled_ridge(edit rng, width / 2))
  time("100,000 marks in one pile on 100,000 slopes", one_deep_pile(edit rng))

  // Every box is in the way of every other.
  tasks = List.filled_by(500_000, _ => Row { shapes: task(edit rng) })
  time("500,000 rows of 2 boxes, with a clearance as wide as the page", tasks, Clearance {
    vertical: 20,
    horizontal: width,
  })
}
