// The rows that several suites are built from.
import random { Rng }
import strips { Length, Mark, Row, Shape }

// Some evenly spaced x, for the parts of a row to start at.
pub data Grid { count: Size, step: Int, left: Int = 0 }

pub fn Grid.across(width: Int, count: Size) -> Grid { Grid { count, step: width / count } }

pub fn Grid.x(self, at: Int) -> Int { @left + @step * at }

// A line of slopes through these y, of which there's one more than there are slopes.
pub fn line_through(grid: Grid, ys: [Int]) -> Row {
  Row {
    shapes: List.filled_by(
      grid.count,
      at => Shape.slope(grid.x(at), ys[at], grid.x(at + 1), ys[at + 1]),
    ),
  }
}

// It zigzags between y = 0 and `depth`, so every slope is on both outlines.
pub fn ridge(grid: Grid, depth: Int = 1) -> Row {
  line_through(grid, List.filled_by(grid.count + 1, at => depth * (at % 2)))
}

// Boxes that are 1 wide. `height` is given each one's position in the grid.
pub fn separate_boxes(grid: Grid, height: fn(Int) -> Int) -> Row {
  Row {
    shapes: List.filled_by(grid.count, at => Shape.box(grid.x(at), 0, grid.x(at) + 1, height(at))),
  }
}

// The same as marks, which are settled before any that have the default priority.
pub fn small_marks(grid: Grid, height: fn(Int) -> Length) -> Row {
  marks = List.filled_by(grid.count, at => {
    Mark { left: grid.x(at), right: grid.x(at) + 1, height: height(at), priority: 1 }
  })

  Row { shapes: [], marks }
}

pub fn bar(left: Int, right: Int, height: Int = 10) -> Row {
  Row { shapes: [Shape.box(left, 0, right, height)] }
}

// One narrow box, anywhere in the width.
pub fn small_box(edit rng: Rng, width: Int, height: Int) -> Row {
  left = rng.below(width)
  bar(left, left + 5, height)
}
