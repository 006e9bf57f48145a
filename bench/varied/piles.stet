// Piles each kind of wide thing on each kind of finely divided outline. If anything that's piled up
// is compared with the same pieces again and again, its case takes hundreds of times as long as the
// rest.
import strips { Clearance, Mark, Row, Shape, Side, Spacing }
import ../rows { Grid, bar, ridge, separate_boxes, small_marks }
import ../timing { time }

const count = 50_000
const width = 10 * count

type Pile = rows | marks_above | marks_below | marks_on_both_sides

fn grounds() -> List<(Text, Row)> {
  grid = Grid.across(width, count)
  level_bars = List.filled_by(count, at => Shape.box(grid.x(at), -5, grid.x(at + 1), 0))
  [
    ("a ridge", ridge(grid)),
    ("level bars", Row { shapes: level_bars }),
    ("separate boxes", separate_boxes(grid, at => at % 7)),
    ("small marks", small_marks(grid, at => 1 + at % 7)),
  ]
}

fn Pile.on(self, ground: Row, height: strips.Length) -> List<Row> {
  sides: List<Side> = match self {
    :rows => return [ground] + List.filled(count, bar(0, width, height))
    :marks_above => [:above]
    :marks_below => [:below]
    :marks_on_both_sides => [:above, :below]
  }

  marks = List.filled_by(count, at => Mark {
    left: 0,
    right: width,
    height,
    side: sides[at % sides.size],
  })

  [Row { ..ground, marks: ground.marks + marks }]
}

pub fn run() {
  for (name, ground) in grounds() {
    for pile in Pile.all {
      // With no height and no clearance, all that's piled up is level with what it lands on.
      for size in [0, 3] {
        rows = pile.on(ground, size)
        spacing = Spacing { between_rows: Clearance(size), around_marks: Clearance(size) }
        _ = time("{pile} of height {size} on {name}", () => strips.stack(rows, spacing))
      }
    }
  }
}
