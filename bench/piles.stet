// Piles each kind of wide thing on each kind of finely divided outline. If anything that's piled up
// is compared with the same pieces again and again, its case takes hundreds of times as long as the
// rest.
import strips { Clearance, Mark, Row, Shape, Side, Spacing }

const count = 50_000
const width = 10 * count

type Ground = ridge | level_bars | separate_boxes | small_marks
type Pile = rows | marks_above | marks_below | marks_on_both_sides

fn small_mark(at: Int) -> Mark {
  Mark { left: 10 * at, right: 10 * at + 1, height: 1 + at % 7, priority: 1 }
}

fn Ground.row(self) -> Row {
  match self {
    :ridge => Row {
      shapes: List.filled_by(count, at => Shape.slope(10 * at, at % 2, 10 * at + 10, 1 - at % 2)),
    }
    :level_bars => Row {
      shapes: List.filled_by(count, at => Shape.box(10 * at, -5, 10 * at + 10, 0)),
    }
    :separate_boxes => Row {
      shapes: List.filled_by(count, at => Shape.box(10 * at, 0, 10 * at + 1, at % 7)),
    }
    :small_marks => Row { shapes: [], marks: List.filled_by(count, small_mark) }
  }
}

fn Pile.on(self, ground: Row, height: strips.Length) -> List<Row> {
  sides: List<Side> = match self {
    :rows => return [ground] + List.filled(count, Row { shapes: [Shape.box(0, 0, width, height)] })
    :marks_above => [:above]
    :marks_below => [:below]
    :marks_on_both_sides => [:above, :below]
  }

  marks = List.filled_by(count, at => Mark {
    left: 0,
    right: width,
    height,
    side: sides[at % sides.size],
  })

  [Row { ..ground, marks: ground.marks + marks }]
}

fn main() {
  for ground in Ground.all {
    for pile in Pile.all {
      // With no height and no clearance, all that's piled up is level with what it lands on.
      for size in [0, 3] {
        rows = pile.on(ground.row(), size)
        start = Clock.monotonic()
        _ = strips.stack(rows, Spacing {
          between_rows: Clearance(size),
          around_marks: Clearance(size),
        })

        Console.print("{pile} of height {size} on {ground}: {(Clock.monotonic() - start).ms()} ms")
      }
    }
  }
}
