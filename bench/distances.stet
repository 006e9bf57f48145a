// Times each call on the same marks with and without a distance, and says where they end up.
import strips { Clearance, Layout, Length, Mark, Paper, Row, Shape, Spacing }

const spacing = Spacing { between_rows: Clearance(0) }

// A syllable starts every 20. Those that are wider than that form a pile.
fn staff(syllables: Size, width: Int, distance: Length?) -> Row {
  marks = List.filled_by(syllables, i => {
    Mark { left: 20 * i, right: 20 * i + width, height: 10, side: :below, distance }
  })

  Row { shapes: [Shape.box(0, 0, 20 * syllables, 32)], marks }
}

type Call = packed | fitted | paged

// The layout of the first page.
fn Call.run(self, rows: [Row], page_height: Size) -> Layout {
  match self {
    :packed => strips.stack(rows, spacing)
    :fitted => strips.stack_to_height(rows, spacing, 2_000_000)
    :paged => strips.stack_on_pages(rows, spacing, Paper { height: page_height })[0].layout
  }
}

fn time(name: Str, rows: [Row], page_height: Size) {
  for call in Call.all {
    start = Clock.monotonic()
    layout = call.run(rows, page_height)
    elapsed = Clock.monotonic() - start
    tops = layout.marks[0].map(box => box.top()).sorted()
    Console.print(
      "{name}, {call}: {elapsed.ms()} ms, tops from {tops[0]} to {tops[tops.size - 1]}, "
        + "height {layout.height}"
    )
  }
}

fn main() {
  for (name, distance) in [("no distance", none), ("distance 40", some(40))] {
    time("a line of 100,000 marks, {name}", [staff(100_000, 10, distance)], 500)
    time("a pile of 100,000 marks, {name}", [staff(100_000, 1_000_000, distance)], 2_000_000)
    time("10,000 lines of 20 marks, {name}", List.filled(10_000, staff(20, 10, distance)), 500)
  }
}
