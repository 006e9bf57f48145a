// Times each call on the same marks with and without a distance.
import strips { Clearance, Layout, Length, Mark, Row, Shape, Spacing }
import ../timing { Call, check, time }

const spacing = Spacing { between_rows: Clearance(0) }

// A syllable starts every 20. Those that are wider than that form a pile.
fn staff(syllables: Size, width: Int, distance: Length?) -> Row {
  marks = List.filled_by(syllables, i => {
    Mark { left: 20 * i, right: 20 * i + width, height: 10, side: :below, distance }
  })

  Row { shapes: [Shape.box(0, 0, 20 * syllables, 32)], marks }
}

fn time_each_call(name: Str, rows: [Row], page_height: Size) -> List<Layout> {
  calls: List<Call> = [:packed, :fitted(2_000_000), :paged(page_height)]
  calls.map(call => time("{name}, {call}", () => call.run(rows, spacing)))
}

pub fn run() {
  for (name, distance) in [("no distance", none), ("distance 40", some(40))] {
    lines = time_each_call("a line of 100,000 marks, {name}", [staff(100_000, 10, distance)], 500)
    if distance is not none {
      // However it's laid out, every mark of the line is from 40 to 50.
      check(lines.all(line => line.height == 50 and line.marks[0].all(box => box.top() == 40)))
    }

    pile = staff(100_000, 1_000_000, distance)
    _ = time_each_call("a pile of 100,000 marks, {name}", [pile], 2_000_000)

    staves = List.filled(10_000, staff(20, 10, distance))
    _ = time_each_call("10,000 lines of 20 marks, {name}", staves, 500)
  }
}
