// Times sorted bars, and piles on a ridge, with a narrow horizontal clearance and with none. Each
// has many pieces of outline just past the ends of what's being placed. It checks the answers too.
import strips { Clearance, Layout, Length, Mark, Paper, Row, Shape, Side, Spacing }
import ../rows { Grid, bar, ridge }
import ../timing { check, time }
import /tests/heights { least_height }

fn ground() -> Row { ridge(Grid { count: 100_000, step: 10 }, depth: 6) }

fn between_rows(clearance: Clearance) -> Spacing { Spacing { between_rows: clearance } }

// Runs a call with no horizontal clearance and then with one. The answer is the same for both.
fn compare<E>(name: Str, horizontal: Length, is_right: fn(Clearance) -> Bool fails E) {
  for each in [0, horizontal] {
    clearance = Clearance { vertical: 2, horizontal: each }
    check(time("{name}, with a horizontal clearance of {each}", () => is_right(clearance)))
  }
}

fn has_even_gaps(layout: Layout, count: Size, gap: Int) -> Bool {
  layout.baselines == List.filled_by(count, i => gap * i)
    and layout.height == gap * (count - 1) + 10
}

fn time_packing(name: Str, rows: [Row], horizontal: Length) {
  compare(name, horizontal, clearance => {
    layout = strips.stack(rows, between_rows(clearance))
    has_even_gaps(layout, rows.size, 12) and every gap in 0..rows.size - 1 {
      layout.limits[gap] is :contact(contact) and contact.upper_row == gap
    }
  })
}

fn time_fitting(name: Str, rows: [Row]) {
  compare("{name}, fitted", 10_000, clearance => {
    layout = strips.stack_to_height(rows, between_rows(clearance), 2_999_995)
    has_even_gaps(layout, rows.size, 15)
  })

  compare("{name}, refused", 10_000, clearance => {
    least_height(rows, between_rows(clearance), from: 2_399_997) == 2_399_998
  })

  // No break is allowed, so only one page is tried, and it has all the rows.
  tied = rows.map(row => Row { ..row, break_before: :forbidden })
  compare("{name}, on one page", 10_000, clearance => {
    paper = Paper { height: 2_999_995 }
    pages = strips.stack_on_pages(tied, between_rows(clearance), paper)
    pages.size == 1 and has_even_gaps(pages[0].layout, rows.size, 15)
  })
}

// The marks form a pile, in which the first one's top is at `first_top`.
fn time_pile(name: Str, row: Row, first_top: Int, baseline: Int, height: Int) {
  step = if row.marks[0].side is :above { -12 } else { 12 }
  compare(name, 10_000, clearance => {
    layout = strips.stack([row], Spacing { between_rows: Clearance(0), around_marks: clearance })
    layout.baselines == [baseline] and layout.height == height and every i in 0..row.marks.size {
      top = first_top + step * i
      layout.marks[0][i] == Shape.box(row.marks[i].left, top, row.marks[i].right, top + 10)
    }
  })
}

pub fn run() {
  for (name, sign) in [("sorted", 1), ("mirrored", -1)] {
    span = 1_000_000
    end = if sign > 0 { 0 } else { span }
    bars = List.filled_by(500_000, i => bar(end, end + sign * (span - i)))
    time_packing("500,000 {name} bars", bars, 10_000)

    tasks = List.filled_by(500_000, i => bar(sign * 2 * i, sign * (2 * i + 100_000)))
    time_packing("a {name} timeline of 500,000 rows", tasks, 5000)

    fewer = List.filled_by(200_000, i => bar(end, end + sign * (span - 2 * i)))
    time_fitting("200,000 {name} bars", fewer)

    for (side, first_top, baseline) in [(Side.above, -12, 2_400_000), (Side.below, 12, 0)] {
      marks = fewer.map(row => {
        Mark { left: row.shapes[0].left, right: row.shapes[0].right, height: 10, side }
      })

      row = Row { ..bar(0, span), marks }
      time_pile("200,000 {name} marks {side} a bar", row, first_top, baseline, 2_400_010)
    }
  }

  rows = [ground()] + List.filled(100_000, bar(250_000, 750_000))
  compare("100,000 bars under a ridge", 10_000, clearance => {
    layout = strips.stack(rows, between_rows(clearance))
    layout.baselines == [0] + List.filled_by(100_000, i => 12 * i + 8)
      and layout.height == 1_200_006
  })

  for (side, first_top, baseline) in [(Side.above, -12, 1_200_000), (Side.below, 8, 0)] {
    marks = List.filled(100_000, Mark { left: 250_000, right: 750_000, height: 10, side })
    row = Row { ..ground(), marks }
    time_pile("100,000 marks {side} a ridge", row, first_top, baseline, 1_200_006)
  }
}
