// Breaking rows into pages.

import strips { Break, Clearance, Contact, Mark, Page, PageTooTall, Paper, Row, Shape, Spacing }
import strips { TooTall, stack, stack_on_pages, stack_to_height }
import ./helpers { hills, square_row, touching }

// The rows that are listed have `setting`, and the others have the default.
fn squares(count: Size, setting: Break = :allowed, listed: [Int] = []) -> List<Row> {
  var rows = List.filled(count, square_row())
  for row in listed { rows[row].break_before = setting }
  rows
}

fn short(height: Size) -> Paper { Paper { height, short_closing_pages: true } }

fn row_counts(rows: [Row], paper: Paper) -> List<Int> {
  stack_on_pages(rows, touching, paper).map(page => page.end - page.start)
}

// Each page's baselines and height.
fn paged(rows: [Row], paper: Paper, spacing: Spacing = touching) -> List<(List<Int>, Int)> {
  stack_on_pages(rows, spacing, paper).map(page => (page.layout.baselines, page.layout.height))
}

test "rows are spread evenly over the fewest pages" {
  expect paged(squares(10), Paper { height: 40 })
    == [([0, 10, 20, 30], 40), ([0, 15, 30], 40), ([0, 15, 30], 40)]
  expect stack_on_pages(squares(10), touching, Paper { height: 40 }) is [
    Page { start: 0, end: 4, .. },
    Page { start: 4, end: 7, .. },
    Page { start: 7, end: 10, .. },
  ]
}

test "the last page may be left short" {
  expect row_counts(squares(10), short(40)) == [4, 4, 2]
  expect paged(squares(10), short(40))[2] == ([0, 10], 20)
}

test "the first page may have its own height" {
  expect row_counts(squares(8), Paper { height: 40, first_height: 20 }) == [2, 3, 3]
  expect row_counts(squares(8), Paper { height: 0, first_height: 80 }) == [8]
}

test "a forbidden break isn't made" {
  expect row_counts(squares(6, :forbidden, [3]), Paper { height: 40 }) == [4, 2]
}

test "a forced break is made, and the page before it is a closing one" {
  rows = squares(7, :forced, [2])
  expect row_counts(rows, Paper { height: 40 }) == [2, 3, 2]
  expect paged(rows, Paper { height: 40 })[0] == ([0, 30], 40)
  expect row_counts(rows, short(40)) == [2, 4, 1]
  expect paged(rows, short(40))[0] == ([0, 10], 20)
}

test "the first row's setting is ignored" {
  expect row_counts(squares(6, each(Break.all), [0]), Paper { height: 40 }) == [3, 3]
}

test "a page needs only the height of its shortest layout" {
  expect paged(hills(), Paper { height: 112 }) == [([40, 100, 112], 112)]
  expect paged(hills(), Paper { height: 111 }) == [([40, 111], 111), ([60], 60)]
  expect paged(hills(), short(120)) == [([40, 100, 112], 112)]
  expect paged(hills(), short(150)) == [([88, 100, 148], 148)]
}

test "a page is laid out as if there were no others" {
  spacing = Spacing { between_rows: Clearance(2) }
  rows = [
    square_row(),
    Row { ..square_row(), min_distance: 25 },
    Row { ..square_row(), min_distance: 100, marks: [Mark { left: 0, right: 10, height: 6 }] },
    square_row(),
  ]
  expect paged(rows, Paper { height: 40 }, spacing) == [([0, 30], 40), ([6, 30], 40)]
  pages = stack_on_pages(rows, spacing, Paper { height: 40 })
  expect pages[0].layout.limits is [:min_distance]
  expect pages[1].layout.limits is [:contact(Contact { upper_row: 0, .. })]
  expect pages[1].layout.marks[0] == [Shape.box(0, -6, 10, 0)]
}

test "rows share a page if they're just beyond the horizontal clearance" {
  rows = [0, 17].map(x => Row { shapes: [Shape.box(x, 0, x + 10, 30)] })
  narrow = Spacing { between_rows: Clearance { vertical: 2, horizontal: 6 } }
  expect paged(rows, Paper { height: 40 }, narrow) == [([0, 10], 40)]

  wide = Spacing { between_rows: Clearance { vertical: 2, horizontal: 7 } }
  expect paged(rows, Paper { height: 40 }, wide) == [([0], 30), ([0], 30)]
  expect stack_to_height(rows, wide, 40) fails TooTall { needed: 62, available: 40 }
}

test "a row with no shapes takes no room, whether it's packed or paged" {
  spacing = Spacing { between_rows: Clearance(5) }
  rows = [square_row(), Row { shapes: [] }, square_row()]
  layout = stack(rows, spacing)
  expect layout.baselines == [0, 0, 15] and layout.height == 25
  expect layout.limits is [:min_distance, :contact(Contact { upper_row: 0, .. })]
  expect paged(rows, Paper { height: 10 }, spacing) == [([0, 0], 10), ([0], 10)]
}

test "a gap of weight 0 doesn't forbid a break" {
  expect paged(List.filled(4, Row { ..square_row(), stretch: 0 }), Paper { height: 35 })
    == [([0, 10], 20), ([0, 10], 20)]
}

test "two rows are kept together by a forbidden break and a weight of 0" {
  tied = Row { ..square_row(), break_before: :forbidden }
  expect paged([square_row(), tied], Paper { height: 100 }) == [([0, 90], 100)]

  pair: List<Row> = [square_row(), Row { ..tied, stretch: 0 }]
  expect paged(pair + pair + pair, Paper { height: 50 }) == [([0, 10, 30, 40], 50), ([0, 10], 20)]
}

test "a page ends early if the next one only fits with another row" {
  rows = [
    square_row(),
    Row { shapes: [Shape.box(50, 0, 60, 0)] },
    Row { shapes: [Shape.box(0, 0, 10, 30)] },
    Row { shapes: [Shape.box(50, -20, 60, 0)], stretch: 0, break_before: :forbidden },
  ]
  expect paged(rows, Paper { height: 30 }) == [([0], 10), ([0, 0, 20], 30)]
  expect paged(rows[..2], Paper { height: 30 }).size == 1
  expect paged(rows[2..], Paper { height: 30 }) fails PageTooTall {
    first_row: 0,
    last_row: 1,
    needed: 50,
    available: 30,
  }
}

test "a refusal says which rows don't fit" {
  expect paged(
    squares(7, :forbidden, [2, 3, 4, 5]),
    each(Paper { height: 40 }, short(40)),
  ) fails PageTooTall { first_row: 1, last_row: 5, needed: 50, available: 40 }
  expect paged(squares(2), Paper { height: 40, first_height: 5 }) fails PageTooTall {
    first_row: 0,
    last_row: 0,
    needed: 10,
    available: 5,
  }

  expect "{PageTooTall { first_row: 1, last_row: 5, needed: 50, available: 40 }}"
    == "rows 1 to 5 need a height of 50, but only 40 is available"
}

test "no rows give no pages" { expect paged([], Paper { height: 0 }) == [] }

test "100,000 rows may each have a page of the greatest height" {
  set_time_limit(120s)
  rows = List.filled(100_000, Row { ..square_row(), break_before: :forced })
  pages = paged(rows, Paper { height: 1 << 56 })
  expect pages.size == 100_000 and pages.all(page => page == ([0], 10))
}

test "spares are compared exactly, however many huge ones follow" {
  set_time_limit(120s)

  // The second page needs 10 whether or not it has the flat row, so only the first page's spare
  // differs: it's 0 with that row, and 1 without.
  flat = Row { shapes: [Shape.box(50, 0, 60, 0)], min_distance: 11 }
  rows = [square_row(), flat, square_row()]
    + List.filled(40_000, Row { ..square_row(), break_before: :forced })
  expect row_counts(rows, Paper { height: 1 << 56, first_height: 11 })[..2] == [2, 1]

  // Here the second page needs 1 more with the flat row, which outweighs that.
  lower = rows[..2] + [Row { ..square_row(), min_distance: 1 }] + rows[3..]
  expect row_counts(lower, Paper { height: 1 << 56, first_height: 11 })[..2] == [1, 2]
}

test "`stack` and `stack_to_height` ignore break settings" {
  rows = squares(4, each(Break.all), [1, 2])
  expect stack(rows, touching) == stack(squares(4), touching)
  expect stack_to_height(rows, touching, 55) == stack_to_height(squares(4), touching, 55)
}
