// Marks at a set distance from the baseline.

import strips { Clearance, Contact, Length, Mark, Paper, Row, Shape, Spacing, TooTall }
import strips { stack, stack_on_pages, stack_to_height }
import ./helpers { packed, square_row, touching }

const roomy = Spacing { between_rows: Clearance(0), around_marks: Clearance(2) }

fn above(left: Int, right: Int, height: Length, distance: Length?) -> Mark {
  Mark { left, right, height, distance }
}

fn below(left: Int, right: Int, height: Length, distance: Length?) -> Mark {
  Mark { left, right, height, side: :below, distance }
}

fn staff(distance: Length?) -> Row {
  Row {
    shapes: [Shape.box(0, 0, 100, 32), Shape.box(10, 20, 20, 50), Shape.box(50, 10, 60, 40)],
    marks: [below(10, 25, 10, distance), below(50, 65, 10, distance), below(80, 95, 14, distance)],
  }
}

// The top and bottom of each mark, in the row's drawing.
fn places(row: Row, spacing: Spacing = touching) -> List<(Int, Int)> {
  stack([row], spacing).marks[0].map(box => (box.top(), box.bottom()))
}

test "marks below with the same distance line up by their tops" {
  expect places(staff(none), roomy) == [(52, 62), (42, 52), (34, 48)]
  expect places(staff(60), roomy) == [(60, 70), (60, 70), (60, 74)]
  expect packed([staff(60)], roomy) == ([0], 74)
  expect places(staff(52), roomy) == [(52, 62), (52, 62), (52, 66)]
  expect packed([staff(52)], roomy) == ([0], 66)
}

test "marks above with the same distance line up by their bottoms" {
  marks = [above(0, 10, 6, 30), above(20, 30, 12, 30)]
  row = Row { shapes: [Shape.box(0, 90, 50, 100)], marks, baseline: 100 }
  expect stack([row], touching).marks == [[Shape.box(0, 64, 10, 70), Shape.box(20, 58, 30, 70)]]
  expect packed([row]) == ([42], 42)
}

fn sunken_row(distance: Length?) -> Row {
  marks = [above(0, 10, 5, distance), below(50, 60, 5, distance)]
  Row { shapes: [Shape.box(0, 20, 10, 30)], marks }
}

test "a distance of 0 isn't the same as none" {
  expect Mark { left: 0, right: 10, height: 5 }.distance is none
  expect places(sunken_row(none)) == [(15, 20), (0, 5)] and packed([sunken_row(none)]) == ([0], 30)
  expect places(sunken_row(0)) == [(-5, 0), (0, 5)] and packed([sunken_row(0)]) == ([5], 35)
  expect places(sunken_row(7)) == [(-12, -7), (7, 12)] and packed([sunken_row(7)]) == ([12], 42)
}

test "a later mark is settled outside one that has a distance" {
  row = square_row([Mark { ..below(0, 10, 5, 30), priority: 1 }, below(5, 15, 5, none)])
  expect places(row, roomy) == [(30, 35), (37, 42)]
}

test "a dot lands outside the lyrics unless it's settled first" {
  shapes: List<Shape> = [Shape.box(0, 0, 100, 32)]
  (syllable, dot) = (below(10, 25, 10, 60), below(15, 18, 3, none))
  expect places(Row { shapes, marks: [syllable, dot] }) == [(60, 70), (70, 73)]
  expect places(Row { shapes, marks: [dot, syllable] }) == [(32, 35), (60, 70)]
  expect places(Row { shapes, marks: [syllable, Mark { ..dot, priority: 1 }] })
    == [(60, 70), (32, 35)]
}

test "a mark at its distance limits a gap, and stays there when the rows are fitted" {
  rows = [square_row([below(0, 10, 5, 30)]), square_row()]
  spacing = Spacing { between_rows: Clearance(2) }
  expect packed(rows, spacing) == ([0, 37], 47)
  expect stack(rows, spacing).limits
    is [:contact(Contact { upper_row: 0, upper: :mark(0), lower: :shape(0), .. })]

  fitted = stack_to_height(rows, spacing, 60)
  expect fitted.baselines == [0, 50] and fitted.marks[0] == [Shape.box(0, 30, 10, 35)]
  expect stack_to_height(rows, spacing, 46) fails TooTall { needed: 47, available: 46 }
}

test "a mark's distance counts toward its page's need" {
  paper = Paper { height: 60 }
  near = stack_on_pages(List.filled(4, square_row([below(0, 10, 5, none)])), touching, paper)
  expect near.map(page => page.layout.baselines) == [[0, 15, 30, 45]]

  far = stack_on_pages(List.filled(4, square_row([below(0, 10, 5, 15)])), touching, paper)
  expect far.size == 2
  for page in far {
    expect page.layout.baselines == [0, 40] and page.layout.height == 60
    expect page.layout.marks == [[Shape.box(0, 15, 10, 20)], [Shape.box(0, 15, 10, 20)]]
  }
}

test "the greatest distance and height may be used together" {
  marks = [above(0, 10, 2_000_000_000, 2_000_000_000)]
  row = Row { shapes: [], marks, baseline: -1_000_000_000 }
  expect places(row) == [(-5_000_000_000, -3_000_000_000)]
  expect packed([row]) == ([4_000_000_000], 4_000_000_000)
}

test "100,000 marks with one distance form one line" {
  marks = List.filled_by(100_000, i => below(20 * i, 20 * i + 10, 10, 40))
  layout = stack([Row { shapes: [Shape.box(0, 0, 2_000_000, 32)], marks }], touching)
  expect layout.marks == [marks.map(mark => Shape.box(mark.left, 40, mark.right, 50))]
  expect layout.baselines == [0] and layout.height == 50
}

// In the rest, a mark at its distance wouldn't be outside its row and the marks that go before it.

test "a mark goes past a distance that's too small for its row, and the others stay" {
  expect places(staff(51), roomy) == [(52, 62), (51, 61), (51, 65)]
  expect places(staff(0), roomy) == places(staff(none), roomy)
  expect places(Row { ..square_row([above(0, 10, 5, 3)]), baseline: 10 }) == [(-5, 0)]
}

test "a mark doesn't stop at its distance in a gap inside its row" {
  shapes = [Shape.box(0, 0, 10, 10), Shape.box(0, 50, 10, 60)]
  expect places(Row { shapes, marks: [below(0, 10, 5, 20)] }) == [(60, 65)]
}

test "marks with the same distance don't overlap" {
  expect places(square_row([below(0, 10, 5, 30), below(5, 15, 5, 30)]), roomy)
    == [(30, 35), (37, 42)]
}

test "marks with the same distance form a staircase if they touch" {
  shapes: List<Shape> = [Shape.box(0, 0, 100, 32)]
  expect places(Row { shapes, marks: [0, 10, 20].map(x => below(x, x + 10, 10, 40)) })
    == [(40, 50), (50, 60), (60, 70)]
  expect places(Row { shapes, marks: [0, 10, 20].map(x => below(x, x + 9, 10, 40)) })
    == [(40, 50), (40, 50), (40, 50)]
}

test "a distance doesn't put a mark inside one that's settled before it" {
  (first_verse, second_verse) = (below(0, 10, 5, 20), below(0, 10, 5, 40))
  expect places(square_row([first_verse, second_verse])) == [(20, 25), (40, 45)]
  expect places(square_row([second_verse, first_verse])) == [(40, 45), (45, 50)]
  expect places(square_row([second_verse, Mark { ..first_verse, priority: 1 }]))
    == [(40, 45), (20, 25)]
}

test "a mark with a distance gives way to an earlier one of the other side" {
  marks = [above(0, 60, 5, none), below(50, 60, 5, 16)]
  expect places(Row { shapes: [Shape.box(0, 20, 10, 30)], marks }) == [(15, 20), (20, 25)]
}
