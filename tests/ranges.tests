// Numbers that are outside their ranges.

import sim
import strips { Clearance, Mark, Shape }
import tasks

fn panics<T: Plain>(make: fn() -> T) -> Bool {
  sim.allow_panics(1)
  _ = tasks.isolated(() => make()) catch _ { return true }
  false
}

test "a mark's left can't be past its right" {
  left = each(10, 11)
  expect panics(() => Mark { left, right: 10, height: 5 }) == (left == 11)
}

test "a corner that's out of range is a panic" {
  x = each(1_000_000_000, 1_000_000_001)
  expect panics(() => Shape.box(0, 0, x, 10)) == (x == 1_000_000_001)
}

test "a negative clearance is a panic" {
  vertical = each(0, -1)
  expect panics(() => Clearance { vertical, horizontal: 0 }) == (vertical == -1)
}

test "a distance that's out of range is a panic, like any other length" {
  distance = each(-1, 2_000_000_001)
  expect panics(() => Mark { left: 0, right: 10, height: 5, distance })
}
