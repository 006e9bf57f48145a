// The algebra that ties the cross-multiplied comparisons in edges.stet to `y_at`.

part of edges

spec fn lead(a: Line, b: Line, x: Int) -> Int { a.numerator(x) * b.run - b.numerator(x) * a.run }

spec fn scaled_sum_at(a: Line, b: Line, x: Int) -> Int {
  a.numerator(x) * b.run + b.numerator(x) * a.run
}

proof fn compare(a: Line, b: Line, x: Int) {
  claim (lead(a, b, x) >= 0) == (a.y_at(x) >= b.y_at(x))

  fractions.order_is_kept(b.numerator(x), b.run, a.numerator(x), a.run)
}

proof fn lead_is_linear(a: Line, b: Line, from: Int, to: Int) {
  claim lead(a, b, to) == lead(a, b, from) - (to - from) * (b.rise * a.run - a.rise * b.run)
}

// A line that's lower than another in two columns is lower all the way between them.
proof fn stays_lower(a: Line, b: Line, left: Int, x: Int, right: Int) {
  claim if left <= x <= right and a.y_at(left) >= b.y_at(left) and a.y_at(right) >= b.y_at(right) {
    a.y_at(x) >= b.y_at(x)
  }

  compare(a, b, left)
  compare(a, b, x)
  compare(a, b, right)
  lead_is_linear(a, b, left, x)
  lead_is_linear(a, b, x, right)
}

// Dividing a lead by the rate at which it's lost gives the last column before the lines cross.
proof fn crossing(a: Line, b: Line, left: Int, right: Int) {
  spec loss = b.rise * a.run - a.rise * b.run
  spec last = left + lead(a, b, left) / loss

  require left <= right, a.y_at(left) >= b.y_at(left), a.y_at(right) < b.y_at(right)

  claim loss > 0 and left <= last < right and a.y_at(last) >= b.y_at(last)
  claim a.y_at(last + 1) < b.y_at(last + 1)

  compare(a, b, left)
  compare(a, b, right)
  compare(a, b, last)
  compare(a, b, last + 1)
}

proof fn compare_sum(a: Line, b: Line, x: Int, limit: Int) {
  claim (scaled_sum_at(a, b, x) <= limit * (a.run * b.run))
    == (a.y_at(x) + b.y_at(x) <= parts(limit))

  fractions.addition_is_kept(-b.numerator(x), b.run, limit)
  fractions.order_is_kept(a.numerator(x), a.run, -b.numerator(x) + limit * b.run, b.run)
}

// A limit on the sum of two lines also holds in the direction in which the sum falls.
proof fn sum_is_worst_at_end(a: Line, b: Line, x: Int, end: Int, limit: Int) {
  spec growth = a.rise * b.run + b.rise * a.run
  claim if (if growth > 0 { x <= end } else { end <= x })
      and a.y_at(end) + b.y_at(end) <= parts(limit) {
    a.y_at(x) + b.y_at(x) <= parts(limit)
  }

  compare_sum(a, b, x, limit)
  compare_sum(a, b, end, limit)
}

proof fn lowering_adds(line: Line, lowered: Line, distance: Int, x: Int) {
  require lowered.y == line.y + distance
  require lowered.x == line.x, lowered.rise == line.rise, lowered.run == line.run
  claim lowered.y_at(x) == line.y_at(x) + parts(distance)

  fractions.addition_is_kept(line.numerator(x), line.run, distance)
}

proof fn y_is_in_range(line: Line, x: Int) {
  require line.is_near(x)
  claim -(7 << 59) * line.run <= line.numerator(x) <= (7 << 59) * line.run
}

proof fn sum_is_in_range(a: Line, b: Line, x: Int) {
  require a.is_near(x), b.is_near(x)
  claim -(7 << 60) * (a.run * b.run) <= scaled_sum_at(a, b, x) <= (7 << 60) * (a.run * b.run)

  y_is_in_range(a, x)  // Each line takes up half of the range.
  y_is_in_range(b, x)  // This is the other half.
}
