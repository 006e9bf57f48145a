// `keeps_clear` only looks at whole values of x, and counts y in parts. This shows what it means on
// the page: no two points of the shapes are too close, wherever they are. The claim is worked out
// from the shapes' corners by plain cross-multiplying, so a slip in `top_at` or `fine` would break
// it.

part of strips

// The two points are at x = upper_x / per and x = lower_x / per.
pub proof fn clearance_holds_between_columns(
  upper: Shape,
  lower: Shape,
  drop: Int,
  clearance: Clearance,
  upper_x: Int,
  lower_x: Int,
  per: Int,
) {
  require keeps_clear(upper, lower, drop, clearance), per > 0
  require are_facing(upper, lower, clearance, upper_x, lower_x, per)
  claim room(upper, lower, drop - clearance.vertical, upper_x, lower_x, per) >= 0

  // The pair of points lies in a triangle of pairs at whole x, which all face each other too.
  (u, l) = (upper_x.floor_div(per), lower_x.floor_div(per))
  (u_rest, l_rest) = (upper_x - u * per, lower_x - l * per)
  (middle_u, middle_l) = if u_rest >= l_rest { (u + 1, l) } else { (u, l + 1) }
  rounding_keeps_range(upper_x, per, upper.left, upper.right)
  rounding_keeps_range(lower_x, per, lower.left, lower.right)
  rounding_keeps_distance(upper_x, lower_x, per, clearance.horizontal)
  rounding_keeps_distance(lower_x, upper_x, per, clearance.horizontal)
  room_at_columns(upper, lower, drop, clearance, u, l)
  room_at_columns(upper, lower, drop, clearance, middle_u, middle_l)
  room_at_columns(upper, lower, drop, clearance, u + 1, l + 1)
  shift = drop - clearance.vertical
  room_is_flat(upper, lower, shift, u, l, u_rest, l_rest, per)
  prove (per - max(u_rest, l_rest)) * room(upper, lower, shift, u, l, 1) >= 0

  // A corner that's off its shape has no weight, so none of the three terms is negative.
  prove (u_rest - l_rest).abs() * room(upper, lower, shift, middle_u, middle_l, 1) >= 0
  prove min(u_rest, l_rest) * room(upper, lower, shift, u + 1, l + 1, 1) >= 0
}

// Each x is on its shape, and they're within the horizontal clearance of each other.
pub spec fn are_facing(
  upper: Shape,
  lower: Shape,
  clearance: Clearance,
  upper_x: Int,
  lower_x: Int,
  per: Int,
) -> Bool {
  upper.left * per <= upper_x <= upper.right * per
    and lower.left * per <= lower_x <= lower.right * per
    and -clearance.horizontal * per <= upper_x - lower_x <= clearance.horizontal * per
}

// How far `lower`'s top is below `upper`'s bottom, once it has moved down by `shift`. It's
// multiplied by `per` and by both widths, which makes it whole.
pub spec fn room(
  upper: Shape,
  lower: Shape,
  shift: Int,
  upper_x: Int,
  lower_x: Int,
  per: Int,
) -> Int {
  opaque
  (upper_width, lower_width) = (max(upper.right - upper.left, 1), max(lower.right - lower.left, 1))
  bottom = (upper.top_left + upper.thickness) * upper_width * per
    + (upper.top_right - upper.top_left) * (upper_x - upper.left * per)
  top = (lower.top_left + shift) * lower_width * per
    + (lower.top_right - lower.top_left) * (lower_x - lower.left * per)
  top * upper_width - bottom * lower_width
}

proof fn room_at_columns(
  upper: Shape,
  lower: Shape,
  drop: Int,
  clearance: Clearance,
  u: Int,
  l: Int,
) {
  require keeps_clear(upper, lower, drop, clearance)
  claim if are_facing(upper, lower, clearance, u, l, 1) {
    room(upper, lower, drop - clearance.vertical, u, l, 1) >= 0
  }

  if are_facing(upper, lower, clearance, u, l, 1) {
    room_is_exact(upper, lower, drop - clearance.vertical, u, l)
  }
}

proof fn room_is_exact(upper: Shape, lower: Shape, shift: Int, u: Int, l: Int) {
  claim (room(upper, lower, shift, u, l, 1) >= 0)
    == (upper.bottom_at(u) <= lower.top_at(l) + parts(shift))

  bottom = top_numerator(upper, u) + upper.thickness * width_of(upper)
  top = top_numerator(lower, l) + shift * width_of(lower)
  fractions.addition_is_kept(top_numerator(upper, u), width_of(upper), upper.thickness)
  fractions.addition_is_kept(top_numerator(lower, l), width_of(lower), shift)
  fractions.order_is_kept(bottom, width_of(upper), top, width_of(lower))
}

// The room inside a triangle is a weighted sum of the room at its corners.
proof fn room_is_flat(
  upper: Shape,
  lower: Shape,
  shift: Int,
  u: Int,
  l: Int,
  u_rest: Int,
  l_rest: Int,
  per: Int,
) {
  spec inside = room(upper, lower, shift, u * per + u_rest, l * per + l_rest, per)
  spec first = room(upper, lower, shift, u, l, 1)
  spec last = room(upper, lower, shift, u + 1, l + 1, 1)
  claim inside
    == (per - u_rest) * first
      + (u_rest - l_rest) * room(upper, lower, shift, u + 1, l, 1)
      + l_rest * last
  claim inside
    == (per - l_rest) * first
      + (l_rest - u_rest) * room(upper, lower, shift, u, l + 1, 1)
      + u_rest * last
}

proof fn rounding_keeps_range(x: Int, per: Int, left: Int, right: Int) {
  spec whole = x.floor_div(per)

  require per > 0, left * per <= x <= right * per

  claim 0 <= x - whole * per < per and left <= whole <= right
  claim if x > whole * per { whole < right }
}

proof fn rounding_keeps_distance(a: Int, b: Int, per: Int, limit: Int) {
  spec (whole_a, whole_b) = (a.floor_div(per), b.floor_div(per))

  require per > 0, a - b <= limit * per

  claim whole_a - whole_b <= limit
  claim if a - whole_a * per > b - whole_b * per { whole_a - whole_b < limit }
}
