// The terms in which the package's promises are claimed. Nothing here is compiled.
//
// A y on a slope is a fraction, so these count y in `parts`, which outline/fractions.stet proves to
// be exact.

part of strips

pub spec fn Shape.spans(self, x: Int) -> Bool { @left <= x <= @right }

pub spec fn Shape.top_at(self, x: Int) -> Int {
  opaque
  width = max(@right - @left, 1)
  fine(@top_left * width + (@top_right - @top_left) * (x - @left), width)
}

pub spec fn Shape.bottom_at(self, x: Int) -> Int { @top_at(x) + parts(@thickness) }

// Whether two x are near enough for the vertical clearance to apply.
pub spec fn Clearance.joins(self, a: Int, b: Int) -> Bool { -@horizontal <= a - b <= @horizontal }
