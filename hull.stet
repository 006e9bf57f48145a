// The outlines that a row's marks are settled against.

part of strips

// Both outlines of a row and the marks that it has so far. The upper one is upside down, and both
// are grown as bottoms are. Only the proofs remember the shapes and marks themselves.
type Hull { upper: Frontier, lower: Frontier, clearance: Clearance, solids: ProofOnly<List<Shape>> }
  claim is_outline_of(@upper, @solids, :above, @clearance)
  claim is_outline_of(@lower, @solids, :below, @clearance)

fn Hull.new(shapes: [Shape], clearance: Clearance) -> Hull {
  claim identical(result.solids, shapes) and result.clearance == clearance

  var upper = Frontier(), lower = Frontier()
  flipped = shapes.map(shape => shape.flipped())
  upper.add(lower_skyline(flipped, no_row, clearance))
  lower.add(lower_skyline(shapes, no_row, clearance))
  Hull { upper, lower, clearance, solids: proof_only(shapes) }
}

// The box of the next mark, which is outside all that the hull has so far.
fn Hull.settle(self, mark: Mark, baseline: Coordinate, is_supported: Bool) -> Shape {
  claim mark.is_placed_as(result)
  claim every solid in @solids { is_outside(result, mark.side, solid, @clearance) } by {
    hidden_is_cleared(
      @outline(mark.side),
      solid.facing(mark.side),
      0,
      result.facing(mark.side),
      0,
      @clearance,
    )
  }

  claim is_snug(result, mark, @solids, baseline, is_supported, @clearance) by {
    stopped_is_resting(self, result, mark.side)
    passing_is_aside(self, result, mark.side)
  }

  claim if are_all_within(@solids, max_reach - mark_step) { too_large never called }
  claim every limit: Int {
    if limit >= 3_000_000_000 and are_all_within(@solids, limit) {
      result.is_within(limit + mark_step)
    }
  } by {
    hull_is_within(self, limit)
  }

  proof hull_is_within(self, max_reach - mark_step)
  match mark.side {
    :above => hang(mark, @upper, -baseline, is_supported, @clearance).flipped()
    :below => hang(mark, @lower, baseline, is_supported, @clearance)
  }
}

// A settled mark is the new outline of its own side. It's only part of the other side's where it
// sticks out past all that was there. Trying it against the rest of that outline, which it can
// never hide, would make a pile of marks quadratic.
fn Hull.add(edit self, box: Shape, side: Side) {
  proved require box.top_left == box.top_right
  proved require every solid in @solids { is_outside(box, side, solid, @clearance) }
  claim identical(@solids, old @solids + [box]) and @clearance == old @clearance

  proof outside_is_in_front(self, box, side)
  top = grown_box_bottom(box.flipped(), no_source, @clearance)
  bottom = grown_box_bottom(box, no_source, @clearance)
  match side {
    :above => {
      @lower.add(@upper.overhangs(bottom))
      @upper.add([top])
    }
    :below => {
      @upper.add(@lower.overhangs(top))
      @lower.add([bottom])
    }
  }

  @solids = proof_only(@solids + [box])
  proof outline_takes_in(old @upper, @upper, old @solids, box, :above, @clearance)
  proof outline_takes_in(old @lower, @lower, old @solids, box, :below, @clearance)
}

// Puts a mark just below an outline, or against the baseline if nothing is in its way. A mark with
// no support is never put above the baseline, and none is put nearer to it than its distance.
fn hang(
  mark: Mark,
  outline: Frontier,
  baseline: Coordinate,
  is_supported: Bool,
  clearance: Clearance,
) -> Shape {
  claim mark.is_placed_as(result)
  claim result.is_under(outline, clearance, 0)
  claim (any point: Point, source: Source {
    outline.has(point, source) and result.is_stopped_by(point, clearance, 0)
  })
    or if mark.distance is some(distance) {
      result.top_left == baseline + distance
    } else {
      result.top_left == baseline and (not is_supported or result.passes(outline, clearance))
    }

  claim is_supported or result.top_left >= baseline
  claim if mark.distance is some(distance) { result.top_left >= baseline + distance }
  claim if stays_within(outline, max_reach - mark_step) { too_large never called }
  claim every limit: Int {
    if limit >= 3_000_000_000 and stays_within(outline, limit) {
      result.is_within(limit + mark_step)
    }
  }

  var top = land([mark.box_at(0)], no_row, outline, clearance)?.distance else baseline

  // With no support, all that it can have landed on is a mark of the other side. That may push it
  // outward, but mustn't draw it across the row.
  if not is_supported { top = max(top, baseline) }
  if mark.distance is some(distance) { top = max(top, baseline + distance) }
  if not (-max_reach <= top <= max_reach - mark.height) { too_large() }
  mark.box_at(top)
}
