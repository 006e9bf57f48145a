// Why a row that keeps to its holds keeps its clearance and its minimum distance, and no hold asks
// for more than those do.

part of strips

spec fn are_profiles_of(
  rows: [Row],
  marks: [List<Shape>],
  profiles: [Profile],
  clearance: Clearance,
) -> Bool {
  marks.size == rows.size
    and profiles.size == rows.size
    and every row in 0..rows.size { is_profile_of(rows, marks, row, profiles[row], clearance) }
}

// This says nothing of a hold that reaches back past the first row, so it's true on any page.
spec fn is_profile_of(
  rows: [Row],
  marks: [List<Shape>],
  row: Int,
  profile: Profile,
  clearance: Clearance,
) -> Bool {
  opaque
  0 <= row < rows.size
    and marks.size == rows.size
    and profile.is_joined == (rows[row].stretch == 0)
    and profile.extent.is_extent_of(solids_of(rows, marks, row), rows[row].baseline)
    and (any hold in profile.holds { hold.is_min_distance(rows[row]) })
    and (every hold in profile.holds { hold.is_needed(rows, marks, row, clearance) })
    and every earlier in 0..row { is_held_under(rows, marks, earlier, row, profile, clearance) }
}

spec fn Hold.is_min_distance(self, row: Row) -> Bool {
  @back == 1 and @distance == row.min_distance
}

// With 1 less, the row would break its minimum distance or its clearance.
spec fn Hold.is_needed(
  self,
  rows: [Row],
  marks: [List<Shape>],
  row: Int,
  clearance: Clearance,
) -> Bool {
  require 0 <= row < rows.size, marks.size == rows.size

  @back > row
    or @is_min_distance(rows[row])
    or not rows_keep_clear(rows, marks, row - @back, 0, row, @distance - 1, clearance)
}

// Wherever the two rows are in each other's way, a hold keeps them apart or a third row lies
// between them.
spec fn is_held_under(
  rows: [Row],
  marks: [List<Shape>],
  earlier: Int,
  row: Int,
  profile: Profile,
  clearance: Clearance,
) -> Bool {
  opaque

  require 0 <= earlier < row < rows.size, marks.size == rows.size

  every upper in solids_of(rows, marks, earlier) {
    every lower in solids_of(rows, marks, row) {
      every upper_x: Int, lower_x: Int {
        if upper.spans(upper_x) and lower.spans(lower_x) and clearance.joins(upper_x, lower_x) {
          overlap = upper.bottom_at(upper_x)
            - lower.top_at(lower_x)
            + parts(clearance.vertical + rows[row].baseline - rows[earlier].baseline)
          profile.has_hold(row - earlier, overlap) or any middle in earlier + 1..row {
            are_near_both(solids_of(rows, marks, middle), upper_x, lower_x, clearance)
          }
        }
      }
    }
  }
}

spec fn Profile.has_hold(self, back: Int, overlap: Int) -> Bool {
  any hold in @holds { hold.back == back and overlap <= parts(hold.distance) }
}

spec fn are_near_both(shapes: [Shape], a: Int, b: Int, clearance: Clearance) -> Bool {
  any shape in shapes {
    any x: Int {
      shape.spans(x) and clearance.joins(a, x) and clearance.joins(x, b)
    }
  }
}

// A page's row `index` may have this baseline, as far as the rows that have theirs are concerned.
spec fn Profile.allows(self, baselines: [Int], index: Int, baseline: Int) -> Bool {
  baseline >= 0 and every hold in @holds {
    if 0 <= index - hold.back < baselines.size {
      baseline >= baselines[index - hold.back] + hold.distance
    }
  }
}

// In each column, the frontier has the grown bottom of the latest of the first `count` rows that
// has one there.
spec fn has_latest_bottoms(
  frontier: Frontier,
  rows: [Row],
  marks: [List<Shape>],
  count: Int,
  clearance: Clearance,
) -> Bool {
  0 <= count <= rows.size
    and marks.size == rows.size
    and (every row in 0..count {
      every shape in solids_of(rows, marks, row) {
        every point: Point {
          if shape.grown_bottom_has(point, clearance, 0) { supersedes(frontier, point, row) }
        }
      }
    })
    and every point: Point, source: Source {
      if frontier.has(point, source) {
        source.row < count and any shape in solids_of(rows, marks, source.row) {
          shape.grown_bottom_has(point, clearance, 0)
        }
      }
    }
}

// In the point's column, the frontier is from a later row, or is from the same row and no higher.
spec fn supersedes(frontier: Frontier, point: Point, row: Int) -> Bool {
  any found: Point, source: Source {
    frontier.has(found, source)
      and found.x == point.x
      and (source.row > row or (source.row == row and found.y >= point.y))
  }
}

// Each point of the frontier that's in the shapes' way has a landing that clears it, and none of
// the landings could be shorter.
spec fn are_landings_of(
  landings: [Landing],
  shapes: [Shape],
  frontier: Frontier,
  clearance: Clearance,
) -> Bool {
  (every shape in shapes {
    every point: Point, source: Source, x: Int {
      if frontier.has(point, source)
          and shape.spans(x)
          and clearance.top_margin().joins(x, point.x) {
        any landing in landings {
          landing.upper == source
            and point.y + parts(clearance.vertical) <= shape.top_at(x) + parts(landing.distance)
        }
      }
    }
  })
    and every landing in landings {
      any shape in shapes {
        any point: Point {
          frontier.has(point, landing.upper)
            and shape.is_stopped_by(point, clearance, landing.distance)
        }
      }
    }
}

proof fn latest_bottoms_are_kept(
  before: Frontier,
  after: Frontier,
  bottoms: [Edge],
  rows: [Row],
  marks: [List<Shape>],
  row: Int,
  clearance: Clearance,
) {
  require row < rows.size, has_latest_bottoms(before, rows, marks, row, clearance)
  require skyline.is_ordered(bottoms),
    traces_bottoms(bottoms, solids_of(rows, marks, row), row, clearance, 0)
  require after.is_overlaid(before, bottoms)
  claim has_latest_bottoms(after, rows, marks, row + 1, clearance)

  prove every edge in bottoms {
    every point: Point {
      if edge.spans(point.x) {
        skyline.has(bottoms, edge.point_at(point.x), edge.source)
          and after.has(edge.point_at(point.x), edge.source)
          and edge.source.row == row
      }
    }
  }
}

proof fn landings_give_profile(
  frontier: Frontier,
  rows: [Row],
  marks: [List<Shape>],
  row: Size,
  landings: [Landing],
  profile: Profile,
  clearance: Clearance,
) {
  require row < rows.size, has_latest_bottoms(frontier, rows, marks, row, clearance)
  require are_landings_of(landings, solids_of(rows, marks, row), frontier, clearance)
  require profile.is_joined == (rows[row].stretch == 0)
  require profile.extent.is_extent_of(solids_of(rows, marks, row), rows[row].baseline)
  require profile.holds.size == landings.size + 1, profile.holds[0].is_min_distance(rows[row])
  require every k in 0..landings.size { profile.holds[k + 1] == hold_of(landings[k], rows, row) }
  claim is_profile_of(rows, marks, row, profile, clearance)

  prove every k in 1..profile.holds.size {
    profile.holds[k] == hold_of(landings[k - 1], rows, row)
      and profile.holds[k].is_needed(rows, marks, row, clearance)
  }

  prove every earlier in 0..row {
    is_held_under(rows, marks, earlier, row, profile, clearance)
  } by {
    landings_hold_under(frontier, rows, marks, earlier, row, landings, profile, clearance)
  }
}

proof fn landings_hold_under(
  frontier: Frontier,
  rows: [Row],
  marks: [List<Shape>],
  earlier: Int,
  row: Size,
  landings: [Landing],
  profile: Profile,
  clearance: Clearance,
) {
  require 0 <= earlier < row < rows.size, has_latest_bottoms(frontier, rows, marks, row, clearance)
  require are_landings_of(landings, solids_of(rows, marks, row), frontier, clearance)
  require every landing in landings {
    upper = landing.upper.row
    profile.has_hold(
      row - upper,
      parts(landing.distance + rows[row].baseline - rows[upper].baseline),
    )
  }

  claim is_held_under(rows, marks, earlier, row, profile, clearance)

  prove every upper in solids_of(rows, marks, earlier) {
    every upper_x: Int, lower_x: Int {
      if upper.spans(upper_x) and clearance.joins(upper_x, lower_x) {
        point = Point { x: clearance.meeting_column(upper_x, lower_x), y: upper.bottom_at(upper_x) }

        upper.grown_bottom_has(point, clearance, 0)
          and clearance.top_margin().joins(lower_x, point.x)
          and supersedes(frontier, point, earlier)
      }
    }
  }
}
