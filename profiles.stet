// Reduces each row to the few numbers that say how much room it takes, on whichever page it's put.
//
// Rows never pass through each other, so in each column a row can only rest on the latest one that
// has something there. Which row that is doesn't depend on the baselines, or on where the page
// starts. So the shapes are compared once, however many pages are tried.

part of strips

// A row's baseline is at least `distance` below that of the row that's `back` rows before it.
data Hold { back: Size, distance: Int } where back > 0, -(15 << 59) <= distance <= 15 << 59

// A row that's joined has a gap of weight 0 above it.
data Profile { holds: List<Hold>, extent: Extent, is_joined: Bool }

fn profiles_of(rows: [Row], marks: [List<Shape>], clearance: Clearance) -> List<Profile> {
  require marks.size == rows.size
  claim are_profiles_of(rows, marks, result, clearance)

  // Each piece of the frontier is on its own row's y axis.
  var profiles = List<Profile>(), frontier = Frontier()
  for index, row in rows {
    invariant profiles.size == index and has_latest_bottoms(frontier, rows, marks, index, clearance)

    solids = row.shapes + marks[index]
    landings = land_on_each(solids, index, frontier, clearance)
    holds = [Hold { back: 1, distance: row.min_distance }]
      + landings.map(landing => hold_of(landing, rows, index))
    profile = Profile {
      holds,
      extent: extent_from(row.baseline, solids),
      is_joined: row.stretch == 0,
    }

    proof landings_give_profile(frontier, rows, marks, index, landings, profile, clearance)
    profiles.push(profile)

    spec before = frontier
    bottoms = lower_skyline(solids, index, clearance)
    frontier.overlay(bottoms)
    proof latest_bottoms_are_kept(before, frontier, bottoms, rows, marks, index, clearance)
  }

  profiles
}

fn land_on_each(
  shapes: [Shape],
  row: Size,
  frontier: Frontier,
  clearance: Clearance,
) -> List<Landing> {
  claim are_landings_of(result, shapes, frontier, clearance)

  tops = upper_skyline(shapes, row, clearance)
  prove every shape in shapes {
    every column: Int, x: Int {
      if shape.spans(x) and clearance.top_margin().joins(x, column) {
        skyline.covers(tops, Point { x: column, y: parts(clearance.vertical) - shape.top_at(x) })
      }
    }
  }

  frontier.all_landings(tops)
}

fn hold_of(landing: Landing, rows: [Row], row: Size) -> Hold {
  proved require landing.upper.row < row < rows.size

  upper = landing.upper.row
  Hold { back: row - upper, distance: landing.distance + rows[row].baseline - rows[upper].baseline }
}

// The highest baseline that a page's first few rows leave for its row `index`. It's never above
// y = 0.
fn Profile.baseline_under(self, baselines: [Int], index: Size) -> Int {
  proved require are_within(baselines, 1 << 57)
  claim @allows(baselines, index, result) and not @allows(baselines, index, result - 1)

  var baseline = 0
  for hold in @holds {
    if baselines.get(index - hold.back) is some(upper) {
      baseline = max(baseline, upper + hold.distance)
    }
  }

  baseline
}
