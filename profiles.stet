// Reduces each row to the few numbers that say how much room it takes, on whichever page it's put.
//
// Rows never pass through each other, so in each column a row can only rest on the latest one that
// has something there. Which row that is doesn't depend on the baselines, or on where the page
// starts. So the shapes are compared once, however many pages are tried.

part of strips

// A row's baseline is at least `distance` below that of the row that's `back` rows before it.
data Hold { back: Size, distance: Distance } where back > 0

// A row that's joined has a gap of weight 0 above it.
data Profile { holds: List<Hold>, extent: Extent, is_joined: Bool }

fn profiles_of(rows: [Row], marks: [List<Shape>], clearance: Clearance) -> List<Profile> {
  require marks.size == rows.size

  // Tops and bottoms are each grown by half of the horizontal clearance. A row then hides nearly
  // all the pieces that it's compared with, so a wide clearance doesn't make this quadratic.
  below = Clearance { vertical: 0, horizontal: clearance.horizontal / 2 }
  above = Clearance { ..clearance, horizontal: clearance.horizontal - below.horizontal }

  // Each piece of the frontier is on its own row's y axis.
  var profiles = List<Profile>(), frontier = Frontier()
  for index, row in rows {
    solids = row.shapes + marks[index]
    var holds: List<Hold> = [Hold { back: 1, distance: row.min_distance }]
    for landing in frontier.landings(upper_skyline(solids, index, above)) {
      upper = landing.upper.row
      distance = landing.distance + row.baseline - rows[upper].baseline
      holds.push(Hold { back: index - upper, distance })
    }

    extent = extent_of(solids, row.baseline)
    profiles.push(Profile { holds, extent, is_joined: row.stretch == 0 })
    frontier.overlay(upper_skyline(solids.map(shape => shape.flipped()), index, below))
  }

  profiles
}

// The highest baseline that a page's first few rows leave for its row `index`, or 0 if that's
// lower.
fn Profile.baseline_under(self, baselines: [Int], index: Size) -> Int {
  var baseline = 0
  for hold in @holds {
    if baselines.get(index - hold.back) is some(upper) {
      baseline = max(baseline, upper + hold.distance)
    }
  }

  baseline
}
