// The lower outline of all that has been placed so far. It's a skyline that takes in a run of
// adjoining edges at a time, and a change costs only as much as the pieces that it touches.

import ./edges { Column, Distance, Drop, Edge, Point, Source, drop_to_clear }
import ./fractions { parts }
import ./pieces { Pieces }
import ./skyline

pub type Frontier { pieces: Pieces }

// How far something has to move down to clear a frontier, and the two edges that then meet.
pub data Landing { distance: Distance, column: Column, upper: Source, lower: Source }

pub fn Frontier.new() -> Frontier {
  claim every point: Point, source: Source { not result.has(point, source) }
  claim every x: Int { not result.spans(x) }

  Frontier { pieces: Pieces() }
}

// Takes in the lower outline of something that has been placed.
pub fn Frontier.add(edit self, bottoms: [Edge]) {
  claim every point: Point {
    if (old self).covers(point) or skyline.covers(bottoms, point) { @covers(point) }
  }

  claim every point: Point, source: Source {
    if @has(point, source) {
      (old self).has(point, source) or skyline.has(bottoms, point, source)
    }
  }

  // Edges that follow on from each other go in together, which saves a search for each.
  var start: Size = 0
  while start < bottoms.size {
    decreases bottoms.size - start

    end = run_end(bottoms, start)
    @add_run(bottoms[start..end])
    start = end
  }
}

// The first edge after `start` that doesn't begin in the column after the one before it ends.
fn run_end(edges: [Edge], start: Size) -> Size {
  proved require start < edges.size
  claim start < result <= edges.size and skyline.is_ordered(edges[start..result])

  var end = start + 1
  while end < edges.size and edges[end].left == edges[end - 1].right + 1 { end += 1 }
  end
}

fn Frontier.add_run(edit self, run: [Edge]) {
  proved require not run.is_empty(), skyline.is_ordered(run)
  claim every point: Point {
    if (old self).covers(point) or skyline.covers(run, point) { @covers(point) }
  }

  claim every point: Point, source: Source {
    if @has(point, source) {
      (old self).has(point, source) or skyline.has(run, point, source)
    }
  }

  touched = @pieces.overlapping(run[0].left, run[run.size - 1].right)

  // The new edges go first so that they win ties. Otherwise the pieces that are level with them
  // would stay, to be compared with every later edge too.
  merged = skyline.merge(run, touched)
  proof @pieces.never_overlap()
  proof merging_keeps_span(run, touched, merged)
  @pieces.replace(merged)
}

// Takes in an outline that replaces whatever was in its columns, even if that was lower.
pub fn Frontier.overlay(edit self, bottoms: [Edge]) {
  proved require skyline.is_ordered(bottoms)
  claim @is_overlaid(old self, bottoms)

  for bottom in bottoms { @overlay_edge(bottom) }
}

fn Frontier.overlay_edge(edit self, bottom: Edge) {
  claim every point: Point, source: Source {
    @has(point, source)
      == if bottom.spans(point.x) {
        bottom.has(point, source)
      } else {
        (old self).has(point, source)
      }
  }

  touched = @pieces.overlapping(bottom.left, bottom.right)
  proof @pieces.never_overlap()

  // Only the first and the last of those pieces can stick out past the new edge.
  var added = List<Edge>()
  if touched.first() is some(first) and first.left < bottom.left {
    added.push(first.between(first.left, bottom.left - 1))
  }

  added.push(bottom)
  if touched.last() is some(last) and last.right > bottom.right {
    added.push(last.between(bottom.right + 1, last.right))
  }

  @pieces.replace(added)
}

// Where an upper outline, given upside down, first clears the frontier as it moves down. If it
// meets the frontier in several places, this names the first. Returns none if they share no column.
//
// It's the furthest of `all_landings`, but has its own loops for speed. Listing them all first
// makes packing take up to 4% more instructions.
pub fn Frontier.furthest_landing(self, flipped_tops: [Edge]) -> Landing? {
  claim every bottom: Point, top: Point {
    if @covers(bottom) and skyline.covers(flipped_tops, top) {
      is_point_cleared(bottom, top, result)
    }
  }

  claim if result is some(found) { @is_needed(found, flipped_tops) }

  var furthest: Landing? = none
  for at, top in flipped_tops {
    bottoms = @pieces.overlapping(top.left, top.right)
    for seen, bottom in bottoms {
      invariant every piece: Edge {
        every k in 0..at {
          if @pieces.contains(piece) { is_edge_cleared(piece, flipped_tops[k], furthest) }
        }
      }

      invariant every k in 0..seen { is_edge_cleared(bottoms[k], top, furthest) }

      landing = landing_between(bottom, top)
      if furthest is some(found) and found.distance >= landing.distance { continue }
      furthest = landing
    }
  }

  furthest
}

// Where an upper outline, given upside down, would land on each piece if there were no others.
pub fn Frontier.all_landings(self, flipped_tops: [Edge]) -> List<Landing> {
  claim every bottom: Point, source: Source, top: Point {
    if @has(bottom, source) and skyline.covers(flipped_tops, top) and bottom.x == top.x {
      any landing in result {
        landing.upper == source and bottom.y + top.y <= parts(landing.distance)
      }
    }
  }

  claim every landing in result { @is_needed(landing, flipped_tops) }

  var found = List<Landing>()
  for at, top in flipped_tops {
    bottoms = @pieces.overlapping(top.left, top.right)
    for bottom in bottoms {
      invariant every piece: Edge {
        every k in 0..at {
          if @pieces.contains(piece) and piece.overlaps(flipped_tops[k]) {
            has_landing(found, piece, flipped_tops[k])
          }
        }
      }

      found.push(landing_between(bottom, top))
    }
  }

  found
}

inline fn landing_between(bottom: Edge, flipped_top: Edge) -> Landing {
  proved require bottom.overlaps(flipped_top)
  claim is_edge_cleared(bottom, flipped_top, result)

  // With 1 less, the two edges would cross at these points.
  claim bottom.has(bottom.point_at(result.column), result.upper)
    and flipped_top.has(flipped_top.point_at(result.column), result.lower)
    and bottom.point_at(result.column).y + flipped_top.point_at(result.column).y
      > parts(result.distance - 1)

  Drop { distance, column } = drop_to_clear(bottom, flipped_top)
  Landing { distance, column, upper: bottom.source, lower: flipped_top.source }
}

// The parts of an edge that are in columns where the frontier has no piece.
pub fn Frontier.overhangs(self, edge: Edge) -> List<Edge> {
  claim every point: Point {
    if edge.covers(point) and not @spans(point.x) { skyline.covers(result, point) }
  }

  claim every point: Point, source: Source {
    if skyline.has(result, point, source) { edge.has(point, source) }
  }

  var found = List<Edge>()
  var start: Int = edge.left  // The columns before this one are done.
  for piece in @pieces.overlapping(edge.left, edge.right) {
    invariant edge.left <= start and every point: Point {
      if point.x < start and edge.covers(point) and not @spans(point.x) {
        skyline.covers(found, point)
      }
    }

    if start < piece.left { found.push(edge.between(start, piece.left - 1)) }
    start = piece.right + 1
  }

  if start <= edge.right { found.push(edge.between(start, edge.right)) }
  found
}

// Whether the frontier has a piece in any of an edge's columns.
pub fn Frontier.meets(self, edge: Edge) -> Bool {
  claim result == any x in edge.left..=edge.right { @spans(x) }

  prove every piece: Edge {
    if @pieces.contains(piece) and piece.overlaps(edge) { @spans(max(piece.left, edge.left)) }
  }

  @pieces.meet(edge.left, edge.right)
}

// The claims are written in terms of these definitions, which are never compiled.

// Whether the frontier has a piece in a column.
pub spec fn Frontier.spans(self, x: Int) -> Bool {
  any piece: Edge { @pieces.contains(piece) and piece.spans(x) }
}

// Whether a point is on the frontier, or straight above it.
pub spec fn Frontier.covers(self, point: Point) -> Bool {
  any piece: Edge { @pieces.contains(piece) and piece.covers(point) }
}

// Whether a point is on the frontier, in a piece that's from `source`.
pub spec fn Frontier.has(self, point: Point, source: Source) -> Bool {
  any piece: Edge { @pieces.contains(piece) and piece.has(point, source) }
}

// The frontier has the edges in their columns, and is as it was before in all the others.
pub spec fn Frontier.is_overlaid(self, before: Frontier, edges: [Edge]) -> Bool {
  every point: Point, source: Source {
    @has(point, source)
      == (skyline.has(edges, point, source)
        or (before.has(point, source) and not any edge in edges { edge.spans(point.x) }))
  }
}

// If two points are in the same column, the landing moves the top one to the bottom one or past it.
pub spec fn is_point_cleared(bottom: Point, flipped_top: Point, landing: Landing?) -> Bool {
  bottom.x != flipped_top.x
    or (landing is some(found) and bottom.y + flipped_top.y <= parts(found.distance))
}

// The same, in every column that two edges share.
spec fn is_edge_cleared(bottom: Edge, flipped_top: Edge, landing: Landing?) -> Bool {
  every x: Int {
    if bottom.spans(x) and flipped_top.spans(x) {
      landing is some(found)
        and bottom.line.y_at(x) + flipped_top.line.y_at(x) <= parts(found.distance)
    }
  }
}

// With 1 less, the two edges that the landing names would cross in its column.
pub spec fn Frontier.is_needed(self, landing: Landing, flipped_tops: [Edge]) -> Bool {
  any bottom: Point, top: Point {
    @has(bottom, landing.upper)
      and skyline.has(flipped_tops, top, landing.lower)
      and bottom.x == landing.column
      and top.x == landing.column
      and bottom.y + top.y > parts(landing.distance - 1)
  }
}

spec fn has_landing(landings: [Landing], bottom: Edge, flipped_top: Edge) -> Bool {
  any landing in landings {
    landing.upper == bottom.source and is_edge_cleared(bottom, flipped_top, landing)
  }
}

pub proof fn Frontier.columns_have_points(self) {
  claim every x: Int {
    if @spans(x) {
      any point: Point, source: Source { point.x == x and @has(point, source) and @covers(point) }
    }
  } by {
    prove every piece: Edge {
      if @pieces.contains(piece) and piece.spans(x) {
        @has(piece.point_at(x), piece.source) and @covers(piece.point_at(x))
      }
    }
  }
}

// A merged skyline starts and ends in columns that one of the two had.
proof fn merging_keeps_span(run: [Edge], touched: [Edge], merged: [Edge]) {
  require not run.is_empty(), skyline.covers(merged, run[0].point_at(run[0].left))
  require every point: Point, source: Source {
    if skyline.has(merged, point, source) {
      skyline.has(run, point, source) or skyline.has(touched, point, source)
    }
  }

  claim not merged.is_empty() and every x in [merged[0].left, merged[merged.size - 1].right] {
    (any edge in run { edge.spans(x) }) or any edge in touched { edge.spans(x) }
  }

  (first, last) = (merged[0], merged[merged.size - 1])
  prove skyline.has(merged, first.point_at(first.left), first.source)
  prove skyline.has(merged, last.point_at(last.right), last.source)
}
