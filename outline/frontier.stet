// The lower outline of all that has been placed so far. It's a skyline that grows a piece at a
// time, so it's kept in a sorted map, where a change costs only as much as the pieces that it
// touches.

import sorted { Entry, SortedMap }
import ./edges { Column, Distance, Edge, Point, Source, drop_to_clear }
import ./fractions { parts }
import ./skyline

// Each piece is kept under its right column. The map moves its entries about as it changes, so a
// large one is much faster if they're small.
type Pieces = SortedMap<Int, Box<Edge>>

pub type Frontier { pieces: Pieces }
  claim is_skyline(@pieces)

// How far something has to move down to clear a frontier, and the two edges that then meet.
pub data Landing { distance: Distance, column: Column, upper: Source, lower: Source }

pub fn Frontier.new() -> Frontier {
  claim every point: Point, source: Source { not result.has(point, source) }
  claim every x: Int { not result.spans(x) }

  Frontier { pieces: SortedMap.new() }
}

// Takes in the lower outline of something that has been placed.
pub fn Frontier.add(edit self, bottoms: [Edge]) {
  claim every point: Point {
    if (old self).covers(point) or skyline.covers(bottoms, point) { @covers(point) }
  }

  claim every point: Point, source: Source {
    if @has(point, source) {
      (old self).has(point, source) or skyline.has(bottoms, point, source)
    }
  }

  // Edges that follow on from each other go in together, which saves a search for each.
  var start: Size = 0
  while start < bottoms.size {
    invariant every point: Point {
      if (old self).covers(point) or skyline.covers(bottoms[..start], point) { @covers(point) }
    }

    decreases bottoms.size - start

    end = run_end(bottoms, start)
    @add_run(bottoms[start..end])
    start = end
  }
}

// The first edge after `start` that doesn't begin in the column after the one before it ends.
fn run_end(edges: [Edge], start: Size) -> Size {
  proved require start < edges.size
  claim start < result <= edges.size and skyline.is_ordered(edges[start..result])

  var end = start + 1
  while end < edges.size and edges[end].left == edges[end - 1].right + 1 { end += 1 }
  proof skyline.neighbors_give_order(edges[start..end])
  end
}

fn Frontier.add_run(edit self, run: [Edge]) {
  proved require not run.is_empty(), skyline.is_ordered(run)
  claim every point: Point {
    if (old self).covers(point) or skyline.covers(run, point) { @covers(point) }
  }

  claim every point: Point, source: Source {
    if @has(point, source) {
      (old self).has(point, source) or skyline.has(run, point, source)
    }
  }

  touched = @overlapping(run[0].left, run[run.size - 1].right)

  // The new edges go first so that they win ties. Otherwise the pieces that are level with them
  // would stay, to be compared with every later edge too.
  merged = skyline.merge(run, touched)
  remove_all(edit @pieces, touched)

  // The new pieces only have columns that the old ones or the run had, and those are now free.
  prove every piece in merged {
    every other: Edge {
      if holds(@pieces, other) { not piece.overlaps(other) }
    }
  } by {
    stays_apart(touched, run, merged, piece, other)
  }

  put_all(edit @pieces, merged)
}

// Takes in an outline that replaces whatever was in its columns, even if that was lower.
pub fn Frontier.overlay(edit self, bottoms: [Edge]) {
  proved require skyline.is_ordered(bottoms)
  claim @is_overlaid(old self, bottoms)

  for bottom in bottoms { @overlay_edge(bottom) }
}

fn Frontier.overlay_edge(edit self, bottom: Edge) {
  claim every point: Point, source: Source {
    @has(point, source)
      == if bottom.spans(point.x) {
        bottom.has(point, source)
      } else {
        (old self).has(point, source)
      }
  }

  touched = @overlapping(bottom.left, bottom.right)
  remove_all(edit @pieces, touched)

  // Only the first and the last of those pieces can stick out past the new edge.
  if touched.first() is some(first) and first.left < bottom.left {
    put_all(edit @pieces, [first.between(first.left, bottom.left - 1)])
  }

  if touched.last() is some(last) and last.right > bottom.right {
    put_all(edit @pieces, [last.between(bottom.right + 1, last.right)])
  }

  put_all(edit @pieces, [bottom])
}

fn remove_all(edit pieces: Pieces, gone: [Edge]) {
  proved require is_skyline(pieces), every piece in gone { holds(pieces, piece) }
  claim is_skyline(pieces)
  claim every edge: Edge {
    holds(pieces, edge) == (holds(old pieces, edge) and not gone.has(edge))
  }

  for at, piece in gone {
    invariant is_skyline(pieces)
    invariant every edge: Edge {
      holds(pieces, edge) == (holds(old pieces, edge) and not gone[..at].has(edge))
    }

    _ = pieces.remove(piece.right)
  }
}

fn put_all(edit pieces: Pieces, added: [Edge]) {
  proved require is_skyline(pieces), skyline.is_ordered(added)
  proved require every piece in added {
    every other: Edge {
      if holds(pieces, other) { not piece.overlaps(other) }
    }
  }

  claim is_skyline(pieces)
  claim every edge: Edge {
    holds(pieces, edge) == (holds(old pieces, edge) or added.has(edge))
  }

  for at, piece in added {
    invariant is_skyline(pieces)
    invariant every edge: Edge {
      holds(pieces, edge) == (holds(old pieces, edge) or added[..at].has(edge))
    }

    _ = pieces.put(piece.right, Box.of(piece))
  }
}

// Where an upper outline, given upside down, first clears the frontier as it moves down. If it
// meets the frontier in several places, this names the first. Returns none if they share no column.
pub fn Frontier.landing(self, flipped_tops: [Edge]) -> Landing? {
  claim every bottom: Point, top: Point {
    if @covers(bottom) and skyline.covers(flipped_tops, top) { is_cleared(bottom, top, result) }
  }

  claim if result is some(found) { @is_needed(found, flipped_tops) }

  var furthest: Landing? = none
  for at, top in flipped_tops {
    bottoms = @overlapping(top.left, top.right)
    for seen, bottom in bottoms {
      invariant every piece: Edge {
        every k in 0..at {
          if holds(@pieces, piece) { are_clear(piece, flipped_tops[k], furthest) }
        }
      }

      invariant every k in 0..seen { are_clear(bottoms[k], top, furthest) }

      drop = drop_to_clear(bottom, top)
      if furthest is some(found) and found.distance >= drop.distance { continue }
      prove @has(bottom.point_at(drop.column), bottom.source)
      prove skyline.has(flipped_tops, top.point_at(drop.column), top.source)
      furthest = Landing {
        distance: drop.distance,
        column: drop.column,
        upper: bottom.source,
        lower: top.source,
      }
    }
  }

  furthest
}

// Where an upper outline, given upside down, would land on each piece if there were no others.
pub fn Frontier.landings(self, flipped_tops: [Edge]) -> List<Landing> {
  claim every bottom: Point, source: Source, top: Point {
    if @has(bottom, source) and skyline.covers(flipped_tops, top) and bottom.x == top.x {
      any landing in result {
        landing.upper == source and bottom.y + top.y <= parts(landing.distance)
      }
    }
  }

  claim every landing in result { @is_needed(landing, flipped_tops) }

  var found = List<Landing>()
  for at, top in flipped_tops {
    bottoms = @overlapping(top.left, top.right)
    for seen, bottom in bottoms {
      invariant every piece: Edge {
        every k in 0..at {
          if holds(@pieces, piece) and piece.overlaps(flipped_tops[k]) {
            has_landing(found, piece, flipped_tops[k])
          }
        }
      }

      invariant every k in 0..seen { has_landing(found, bottoms[k], top) }

      drop = drop_to_clear(bottom, top)
      prove @has(bottom.point_at(drop.column), bottom.source)
      prove skyline.has(flipped_tops, top.point_at(drop.column), top.source)
      found.push(Landing {
        distance: drop.distance,
        column: drop.column,
        upper: bottom.source,
        lower: top.source,
      })
    }
  }

  found
}

// The parts of an edge that are in columns where the frontier has no piece.
pub fn Frontier.overhangs(self, edge: Edge) -> List<Edge> {
  claim every point: Point {
    if edge.covers(point) and not @spans(point.x) { skyline.covers(result, point) }
  }

  claim every point: Point, source: Source {
    if skyline.has(result, point, source) { edge.has(point, source) }
  }

  var found = List<Edge>()
  var start: Int = edge.left  // The columns before this one are done.
  for piece in @overlapping(edge.left, edge.right) {
    invariant edge.left <= start and every point: Point {
      if point.x < start and edge.covers(point) and not @spans(point.x) {
        skyline.covers(found, point)
      }
    }

    if start < piece.left { found.push(edge.between(start, piece.left - 1)) }
    start = piece.right + 1
  }

  if start <= edge.right { found.push(edge.between(start, edge.right)) }
  found
}

// Whether any piece shares a column with an edge. This looks at one piece, however many do.
pub fn Frontier.meets(self, edge: Edge) -> Bool {
  claim result == any x in edge.left..=edge.right { @spans(x) }

  var onward = @pieces.iter().at_least(edge.left)
  proof entries_are_in_order(@pieces, edge.left, onward.entries())
  entry = onward.next() else return false
  prove @spans(max(entry.value.left, edge.left))
  entry.value.left <= edge.right
}

// The pieces that have any of the columns from `left` to `right`, in order.
fn Frontier.overlapping(self, left: Column, right: Column) -> List<Edge> {
  claim skyline.is_ordered(result)
  claim every piece in result {
    holds(@pieces, piece) and piece.left <= right and left <= piece.right
  }

  claim every piece: Edge {
    if holds(@pieces, piece) and piece.left <= right and left <= piece.right { result.has(piece) }
  }

  var found = List<Edge>()
  onward = @pieces.iter().at_least(left)
  spec entries = onward.entries()
  proof entries_are_in_order(@pieces, left, entries)
  for entry in onward {
    invariant found.size <= entries.size and identical(_rest.entries(), entries[found.size..])
    invariant every i in 0..found.size { found[i] == entries[i].value and found[i].left <= right }

    if entry.value.left > right { break }
    found.push(entry.value)
  }

  found
}

// The claims are written in terms of these definitions, which are never compiled.

// Whether the frontier has a piece in a column.
pub spec fn Frontier.spans(self, x: Int) -> Bool {
  any piece: Edge { holds(@pieces, piece) and piece.spans(x) }
}

// Whether a point is on the frontier, or straight above it.
pub spec fn Frontier.covers(self, point: Point) -> Bool {
  any piece: Edge { holds(@pieces, piece) and piece.covers(point) }
}

// Whether a point is on the frontier, in a piece that's from `source`.
pub spec fn Frontier.has(self, point: Point, source: Source) -> Bool {
  any piece: Edge { holds(@pieces, piece) and piece.has(point, source) }
}

// The frontier has the edges in their columns, and is as it was before in all the others.
pub spec fn Frontier.is_overlaid(self, before: Frontier, edges: [Edge]) -> Bool {
  every point: Point, source: Source {
    @has(point, source)
      == (skyline.has(edges, point, source)
        or (before.has(point, source) and not any edge in edges { edge.spans(point.x) }))
  }
}

// If two points are in the same column, the landing moves the top one to the bottom one or past it.
pub spec fn is_cleared(bottom: Point, flipped_top: Point, landing: Landing?) -> Bool {
  bottom.x != flipped_top.x
    or (landing is some(found) and bottom.y + flipped_top.y <= parts(found.distance))
}

// With 1 less, the two edges that the landing names would cross in its column.
pub spec fn Frontier.is_needed(self, landing: Landing, flipped_tops: [Edge]) -> Bool {
  any bottom: Point, top: Point {
    @has(bottom, landing.upper)
      and skyline.has(flipped_tops, top, landing.lower)
      and bottom.x == landing.column
      and top.x == landing.column
      and bottom.y + top.y > parts(landing.distance - 1)
  }
}

spec fn are_clear(bottom: Edge, flipped_top: Edge, landing: Landing?) -> Bool {
  every x: Int {
    if bottom.spans(x) and flipped_top.spans(x) {
      landing is some(found)
        and bottom.line.y_at(x) + flipped_top.line.y_at(x) <= parts(found.distance)
    }
  }
}

spec fn has_landing(landings: [Landing], bottom: Edge, flipped_top: Edge) -> Bool {
  any landing in landings {
    landing.upper == bottom.source and are_clear(bottom, flipped_top, landing)
  }
}

spec fn holds(pieces: Pieces, piece: Edge) -> Bool { pieces.get(piece.right) == piece }

spec fn is_skyline(pieces: Pieces) -> Bool {
  pieces.is_valid()
    and (every key: Int {
      if pieces.get(key) is some(piece) { piece.right == key }
    })
    and every a: Edge, b: Edge {
      if holds(pieces, a) and holds(pieces, b) and a.overlaps(b) { a == b }
    }
}

pub proof fn Frontier.columns_have_points(self) {
  claim every x: Int {
    if @spans(x) {
      any point: Point, source: Source { point.x == x and @has(point, source) and @covers(point) }
    }
  } by {
    prove every piece: Edge {
      if holds(@pieces, piece) and piece.spans(x) {
        @has(piece.point_at(x), piece.source) and @covers(piece.point_at(x))
      }
    }
  }
}

proof fn stays_apart(touched: [Edge], run: [Edge], merged: [Edge], piece: Edge, other: Edge) {
  require every point: Point, source: Source {
    if skyline.has(merged, point, source) {
      skyline.has(touched, point, source) or skyline.has(run, point, source)
    }
  }

  claim if merged.has(piece) and piece.overlaps(other) {
    (any each in run { each.overlaps(other) }) or any each in touched { each.overlaps(other) }
  }

  x = max(piece.left, other.left)
  if merged.has(piece) and piece.overlaps(other) {
    prove skyline.has(merged, piece.point_at(x), piece.source)
  }
}

// The entries from a key onward are the pieces that end there or later, from left to right.
proof fn entries_are_in_order(pieces: Pieces, key: Int, entries: [Entry<Int, Box<Edge>>]) {
  require is_skyline(pieces), identical(entries, sorted.entries_from(pieces.entries(), key))
  require every entry in entries {
    entry.key >= key and sorted.has_entry(pieces.entries(), entry)
  }

  require every entry in pieces.entries() { entry.key < key or sorted.has_entry(entries, entry) }
  claim every entry in entries { holds(pieces, entry.value) and entry.value.right >= key }
  claim every j in 0..entries.size {
    every i in 0..j { entries[i].value.right < entries[j].value.left }
  }

  claim every piece: Edge {
    if holds(pieces, piece) and piece.right >= key {
      any entry in entries { entry.value == piece }
    }
  }

  pieces.is_ascending_when_valid()
  unfold sorted.is_ascending(pieces.entries())
  unfold sorted.entries_from(pieces.entries(), key)
  prove every entry in pieces.entries() { pieces.get(entry.key) == entry.value }
}
