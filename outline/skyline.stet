// A skyline is the lower outline of a set of edges: a list of pieces, from left to right, that has
// the lowest edge in each column. It has no piece where there's no edge. For an upper outline, turn
// the edges upside down first.

import ./edges { Column, Edge, Point, Source, last_column }

// Builds the skyline of edges that are in any order, in about n log n steps.
pub fn of(edges: [Edge]) -> List<Edge> {
  // No edge is lower than the skyline, and every point of the skyline is on an edge.
  claim is_ordered(result)
  claim every point: Point {
    if covers(edges, point) { covers(result, point) }
  }

  claim every point: Point, source: Source {
    if has(result, point, source) { has(edges, point, source) }
  }

  decreases edges.size

  if every i in 1..edges.size { edges[i - 1].right < edges[i].left } { return copy edges }

  half = edges.size / 2
  merge(of(edges[..half]), of(edges[half..]))
}

// The skyline of two skylines together. Where they run level with each other, it has the first.
pub fn merge(first: [Edge], second: [Edge]) -> List<Edge> {
  proved require is_ordered(first), is_ordered(second)
  claim terminates
  claim is_ordered(result)
  claim every point: Point {
    if covers(first, point) or covers(second, point) { covers(result, point) }
  }

  claim every point: Point, source: Source {
    if has(result, point, source) { has(first, point, source) or has(second, point, source) }
  }

  var merged = List<Edge>(), i = 0, j = 0
  merged.reserve(first.size + second.size)
  var start = -last_column  // The columns before this one are done.
  while i < first.size or j < second.size {
    invariant is_split_at(first, i, start) and is_split_at(second, j, start)
    invariant every point: Point {
      if point.x < start and (covers(first, point) or covers(second, point)) {
        covers(merged, point)
      }
    }

    decreases last_column + 1 - start

    piece = if j == second.size {
      rest_of(first[i], start)
    } else if i == first.size {
      rest_of(second[j], start)
    } else {
      first_piece(rest_of(first[i], start), rest_of(second[j], start))
    }

    append(edit merged, piece)
    start = piece.right + 1
    if i < first.size and first[i].right < start { i += 1 }
    if j < second.size and second[j].right < start { j += 1 }

    copy_until(second.get(j)?.left, first, edit i, edit start, edit merged)
    copy_until(first.get(i)?.left, second, edit j, edit start, edit merged)
  }

  merged
}

// Copies the whole pieces that come next, up to the column where the other skyline resumes. Most
// pieces have nothing to be compared with, and this is several times as fast for those.
inline fn copy_until(
  limit: Column?,
  pieces: [Edge],
  edit next: Int,
  edit start: Int,
  edit merged: List<Edge>,
) {
  proved require is_ordered(pieces), is_split_at(pieces, next, start)
  proved require is_ordered(merged), every each in merged { each.right < start }
  claim is_split_at(pieces, next, start) and old start <= start
  claim start == old start or (start <= last_column + 1 and start <= (limit else start))
  claim is_ordered(merged) and every each in merged { each.right < start }
  claim old next <= next and identical(merged, old merged + pieces[old next..next])

  while pieces.get(next) is some(piece)
      and start <= piece.left
      and piece.right < (limit else last_column + 1) {
    decreases pieces.size - next

    merged.push(piece)
    start = piece.right + 1
    next += 1
  }
}

fn rest_of(edge: Edge, start: Column) -> Edge {
  proved require start <= edge.right

  edge.between(max(edge.left, start), edge.right)
}

// The leftmost piece of the skyline of two edges. It never goes past the end of either.
fn first_piece(a: Edge, b: Edge) -> Edge {
  claim result.left == min(a.left, b.left) and result.right <= min(a.right, b.right)
  claim every point: Point {
    if point.x <= result.right and (a.covers(point) or b.covers(point)) { result.covers(point) }
  }

  claim every point: Point, source: Source {
    if result.has(point, source) { a.has(point, source) or b.has(point, source) }
  }

  if a.left < b.left { return a.between(a.left, min(a.right, b.left - 1)) }
  if b.left < a.left { return b.between(b.left, min(b.right, a.left - 1)) }
  (lower, higher) = if a.line.reaches(b.line, a.left) { (a, b) } else { (b, a) }
  lower.between(a.left, lower.line.last_reaching(higher.line, a.left, min(a.right, b.right)))
}

// Adds a piece, or lengthens the last one if this continues it. Otherwise each hidden edge would
// leave a cut in the edge that hides it.
fn append(edit pieces: List<Edge>, piece: Edge) {
  proved require is_ordered(pieces), every before in pieces { before.right < piece.left }
  claim is_ordered(pieces) and every each in pieces { each.right <= piece.right }
  claim every point: Point {
    if covers(old pieces, point) or piece.covers(point) { covers(pieces, point) }
  }

  claim every point: Point, source: Source {
    if has(pieces, point, source) { has(old pieces, point, source) or piece.has(point, source) }
  }

  if pieces.last() is some(last) and continues(last, piece) {
    pieces[pieces.size - 1] = Edge { ..last, right: piece.right }
  } else {
    pieces.push(piece)
  }
}

fn continues(before: Edge, after: Edge) -> Bool {
  before.right + 1 == after.left and before.source == after.source and before.line == after.line
}

// The claims are written in terms of these definitions, which are never compiled.

// The pieces go from left to right, and no two share a column.
pub spec fn is_ordered(pieces: [Edge]) -> Bool {
  every j in 0..pieces.size {
    every i in 0..j { pieces[i].right < pieces[j].left }
  }
}

pub spec fn covers(edges: [Edge], point: Point) -> Bool {
  any edge in edges { edge.covers(point) }
}

pub spec fn has(edges: [Edge], point: Point, source: Source) -> Bool {
  any edge in edges { edge.has(point, source) }
}

// The pieces before `next` end before column `start`, and the rest don't.
spec fn is_split_at(pieces: [Edge], next: Int, start: Int) -> Bool {
  0 <= next <= pieces.size and every k in 0..pieces.size { (k < next) == (pieces[k].right < start) }
}
