// A skyline is the lower outline of a set of edges: a list of pieces, from left to right, that has
// the lowest edge in each column. It has no piece where there's no edge. For an upper outline, turn
// the edges upside down first.

import ./edges { Column, Edge, last_column }

// Builds the skyline of edges that are in any order, in O(n log n) time.
pub fn of(edges: [Edge]) -> List<Edge> {
  if edges.size <= 1 { return copy edges }
  half = edges.size / 2
  merge(of(edges[..half]), of(edges[half..]))
}

// The skyline of two skylines together.
pub fn merge(first: [Edge], second: [Edge]) -> List<Edge> {
  var merged = List<Edge>(), i = 0, j = 0
  var start = -last_column  // The columns before this one are done.
  while i < first.size or j < second.size {
    piece = if j == second.size {
      rest_of(first[i], start)
    } else if i == first.size {
      rest_of(second[j], start)
    } else {
      first_piece(rest_of(first[i], start), rest_of(second[j], start))
    }

    append(edit merged, piece)
    start = piece.right + 1
    if i < first.size and first[i].right < start { i += 1 }
    if j < second.size and second[j].right < start { j += 1 }
  }

  merged
}

fn rest_of(edge: Edge, start: Column) -> Edge { edge.between(max(edge.left, start), edge.right) }

// The leftmost piece of the skyline of two edges. It never goes past the end of either.
fn first_piece(a: Edge, b: Edge) -> Edge {
  if a.left < b.left { return a.between(a.left, min(a.right, b.left - 1)) }
  if b.left < a.left { return b.between(b.left, min(b.right, a.left - 1)) }
  (lower, higher) = if a.line.reaches(b.line, a.left) { (a, b) } else { (b, a) }
  lower.between(a.left, lower.line.last_reaching(higher.line, a.left, min(a.right, b.right)))
}

// Adds a piece, or lengthens the last one if this continues it. Otherwise each hidden edge would
// leave a cut in the edge that hides it.
fn append(edit pieces: List<Edge>, piece: Edge) {
  if pieces.last() is some(last) and continues(last, piece) {
    pieces[pieces.size - 1] = last.between(last.left, piece.right)
  } else {
    pieces.push(piece)
  }
}

fn continues(before: Edge, after: Edge) -> Bool {
  before.right + 1 == after.left and before.source == after.source and before.line == after.line
}
