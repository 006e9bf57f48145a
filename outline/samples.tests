// Small edges for tests, and a plain way to find their outline.

import ./edges { Edge, Line, Source }

// The range is narrow so that edges often overlap, cross and tie.
pub type Small = Int where -12 <= it <= 12
pub data Sample { x1: Small, y1: Small, x2: Small, y2: Small }

pub fn edge(left: Int, y_left: Int, right: Int, y_right: Int, index: Size = 0) -> Edge {
  line = Line { x: left, y: y_left, rise: y_right - y_left, run: max(right - left, 1) }
  Edge { left, right, line, source: Source { row: 0, index } }
}

pub fn edges_of(samples: [Sample]) -> List<Edge> {
  List.filled_by(samples.size, index => {
    sample = samples[index]
    edge(min(sample.x1, sample.x2), sample.y1, max(sample.x1, sample.x2), sample.y2, index)
  })
}

// Every run from 1 to 24 divides this, so y is a whole number of these parts in every column.
pub const parts_per_unit = 5_354_228_880

// The y of the lowest edge in a column, in parts.
pub fn lowest(edges: [Edge], column: Int) -> Int? {
  edges
    .filter(each => each.left <= column <= each.right)
    .map(each => {
      line = each.line
      line.y * parts_per_unit + line.rise * (column - line.x) * (parts_per_unit / line.run)
    })
    .max()
}

pub fn are_left_to_right(pieces: [Edge]) -> Bool {
  every i in 1..pieces.size { pieces[i - 1].right < pieces[i].left }
}
