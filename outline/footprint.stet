// A set of columns. It's kept as a frontier of edges that all lie on one line and have one
// source, so those that overlap join into one piece.

import ./edges { Column, Edge, Line, no_source }
import ./frontier { Frontier }

pub type Footprint { frontier: Frontier }

pub fn Footprint.new() -> Footprint {
  claim every x: Int { not result.spans(x) }

  Footprint { frontier: Frontier() }
}

// Adds the columns from `left` to `right`, including both.
pub fn Footprint.add(edit self, left: Column, right: Column) {
  proved require left <= right
  claim every x: Int { @spans(x) == ((old self).spans(x) or left <= x <= right) }

  spec before = @frontier
  edge = edge_over(left, right)
  @frontier.add([edge])
  proof before.columns_have_points()
  proof @frontier.columns_have_points()
  prove every x in left..=right { @frontier.covers(edge.point_at(x)) }
}

// Whether it has any of the columns from `left` to `right`.
pub fn Footprint.meets(self, left: Column, right: Column) -> Bool {
  proved require left <= right
  claim result == any x in left..=right { @spans(x) }

  @frontier.meets(edge_over(left, right))
}

fn edge_over(left: Column, right: Column) -> Edge {
  proved require left <= right

  Edge { left, right, line: Line { x: 0, y: 0 }, source: no_source }
}

pub spec fn Footprint.spans(self, x: Int) -> Bool { @frontier.spans(x) }
