// The lower outline of all that has been placed so far. It's a skyline that grows a piece at a
// time, so it's kept in a sorted map, where a change costs only as much as the pieces that it
// touches.

import sorted { SortedMap }
import ./edges { Column, Edge, Source, drop_to_clear }
import ./skyline

// Each piece is kept under its right column.
pub type Frontier { pieces: SortedMap<Int, Edge> }

// How far something has to move down to clear a frontier, and the two edges that then meet.
pub data Landing { distance: Int, column: Column, upper: Source, lower: Source }

pub fn Frontier.new() -> Frontier { Frontier { pieces: SortedMap.new() } }

// Takes in the lower outline of something that has been placed.
pub fn Frontier.add(edit self, bottoms: [Edge]) {
  for bottom in bottoms { @add_edge(bottom) }
}

fn Frontier.add_edge(edit self, bottom: Edge) {
  touched = @overlapping(bottom)
  for piece in touched { _ = @pieces.remove(piece.right) }
  for piece in skyline.merge(touched, [bottom]) { _ = @pieces.put(piece.right, piece) }
}

// Where an upper outline, given upside down, first clears the frontier as it moves down. If it
// meets the frontier in several places, this names the first. Returns none if they share no column.
pub fn Frontier.landing(self, flipped_tops: [Edge]) -> Landing? {
  var furthest: Landing? = none
  for top in flipped_tops {
    for bottom in @overlapping(top) {
      drop = drop_to_clear(bottom, top)
      if furthest is some(found) and found.distance >= drop.distance { continue }
      furthest = Landing {
        distance: drop.distance,
        column: drop.column,
        upper: bottom.source,
        lower: top.source,
      }
    }
  }

  furthest
}

// The pieces that share a column with an edge, from left to right.
fn Frontier.overlapping(self, edge: Edge) -> List<Edge> {
  var found = List<Edge>()
  for entry in @pieces.iter().at_least(edge.left) {
    if entry.value.left > edge.right { break }
    found.push(entry.value)
  }

  found
}
