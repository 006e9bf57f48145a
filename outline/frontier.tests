import ./edges { last_column }
import ./samples { Sample, are_left_to_right, edge, edges_of, lowest, parts_per_unit }

fn Frontier.edges(self) -> List<Edge> { @pieces.overlapping(-last_column, last_column) }

test "a frontier keeps the lowest edge in every column" (samples: List<Sample>) {
  edges = edges_of(samples)
  var frontier = Frontier()
  frontier.add(edges)
  pieces = frontier.edges()
  expect are_left_to_right(pieces)
  for column in -13..=13 { expect lowest(pieces, column) == lowest(edges, column) }
}

test "a whole skyline is added as its edges would be" (placed: List<Sample>, more: List<Sample>) {
  var frontier = Frontier()
  frontier.add(edges_of(placed))
  frontier.add(skyline.of(edges_of(more)))
  expect are_left_to_right(frontier.edges())
  for column in -13..=13 {
    expect lowest(frontier.edges(), column) == lowest(edges_of(placed + more), column)
  }
}

test "a landing is set by the worst column" (placed: List<Sample>, arriving: List<Sample>) {
  (bottoms, tops) = (edges_of(placed), edges_of(arriving))
  var frontier = Frontier(), distances = List<Int>()
  frontier.add(bottoms)
  for column in -12..=12 {
    if lowest(bottoms, column) is some(bottom) and lowest(tops, column) is some(top) {
      distances.push((bottom + top).ceil_div(parts_per_unit))
    }
  }

  expect frontier.furthest_landing(tops)?.distance == distances.max()
}

test "a landing names the two edges that meet" {
  var frontier = Frontier()
  frontier.add([edge(0, 1, 9, 1, 0), edge(4, 1, 6, 5, 1)])
  landing =
    frontier.furthest_landing([edge(0, 2, 3, 2, 7), edge(5, 0, 9, 0, 8)]) else panic("they overlap")
  expect (landing.distance, landing.column) == (5, 6)
  expect (landing.upper.index, landing.lower.index) == (1, 8)
}

test "what has been covered over is forgotten" {
  var frontier = Frontier()
  for n in 0..100 { frontier.add([edge(n, 0, n, 0, n)]) }
  frontier.add([edge(0, 1, 99, 1, 100)])
  expect frontier.edges().size == 1
}

test "an edge replaces the pieces that it's level with" {
  var frontier = Frontier()
  for n in 0..100 { frontier.add([edge(n, 0, n, 0, n)]) }
  frontier.add([edge(0, 0, 99, 0, 100)])
  expect frontier.edges().size == 1
}

test "an edge overhangs in just the empty columns" (placed: List<Sample>, arriving: Sample) {
  (bottoms, wide) = (edges_of(placed), edges_of([arriving]))
  var frontier = Frontier()
  frontier.add(bottoms)
  overhangs = frontier.overhangs(wide[0])
  for column in -13..=13 {
    expect lowest(overhangs, column)
      == if lowest(bottoms, column) is none { lowest(wide, column) } else { none }
  }
}

test "overlaying keeps the latest edge in every column" (samples: List<Sample>) {
  edges = edges_of(samples)
  var frontier = Frontier()
  frontier.overlay(edges)
  pieces = frontier.edges()
  expect are_left_to_right(pieces)
  for column in -13..=13 {
    latest = edges.filter(each => each.left <= column <= each.right)
    expect lowest(pieces, column) == lowest(latest.last_items(1), column)
  }
}

test "there's a landing on each piece that's in the way" {
  var frontier = Frontier()
  frontier.overlay([edge(0, 9, 9, 9, 0), edge(4, 1, 6, 5, 1), edge(20, 0, 29, 0, 2)])
  landings = frontier.all_landings([edge(0, 2, 5, 2, 7), edge(6, 0, 12, 0, 8)])
  expect landings.map(each => (each.upper.index, each.lower.index, each.distance))
    == [(0, 7, 11), (1, 7, 5), (1, 8, 5), (0, 8, 9)]
}
