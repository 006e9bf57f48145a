import ./samples { Sample, are_left_to_right, edge, edges_of, lowest }

fn spans(pieces: [Edge]) -> List<(Int, Int, Int)> {
  pieces.map(piece => (Int(piece.source.index), Int(piece.left), Int(piece.right)))
}

test "a skyline has the lowest edge in every column" (samples: List<Sample>) {
  edges = edges_of(samples)
  pieces = of(edges)
  expect are_left_to_right(pieces)
  for column in -13..=13 { expect lowest(pieces, column) == lowest(edges, column) }
  for piece in pieces {
    whole = edges[piece.source.index]
    expect piece.line == whole.line and whole.left <= piece.left and piece.right <= whole.right
  }
}

test "crossing slopes each give a piece" {
  expect spans(of([edge(0, 10, 10, 0, 0), edge(0, 0, 10, 9, 1)])) == [(0, 0, 5), (1, 6, 10)]
}

test "hidden edges leave no cuts" {
  edges = [edge(2, 1, 3, 1, 0), edge(0, 5, 10, 5, 1), edge(6, 0, 8, 4, 2)]
  expect spans(of(edges)) == [(1, 0, 10)]
}

test "an edge with no width keeps its column" {
  edges = [edge(0, 0, 10, 0, 0), edge(4, 7, 4, 7, 1)]
  expect spans(of(edges)) == [(0, 0, 3), (1, 4, 4), (0, 5, 10)]
}
