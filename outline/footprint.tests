import ./samples { Sample, edges_of, lowest }

test "a footprint has the columns that were added" (samples: List<Sample>) {
  edges = edges_of(samples)
  var footprint = Footprint()
  for edge in edges { footprint.add(edge.left, edge.right) }
  for column in -13..=13 {
    expect footprint.meets(column, column) == (lowest(edges, column) is not none)
  }

  expect footprint.meets(-13, 13) == not edges.is_empty()
}
