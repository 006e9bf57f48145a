import ./samples { edge }

test "crossing lines change places between two columns" {
  falling = edge(0, 10, 10, 0).line
  expect falling.last_reaching(edge(0, 0, 10, 9).line, 0, 10) == 5
  expect falling.last_reaching(edge(0, 0, 10, 11).line, 0, 10) == 4
}

test "a line still reaches another in the column where they meet" {
  expect edge(0, 10, 10, 0).line.last_reaching(edge(0, 0, 10, 10).line, 0, 10) == 5
}

test "a line that stays below another reaches it to the end" {
  expect edge(0, 10, 10, 5).line.last_reaching(edge(0, 0, 10, 5).line, 0, 10) == 10
}

test "a drop is set by the worse end of the shared columns" {
  expect drop_to_clear(edge(0, 0, 10, 10), edge(2, 1, 6, 1)) == Drop { distance: 7, column: 6 }
  expect drop_to_clear(edge(0, 10, 10, 0), edge(2, 1, 6, 1)) == Drop { distance: 9, column: 2 }
}

test "a drop is rounded up once, after the two fractions are added" {
  expect drop_to_clear(edge(0, 0, 3, 1), edge(-1, 0, 1, 0)).distance == 1
  expect drop_to_clear(edge(0, -5, 3, -4), edge(-1, 0, 1, 0)).distance == -4

  // In column 1, these are at 1/3 and 2/3.
  expect drop_to_clear(edge(0, 0, 3, 1), edge(0, 0, 3, 2).between(0, 1)).distance == 1
}

test "slopes that differ by less than a float could show are told apart" {
  far = 1_000_000_000
  a = edge(-far, -far, far, far - 1).moved_down(1 << 60).line
  b = edge(-far, -far, far - 1, far - 2).moved_down(1 << 60).line
  expect a.reaches(b, 1 - far) and not b.reaches(a, 1 - far)
}
