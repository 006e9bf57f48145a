import random
import ./samples { edge }

// Up to 100 pieces in order, with gaps between some. A few are wide enough to span several chunks.
fn draw_pieces(edit rng: random.Rng, index: Size) -> List<Edge> {
  var drawn = List<Edge>(), left = rng.below(2000)
  for _ in 0..=rng.below(if rng.chance(0.2) { 100 } else { 3 }) {
    right = left + rng.below(if rng.chance(0.01) { 500 } else { 3 })
    drawn.push(edge(left, 0, right, 0, index))
    left = right + 1 + rng.below(2)
  }

  drawn
}

test "pieces are replaced and found as in one plain list" (seed: Int) {
  var rng = random.new(seed), pieces = Pieces(), plain = List<Edge>()
  for turn in 0..60 {
    added = draw_pieces(edit rng, turn)
    pieces.replace(added)
    plain = plain.filter(piece => piece.right < added[0].left)
      + added
      + plain.filter(piece => piece.left > added[added.size - 1].right)
    expect pieces.overlapping(-last_column, last_column) == plain

    left = rng.below(2500)
    right = left + rng.below(if rng.chance(0.5) { 300 } else { 3 })
    found = plain.filter(piece => piece.left <= right and left <= piece.right)
    expect pieces.overlapping(left, right) == found
    expect pieces.meet(left, right) == not found.is_empty()

    // The speed depends on this.
    expect pieces.chunks.values().all(chunk => 0 < chunk.size <= longest_chunk)
  }
}

test "pieces may be in the first and last columns" {
  var pieces = Pieces()
  ends = [-last_column, last_column].map(x => edge(x, 0, x, 0))
  for end in ends { pieces.replace([end]) }
  expect pieces.overlapping(-last_column, last_column) == ends
  expect not pieces.meet(1 - last_column, last_column - 1)
}
