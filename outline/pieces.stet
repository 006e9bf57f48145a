// The pieces of a skyline that keeps changing, stored so that a change costs only as much as the
// pieces that it touches.
//
// They're kept in short lists, called chunks, in a sorted map. With an entry for each piece, a map
// of millions would take quadratic time to grow leftward, since it shifts its list of blocks.

import sorted { Entry, SortedMap }
import ./edges { Column, Edge, last_column }
import ./skyline

// A longer chunk is cut into ones of half this size.
const longest_chunk = 32

// A chunk has the pieces between the key before its own, and its own. One is only empty while
// `replace` has its pieces out. The speed depends on that, but no claim does.
type Chunks = SortedMap<Int, List<Edge>>

// No piece is past `last_right`. Things often come from left to right, and then need no search.
pub type Pieces { chunks: Chunks, last_right: Int = -last_column }
  claim is_well_formed(@chunks)
  claim every piece: Edge {
    if contains(@chunks, piece) { piece.right <= @last_right }
  }

pub fn Pieces.new() -> Pieces {
  claim every piece: Edge { not result.contains(piece) }

  Pieces { chunks: SortedMap.new() }
}

// The pieces that have any of the columns from `left` to `right`, in order.
pub fn Pieces.overlapping(self, left: Column, right: Column) -> List<Edge> {
  proved require left <= right
  claim terminates
  claim skyline.is_ordered(result)
  claim every piece in result { @contains(piece) and piece.meets(left, right) }
  claim every piece: Edge {
    if @contains(piece) and piece.meets(left, right) { result.has(piece) }
  }

  var found = List<Edge>()
  var start: Int = left
  loop {
    invariant left <= start and (start == left or @is_cut_before(start))
    invariant skyline.is_ordered(found) and every piece in found {
      @contains(piece) and piece.meets(left, right) and piece.right < start and left < start
    }

    invariant every piece: Edge {
      if @contains(piece) and piece.meets(left, right) and piece.right < start { found.has(piece) }
    }

    decreases right + 1 - start

    batch = @next_batch(edit start, right)
    if batch.is_empty() { return found }
    found.extend(batch)
  }
}

// Whether any piece has one of the columns from `left` to `right`. It's quick, however many do.
pub fn Pieces.meet(self, left: Column, right: Column) -> Bool {
  proved require left <= right
  claim terminates
  claim result == any piece: Edge { @contains(piece) and piece.meets(left, right) }

  var start: Int = left
  not @next_batch(edit start, right).is_empty()
}

// Finds the first chunk with any pieces in the columns from `start` to `right`, returns those
// pieces, and moves `start` past that chunk. It only returns no pieces if there are none.
inline fn Pieces.next_batch(self, edit start: Int, right: Column) -> [Edge] {
  spec left = old start
  proved require -last_column <= start
  claim terminates
  claim skyline.is_ordered(result)
  claim result.is_empty() or (left <= right and left < start and @is_cut_before(start))
  claim every piece in result {
    @contains(piece) and piece.meets(left, right) and piece.right < start
  }

  claim every piece: Edge {
    if left <= right and @contains(piece) and piece.meets(left, right) {
      not result.is_empty() and (result.has(piece) or start <= piece.left)
    }
  }

  while start <= min(right, @last_right) {
    invariant left <= start and (start == left or @chunks.has(start - 1))
    invariant every piece: Edge {
      if @contains(piece) and piece.meets(left, right) { piece.right >= start }
    }

    decreases right + 1 - start

    chunk = chunk_at(@chunks, start) else break
    (first, end) = meeting_range(chunk.value, start, right)
    start = chunk.key + 1
    if first < end { return chunk.value[first..end] }
  }

  []
}

// Puts in some pieces, in place of all that have a column from their first to their last.
pub fn Pieces.replace(edit self, take added: List<Edge>) {
  spec new = old added
  proved require not added.is_empty(), skyline.is_ordered(added)
  claim terminates
  claim every piece: Edge {
    @contains(piece)
      == (new.has(piece)
        or ((old self).contains(piece) and not piece.meets(new[0].left, new[new.size - 1].right)))
  }

  (left, right) = (added[0].left, added[added.size - 1].right)

  // The chunks that end among those columns give them up, so that one chunk has them all.
  var key = key_at(@chunks, left)
  while key < right {
    invariant is_well_formed(@chunks) and is_key_at(@chunks, left, key)
    invariant every piece: Edge {
      piece.meets(left, right) or contains(@chunks, piece) == contains(old @chunks, piece)
    }

    invariant every piece: Edge {
      if contains(@chunks, piece) { contains(old @chunks, piece) }
    }

    decreases right - key

    end_before(edit @chunks, key, left)
    key = key_at(@chunks, left)
  }

  var chunk = take_chunk(edit @chunks, key)
  (first, end) = meeting_range(chunk, left, right)
  chunk.replace_range(first, end, added)
  store(edit @chunks, key, chunk)
  @last_right = max(@last_right, right)
}

// The chunk that a column is in, or none if it's past them all.
fn chunk_at(chunks: Chunks, column: Column) -> read Entry<Int, List<Edge>>? {
  proved require is_well_formed(chunks)
  claim is_key_at(chunks, column, result?.key else last_column)
  claim chunks.get(result?.key else last_column) == result?.value

  var onward = chunks.iter().at_least(column)
  onward.next()
}

// A chunk that's added after all the others takes every column that's left.
fn key_at(chunks: Chunks, column: Column) -> Int {
  proved require is_well_formed(chunks)

  chunk_at(chunks, column)?.key else last_column
}

// Where the pieces that have any of the columns from `left` to `right` start and end.
fn meeting_range(pieces: [Edge], left: Column, right: Column) -> (Size, Size) {
  proved require skyline.is_ordered(pieces), left <= right
  claim result.0 <= result.1 <= pieces.size
  claim every at in 0..pieces.size {
    (at < result.0) == (pieces[at].right < left) and (at < result.1) == (pieces[at].left <= right)
  }

  // Sorted input keeps arriving at one end.
  if pieces.is_empty() or right < pieces[0].left { return (0, 0) }
  if pieces[pieces.size - 1].right < left { return (pieces.size, pieces.size) }

  first = pieces.partition_point(piece => piece.right < left)
  (first, pieces.partition_point(piece => piece.left <= right))
}

// Drops a chunk's pieces from a column on, and gives those columns to the next chunk.
fn end_before(edit chunks: Chunks, key: Int, column: Column) {
  proved require is_well_formed(chunks), is_key_at(chunks, column, key), chunks.has(key)
  claim is_well_formed(chunks) and not chunks.has(key)
  claim every other: Int {
    if other >= column and other != key { chunks.has(other) == (old chunks).has(other) }
  }

  claim every piece: Edge {
    contains(chunks, piece) == (contains(old chunks, piece) and not column <= piece.right <= key)
  }

  var chunk = chunks.remove(key) else return
  prove every piece: Edge {
    contains(chunks, piece) == contains_elsewhere(old chunks, key, piece)
  }

  chunk.truncate(meeting_range(chunk, column, column).0)
  prove every piece: Edge {
    chunk.has(piece) == (is_in(old chunks, key, piece) and piece.right < column)
  }

  if chunk.is_empty() { return }
  prove chunk[0].left < column and not chunks.has(column - 1)
  put_chunk(edit chunks, column - 1, chunk)
}

// Leaves an empty chunk under the key, which is quicker than removing it and putting it back.
fn take_chunk(edit chunks: Chunks, key: Int) -> List<Edge> {
  proved require is_well_formed(chunks), chunks.has(key) or key == last_column
  claim is_well_formed(chunks) and result == ((old chunks).get(key) else [])
  claim every other: Int {
    if other != key { chunks.get(other) == (old chunks).get(other) }
  }

  chunks.put(key, []) else []
}

// Gives a chunk new pieces, and cuts it up if they're too many.
fn store(edit chunks: Chunks, key: Int, take pieces: List<Edge>) {
  proved require is_well_formed(chunks), can_put(chunks, key, pieces)
  claim is_well_formed(chunks)
  claim every piece: Edge {
    contains(chunks, piece)
      == ((old pieces).has(piece) or contains_elsewhere(old chunks, key, piece))
  }

  var rest_key = key
  while pieces.size > longest_chunk {
    invariant is_well_formed(chunks) and can_put(chunks, rest_key, pieces)
    invariant every piece: Edge {
      (pieces.has(piece) or contains_elsewhere(chunks, rest_key, piece))
        == ((old pieces).has(piece) or contains_elsewhere(old chunks, key, piece))
    }

    decreases pieces.size

    put_chunk(edit chunks, rest_key, pieces.split_off(pieces.size - longest_chunk / 2))
    rest_key = pieces[pieces.size - 1].right
    prove not chunks.has(rest_key)
  }

  if rest_key != key { pieces.shrink_to_fit() }
  put_chunk(edit chunks, rest_key, pieces)
}

fn put_chunk(edit chunks: Chunks, key: Int, take pieces: List<Edge>) {
  proved require is_well_formed(chunks), can_put(chunks, key, pieces)
  claim is_well_formed(chunks)
  claim every other: Int {
    chunks.get(other) == if other == key { some(old pieces) } else { (old chunks).get(other) }
  }

  claim every piece: Edge {
    contains(chunks, piece)
      == ((old pieces).has(piece) or contains_elsewhere(old chunks, key, piece))
  }

  _ = chunks.put(key, pieces)
  prove every piece in old pieces { is_in(chunks, key, piece) }
}

// The claims are written in terms of these definitions, which are never compiled.

pub spec fn Pieces.contains(self, piece: Edge) -> Bool { contains(@chunks, piece) }

// No piece has both this column and the one before.
spec fn Pieces.is_cut_before(self, column: Int) -> Bool {
  every piece: Edge {
    if @contains(piece) { piece.right < column or column <= piece.left }
  }
}

spec fn contains(chunks: Chunks, piece: Edge) -> Bool {
  any key: Int { is_in(chunks, key, piece) }
}

spec fn contains_elsewhere(chunks: Chunks, key: Int, piece: Edge) -> Bool {
  any other: Int { other != key and is_in(chunks, other, piece) }
}

spec fn is_in(chunks: Chunks, key: Int, piece: Edge) -> Bool {
  chunks.get(key) is some(chunk) and chunk.has(piece)
}

// The key is the first that isn't before the column, or is the last column if there's none.
spec fn is_key_at(chunks: Chunks, column: Int, key: Int) -> Bool {
  column <= key and (chunks.has(key) or key == last_column) and every other: Int {
    if chunks.has(other) { other < column or key <= other }
  }
}

// Every chunk has its pieces in order, and in its own columns.
spec fn is_well_formed(chunks: Chunks) -> Bool {
  chunks.is_valid() and every key: Int {
    if chunks.get(key) is some(chunk) { key <= last_column and is_chunk(chunks, key, chunk) }
  }
}

// The pieces are in order, and each is between this key and the one before it.
spec fn is_chunk(chunks: Chunks, key: Int, pieces: [Edge]) -> Bool {
  skyline.is_ordered(pieces) and every piece in pieces {
    piece.right <= key and every other: Int {
      if chunks.has(other) and other < key { other < piece.left }
    }
  }
}

// The chunks would still be well formed with these pieces under this key.
spec fn can_put(chunks: Chunks, key: Int, pieces: [Edge]) -> Bool {
  key <= last_column and is_chunk(chunks, key, pieces) and every other: Int, piece: Edge {
    if other > key and is_in(chunks, other, piece) { key < piece.left }
  }
}

pub proof fn Pieces.never_overlap(self) {
  claim every a: Edge, b: Edge {
    if @contains(a) and @contains(b) and a.overlaps(b) { a == b }
  }
}
