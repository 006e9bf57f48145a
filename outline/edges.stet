// Straight edges, and exact comparisons between them.
//
// An edge is only ever looked at in columns, which are the whole values of x. That loses nothing,
// since two straight edges come closest at one of their ends, and it means that where two slopes
// cross, an outline can change from one to the other between two columns, with no fractions to
// keep.

import ./fractions { fine, parts }

part lemmas/edges

pub const last_column = 3_000_000_000

// A coordinate, with room for a horizontal clearance on either side.
pub type Column = Int where -last_column <= it <= last_column
pub type Rise = Int where -2_000_000_000 <= it <= 2_000_000_000
pub type Run = Int where 1 <= it <= 2_000_000_000

// A y, with room for a shape that's far from its baseline in a row that's far down the stack.
pub const last_depth = 13 << 58
pub type Depth = Int where -last_depth <= it <= last_depth

// The sum of two edges' y, each of which is within one rise of a Depth.
pub type Distance = Int where -(7 << 60) <= it <= 7 << 60

// The line through (x, y) whose y grows by `rise` in every `run` columns.
pub data Line { x: Column, y: Depth, rise: Rise = 0, run: Run = 1 }

// Which shape of which row an edge belongs to.
pub data Source { row: Size, index: Size }

// For the outlines of marks and footprints, where nobody asks whose an edge is. These numbers are
// never looked up. A skyline only compares them, to join pieces of the same edge.
pub const no_row: Size = 0
pub const no_source = Source { row: no_row, index: 0 }

// The part of a line from column `left` to column `right`, including both. A sloping edge stays
// within its line's first run, so its y is never far from the line's own.
pub data Edge { left: Column, right: Column, line: Line, source: Source }
  where left <= right, line.rise == 0 or (line.x <= left and right <= line.x + line.run)

// How far something has to move down, and a column in which no less would do.
pub data Drop { distance: Distance, column: Column }

// The line's y in a column, times its run, which makes it a whole number.
fn Line.scaled_y(self, column: Column) -> i128 { i128(@y) * @run + i128(@rise) * (column - @x) }

// How far this line is below another in a column, times both runs.
fn Line.lead_over(self, other: Line, column: Column) -> i128 {
  @scaled_y(column) * other.run - other.scaled_y(column) * @run
}

// Whether this line is level with another in a column, or below it.
pub fn Line.reaches(self, other: Line, column: Column) -> Bool {
  claim result == (@y_at(column) >= other.y_at(column))

  proof compare(self, other, column)
  @lead_over(other, column) >= 0
}

// Given that this line reaches another in column `left`, returns the last column up to `right` in
// which it still does.
pub fn Line.last_reaching(self, other: Line, left: Column, right: Column) -> Column {
  proved require left <= right, @y_at(left) >= other.y_at(left)
  claim left <= result <= right
  claim every x in left..=result { @y_at(x) >= other.y_at(x) } by {
    stays_lower(self, other, left, x, result)
  }

  // Stopping early would give the same skyline, but could take a step for every column.
  claim result == right or @y_at(result + 1) < other.y_at(result + 1)

  if @reaches(other, right) { return right }
  loss_per_column = other.rise * @run - @rise * other.run
  proof crossing(self, other, left, right)
  left + Int(@lead_over(other, left) / loss_per_column)
}

pub fn level_edge(left: Column, right: Column, y: Depth, source: Source) -> Edge {
  proved require left <= right
  claim result.left == left and result.right == right and result.source == source
  claim every x: Int { result.line.y_at(x) == parts(y) }

  Edge { left, right, line: Line { x: left, y }, source }
}

// The columns of this edge from `left` to `right`.
pub fn Edge.between(self, left: Column, right: Column) -> Edge {
  require @left <= left <= right <= @right

  Edge { ..self, left, right }
}

pub fn Edge.moved_down(self, distance: Int) -> Edge {
  proved require -last_depth <= @line.y + distance <= last_depth
  claim result.left == @left and result.right == @right and result.source == @source
  claim result.line.rise == @line.rise
  claim every x: Int { result.line.y_at(x) == @line.y_at(x) + parts(distance) } by {
    lowering_adds(@line, result.line, distance, x)
  }

  Edge { ..self, line: Line { ..@line, y: @line.y + distance } }
}

pub fn Edge.moved_right(self, distance: Int) -> Edge {
  proved require -last_column <= min(@left, @line.x) + distance,
    max(@right, @line.x) + distance <= last_column
  claim result.left == @left + distance and result.right == @right + distance
  claim result.source == @source
  claim every x: Int { result.line.y_at(x) == @line.y_at(x - distance) }

  line = Line { ..@line, x: @line.x + distance }
  Edge { ..self, left: @left + distance, right: @right + distance, line }
}

// The least whole distance that a top edge has to move down, so that no part of it is above
// `bottom`. The two have to share a column. Top edges are kept upside down, with y negated, so that
// one kind of skyline serves for both sides of a row.
pub fn drop_to_clear(bottom: Edge, flipped_top: Edge) -> Drop {
  require bottom.left <= flipped_top.right, flipped_top.left <= bottom.right
  claim every x: Int {
    if bottom.spans(x) and flipped_top.spans(x) {
      bottom.line.y_at(x) + flipped_top.line.y_at(x) <= parts(result.distance)
    }
  } by {
    sum_is_worst_at_end(bottom.line, flipped_top.line, x, result.column, result.distance)
  }

  claim bottom.spans(result.column) and flipped_top.spans(result.column)
  claim bottom.line.y_at(result.column) + flipped_top.line.y_at(result.column)
    > parts(result.distance - 1)

  // Both are straight, so the worst column is at one end of those that they share.
  is_worse_on_right =
    bottom.line.rise * flipped_top.line.run + flipped_top.line.rise * bottom.line.run > 0
  column = if is_worse_on_right {
    min(bottom.right, flipped_top.right)
  } else {
    max(bottom.left, flipped_top.left)
  }

  Drop { distance: sum_rounded_up(bottom.line, flipped_top.line, column), column }
}

// The sum of two lines' y in a column, rounded up.
fn sum_rounded_up(a: Line, b: Line, column: Column) -> Distance {
  proved require a.is_near(column), b.is_near(column)
  claim parts(result - 1) < a.y_at(column) + b.y_at(column) <= parts(result) by {
    compare_sum(a, b, column, result)
    compare_sum(a, b, column, result - 1)
  }

  proof sum_is_in_range(a, b, column)
  scaled_sum = a.scaled_y(column) * b.run + b.scaled_y(column) * a.run
  Int(-(-scaled_sum).floor_div(a.run * b.run))
}

// The claims are written in terms of these definitions, which are never compiled.

// The line's exact y in a column, counted in the parts of fractions.stet.
pub spec fn Line.y_at(self, x: Int) -> Int {
  opaque
  fine(@numerator(x), @run)
}

pub spec fn Line.numerator(self, x: Int) -> Int { @y * @run + @rise * (x - @x) }

// Whether the line's y in a column is within one rise of its own, as it is all along an edge.
spec fn Line.is_near(self, x: Int) -> Bool { @rise == 0 or @x <= x <= @x + @run }

pub spec fn Edge.spans(self, x: Int) -> Bool { @left <= x <= @right }

// Whether the edge has any of the columns from `left` to `right`.
pub spec fn Edge.meets(self, left: Int, right: Int) -> Bool { @left <= right and left <= @right }

pub spec fn Edge.overlaps(self, other: Edge) -> Bool { @meets(other.left, other.right) }

// Its y is counted in parts, as `y_at` is.
pub spec data Point { x: Int, y: Int }

pub spec fn Edge.point_at(self, x: Int) -> Point { Point { x, y: @line.y_at(x) } }

// Whether a point is on this edge, or straight above it.
pub spec fn Edge.covers(self, point: Point) -> Bool {
  @spans(point.x) and point.y <= @line.y_at(point.x)
}

// Whether a point is on this edge, and the edge is from `source`.
pub spec fn Edge.has(self, point: Point, source: Source) -> Bool {
  @spans(point.x) and point.y == @line.y_at(point.x) and @source == source
}
