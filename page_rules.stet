// The terms in which the promises about pages are claimed. Nothing here is compiled.

part of strips

// The row is the first, or is past the last, or doesn't forbid a break before it.
pub spec fn is_free_to_break(rows: [Row], row: Int) -> Bool {
  if 0 < row < rows.size { rows[row].break_before is not :forbidden }
}

// A page that has the rows from `start` up to `end` has at least one, skips no forced break, and
// doesn't end at a forbidden one.
pub spec fn obeys_breaks(rows: [Row], start: Int, end: Int) -> Bool {
  0 <= start < end <= rows.size
    and is_free_to_break(rows, end)
    and every row in start + 1..end { rows[row].break_before is not :forced }
}

// Forbidden breaks tie the rows up to `end` to row `start`, and no more.
pub spec fn are_tied(rows: [Row], start: Int, end: Int) -> Bool {
  obeys_breaks(rows, start, end) and every row in start + 1..end { not is_free_to_break(rows, row) }
}

pub spec fn page_height(paper: Paper, start: Int) -> Int {
  if start == 0 and paper.first_height is some(height) { height } else { paper.height }
}

// The page that goes up to row `end` is a closing page, and those are left short.
pub spec fn is_left_short(rows: [Row], paper: Paper, end: Int) -> Bool {
  paper.short_closing_pages
    and (end == rows.size or (0 <= end < rows.size and rows[end].break_before is :forced))
}

// What a page with this need adds to the sum of the squares of the spares.
pub spec fn page_waste(rows: [Row], paper: Paper, start: Int, end: Int, need: Int) -> Int {
  if is_left_short(rows, paper, end) { 0 } else { square(page_height(paper, start) - need) }
}
