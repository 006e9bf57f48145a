// The terms in which the promises about pages are claimed. Nothing here is compiled.

part of strips

// The row is the first, or is past the last, or doesn't forbid a break before it.
pub spec fn is_free_to_break(rows: [Row], row: Int) -> Bool {
  if 0 < row < rows.size { rows[row].break_before is not :forbidden }
}

// A page that has the rows from `start` up to `end` has at least one, skips no forced break, and
// doesn't end at a forbidden one.
pub spec fn obeys_breaks(rows: [Row], start: Int, end: Int) -> Bool {
  0 <= start < end <= rows.size
    and is_free_to_break(rows, end)
    and every row in start + 1..end { rows[row].break_before is not :forced }
}

// Forbidden breaks tie the rows up to `end` to row `start`, and no more.
pub spec fn are_tied(rows: [Row], start: Int, end: Int) -> Bool {
  obeys_breaks(rows, start, end) and every row in start + 1..end { not is_free_to_break(rows, row) }
}

pub spec fn page_height(paper: Paper, start: Int) -> Int {
  if start == 0 and paper.first_height is some(height) { height } else { paper.height }
}

// The page that goes up to row `end` is a closing page, and those are left short.
pub spec fn is_left_short(rows: [Row], paper: Paper, end: Int) -> Bool {
  paper.short_closing_pages
    and (end == rows.size or (0 <= end < rows.size and rows[end].break_before is :forced))
}

// What a page with this need adds to the sum of the squares of the spares.
pub spec fn page_waste(rows: [Row], paper: Paper, start: Int, end: Int, need: Int) -> Int {
  if is_left_short(rows, paper, end) { 0 } else { square(page_height(paper, start) - need) }
}

// The row after the last page.
pub spec fn end_of(pages: [Page]) -> Int {
  if pages.size == 0 { 0 } else { pages[pages.size - 1].end }
}

// The pages have the first few rows, or all of them, once each and in order. They obey the break
// settings, and each one fits.
pub spec fn are_fitting_pages(rows: [Row], spacing: Spacing, paper: Paper, pages: [Page]) -> Bool {
  every i in 0..pages.size {
    pages[i].start == (if i == 0 { 0 } else { pages[i - 1].end })
      and obeys_breaks(rows, pages[i].start, pages[i].end)
      and pages[i].fits(rows, spacing, paper)
  }
}

// The page's layout keeps every rule that its rows would have alone, and doesn't overrun its
// height.
pub spec fn Page.fits(self, rows: [Row], spacing: Spacing, paper: Paper) -> Bool {
  @start < @end <= rows.size
    and stack(rows[@start..@end], spacing) returns _
    and is_allowed(
      rows[@start..@end],
      stack(rows[@start..@end], spacing),
      @layout,
      spacing.between_rows,
    )
    and @layout.height <= page_height(paper, @start)
}

pub spec fn Page.is_laid_out(self, rows: [Row], spacing: Spacing, paper: Paper) -> Bool {
  height = page_height(paper, @start)
  @start < @end <= rows.size
    and if is_left_short(rows, paper, @end) {
      is_unstretched(rows[@start..@end], spacing, height, @layout)
    } else {
      stack_to_height(rows[@start..@end], spacing, height) returns fitted and @layout == fitted
    }
}

// It's the packed layout if that fits, and otherwise the shortest one, which has to.
pub spec fn is_unstretched(rows: [Row], spacing: Spacing, height: Int, layout: Layout) -> Bool {
  if not (stack(rows, spacing) returns _) { return false }
  packed = stack(rows, spacing)
  if packed.height <= height {
    layout == packed
  } else {
    is_shortest(rows, packed, layout, spacing.between_rows)
      and fills_page(rows, layout)
      and layout.limits == packed.limits
      and layout.height <= height
  }
}

// `need` is the height of the shortest layout that these rows have alone.
pub spec fn is_need(rows: [Row], spacing: Spacing, need: Int) -> Bool {
  stack(rows, spacing) returns _ and any shortest: Layout {
    is_shortest(rows, stack(rows, spacing), shortest, spacing.between_rows)
      and shortest.height == need
  }
}

// The rows before this one can be put on pages that fit, and those before any later one can't.
pub spec fn is_latest_start(rows: [Row], spacing: Spacing, paper: Paper, row: Int) -> Bool {
  (any pages: List<Page> {
    are_fitting_pages(rows, spacing, paper, pages) and end_of(pages) == row
  })
    and every pages: List<Page> {
      if are_fitting_pages(rows, spacing, paper, pages) { end_of(pages) <= row }
    }
}

// Of the ways to put all the rows on as many pages, none has a smaller sum of squared spares. Any
// that has the same sum has fewer rows on the first page where they differ.
pub spec fn are_evenest(rows: [Row], spacing: Spacing, paper: Paper, pages: [Page]) -> Bool {
  every other: List<Page>, needs: List<Int>, other_needs: List<Int> {
    if are_fitting_pages(rows, spacing, paper, other)
        and end_of(other) == rows.size
        and other.size == pages.size
        and are_needs(rows, spacing, pages, needs)
        and are_needs(rows, spacing, other, other_needs) {
      waste = total_waste(rows, paper, pages, needs, 0)
      other_waste = total_waste(rows, paper, other, other_needs, 0)
      waste < other_waste or (waste == other_waste and are_fuller_first(pages, other, 0))
    }
  }
}

pub spec fn are_needs(rows: [Row], spacing: Spacing, pages: [Page], needs: [Int]) -> Bool {
  needs.size == pages.size and every i, page in pages {
    page.start <= page.end <= rows.size and is_need(rows[page.start..page.end], spacing, needs[i])
  }
}

// The sum of the squares of the spares, from page `from` on.
pub spec fn total_waste(rows: [Row], paper: Paper, pages: [Page], needs: [Int], from: Int) -> Int {
  require 0 <= from, needs.size == pages.size
  decreases pages.size - from

  if from >= pages.size { return 0 }
  page_waste(rows, paper, pages[from].start, pages[from].end, needs[from])
    + total_waste(rows, paper, pages, needs, from + 1)
}

// From page `from` on, the first page that ends elsewhere than the other's, if any does, ends
// later.
pub spec fn are_fuller_first(pages: [Page], other: [Page], from: Int) -> Bool {
  require 0 <= from, other.size == pages.size
  decreases pages.size - from

  from >= pages.size
    or pages[from].end > other[from].end
    or (pages[from].end == other[from].end and are_fuller_first(pages, other, from + 1))
}
