// Breaks rows into pages, and lays each one out.

part of strips

// Whether a page may end just before a row, or has to.
pub type Break = allowed | forbidden | forced

pub data Paper {
  height: Size,
  // The first page's own height, as when it has a title.
  first_height: Size? = none,
  // Leaves the last page unstretched, and each that's followed by a forced break.
  short_closing_pages: Bool = false,
}

// `layout` is that of `rows[start..end]` alone, so it counts rows from `start`.
pub data Page { start: Size, end: Size, layout: Layout }

// No page can start later than `first_row`. Forbidden breaks tie it to the rows up to and including
// `last_row`, and those need more than the height of the page that they would start.
pub data PageTooTall { first_row: Size, last_row: Size, needed: Int, available: Int }

PageTooTall is Shown {
  fn text(self) -> Text {
    "rows {@first_row} to {@last_row} need a height of {@needed}, "
      + "but only {@available} is available"
  }
}

// Breaks the rows into as few pages as they fit on, with the spare height as even as it can be, and
// fits each page's rows to its height as `stack_to_height` would.
pub fn stack_on_pages(rows: [Row], spacing: Spacing, paper: Paper) -> List<Page> fails PageTooTall {
  claim terminates
  claim before too_large() { not are_ordinary(rows) }
  claim if succeeds { are_fitting_pages(rows, spacing, paper, result) }
  claim if succeeds { end_of(result) == rows.size }
  claim if succeeds {
    every page in result { page.is_laid_out(rows, spacing, paper) }
  }

  // Rows are only refused if no way of breaking them fits, and no way has fewer pages.
  claim every other: List<Page> {
    if are_fitting_pages(rows, spacing, paper, other) and end_of(other) == rows.size {
      succeeds and result.size <= other.size
    }
  }

  claim if succeeds { are_evenest(rows, spacing, paper, result) }
  claim if fails PageTooTall { first_row, last_row, needed, available } {
    is_latest_start(rows, spacing, paper, first_row)
      and are_tied(rows, first_row, last_row + 1)
      and is_need(rows[first_row..last_row + 1], spacing, needed)
      and available == page_height(paper, first_row)
      and available < needed
  }

  marks = rows.map(row => settle_marks(row, spacing.around_marks))
  profiles = profiles_of(rows, marks, spacing.between_rows)
  plans = plan_pages(rows, profiles, paper)
  spec job = Job { rows, spacing, paper, marks, profiles, plans }
  proof no_pages_are_better(job)

  // If no way fits, the plans lead to the rows that have to be reported, and those fail.
  var pages = List<Page>(), end: Size = 0
  for start in 0..rows.size {
    invariant start <= end <= rows.size and end == end_of(pages) and job.has_led_to(pages)

    if start < end { continue }  // This row already has a page.

    proof next_page_is_planned(job, pages)
    end = plans[start].end
    proof pages_of_ordinary_rows_are_ordinary(rows, start, end)
    pages.push(lay_out_page(rows, spacing, paper, start, end))
  }

  proof planned_pages_are_best(job, pages)
  pages
}

fn lay_out_page(rows: [Row], spacing: Spacing, paper: Paper, start: Size, end: Size) -> Page
    fails PageTooTall {
  proved require start < end <= rows.size
  claim before too_large() { not are_ordinary(rows[start..end]) }
  claim if succeeds {
    result.start == start
      and result.end == end
      and result.fits(rows, spacing, paper)
      and result.is_laid_out(rows, spacing, paper)
  }

  claim if fails PageTooTall { first_row, last_row, needed, available } {
    first_row == start
      and last_row == end - 1
      and is_need(rows[start..end], spacing, needed)
      and available == page_height(paper, start)
      and available < needed
  }

  height = paper.height_at(start)
  layout = (if paper.leaves_short(rows, end) {
    unstretched_layout(rows[start..end], spacing, height)
  } else {
    stack_to_height(rows[start..end], spacing, height)
  }) catch TooTall { needed, available } {
    fail PageTooTall { first_row: start, last_row: end - 1, needed, available }
  }

  Page { start, end, layout }
}
