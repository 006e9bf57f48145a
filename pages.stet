// Breaks rows into pages, and lays each one out.

part of strips

// Whether a page may end just before a row, or has to.
pub type Break = allowed | forbidden | forced

pub data Paper {
  height: Size,
  // The first page's own height, as when it has a title.
  first_height: Size? = none,
  // Leaves the last page unstretched, and each that's followed by a forced break.
  short_closing_pages: Bool = false,
}

// `layout` is that of `rows[start..end]` alone, so it counts rows from `start`.
pub data Page { start: Size, end: Size, layout: Layout }

// No page can start later than `first_row`. Forbidden breaks tie it to the rows up to and including
// `last_row`, and those need more than the height of the page that they would start.
pub data PageTooTall { first_row: Size, last_row: Size, needed: Int, available: Int }

PageTooTall is Shown {
  fn text(self) -> Text {
    "rows {@first_row} to {@last_row} need a height of {@needed}, "
      + "but only {@available} is available"
  }
}

// Breaks the rows into as few pages as they fit on, with the spare height as even as it can be, and
// fits each page's rows to its height as `stack_to_height` would.
pub fn stack_on_pages(rows: [Row], spacing: Spacing, paper: Paper) -> List<Page> fails PageTooTall {
  marks = rows.map(row => settle_marks(row, spacing.around_marks))
  plans = plan_pages(rows, profiles_of(rows, marks, spacing.between_rows), paper)
  var pages = List<Page>(), start: Size = 0
  while start < rows.size {
    // If no way fits, the plans lead to the rows that have to be reported.
    end = plans[start].end
    pages.push(lay_out_page(rows, spacing, paper, start, end))
    start = end
  }

  pages
}

fn lay_out_page(rows: [Row], spacing: Spacing, paper: Paper, start: Size, end: Size) -> Page
    fails PageTooTall {
  height = paper.height_at(start)
  layout = (if paper.leaves_short(rows, end) {
    unstretched_layout(rows[start..end], spacing, height)
  } else {
    stack_to_height(rows[start..end], spacing, height)
  }) catch TooTall { needed, available } {
    fail PageTooTall { first_row: start, last_row: end - 1, needed, available }
  }

  Page { start, end, layout }
}

// The packed layout if that fits, and otherwise the shortest one.
fn unstretched_layout(rows: [Row], spacing: Spacing, height: Size) -> Layout fails TooTall {
  packed = stack(rows, spacing)
  if packed.height <= height { return packed }
  shortest = shortest_layout(rows, extents_of(rows, packed.marks), packed, spacing.between_rows)
  if shortest.height > height { fail TooTall { needed: shortest.height, available: height } }
  shortest
}
