// Chooses where the pages end, by finding the best way on from each row, from the last to the
// first.
//
// A page may fit where its last few rows alone wouldn't, since gaps of weight 0 depend on the rows
// above them. So filling each page in turn could miss the fewest pages, or the only way that fits.

part of strips

// The best way on from a row that starts a page. That page goes up to row `end`, and the pages that
// fit go up to row `reach`. If none does, the page has just the rows that are tied to its first.
data Plan { end: Size, reach: Size, page_count: Size = 0, waste: Waste = Waste() }

fn Plan.is_better_than(self, other: Plan) -> Bool {
  if @reach != other.reach { return @reach > other.reach }
  if @page_count != other.page_count { return @page_count < other.page_count }
  @waste.is_less_than(other.waste)
}

// There's a plan for each row, and one for the end. Those of rows that can't start a page aren't
// used.
fn plan_pages(rows: [Row], profiles: [Profile], paper: Paper) -> List<Plan> {
  var plans = List.filled(rows.size + 1, Plan { end: rows.size, reach: rows.size })
  var next_break = rows.size, next_forced = rows.size
  for start in reverse 0..rows.size {
    if not may_break(rows, start) { continue }

    height = paper.height_at(start)
    var best = Plan { end: next_break, reach: start }
    for last, need in fitting_needs(profiles[start..next_forced], height) {
      end = start + last + 1
      if not may_break(rows, end) { continue }

      rest = plans[end]
      waste = rest.waste.with_spare(if paper.leaves_short(rows, end) { 0 } else { height - need })
      plan = Plan { end, reach: rest.reach, page_count: rest.page_count + 1, waste }

      // A tie goes to the longer page.
      if not best.is_better_than(plan) { best = plan }
    }

    plans[start] = best
    next_break = start
    if rows[start].break_before is :forced { next_forced = start }
  }

  plans
}

// Whether a page may start or end just before a row, or after the last one.
fn may_break(rows: [Row], row: Size) -> Bool {
  row == 0 or row >= rows.size or rows[row].break_before is not :forbidden
}

// The height of a page that starts with row `start`.
fn Paper.height_at(self, start: Size) -> Size {
  if start == 0 { @first_height else @height } else { @height }
}

// Whether a page that goes up to row `end` is left short.
fn Paper.leaves_short(self, rows: [Row], end: Size) -> Bool {
  @short_closing_pages and (end >= rows.size or rows[end].break_before is :forced)
}
