// Chooses where the pages end, by finding the best way on from each row, from the last to the
// first.
//
// A page may fit where its last few rows alone wouldn't, since gaps of weight 0 depend on the rows
// above them. So filling each page in turn could miss the fewest pages, or the only way that fits.

part of strips

// The best way on from a row that starts a page. That page goes up to row `end`, and the pages that
// fit go up to row `reach`. If none does, the page has just the rows that are tied to its first.
data Plan { end: Size, reach: Size, page_count: Size = 0, waste: Waste = Waste() }

fn Plan.is_better_than(self, other: Plan) -> Bool {
  claim result == @score().beats(other.score())

  if @reach != other.reach { return @reach > other.reach }
  if @page_count != other.page_count { return @page_count < other.page_count }
  @waste.is_less_than(other.waste)
}

// There's a plan for each row, and one for the end. Those of rows that can't start a page aren't
// used.
fn plan_pages(rows: [Row], profiles: [Profile], paper: Paper) -> List<Plan> {
  proved require profiles.size == rows.size, include_baselines(profiles)
  claim are_best_from(rows, profiles, paper, result, 0)

  var plans = List.filled(rows.size + 1, Plan { end: rows.size, reach: rows.size })
  var next_break = rows.size, next_forced = rows.size
  for start in reverse 0..rows.size {
    // The later rows have their plans, and the two breaks are among them.
    invariant are_best_from(rows, profiles, paper, plans, start)
    invariant start <= next_break <= next_forced <= rows.size

    // A page may end at either break.
    invariant is_free_to_break(rows, next_break) and is_free_to_break(rows, next_forced)

    // None may end before the first.
    invariant every row in start..next_break { not is_free_to_break(rows, row) }

    // None has to end before the second.
    invariant every row in start..next_forced { rows[row].break_before is not :forced }

    if not may_break(rows, start) { continue }

    plans[start] = best_plan(rows, profiles, paper, plans, start, next_break, next_forced)
    next_break = start
    if rows[start].break_before is :forced { next_forced = start }
  }

  plans
}

// Tries each page that starts at a row, given the plans of the later rows. The page can end no
// sooner than `next_break`, and no later than `next_forced`.
fn best_plan(
  rows: [Row],
  profiles: [Profile],
  paper: Paper,
  plans: [Plan],
  start: Size,
  next_break: Size,
  next_forced: Size,
) -> Plan {
  proved require profiles.size == rows.size, include_baselines(profiles)
  proved require are_best_from(rows, profiles, paper, plans, start + 1)
  proved require are_tied(rows, start, next_break), next_break <= next_forced <= rows.size
  proved require next_forced == rows.size or rows[next_forced].break_before is :forced
  proved require every row in start + 1..next_forced { rows[row].break_before is not :forced }
  claim result.is_best(rows, profiles, paper, plans, start, rows.size)

  height = paper.height_at(start)
  needs = fitting_needs(profiles[start..next_forced], height)
  var best = Plan { end: next_break, reach: start }
  for last, need in needs {
    invariant best.is_best(rows, profiles, paper, plans, start, start + last)

    end = start + last + 1
    if not may_break(rows, end) { continue }

    rest = plans[end]
    waste = rest.waste.with_spare(if paper.leaves_short(rows, end) { 0 } else { height - need })
    plan = Plan { end, reach: rest.reach, page_count: rest.page_count + 1, waste }

    // A tie goes to the longer page.
    if not best.is_better_than(plan) { best = plan }
  }

  best
}

// Whether a page may start or end just before a row, or after the last one.
fn may_break(rows: [Row], row: Size) -> Bool {
  row == 0 or row >= rows.size or rows[row].break_before is not :forbidden
}

// The height of a page that starts with row `start`.
fn Paper.height_at(self, start: Size) -> Size {
  if start == 0 { @first_height else @height } else { @height }
}

// Whether a page that goes up to row `end` is left short.
fn Paper.leaves_short(self, rows: [Row], end: Size) -> Bool {
  @short_closing_pages and (end >= rows.size or rows[end].break_before is :forced)
}
